import json
import test_tabs { css, open_tab, wait }
import ./helpers/moves {
  PageMove, cut_in_on_tea_37, introduce, make_move, prepare, start_over, win_first_night,
}
import ./helpers/pressing { Way, click_in_place, expect_double_press_to_count_once }
import ./helpers/saves { before_book, finished_diary, nights_of, open_with, save_in }
import ./helpers/screen {
  card, chosen, dancing, mark_of, names_on_card, news, remark, says_damaged,
}
import ./night { Occasion }

with test_tabs

test "taking back a night's only move leaves it unplayed" {
  tab = open_tab("/?night=rehearsal-1")
  expect not tab.is_visible("Undo")
  introduce(tab, "PLANET", "CLARINET", "LANE")
  tab.click("Undo")
  expect news(tab) == "Took back pairing PLANET and CLARINET with LANE."
  for _ in 0..2 {
    expect dancing(tab).is_empty() and card(tab).is_empty()
    expect mark_of(tab, "Rehearsal", 1) == "unplayed"
    expect not tab.is_visible("Undo") and not says_damaged(tab)
    tab.reload()
  }
}

test "a cut-in that's taken back by a double press leaves both couples, and no false lead" {
  tab = cut_in_on_tea_37()
  tab.hover("Undo")
  for _ in 0..2 {
    click_in_place(tab)
    wait(150ms)
  }

  expect dancing(tab) == ["COMPANION", "GRAMOPHONE", "SUBMARINE", "TRAMPOLINE"]
  expect card(tab) == ["MAIN", "RAMP"] and chosen(tab).is_empty()
  introduce(tab, "MACAROON", "HONEYMOON", "MOON")
  expect tab.is_visible("You reunited 3 couples, with no false leads and no hints.")
}

test "what isn't a move leaves the move before it to be taken back" {
  tab = open_tab("/?night=rehearsal-1")
  for word in ["PANT", "PANE"] { introduce(tab, "PLANET", "PAINTER", word) }
  match each("nothing more", "the same word", "help", "tonight") {
    "the same word" => introduce(tab, "PLANET", "PAINTER", "PANE")
    "help" => for control in ["How to play", "To the dance"] { tab.click(control) }
    "tonight" => for control in ["Guest book", "Rehearsal 1: begun"] { tab.click(control) }
    else => {}
  }

  introduce(tab, "PLANET", "PAINTER", "PLAN")
  for control in ["Guest book", "Close", "Undo"] { tab.click(control) }
  expect tab.name_of(css("#ballroom")) == "Dancing: PANT" and card(tab) == ["PANT"]
  expect chosen(tab).is_empty() and tab.value("Childhood word") == ""
}

test "pairing a couple again with their names the other way round is a move" {
  tab = open_tab("/?night=tea-37")
  introduce(tab, "COMPANION", "SUBMARINE", "MAIN")
  introduce(tab, "SUBMARINE", "COMPANION", "MAIN")
  expect names_on_card(tab) == ["SUBMARINE and COMPANION"]
  tab.click("Undo")
  expect news(tab) == "Took back pairing SUBMARINE and COMPANION with MAIN."
  expect names_on_card(tab) == ["COMPANION and SUBMARINE"]
  expect dancing(tab) == ["COMPANION", "SUBMARINE"]
}

test "an undo that leads back to a dead end says both things" {
  tab = open_tab("/?night=rehearsal-1")
  introduce(tab, "PLANET", "CLARINET", "LANE")
  introduce(tab, "PLANET", "PAINTER", "PANT")
  tab.click("Undo")
  expect tab.texts(css(".remarks p")) == [
    "Took back pairing PLANET and PAINTER with PANT.",
    "No two guests who are still sitting share a word. Someone will have to cut in.",
  ]
}

test "starting over, Sit down and Dance again can each be taken back" {
  tab = cut_in_on_tea_37()
  for (move, taken_back) in [
    (PageMove.start_over, "starting over"),
    (:sit_down("SUBMARINE", "TRAMPOLINE"), "sitting SUBMARINE and TRAMPOLINE down"),
    (:dance_again("COMPANION", "SUBMARINE"), "pairing COMPANION and SUBMARINE with MAIN"),
  ] {
    make_move(tab, move)
    expect not dancing(tab).has("TRAMPOLINE")
    wait(1s)
    tab.click("Undo")
    expect news(tab) == "Took back {taken_back}."
    expect dancing(tab) == ["SUBMARINE", "TRAMPOLINE"] and card(tab) == ["MAIN", "RAMP", "MINE"]
  }
}

test "a hint that's taken back leaves the one before it on show, and is the next to be given" {
  tab = open_tab("/?night=rehearsal-1")
  win_first_night(tab)
  tab.click("Sit down: PLANET and PAINTER")
  for _ in 0..2 { tab.click("Hint") }
  expect remark(tab) == "PLANET is waiting for PAINTER."
  tab.click("Undo")
  expect news(tab) == "Took back a hint. The guest book remembers it." and chosen(tab).is_empty()
  expect remark(tab)
    == "Apart from couples who are already right, only one guest shares a word with PLANET."
  tab.click("Hint")
  expect remark(tab) == "PLANET is waiting for PAINTER." and news(tab) == ""
}

test "a press of Hint that gives nothing new isn't a move" {
  tab = open_tab("/?night=rehearsal-1")
  for _ in 0..5 { tab.click("Hint") }
  tab.click("Undo")
  expect remark(tab)
    == "CHARIOT and CLARINET remember a word of 4 letters that starts with C and ends with T."
}

test "the book counts each hint that was given once, whatever is taken back" {
  (moves, result) = each<(List<PageMove>, Str)>(
    ([:hint, :undo], "1 hint"),
    ([:hint, :undo, :hint], "2 hints"),
    ([:hint, :hint, :start_over, :undo], "2 hints"),
  )

  tab = open_tab("/?night=rehearsal-1")
  introduce(tab, "PLANET", "PAINTER", "PANT")
  for move in moves { make_move(tab, move) }
  tab.press("escape")
  introduce(tab, "CHARIOT", "CLARINET", "CART")
  expect mark_of(tab, "Rehearsal", 1) == "finished with {result}"
}

test "the last couple can be taken back from the ending, but the first finish stands" {
  tab = open_tab("/?night=rehearsal-1")
  win_first_night(tab)
  tab.click("Undo")
  expect card(tab) == ["PANT"] and not tab.is_visible("Nobody is left sitting.")
  tab.reload()
  expect mark_of(tab, "Rehearsal", 1) == "starred, finished with no hints"
}

test "an undo that brings back the ending says so there" {
  tab = open_tab("/?night=rehearsal-1")
  win_first_night(tab)
  start_over(tab)
  tab.click("Undo")
  expect tab.is_visible("Nobody is left sitting.") and news(tab) == "Took back starting over."
}

test "there's nothing to take back after a reload" {
  tab = cut_in_on_tea_37()
  expect tab.is_visible("Undo")
  tab.reload()
  expect not tab.is_visible("Undo")
}

type KeyedMove = pair | finish | start_over

test "by keyboard, Undo is just past the form and the ending, and just before the card" {
  (move, key, presses) =
    each((KeyedMove.pair, "tab", 3), (:finish, "tab", 4), (:start_over, "shift+tab", 1))
  tab = open_tab("/?night=rehearsal-1")
  if move == :finish { introduce(tab, "CHARIOT", "CLARINET", "CART") }
  prepare(tab, "PLANET", "PAINTER", "PANT")
  tab.press("enter")
  if move == :start_over {
    for control in ["Start this night over", "Start over"] { tab.press_in(control, "space") }
  }

  for _ in 0..presses { tab.press(key) }
  expect tab.is_focused("Undo")
  tab.press("enter")
  expect tab.is_focused(css(".undo-news")) and card(tab).has("PANT") == (move == :start_over)
}

// At the foot of a long page, Undo scrolls back to the form, and leaves something else in its
// place.
test "a double press of Undo leaves the page as a single one does" {
  set_time_limit(3m)
  way = each(Way.mouse, Way.finger, Way.enter, Way.space)
  pressed = expect_double_press_to_count_once(way, "Undo", width: 320, height: 400, tab => {
    tab.visit("/")
    win_first_night(tab)
    tab.focus("Start this night over")
    if way is :enter | :space { tab.focus("Undo") }
  })

  expect card(pressed) == ["PANT"]
}

test "with all 400 nights saved, a move and an undo leave the save as it was" {
  set_time_limit(3m)
  save = json.encode(finished_diary(Occasion.all.flat_map(nights_of)))
  tab = open_with(save, "/")
  start_over(tab)
  expect save_in(tab) != save
  tab.click("Undo")
  expect save_in(tab) == save
}

test "a night from before the book keeps its mark when its first move is taken back" {
  tab = open_with(json.encode(before_book(finished_diary(nights_of(:tea)[..2]))), "/")
  start_over(tab)
  tab.click("Undo")
  tab.reload()
  expect tab.is_visible("You reunited 3 couples, with no false leads and 2 hints.")
  expect mark_of(tab, "Tea dance", 2) == "finished with 2 hints" and not says_damaged(tab)
}
