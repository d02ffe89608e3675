import json
import test_tabs { BrowserTab, css, open_tab, wait }
import ./helpers/moves { PageMove, introduce, make_move, prepare, start_over, win_first_night }
import ./helpers/pressing { Way, click_in_place, expect_double_press_to_count_once }
import ./helpers/saves {
  add_unreadable_night, before_book, copy_saves, finished_diary, nights_of, open_with, put_save,
  save_in, set_aside_in,
}
import ./helpers/screen {
  card, chosen, dancing, mark_of, names_on_card, news, remark, says_damaged,
}
import ./night { Occasion }

with test_tabs

fn cut_in_on_tea_37() -> BrowserTab {
  tab = open_tab("/?night=tea-37")
  introduce(tab, "COMPANION", "SUBMARINE", "MAIN")
  introduce(tab, "TRAMPOLINE", "GRAMOPHONE", "RAMP")
  introduce(tab, "SUBMARINE", "TRAMPOLINE", "MINE")
  tab
}

test "taking back a night's only move leaves it unplayed" {
  tab = open_tab("/?night=rehearsal-1")
  expect not tab.is_visible("Undo")
  introduce(tab, "PLANET", "CLARINET", "LANE")
  tab.click("Undo")
  expect news(tab) == "Took back pairing PLANET and CLARINET with LANE."
  for _ in 0..2 {
    expect dancing(tab).is_empty() and card(tab).is_empty()
    expect mark_of(tab, "Rehearsal", 1) == "unplayed"
    expect not tab.is_visible("Undo") and not says_damaged(tab)
    tab.reload()
  }
}

test "a cut-in that's taken back by a double press leaves both couples, and no false lead" {
  tab = cut_in_on_tea_37()
  tab.hover("Undo")
  for _ in 0..2 {
    click_in_place(tab)
    wait(150ms)
  }

  expect dancing(tab) == ["COMPANION", "GRAMOPHONE", "SUBMARINE", "TRAMPOLINE"]
  expect card(tab) == ["MAIN", "RAMP"] and chosen(tab).is_empty()
  introduce(tab, "MACAROON", "HONEYMOON", "MOON")
  expect tab.is_visible("You reunited 3 couples, with no false leads and no hints.")
}

test "what isn't a move leaves the move before it to be taken back" {
  tab = open_tab("/?night=rehearsal-1")
  for word in ["PANT", "PANE"] { introduce(tab, "PLANET", "PAINTER", word) }
  match each("nothing more", "the same word", "help", "tonight") {
    "the same word" => introduce(tab, "PLANET", "PAINTER", "PANE")
    "help" => for control in ["How to play", "To the dance"] { tab.click(control) }
    "tonight" => for control in ["Guest book", "Rehearsal 1: begun"] { tab.click(control) }
    else => {}
  }

  introduce(tab, "PLANET", "PAINTER", "PLAN")
  for control in ["Guest book", "Close", "Undo"] { tab.click(control) }
  expect tab.name_of(css("#ballroom")) == "Dancing: PANT" and card(tab) == ["PANT"]
  expect chosen(tab).is_empty() and tab.value("Childhood word") == ""
}

test "pairing a couple again with their names the other way round is a move" {
  tab = open_tab("/?night=tea-37")
  introduce(tab, "COMPANION", "SUBMARINE", "MAIN")
  introduce(tab, "SUBMARINE", "COMPANION", "MAIN")
  expect names_on_card(tab) == ["SUBMARINE and COMPANION"]
  tab.click("Undo")
  expect news(tab) == "Took back pairing SUBMARINE and COMPANION with MAIN."
  expect names_on_card(tab) == ["COMPANION and SUBMARINE"]
  expect dancing(tab) == ["COMPANION", "SUBMARINE"]
}

test "an undo that leads back to a dead end says both things" {
  tab = open_tab("/?night=rehearsal-1")
  introduce(tab, "PLANET", "CLARINET", "LANE")
  introduce(tab, "PLANET", "PAINTER", "PANT")
  tab.click("Undo")
  expect tab.texts(css(".remarks p")) == [
    "Took back pairing PLANET and PAINTER with PANT.",
    "No two guests who are still sitting share a word. Someone will have to cut in.",
  ]
}

test "starting over, Sit down and Dance again can each be taken back" {
  tab = cut_in_on_tea_37()
  for (move, taken_back) in [
    (PageMove.start_over, "starting over"),
    (:sit_down("SUBMARINE", "TRAMPOLINE"), "sitting SUBMARINE and TRAMPOLINE down"),
    (:dance_again("COMPANION", "SUBMARINE"), "pairing COMPANION and SUBMARINE with MAIN"),
  ] {
    make_move(tab, move)
    expect not dancing(tab).has("TRAMPOLINE")
    wait(1s)
    tab.click("Undo")
    expect news(tab) == "Took back {taken_back}."
    expect dancing(tab) == ["SUBMARINE", "TRAMPOLINE"] and card(tab) == ["MAIN", "RAMP", "MINE"]
  }
}

test "a hint that's taken back leaves the one before it on show, and is the next to be given" {
  tab = open_tab("/?night=rehearsal-1")
  win_first_night(tab)
  tab.click("Sit down: PLANET and PAINTER")
  for _ in 0..2 { tab.click("Hint") }
  expect remark(tab) == "PLANET is waiting for PAINTER."
  tab.click("Undo")
  expect news(tab) == "Took back a hint. The guest book remembers it." and chosen(tab).is_empty()
  expect remark(tab)
    == "Apart from couples who are already right, only one guest shares a word with PLANET."
  tab.click("Hint")
  expect remark(tab) == "PLANET is waiting for PAINTER." and news(tab) == ""
}

test "a press of Hint that gives nothing new isn't a move" {
  tab = open_tab("/?night=rehearsal-1")
  for _ in 0..5 { tab.click("Hint") }
  tab.click("Undo")
  expect remark(tab)
    == "CHARIOT and CLARINET remember a word of 4 letters that starts with C and ends with T."
}

test "the book counts each hint that was given once, whatever is taken back" {
  (moves, result) = each<(List<PageMove>, Str)>(
    ([:hint, :undo], "1 hint"),
    ([:hint, :undo, :hint], "2 hints"),
    ([:hint, :hint, :start_over, :undo], "2 hints"),
  )

  tab = open_tab("/?night=rehearsal-1")
  introduce(tab, "PLANET", "PAINTER", "PANT")
  for move in moves { make_move(tab, move) }
  tab.press("escape")
  introduce(tab, "CHARIOT", "CLARINET", "CART")
  expect mark_of(tab, "Rehearsal", 1) == "finished with {result}"
}

test "the last couple can be taken back from the ending, but the first finish stands" {
  tab = open_tab("/?night=rehearsal-1")
  win_first_night(tab)
  tab.click("Undo")
  expect card(tab) == ["PANT"] and not tab.is_visible("Nobody is left sitting.")
  tab.reload()
  expect mark_of(tab, "Rehearsal", 1) == "starred, finished with no hints"
}

test "an undo that brings back the ending says so there" {
  tab = open_tab("/?night=rehearsal-1")
  win_first_night(tab)
  start_over(tab)
  tab.click("Undo")
  expect tab.is_visible("Nobody is left sitting.") and news(tab) == "Took back starting over."
}

test "there's nothing to take back after a reload" {
  tab = cut_in_on_tea_37()
  expect tab.is_visible("Undo")
  tab.reload()
  expect not tab.is_visible("Undo")
}

type KeyedMove = pair | finish | start_over

test "by keyboard, Undo is just past the form and the ending, and just before the card" {
  (move, key, presses) =
    each((KeyedMove.pair, "tab", 3), (:finish, "tab", 4), (:start_over, "shift+tab", 1))
  tab = open_tab("/?night=rehearsal-1")
  if move == :finish { introduce(tab, "CHARIOT", "CLARINET", "CART") }
  prepare(tab, "PLANET", "PAINTER", "PANT")
  tab.press("enter")
  if move == :start_over {
    for control in ["Start this night over", "Start over"] { tab.press_in(control, "space") }
  }

  for _ in 0..presses { tab.press(key) }
  expect tab.is_focused("Undo")
  tab.press("enter")
  expect tab.is_focused(css(".undo-news")) and card(tab).has("PANT") == (move == :start_over)
}

// At the foot of a long page, Undo scrolls back to the form, and leaves something else in its
// place.
test "a double press of Undo leaves the page as a single one does" {
  set_time_limit(3m)
  way = each(Way.mouse, Way.finger, Way.enter, Way.space)
  pressed = expect_double_press_to_count_once(way, "Undo", width: 320, height: 400, tab => {
    tab.visit("/")
    win_first_night(tab)
    tab.focus("Start this night over")
    if way is :enter | :space { tab.focus("Undo") }
  })

  expect card(pressed) == ["PANT"]
}

test "another tab's play on another night doesn't matter, and isn't erased" {
  first = open_tab("/?night=tea-37")
  introduce(first, "COMPANION", "SUBMARINE", "MAIN")
  second = open_tab("/?night=rehearsal-1")
  introduce(second, "PLANET", "PAINTER", "PANT")
  first.click("Undo")
  for tab in [first, second] { tab.reload() }
  expect card(first).is_empty() and dancing(second) == ["PAINTER", "PLANET"]
}

test "nor does its visit to this night, or a press there that changes nothing" {
  set_time_limit(2m)
  first = cut_in_on_tea_37()
  second = open_tab("/?night=tea-36")
  second.click("Next night")
  introduce(second, "SUBMARINE", "TRAMPOLINE", "MINE")
  expect not second.is_visible("Undo")
  first.click("Undo")
  wait(10ms)
  expect card(second) == ["MAIN", "RAMP"]
}

test "only the tab that made a night's last move can take it back" {
  (first, second) = (open_tab("/?night=tea-37"), open_tab("/?night=tea-37"))
  introduce(first, "COMPANION", "SUBMARINE", "MAIN")
  introduce(second, "TRAMPOLINE", "GRAMOPHONE", "RAMP")
  wait(10ms)
  expect not first.is_visible("Undo")
  second.click("Undo")
  wait(10ms)
  for tab in [first, second] { expect card(tab) == ["MAIN"] and not tab.is_visible("Undo") }
}

test "a tab that missed another's moves on this night doesn't take them back" {
  set_time_limit(2m)
  (tab, other) = (open_tab("/?night=tea-37"), open_tab("/?night=tea-37", browser: "other"))
  introduce(tab, "COMPANION", "SUBMARINE", "MAIN")
  copy_saves(tab, other)
  if each(true, false) {
    introduce(other, "TRAMPOLINE", "GRAMOPHONE", "RAMP")

    // A tab that runs an earlier version writes no stamp.
    put_save(tab, save_in(other), is_heard: false)
  } else {
    start_over(other)
    introduce(other, "COMPANION", "SUBMARINE", "MAIN")
    expect save_in(other) == save_in(tab)
    copy_saves(other, tab, is_heard: false)
  }

  tab.click("Undo")
  expect news(tab) == "Nothing was taken back: another tab changed this night."
  expect card(tab) == card(other) and not tab.is_visible("Undo")
  expect save_in(tab) == save_in(other)
}

test "a tab that missed another night's save, sound or damaged, can still undo" {
  set_time_limit(2m)
  is_damaged = each(false, true)
  (tab, other) = (cut_in_on_tea_37(), open_tab("/?night=rehearsal-1", browser: "other"))
  copy_saves(tab, other)
  introduce(other, "PLANET", "PAINTER", "PANT")
  other.click("Next night")
  sound = save_in(other) else ""
  save = if is_damaged { sound.replace(`"number":2`, `"number":200`) } else { sound }
  put_save(tab, save, is_heard: false)
  tab.click("Undo")
  expect says_damaged(tab) == is_damaged
  expect (set_aside_in(tab) == save) == is_damaged
  tab.reload()
  expect card(tab) == ["MAIN", "RAMP"]
  tab.visit("/?night=rehearsal-1")
  expect card(tab) == ["PANT"]
}

test "a move is taken back when storage is full, for the move, the undo or both" {
  (is_full_for_move, is_full_for_undo) = each((true, true), (true, false), (false, true))
  tab = open_tab("/?night=rehearsal-1")
  introduce(tab, "PLANET", "PAINTER", "PANT")
  tab.set_storage_full(is_full_for_move)
  introduce(tab, "PLANET", "CLARINET", "LANE")
  tab.set_storage_full(is_full_for_undo)
  tab.click("Undo")
  expect card(tab) == ["PANT"] and dancing(tab) == ["PAINTER", "PLANET"]
}

test "a tab whose move wasn't saved doesn't undo over another tab's move" {
  is_same_night = each(true, false)
  tab = open_tab("/?night=tea-37")
  other = open_tab(if is_same_night { "/?night=tea-37" } else { "/?night=tea-38" })
  tab.set_storage_full(true)
  introduce(tab, "COMPANION", "SUBMARINE", "MAIN")
  tab.set_storage_full(false)
  other.click("Hint")
  wait(10ms)
  if is_same_night { expect not tab.is_visible("Undo") } else { tab.click("Undo") }
  other.reload()
  expect remark(other).starts_with("Only one guest")
}

test "with all 400 nights saved, a move and an undo leave the save as it was" {
  set_time_limit(3m)
  save = json.encode(finished_diary(Occasion.all.flat_map(nights_of)))
  tab = open_with(save, "/")
  start_over(tab)
  expect save_in(tab) != save
  tab.click("Undo")
  expect save_in(tab) == save
}

test "a night from before the book keeps its mark when its first move is taken back" {
  tab = open_with(json.encode(before_book(finished_diary(nights_of(:tea)[..2]))), "/")
  start_over(tab)
  tab.click("Undo")
  tab.reload()
  expect tab.is_visible("You reunited 3 couples, with no false leads and 2 hints.")
  expect mark_of(tab, "Tea dance", 2) == "finished with 2 hints" and not says_damaged(tab)
}

test "a tab whose move wasn't saved has nothing to take back after another tab's Undo" {
  (first, second) = (open_tab("/?night=tea-37"), open_tab("/?night=tea-37"))
  introduce(first, "COMPANION", "SUBMARINE", "MAIN")
  second.set_storage_full(true)
  introduce(second, "TRAMPOLINE", "GRAMOPHONE", "RAMP")
  second.set_storage_full(false)
  first.click("Undo")
  wait(10ms)
  expect not second.is_visible("Undo")
  for tab in [first, second] {
    tab.reload()
    expect card(tab).is_empty()
  }
}

// Storage that's nearly full may have room for a save, but not for its stamp.
type Notice = heard | missed | unstamped

test "however another tab changes this night, Undo takes nothing back and erases nothing" {
  set_time_limit(2m)
  is_saved = each(false, true)
  sit_down = PageMove.sit_down("COMPANION", "SUBMARINE")
  (move, is_changed_back) = each<(PageMove, Bool)>(
    (:undo, false),
    (:hint, false),
    (sit_down, false),
    (:start_over, false),
    (sit_down, true),
  )

  notice = each(Notice.heard, Notice.missed, Notice.unstamped)

  // The other tab can't undo once it has seen this one's move, and only a stamp shows a change that
  // has been changed back.
  if (is_saved and move == :undo) or (notice == :unstamped and is_changed_back) { return }

  (tab, other) = (open_tab("/?night=tea-37"), open_tab("/?night=tea-37", browser: "other"))
  introduce(other, "COMPANION", "SUBMARINE", "MAIN")
  copy_saves(other, tab)
  tab.set_storage_full(not is_saved)
  introduce(tab, "TRAMPOLINE", "GRAMOPHONE", "RAMP")
  tab.set_storage_full(false)
  copy_saves(tab, other)
  make_move(other, move)
  if is_changed_back { other.click("Undo") }
  if notice == :unstamped {
    put_save(tab, save_in(other))
  } else {
    copy_saves(other, tab, is_heard: notice == :heard)
  }

  if notice == :missed {
    tab.click("Undo")
    expect news(tab) == "Nothing was taken back: another tab changed this night."
  }

  expect not tab.is_visible("Undo")
  expect card(tab) == if is_saved { card(other) } else { ["MAIN", "RAMP"] }
  expect save_in(tab) == save_in(other)
}

test "taking back a move that was never saved leaves another tab its own Undo" {
  (first, second) = (open_tab("/?night=tea-37"), open_tab("/?night=tea-37"))
  introduce(first, "COMPANION", "SUBMARINE", "MAIN")
  second.set_storage_full(true)
  introduce(second, "TRAMPOLINE", "GRAMOPHONE", "RAMP")
  second.set_storage_full(false)
  for tab in [second, first] { tab.click("Undo") }
  expect news(first) == "Took back pairing COMPANION and SUBMARINE with MAIN."
}

// Its diary is then the one that it last saved, so it goes back to reading the other tab's.
test "a tab that reverses its unsaved move by hand can't undo what another did meanwhile" {
  (tab, other) = (open_tab("/?night=tea-37"), open_tab("/?night=tea-37"))
  introduce(tab, "COMPANION", "SUBMARINE", "MAIN")
  tab.set_storage_full(true)
  tab.click("Sit down: COMPANION and SUBMARINE")
  tab.set_storage_full(false)
  introduce(other, "TRAMPOLINE", "GRAMOPHONE", "RAMP")
  if each(false, true) { add_unreadable_night(tab) }
  wait(1s)
  tab.click("Dance again: COMPANION and SUBMARINE")
  expect card(tab) == ["MAIN", "RAMP"] and not tab.is_visible("Undo") and other.is_visible("Undo")
}

test "Undo says what it took back, though the move wasn't saved and another night has been" {
  set_time_limit(2m)
  (first, second) = (open_tab("/?night=tea-37"), open_tab("/?night=rehearsal-1"))
  introduce(first, "COMPANION", "SUBMARINE", "MAIN")
  first.set_storage_full(true)
  introduce(first, "TRAMPOLINE", "GRAMOPHONE", "RAMP")
  first.set_storage_full(false)
  introduce(second, "PLANET", "PAINTER", "PANT")
  first.click("Undo")
  expect news(first) == "Took back pairing TRAMPOLINE and GRAMOPHONE with RAMP."
  for _ in 0..2 {
    expect card(first) == ["MAIN"] and dancing(first) == ["COMPANION", "SUBMARINE"]
    expect card(second) == ["PANT"]
    for tab in [first, second] { tab.reload() }
  }
}

test "whatever becomes of the save and of other nights, Undo says what it took back" {
  set_time_limit(2m)
  (move, said) = each(
    (PageMove.sit_down("PLANET", "PAINTER"), "Took back sitting PLANET and PAINTER down."),
    (:hint, "Took back a hint. The guest book remembers it."),
    (:start_over, "Took back starting over."),
  )

  (is_full_for_move, is_full_for_undo) = each((true, true), (true, false), (false, true))
  is_other_first = each(true, false)
  (tab, other) = (open_tab("/?night=rehearsal-1"), open_tab("/?night=rehearsal-2"))
  introduce(tab, "PLANET", "PAINTER", "PANT")
  tab.set_storage_full(is_full_for_move)
  make_move(tab, move)
  for is_others_turn in [is_other_first, not is_other_first] {
    tab.set_storage_full(is_full_for_undo and not is_others_turn)
    if is_others_turn { other.click("Hint") } else { tab.click("Undo") }
    wait(1s)
  }

  expect news(tab) == said and tab.is_focused(css(".undo-news"))
  expect card(tab) == ["PANT"] and dancing(tab) == ["PAINTER", "PLANET"]
  other.reload()
  expect remark(other).starts_with("Only one guest")
}
