import test_tabs { BrowserTab, css, open_tab, wait }
import ./app { chosen, dancing, introduce, remark }
import ./damage { is_warned }
import ./finale { start_over, win_first_night }
import ./guest_book { mark_of }

with test_tabs

fn card(tab: BrowserTab) -> List<Text> { tab.texts(css(".card-line b")) }

fn news(tab: BrowserTab) -> Text { tab.texts(css(".undo-news")).join("") }

fn cut_in_on_tea_37() -> BrowserTab {
  tab = open_tab("/?night=tea-37")
  introduce(tab, "COMPANION", "SUBMARINE", "MAIN")
  introduce(tab, "TRAMPOLINE", "GRAMOPHONE", "RAMP")
  introduce(tab, "SUBMARINE", "TRAMPOLINE", "MINE")
  tab
}

test "taking back a night's only move leaves it unplayed" {
  tab = open_tab("/?night=rehearsal-1")
  expect not tab.is_visible("Undo")
  introduce(tab, "PLANET", "CLARINET", "LANE")
  tab.click("Undo")
  expect news(tab) == "Took back pairing PLANET and CLARINET with LANE."
  for _ in 0..2 {
    expect dancing(tab).is_empty() and card(tab).is_empty()
    expect mark_of(tab, "Rehearsal", 1) == "unplayed"
    expect not tab.is_visible("Undo") and not is_warned(tab)
    tab.reload()
  }
}

test "a cut-in that's taken back by a double press leaves both couples, and no false lead" {
  tab = cut_in_on_tea_37()
  tab.hover("Undo")
  for _ in 0..2 {
    tab.pointer_down()
    tab.pointer_up()
    wait(150ms)
  }

  expect dancing(tab) == ["COMPANION", "GRAMOPHONE", "SUBMARINE", "TRAMPOLINE"]
  expect card(tab) == ["MAIN", "RAMP"] and chosen(tab).is_empty()
  introduce(tab, "MACAROON", "HONEYMOON", "MOON")
  expect tab.is_visible("You reunited 3 couples, with no false leads and no hints.")
}

test "what isn't a move leaves the move before it to be taken back" {
  tab = open_tab("/?night=rehearsal-1")
  for word in ["PANT", "PANE"] { introduce(tab, "PLANET", "PAINTER", word) }
  match each("nothing more", "the same word", "help", "tonight") {
    "the same word" => introduce(tab, "PLANET", "PAINTER", "PANE")
    "help" => for control in ["How to play", "To the dance"] { tab.click(control) }
    "tonight" => for control in ["Guest book", "Rehearsal 1: begun"] { tab.click(control) }
    else => {}
  }

  introduce(tab, "PLANET", "PAINTER", "PLAN")
  for control in ["Guest book", "Close", "Undo"] { tab.click(control) }
  expect tab.name_of(css("#ballroom")) == "Dancing: PANT" and card(tab) == ["PANT"]
  expect chosen(tab).is_empty() and tab.value("Childhood word") == ""
}

test "starting over, Sit down and Dance again can each be taken back" {
  tab = cut_in_on_tea_37()
  for (control, taken_back) in [
    ("Start this night over", "starting over"),
    ("Sit down: SUBMARINE and TRAMPOLINE", "sitting SUBMARINE and TRAMPOLINE down"),
    ("Dance again: COMPANION and SUBMARINE", "pairing COMPANION and SUBMARINE with MAIN"),
  ] {
    if control == "Start this night over" { start_over(tab) } else { tab.click(control) }
    expect not dancing(tab).has("TRAMPOLINE")
    wait(1s)
    tab.click("Undo")
    expect news(tab) == "Took back {taken_back}."
    expect dancing(tab) == ["SUBMARINE", "TRAMPOLINE"] and card(tab) == ["MAIN", "RAMP", "MINE"]
  }
}

test "a hint that's taken back leaves the one before it on show, and is the next to be given" {
  tab = open_tab("/?night=rehearsal-1")
  win_first_night(tab)
  tab.click("Sit down: PLANET and PAINTER")
  for _ in 0..2 { tab.click("Hint") }
  expect remark(tab) == "PLANET is waiting for PAINTER."
  tab.click("Undo")
  expect news(tab) == "Took back a hint. The guest book remembers it." and chosen(tab).is_empty()
  expect remark(tab)
    == "Apart from couples who are already right, only one guest shares a word with PLANET."
  tab.click("Hint")
  expect remark(tab) == "PLANET is waiting for PAINTER." and news(tab) == ""
}

test "a press of Hint that gives nothing new isn't a move" {
  tab = open_tab("/?night=rehearsal-1")
  for _ in 0..5 { tab.click("Hint") }
  tab.click("Undo")
  expect remark(tab)
    == "CHARIOT and CLARINET remember a word of 4 letters that starts with C and ends with T."
}

test "the book counts each hint that was given once, whatever is taken back" {
  (controls, result) = each(
    ("Hint,Undo", "1 hint"),
    ("Hint,Undo,Hint", "2 hints"),
    ("Hint,Hint,Start this night over,Start over,Undo", "2 hints"),
  )

  tab = open_tab("/?night=rehearsal-1")
  introduce(tab, "PLANET", "PAINTER", "PANT")
  for control in controls.split(',') { tab.click(control) }
  tab.press("escape")
  introduce(tab, "CHARIOT", "CLARINET", "CART")
  expect mark_of(tab, "Rehearsal", 1) == "finished with {result}"
}

test "the last couple can be taken back from the ending, but the first finish stands" {
  tab = open_tab("/?night=rehearsal-1")
  win_first_night(tab)
  tab.click("Undo")
  expect card(tab) == ["PANT"] and not tab.is_visible("Nobody is left sitting.")
  tab.reload()
  expect mark_of(tab, "Rehearsal", 1) == "starred, finished with no hints"
}

test "an undo that brings back the ending says so there" {
  tab = open_tab("/?night=rehearsal-1")
  win_first_night(tab)
  start_over(tab)
  tab.click("Undo")
  expect tab.is_visible("Nobody is left sitting.") and news(tab) == "Took back starting over."
}

test "there's nothing to take back after a reload" {
  tab = cut_in_on_tea_37()
  expect tab.is_visible("Undo")
  tab.reload()
  expect not tab.is_visible("Undo")
}
