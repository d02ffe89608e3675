import json
import test_tabs { css, open_tab, wait }
import ./helpers/moves { ball_13_couples, follow_hints, introduce, start_over, win_first_night }
import ./helpers/saves { finished_diary, nights_of, open_with, put_save }
import ./helpers/screen { dancing, mark_of }

with test_tabs

fn expect_result(text: Str, result: Str, code: Str) {
  [first, link] = text.lines() else panic("{text} isn't two lines")
  expect first == "The Reunion of Long Words, {result}"
  expect link.starts_with("http") and link.ends_with("/?night={code}")
}

test "the finale comes when the last couple stands, and goes if they sit down" {
  tab = open_tab("/")
  introduce(tab, "PLANET", "PAINTER", "pant")
  expect not tab.is_visible("Nobody is left sitting.") and tab.count(css(".step")) == 0
  introduce(tab, "CLARINET", "CHARIOT", "cart")
  expect tab.is_visible("Nobody is left sitting.") and tab.is_focused(css("#finale-title"))
  expect tab.texts(css(".summary")) == ["You reunited 2 couples, with no false leads and no hints."]
  tab.click("Sit down: PLANET and PAINTER")
  expect not tab.is_visible("Nobody is left sitting.")
}

test "the summary counts each false lead once, and only hints that told something" {
  tab = open_tab("/")
  introduce(tab, "PLANET", "CLARINET", "lane")
  introduce(tab, "CLARINET", "PLANET", "lane")
  for _ in 0..6 { tab.click("Hint") }
  tab.press("escape")
  win_first_night(tab)
  expect tab.texts(css(".summary")) == ["You reunited 2 couples, with 1 false lead and 4 hints."]
}

test "the explanation gives each step, and the matches that led nowhere" {
  tab = open_tab("/")
  win_first_night(tab)
  expect tab.texts(css(".step"))
    == ["CHARIOT could only dance with CLARINET.", "That left PLANET with only PAINTER."]
  expect tab.texts(css(".flames")) == ["CLARINET also shares LANE with PLANET."]
}

test "the finale leads on, and copies the result with a link to this night" {
  tab = open_tab("/")
  win_first_night(tab)
  expect tab.texts(css(".result")) == ["In the guest book: finished with no hints ★"]
  tab.click("Copy result")
  expect_result(tab.copied() else "", "Rehearsal 1: finished with no hints ★", "rehearsal-1")
  expect tab.count(css(".uncopied")) == 0
  tab.click("Play the next night")
  expect tab.is_visible("Night 2") and dancing(tab).is_empty()
  tab.click("Previous night")
  tab.click("Try 6 guests")
  expect tab.address() == "/?night=tea-1"
}

test "hints alone get everyone at a grand ball dancing" {
  tab = open_tab("/?night=ball-1")
  for _ in 0..6 { follow_hints(tab) }
  expect dancing(tab).size == 12 and tab.count(css(".couple")) == 6
  expect tab.texts(css(".summary")) == ["You reunited 6 couples, with no false leads and 24 hints."]
}

test "the summary tells false leads from true matches, whichever guest was picked first" {
  tab = open_tab("/?night=ball-13")
  introduce(tab, "MEMORABLE", "PORTABLE", "oral")
  introduce(tab, "MARMALADE", "PORTABLE", "rale")
  introduce(tab, "PORTABLE", "OBSTACLE", "tale")
  for _ in 0..5 { follow_hints(tab) }
  expect tab.texts(css(".summary")) == ["You reunited 6 couples, with 2 false leads and 20 hints."]
}

// The expected words come from a separate search of the word lists.
test "the explanation of a longer night names every false lead" {
  tab = open_tab("/?night=tea-1")
  for _ in 0..3 { follow_hints(tab) }
  expect tab.texts(css(".step")) == [
    "SOLITAIRE could only dance with STALACTITE.",
    "That left SPARKLER with only OBSTACLE.",
    "That left TRAMPOLINE with only DRAINPIPE.",
  ]

  expect tab.texts(css(".flames")) == [
    "STALACTITE also shares SALE with SPARKLER and OBSTACLE, and TALE with TRAMPOLINE.",
    "OBSTACLE also shares TALE with TRAMPOLINE.",
  ]
}

test "the explanation names together the guests who share the same word" {
  tab = open_tab("/?night=ball-13")
  for (first, second, word) in ball_13_couples { introduce(tab, first, second, word) }
  expect tab.texts(css(".flames"))[0]
    == "ENTERTAINER also shares NINE with BRANDYWINE and NIGHTINGALE."
}

test "the summary is of the present attempt, and the result is of the first finish" {
  set_time_limit(2m)
  tab = open_tab("/?night=rehearsal-2")
  for _ in 0..5 { tab.click("Hint") }
  tab.press("escape")
  introduce(tab, "MEDALLION", "SUBMARINE", "MAIN")
  start_over(tab)
  expect mark_of(tab, "Rehearsal", 2) == "begun"
  tab.click("Hint")
  for hints in ["1 hint", "no hints"] {
    tab.press("escape")
    introduce(tab, "MEDALLION", "SUBMARINE", "MAIN")
    introduce(tab, "SCOUNDREL", "CROCODILE", "CODE")
    wait(1s)
    expect tab.texts(css(".summary"))
      == ["You reunited 2 couples, with no false leads and {hints}."]
    expect tab.texts(css(".result")) == ["In the guest book: finished with 5 hints"]
    tab.click("Copy result")
    expect_result(tab.copied() else "", "Rehearsal 2: finished with 5 hints", "rehearsal-2")
    start_over(tab)
  }
}

test "the next night is the next that's never been finished, though the arrow steps by one" {
  (control, code) = each(("Play the next night", "rehearsal-3"), ("Next night", "rehearsal-1"))
  tab = open_with(json.encode(finished_diary(nights_of(:rehearsal)[..2])), "/?night=rehearsal-3")
  tab.click("Hint")
  tab.visit("/?night=rehearsal-100")
  introduce(tab, "CUSTOMER", "COUNTESS", "CUTE")
  introduce(tab, "CONJURER", "COLONNADE", "CONE")
  wait(1s)
  tab.click("Guest book")
  expect tab.is_visible("3 finished and 1 starred")
  tab.click("Close")
  tab.click(control)
  expect tab.address() == "/?night={code}"
}

test "with every night of the occasion finished, the finale says so and offers the book" {
  set_time_limit(2m)
  nights = nights_of(:rehearsal)
  tab = open_with(json.encode(finished_diary(nights[..99])), "/?night=rehearsal-1")
  expect tab.is_visible("Play the next night") and tab.count(css(".all-finished")) == 0

  // Another tab finishes the last night, and a tab that isn't told finds out when it tries to go.
  is_heard = each(true, false)
  put_save(tab, json.encode(finished_diary(nights)), is_heard: is_heard)
  if not is_heard { tab.click("Play the next night") }
  wait(1s)
  expect tab.is_visible("You've finished all 100 Rehearsal nights.")
  expect not tab.is_visible("Play the next night") and tab.address() == "/?night=rehearsal-1"
  tab.click("Open the guest book")
  expect tab.is_visible("100 finished and 20 starred")
}

type Refuser {}

Refuser is Copier {
  fn write(self, _text: Str) -> Copier.write { :refused }
}

test "if the browser won't copy the result, it stays on the page" with Copier = Refuser {} {
  tab = open_with(json.encode(finished_diary(nights_of(:tea)[..1])), "/")
  tab.click("Copy result")
  wait(1m)
  expect tab.copied() is none
  expect tab.has_text(css(".uncopied"), "Words, Tea dance 1: finished with 1 hint")
  expect tab.has_text(css(".uncopied"), "/?night=tea-1")
}
