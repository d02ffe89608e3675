import test_tabs { BrowserTab, css, open_tab }
import ./app { dancing, introduce, remark }

with test_tabs

pub fn win_first_night(tab: BrowserTab) {
  introduce(tab, "PLANET", "PAINTER", "pant")
  introduce(tab, "CLARINET", "CHARIOT", "cart")
}

pub const ball_13_couples: List<(Text, Text, Text)> = [
  ("NEWSPAPER", "ENTERTAINER", "NEAR"),
  ("BRANDYWINE", "NIGHTINGALE", "NINE"),
  ("OBSTACLE", "PORTABLE", "TALE"),
  ("PERFORMER", "SEMAPHORE", "PORE"),
  ("MEMORABLE", "MARMALADE", "MALE"),
  ("MARIONETTE", "MOUNTAIN", "MAIN"),
]

// Takes all four hints for one couple, and types the word that the last gives away.
pub fn follow_hints(tab: BrowserTab) {
  for _ in 0..4 { tab.click("Hint") }
  told = remark(tab)
  tab.type("Childhood word", (told.cut_last(' ').1 else "").replace(".", ""))
  tab.click("Dance")
}

test "the finale comes when the last couple stands, and goes if they sit down" {
  tab = open_tab("/")
  introduce(tab, "PLANET", "PAINTER", "pant")
  expect not tab.is_visible("Nobody is left sitting.") and tab.count(css(".step")) == 0
  introduce(tab, "CLARINET", "CHARIOT", "cart")
  expect tab.is_visible("Nobody is left sitting.") and tab.is_focused(css("#finale-title"))
  expect tab.texts(css(".summary")) == ["You reunited 2 couples, with no false leads and no hints."]
  tab.click("Sit down: PLANET and PAINTER")
  expect not tab.is_visible("Nobody is left sitting.")
}

test "the summary counts each false lead once, and only hints that told something" {
  tab = open_tab("/")
  introduce(tab, "PLANET", "CLARINET", "lane")
  introduce(tab, "CLARINET", "PLANET", "lane")
  for _ in 0..6 { tab.click("Hint") }
  tab.press("escape")
  win_first_night(tab)
  expect tab.texts(css(".summary")) == ["You reunited 2 couples, with 1 false lead and 4 hints."]
}

test "the explanation gives each step, and the matches that led nowhere" {
  tab = open_tab("/")
  win_first_night(tab)
  expect tab.texts(css(".step"))
    == ["CHARIOT could only dance with CLARINET.", "That left PLANET with only PAINTER."]
  expect tab.texts(css(".flames")) == ["CLARINET also shares LANE with PLANET."]
}

test "the finale leads on, and copies a link to this night" {
  tab = open_tab("/")
  win_first_night(tab)
  tab.click("Copy link")
  expect (tab.copied() else "").ends_with("/?night=rehearsal-1")
  tab.click("Play the next night")
  expect tab.is_visible("Night 2") and dancing(tab).is_empty()
  tab.click("Previous night")
  tab.click("Try 6 guests")
  expect tab.address() == "/?night=tea-1"
}

test "hints alone get everyone at a grand ball dancing" {
  tab = open_tab("/?night=ball-1")
  for _ in 0..6 { follow_hints(tab) }
  expect dancing(tab).size == 12 and tab.count(css(".couple")) == 6
  expect tab.texts(css(".summary")) == ["You reunited 6 couples, with no false leads and 24 hints."]
}

test "the summary tells false leads from true matches, whichever guest was picked first" {
  tab = open_tab("/?night=ball-13")
  introduce(tab, "MEMORABLE", "PORTABLE", "oral")
  introduce(tab, "MARMALADE", "PORTABLE", "rale")
  introduce(tab, "PORTABLE", "OBSTACLE", "tale")
  for _ in 0..5 { follow_hints(tab) }
  expect tab.texts(css(".summary")) == ["You reunited 6 couples, with 2 false leads and 20 hints."]
}

// The expected words come from a separate search of the word lists.
test "the explanation of a longer night names every false lead" {
  tab = open_tab("/?night=tea-1")
  for _ in 0..3 { follow_hints(tab) }
  expect tab.texts(css(".step")) == [
    "SOLITAIRE could only dance with STALACTITE.",
    "That left SPARKLER with only OBSTACLE.",
    "That left TRAMPOLINE with only DRAINPIPE.",
  ]

  expect tab.texts(css(".flames")) == [
    "STALACTITE also shares SALE with SPARKLER and OBSTACLE, and TALE with TRAMPOLINE.",
    "OBSTACLE also shares TALE with TRAMPOLINE.",
  ]
}

test "the explanation names together the guests who share the same word" {
  tab = open_tab("/?night=ball-13")
  for (first, second, word) in ball_13_couples { introduce(tab, first, second, word) }
  expect tab.texts(css(".flames"))[0]
    == "ENTERTAINER also shares NINE with BRANDYWINE and NIGHTINGALE."
}
