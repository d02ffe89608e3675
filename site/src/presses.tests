import test_tabs { BrowserTab, open_tab, wait }
import ./app { dancing, introduce, remark }

with test_tabs

fn prepare(tab: BrowserTab, first: Str, second: Str, word: Str) {
  tab.click(first)
  tab.click(second)
  tab.type("Childhood word", word)
}

fn click_in_place(tab: BrowserTab) {
  tab.pointer_down()
  tab.pointer_up()
}

test "pressing Dance or Enter twice doesn't spoil the dance" {
  tab = open_tab("/?night=rehearsal-1")
  prepare(tab, "PLANET", "PAINTER", "PANT")
  if each(true, false) {
    tab.double_click("Dance")
  } else {
    for _ in 0..2 { tab.press("enter") }
  }

  expect dancing(tab) == ["PAINTER", "PLANET"]
  expect remark(tab) == "PLANET and PAINTER were both PANT once."
}

test "pressing Dance twice for the last couple doesn't skip the ending" {
  tab = open_tab("/?night=rehearsal-1")
  tab.resize(375, 667)
  introduce(tab, "PLANET", "PAINTER", "PANT")
  prepare(tab, "CHARIOT", "CLARINET", "CART")
  tab.hover("Dance")
  click_in_place(tab)
  wait(150ms)
  click_in_place(tab)
  expect tab.address() == "/?night=rehearsal-1" and tab.is_visible("Nobody is left sitting.")
  wait(1s)
  tab.click("Try 6 guests")
  expect tab.address() == "/?night=tea-1"
}

test "Dance with nobody picked asks for two guests" {
  tab = open_tab("/?night=rehearsal-1")
  tab.click("Dance")
  expect remark(tab) == "Pick two guests first."
}
