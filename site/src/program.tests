import test_tabs { css, open_tab }
import ./app { chosen, dancing, introduce }

with test_tabs

test "each occasion has as many guests as its tab says" {
  (title, count) = each(("Rehearsal", 4), ("Tea dance", 6), ("Supper dance", 8), ("Grand ball", 12))
  tab = open_tab("/?night=tea-9")
  tab.click(css("[role=tab]", showing: title))
  expect tab.texts(css("[role=tab][aria-selected=true] small")) == ["{count} guests"]
  expect tab.count(css(".guest")) == count
}

test "a night's address brings a friend the same guests" {
  tab = open_tab("/?night=supper-100")
  tab.click("Next night")
  expect tab.is_visible("Night 1") and tab.address() == "/?night=supper-1"
  friend = open_tab(tab.address(), browser: "phone")
  expect friend.texts(css(".guest .name")) == tab.texts(css(".guest .name"))
}

test "an address that names no night opens the first" {
  tab = open_tab("/?night=tea-999")
  expect tab.is_visible("PLANET") and tab.address() == "/?night=rehearsal-1"
}

test "a half-made introduction doesn't follow the player to a smaller party" {
  tab = open_tab("/?night=ball-1")
  for name in tab.texts(css(".guest .name"))[10..] { tab.click(name) }
  tab.type("Childhood word", "pan")
  tab.click(css("[role=tab]", showing: "Rehearsal"))
  expect chosen(tab).is_empty() and tab.value("Childhood word") == ""

  introduce(tab, "PLANET", "PAINTER", "pant")
  tab.click(css("[role=tab]", showing: "Rehearsal"))
  expect dancing(tab).size == 2
}

test "a night that was opened by a link is remembered once it's left" {
  tab = open_tab("/?night=tea-37")
  tab.click(css("[role=tab]", showing: "Rehearsal"))
  if each(true, false) { tab.reload() }
  tab.click(css("[role=tab]", showing: "Tea dance"))
  expect tab.is_visible("Night 37")
}

test "opening a link and doing nothing leaves the player's place where it was" {
  tab = open_tab("/?night=tea-6")
  tab.click("Hint")
  tab.visit("/?night=tea-37")
  tab.visit("/")
  expect tab.address() == "/?night=tea-6"
}
