import test_tabs { BrowserTab, css, open_tab }
import ./app { dancing, introduce }

with test_tabs

fn is_warned(tab: BrowserTab) -> Bool {
  tab.is_visible("Some saved progress couldn't be read, but you can play on.")
}

test "one damaged night doesn't wipe out another, and the page says that it couldn't be read" {
  tab = open_tab("/?night=rehearsal-1")
  introduce(tab, "PLANET", "PAINTER", "PANT")
  tab.visit("/?night=ball-13")
  introduce(tab, "MEMORABLE", "MARMALADE", "MALE")
  damaged = (tab.stored(:local, "reunion") else "").replace("13", "130")
  tab.store(:local, "reunion", damaged)
  tab.visit("/?night=rehearsal-1")
  expect dancing(tab) == ["PAINTER", "PLANET"] and is_warned(tab)
  tab.click("Hint")
  tab.reload()
  expect dancing(tab) == ["PAINTER", "PLANET"] and not is_warned(tab)
  tab.visit("/?night=ball-13")
  expect dancing(tab).is_empty() and tab.count(css(".card-line")) == 0
  expect tab.stored(:local, "reunion.unread") == damaged
}

test "a save that isn't a diary is reported, and play goes on" {
  tab = open_tab("/")
  expect not is_warned(tab)
  tab.store(:local, "reunion", "not a diary")
  tab.visit("/")
  expect is_warned(tab) and tab.address() == "/?night=rehearsal-1" and dancing(tab).is_empty()
  introduce(tab, "PLANET", "PAINTER", "PANT")
  expect dancing(tab) == ["PAINTER", "PLANET"] and not is_warned(tab)
  expect tab.stored(:local, "reunion.unread") == "not a diary"
}
