import test_tabs { css, open_tab }

with test_tabs

test "the guests sit in alphabetical order, which doesn't give the answer away" {
  tab = open_tab("/")
  expect tab.texts(css(".guest .name")) == ["CHARIOT", "CLARINET", "PAINTER", "PLANET"]
}
