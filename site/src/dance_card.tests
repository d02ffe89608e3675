import test_tabs { css, open_tab }
import ./helpers/moves { introduce }
import ./helpers/screen { card, dancing, names_on_card }

with test_tabs

test "the card has a line for each couple, with their latest word" {
  tab = open_tab("/")
  introduce(tab, "PLANET", "PAINTER", "pant")
  introduce(tab, "PLANET", "CLARINET", "lane")
  introduce(tab, "PAINTER", "PLANET", "pane")
  introduce(tab, "CHARIOT", "CLARINET", "cat")
  expect card(tab) == ["PANE", "LANE"]
  expect names_on_card(tab) == ["PAINTER and PLANET", "PLANET and CLARINET"]
  expect tab.texts(css(".card-line button")) == ["Sit down", "Dance again"]
}

test "a couple on the card can sit down, and cut back in without the word being typed" {
  tab = open_tab("/")
  introduce(tab, "PLANET", "PAINTER", "pant")
  tab.click("Sit down: PLANET and PAINTER")
  expect dancing(tab).is_empty()
  introduce(tab, "PLANET", "CLARINET", "lane")
  tab.click("Dance again: PLANET and PAINTER")
  expect dancing(tab) == ["PAINTER", "PLANET"]
}
