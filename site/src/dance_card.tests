import test_tabs { css, open_tab }
import ./helpers/moves { introduce, start_over }
import ./helpers/screen { card, dancing, names_on_card, remark }

with test_tabs

test "the card has a line for each couple, with their latest word" {
  tab = open_tab("/")
  introduce(tab, "PLANET", "PAINTER", "pant")
  introduce(tab, "PLANET", "CLARINET", "lane")
  introduce(tab, "PAINTER", "PLANET", "pane")
  introduce(tab, "CHARIOT", "CLARINET", "cat")
  expect card(tab) == ["PANE", "LANE"]
  expect names_on_card(tab) == ["PAINTER and PLANET", "PLANET and CLARINET"]
  expect tab.texts(css(".card-line button")) == ["Sit down", "Dance again"]
}

test "a couple on the card can sit down, and cut back in without the word being typed" {
  tab = open_tab("/")
  introduce(tab, "PLANET", "PAINTER", "pant")
  tab.click("Sit down: PLANET and PAINTER")
  expect dancing(tab).is_empty()
  introduce(tab, "PLANET", "CLARINET", "lane")
  tab.click("Dance again: PLANET and PAINTER")
  expect dancing(tab) == ["PAINTER", "PLANET"]
}

test "starting over asks first" {
  tab = open_tab("/")
  introduce(tab, "PLANET", "PAINTER", "pant")
  tab.click("Start this night over")
  expect tab.has_text(css("dialog"), "The guest book remembers every hint, and your first finish.")
  tab.click("Cancel")
  expect dancing(tab).size == 2
  start_over(tab)
  tab.reload()
  expect dancing(tab).is_empty() and card(tab).is_empty()
}

test "starting over erases tonight's hints, and no other night" {
  tab = open_tab("/?night=ball-13")
  introduce(tab, "MEMORABLE", "MARMALADE", "rale")
  tab.visit("/?night=rehearsal-1")
  introduce(tab, "PLANET", "PAINTER", "pant")
  tab.click("Hint")
  start_over(tab)
  tab.reload()
  expect remark(tab).starts_with("Pick two guests")
  tab.visit("/?night=ball-13")
  expect dancing(tab) == ["MARMALADE", "MEMORABLE"]
}
