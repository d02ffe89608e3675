import test_tabs { css, open_tab }
import ./helpers/screen { chosen }

test "the rules open and close, and leave the player's picks alone" with test_tabs {
  tab = open_tab("/")
  tab.click("PLANET")
  tab.click("How to play")
  expect tab.texts(css("dialog .tile.lit")).join("") == "PANTPANT"
  expect tab.is_visible("Fill the guest book.")
  expect tab.is_visible("Undo takes back your last move:")
  if each(true, false) { tab.press("escape") } else { tab.click("To the dance") }
  expect tab.count(css("dialog")) == 0 and chosen(tab) == ["PLANET"]
}
