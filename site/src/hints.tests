import test_tabs { css, open_tab }
import ./helpers/moves { introduce }
import ./helpers/screen { chosen, remark }

with test_tabs

test "each hint gives away a little more, and the last one works" {
  tab = open_tab("/")
  tab.click("Hint")
  expect remark(tab) == "Only one guest in the hall shares a word with CHARIOT."
  expect chosen(tab) == ["CHARIOT"]
  tab.click("Hint")
  expect remark(tab) == "CHARIOT is waiting for CLARINET."
  expect chosen(tab) == ["CHARIOT", "CLARINET"]
  tab.click("Hint")
  expect remark(tab)
    == "CHARIOT and CLARINET remember a word of 4 letters that starts with C and ends with T."
  tab.click("Hint")
  tab.click("Hint")
  tab.type("Childhood word", "cart")
  expect remark(tab) == "CHARIOT and CLARINET remember CART."
  tab.click("Dance")

  tab.click("Hint")
  expect remark(tab)
    == "Apart from couples who are already right, only one guest shares a word with PLANET."
}

test "a hint leads the way out of a dead end" {
  tab = open_tab("/")
  introduce(tab, "PLANET", "CLARINET", "lane")
  tab.click("Hint")
  tab.click("Hint")
  tab.type("Childhood word", "cart")
  tab.click("Dance")
  expect tab.texts(css(".guest.dancing small")) == ["with CLARINET", "with CHARIOT"]
}

test "the outline of a longer word gives its own size" {
  tab = open_tab("/?night=tea-39")
  for _ in 0..3 { tab.click("Hint") }
  expect remark(tab)
    == "MONUMENT and MOUNTAIN remember a word of 5 letters that starts with M and ends with T."
  tab.click("Hint")
  expect remark(tab) == "MONUMENT and MOUNTAIN remember MOUNT."
}
