import test_tabs { css, open_tab }
import ./helpers/moves { introduce }
import ./helpers/saves { open_with, published_save, put_save, save_in }
import ./helpers/screen { card, dancing, mark_of, remark, says_damaged }

with test_tabs

// Players' browsers hold seals like those in the next two tests. If either fails, their saves may
// no longer open, so undo the change and leave these texts alone.
test "a move is saved with the published layout and seal" {
  tab = open_tab("/?night=tea-37")
  tab.click("Hint")
  expect save_in(tab)
    == `{"entries":[{"night":{"occasion":"tea","number":37},"matches":[],`
      + `"hinted":["COMPANION"],"all_hints":1,"seal":705087176}]}`
}

test "a sealed first finish opens, and a later move saves it with the same seal" {
  save = `{"entries":[{"night":{"occasion":"rehearsal","number":1},"matches":[],"hinted":[],`
    + `"all_hints":1,"first_finish":1,"seal":156990867}]}`
  tab = open_with(save, "/?night=rehearsal-1")
  expect not says_damaged(tab) and dancing(tab).is_empty() and tab.count(css(".guest")) == 4
  expect mark_of(tab, "Rehearsal", 1) == "finished with 1 hint"
  introduce(tab, "PLANET", "PAINTER", "PANT")
  matches = `"matches":[{"first":"PLANET","second":"PAINTER","word":"PANT","is_dancing":true}]`
  expect save_in(tab) == save.replace(`"matches":[]`, matches)
}

test "a save from the first release still opens" {
  tab = open_tab("/")
  put_save(tab, published_save)
  tab.visit("/")
  expect tab.address() == "/?night=ball-13"
  expect dancing(tab) == ["MARMALADE", "MEMORABLE"]
  expect card(tab) == ["RALE", "TALE"]
  expect remark(tab) == "NEWSPAPER is waiting for ENTERTAINER."
  expect not says_damaged(tab)
}

test "a reload keeps the dancers, the card and the hint" {
  tab = open_tab("/")
  introduce(tab, "PLANET", "CLARINET", "lane")
  introduce(tab, "PLANET", "PAINTER", "pant")
  tab.reload()
  expect dancing(tab) == ["PAINTER", "PLANET"]
  expect card(tab) == ["LANE", "PANT"]
  tab.click("Hint")
  tab.reload()
  expect remark(tab) == "Only one guest in the hall shares a word with CHARIOT."
  tab.click("Sit down: PLANET and PAINTER")
  tab.reload()
  expect dancing(tab).is_empty()
}
