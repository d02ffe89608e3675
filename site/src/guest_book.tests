import json
import test_tabs { BrowserTab, css, open_blank_tab, open_tab, wait }
import ./helpers/moves { introduce, open_occasion, start_over, win_first_night }
import ./helpers/pressing {
  Way, click_in_place, expect_double_press_to_count_once, middle_of, press_by,
}
import ./helpers/saves { before_book, finished_diary, nights_of, open_with, put_save, save_in }
import ./helpers/screen { chosen, dancing, mark_of, remark, says_damaged, turn_to }

with test_tabs

fn tally(tab: BrowserTab) -> Text { tab.texts(css(".tally")).join("") }

test "with no save every night is unplayed, and just looking changes nothing" {
  tab = open_tab("/?night=tea-37")
  tab.click("COMPANION")
  tab.type("Childhood word", "ma")
  before = tab.screen()
  tab.click("Guest book")
  expect tab.texts(css("dialog [role=tab][aria-selected=true]")) == ["Tea dance"]
  expect tab.name_of(css(".night[aria-current=true]")) == "Tea dance 37: unplayed"
  for occasion in Occasion.all {
    turn_to(tab, occasion.title)
    expect tab.count(css(".night[aria-label^='{occasion.title}'][aria-label$=unplayed]")) == 100
    expect tally(tab) == "0 finished and 0 starred"
    expect tab.is_visible("Tonight") == (occasion == :tea)
  }

  if each(true, false) { tab.press("escape") } else { tab.click("Close") }
  expect tab.screen() == before and save_in(tab) is none
  tab.click("Guest book")
  expect tab.is_focused("Tea dance 37: unplayed")
}

test "choosing a night opens it, and counts as a visit" {
  tab = open_tab("/?night=tea-37")
  tab.click("Guest book")
  turn_to(tab, "Grand ball")
  tab.hover("Grand ball 13: unplayed")
  for _ in 0..2 {
    click_in_place(tab)
    wait(150ms)
  }

  expect tab.address() == "/?night=ball-13" and tab.count(css("dialog")) == 0
  expect chosen(tab).is_empty() and remark(tab).starts_with("Pick two guests")
  expect mark_of(tab, "Grand ball", 13) == "unplayed"
  tab.visit("/")
  expect tab.address() == "/?night=ball-13"
  open_occasion(tab, "Tea dance")
  expect tab.address() == "/?night=tea-37"
}

test "a double press on the book's button does no more than a single one" {
  set_time_limit(3m)
  way = Way.all[each(0..Way.all.size)]
  pressed = expect_double_press_to_count_once(way, "Guest book", tab => {
    tab.visit("/?night=ball-1")
    tab.focus("Guest book")
  })

  expect pressed.is_visible("The guest book")
}

test "a double press on a night in the book does no more than a single one" {
  set_time_limit(3m)
  way = Way.all[each(0..Way.all.size)]
  night = "Grand ball 13: unplayed"
  pressed = expect_double_press_to_count_once(way, night, tab => {
    tab.visit("/?night=ball-1")
    tab.focus("Guest book")
    (x, y) = middle_of(tab, "Guest book")
    press_by(tab, way, x, y)
    wait(1s)
    tab.focus(night)
  })

  expect pressed.address() == "/?night=ball-13"
}

test "the book works by keyboard" {
  (width, row) = each((1280, 10), (320, 5))
  tab = open_tab("/?night=tea-37")
  tab.resize(width, 568)
  tab.press_in("Guest book", "enter")
  for (key, number) in [
    ("down", 37 + row),
    ("right", 38 + row),
    ("up", 38),
    ("left", 37),
    ("end", 100),
    ("down", 100),
    ("home", 1),
    ("left", 1),
  ] {
    tab.press(key)
    expect tab.is_focused("Tea dance {number}: unplayed")
  }

  for key in ["shift+tab", "right", "tab", "right", "enter"] { tab.press(key) }
  expect tab.address() == "/?night=supper-2" and tab.is_focused("Guest book")
}

test "each mark has its own sign and words, and none gives away a guest or a word" {
  tab = open_with(json.encode(finished_diary(nights_of(:rehearsal)[3..6])), "/?night=rehearsal-1")
  introduce(tab, "PLANET", "CLARINET", "LANE")
  tab.click("Guest book")
  expect tally(tab) == "3 finished and 1 starred"
  expect [1, 2, 4, 5, 6].map(number => tab.name_of(css("#night-{number}"))) == [
    "Rehearsal 1: begun",
    "Rehearsal 2: unplayed",
    "Rehearsal 4: finished with 4 hints",
    "Rehearsal 5: starred, finished with no hints",
    "Rehearsal 6: finished with 1 hint",
  ]

  expect tab.texts(css(".night .sign"))[..6] == ["", "·", "·", "4", "★", "1"]
  expect tab.count(css("#night-1 svg")) == 1

  // Guests and words are always in capitals.
  for word in tab.texts(css("dialog")).join(" ").words() {
    expect word.bytes.chunks(2).all(pair => pair.count(letter => letter is 'A'..='Z') < 2)
  }
}

test "the book holds all 400 nights, from this version or an earlier one" {
  set_time_limit(3m)
  diary = finished_diary(Occasion.all.flat_map(nights_of))
  tab = open_blank_tab()
  tab.resize(320, 568)
  for save in [diary, before_book(diary)] {
    put_save(tab, json.encode(save))
    tab.visit("/")
    expect not says_damaged(tab) and not tab.overflows_horizontally(css("html"))
    tab.click("Guest book")
    (page, tonight) = (tab.bounding_box(css(".page")), tab.bounding_box(css("#night-100")))
    expect page.y <= tonight.y and tonight.y + tonight.height <= page.y + page.height
    book = tab.bounding_box(css("dialog"))
    expect book.x >= 0.0 and book.x + book.width <= 320.0 and book.y + book.height <= 568.0
    for occasion in Occasion.all {
      turn_to(tab, occasion.title)
      expect tally(tab) == "100 finished and 20 starred"
      for place in ["dialog", "dialog [role=tablist]", ".page"] {
        expect not tab.overflows_horizontally(css(place))
      }
    }
  }
}

const starred = "starred, finished with no hints"

test "a false lead costs nothing, and no later move takes the star away" {
  tab = open_tab("/?night=rehearsal-1")
  introduce(tab, "PLANET", "CLARINET", "LANE")
  expect mark_of(tab, "Rehearsal", 1) == "begun"
  win_first_night(tab)
  expect mark_of(tab, "Rehearsal", 1) == starred
  tab.click("Sit down: PLANET and PAINTER")
  tab.click("Hint")
  start_over(tab)
  tab.reload()
  expect dancing(tab).is_empty() and mark_of(tab, "Rehearsal", 1) == starred
  tab.click("Guest book")
  expect tally(tab) == "1 finished and 1 starred"
}

// This is what the last version before the book left in a player's browser.
const old_save = [
  `{"entries":[{"night":{"occasion":"tea","number":6},"matches":[],"hinted":[]},`,
  `{"night":{"occasion":"ball","number":13},"matches":[`,
  `{"first":"MEMORABLE","second":"MARMALADE","word":"MALE","is_dancing":true}],"hinted":[]},`,
  `{"night":{"occasion":"tea","number":37},"matches":[`,
  `{"first":"COMPANION","second":"SUBMARINE","word":"MAIN","is_dancing":true},`,
  `{"first":"TRAMPOLINE","second":"GRAMOPHONE","word":"RAMP","is_dancing":true},`,
  `{"first":"MACAROON","second":"HONEYMOON","word":"MOON","is_dancing":true}],`,
  `"hinted":["COMPANION"]}]}`,
].join("")

test "a save from before the book has its marks, whatever the first move is" {
  set_time_limit(2m)
  tab = open_with(old_save, "/")
  expect dancing(tab).size == 6 and tab.is_visible("In the guest book: finished with 1 hint")
  match each("none", "sit down", "start over") {
    "sit down" => tab.click("Sit down: COMPANION and SUBMARINE")
    "start over" => start_over(tab)
    else => {}
  }

  tab.reload()
  expect not says_damaged(tab) and mark_of(tab, "Tea dance", 37) == "finished with 1 hint"
  expect mark_of(tab, "Grand ball", 13) == "begun" and mark_of(tab, "Tea dance", 6) == "unplayed"
}

test "a hint in one tab counts toward a finish in another" {
  tabs = [open_tab("/?night=rehearsal-1"), open_tab("/?night=rehearsal-1")]
  tabs[0].click("Hint")
  tabs[0].click("Guest book")
  win_first_night(tabs[1])

  // A book that's open follows the other tab.
  expect tabs[0].is_visible("Rehearsal 1: finished with 1 hint")
  tabs[0].press("escape")
  expect tabs.all(tab => mark_of(tab, "Rehearsal", 1) == "finished with 1 hint")
  start_over(tabs[0])
  expect tabs.all(tab => mark_of(tab, "Rehearsal", 1) == "finished with 1 hint")
}

test "a tab that missed a finish shows it in the book, and can't finish the night better" {
  elsewhere = open_tab("/", browser: "elsewhere")
  elsewhere.click("Hint")
  elsewhere.press("escape")
  win_first_night(elsewhere)
  start_over(elsewhere)
  tab = open_tab("/")
  put_save(tab, save_in(elsewhere), is_heard: false)
  if each(true, false) { win_first_night(tab) }
  expect mark_of(tab, "Rehearsal", 1) == "finished with 1 hint"
}

test "a tab whose save has failed doesn't remove another's first finish" {
  (unsaved, other) = (open_tab("/"), open_tab("/"))
  unsaved.set_storage_full(true)
  unsaved.click("Hint")
  unsaved.set_storage_full(false)
  win_first_night(other)
  written = mark_of(other, "Rehearsal", 1)
  for step in ["Next night", "Previous night"] { unsaved.click(step) }
  other.reload()
  expect written.contains("finished") and mark_of(other, "Rehearsal", 1) == written
}

test "a damaged number costs that night's mark and no other, and the page says so" {
  set_time_limit(2m)
  tab = open_tab("/?night=rehearsal-1")
  win_first_night(tab)
  tab.visit("/?night=tea-37")
  introduce(tab, "COMPANION", "SUBMARINE", "MAIN")
  introduce(tab, "TRAMPOLINE", "GRAMOPHONE", "RAMP")
  introduce(tab, "MACAROON", "HONEYMOON", "MOON")
  expect mark_of(tab, "Tea dance", 37) == starred
  save = save_in(tab) else ""
  put_save(tab, save.replace(`"number":37`, `"number":` + each("370", "38")))
  tab.visit("/?night=rehearsal-1")
  expect mark_of(tab, "Rehearsal", 1) == starred and says_damaged(tab)
  expect [37, 38].all(number => mark_of(tab, "Tea dance", number) == "unplayed")
  tab.click("Next night")
  tab.reload()
  expect mark_of(tab, "Rehearsal", 1) == starred and not says_damaged(tab)
}
