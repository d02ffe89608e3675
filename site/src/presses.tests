import test_tabs { css, open_tab, wait }
import ./helpers/moves { introduce, prepare }
import ./helpers/pressing {
  Way, click_in_place, expect_double_press_to_count_once, middle_of, press_by,
}
import ./helpers/saves { fullest_save, put_save }
import ./helpers/screen { dancing, remark }
import ./night { first_night }

with test_tabs

test "pressing Dance or Enter twice doesn't spoil the dance" {
  tab = open_tab("/?night=rehearsal-1")
  prepare(tab, "PLANET", "PAINTER", "PANT")
  if each(true, false) {
    tab.double_click("Dance")
  } else {
    for _ in 0..2 { tab.press("enter") }
  }

  expect dancing(tab) == ["PAINTER", "PLANET"]
  expect remark(tab) == "PLANET and PAINTER were both PANT once."
}

test "pressing Dance twice for the last couple doesn't skip the ending" {
  tab = open_tab("/?night=rehearsal-1")
  tab.resize(375, 667)
  introduce(tab, "PLANET", "PAINTER", "PANT")
  prepare(tab, "CHARIOT", "CLARINET", "CART")
  tab.hover("Dance")
  click_in_place(tab)
  wait(150ms)
  click_in_place(tab)
  expect tab.address() == "/?night=rehearsal-1" and tab.is_visible("Nobody is left sitting.")
  wait(1s)
  tab.click("Try 6 guests")
  expect tab.address() == "/?night=tea-1"
}

test "Dance with nobody picked asks for two guests" {
  tab = open_tab("/?night=rehearsal-1")
  tab.click("Dance")
  expect remark(tab) == "Pick two guests first."
}

test "however a couple is paired, a double press leaves the page as a single one does" {
  set_time_limit(3m)
  dance_again = "Dance again: CHARIOT and CLARINET"
  (way, control) = each(
    (Way.mouse, "Dance"),
    (Way.finger, "Dance"),
    (Way.enter, "Childhood word"),
    (Way.enter, "Dance"),
    (Way.space, "Dance"),
    (Way.mouse, dance_again),
    (Way.enter, dance_again),
  )

  is_last_couple = each(false, true)
  pressed = expect_double_press_to_count_once(way, control, tab => {
    tab.visit("/")
    if is_last_couple { introduce(tab, "PLANET", "PAINTER", "pant") }
    prepare(tab, "CHARIOT", "CLARINET", "cart")
    if control == dance_again {
      tab.click("Dance")
      tab.click("Sit down: CHARIOT and CLARINET")
      wait(1s)
    }

    tab.focus(control)
  })

  expect dancing(pressed).has("CHARIOT")
}

test "a second press does nothing, however long it's held" {
  tab = open_tab("/")
  prepare(tab, "PLANET", "PAINTER", "pant")
  tab.hover("Dance")
  click_in_place(tab)
  wait(400ms)
  tab.pointer_down()
  wait(1s)
  tab.pointer_up()
  expect remark(tab) == "PLANET and PAINTER were both PANT once."
}

test "a second later, the same press counts again" {
  way = each(Way.mouse, Way.enter)
  tab = open_tab("/")
  prepare(tab, "PLANET", "PAINTER", "pant")
  box = tab.bounding_box("Dance")
  for said in ["PLANET and PAINTER were both PANT once.", "Pick two guests first."] {
    press_by(tab, way, box.x + 10.0, box.y + 10.0)
    expect remark(tab) == said
    wait(1s)
  }
}

test "Hint and the arrows count each press, even straight after a dance" {
  tab = open_tab("/")
  introduce(tab, "PLANET", "PAINTER", "pant")
  tab.double_click("Hint")
  expect remark(tab) == "CHARIOT is waiting for CLARINET."
  tab.double_click("Next night")
  expect tab.is_visible("Night 3")
  tab.focus("Previous night")
  for _ in 0..2 { tab.press("enter") }
  expect tab.is_visible("Night 1")
}

test "a double press of Sit down counts once, and two presses a second apart count twice" {
  set_time_limit(3m)
  way = each(Way.mouse, Way.finger, Way.enter, Way.space)
  gap = each(150ms, 1s)
  tab = open_tab("/?night=tea-37")
  introduce(tab, "COMPANION", "SUBMARINE", "MAIN")
  wait(1s)
  tab.focus(css(".card-line button"))
  (x, y) = middle_of(tab, css(".card-line button"))
  for _ in 0..2 {
    press_by(tab, way, x, y)
    wait(gap)
  }

  if gap == 150ms {
    expect dancing(tab).is_empty() and tab.is_visible("Dance again: COMPANION and SUBMARINE")
    tab.click("Undo")
    expect tab.is_visible("Took back sitting COMPANION and SUBMARINE down.")
  }

  expect dancing(tab) == ["COMPANION", "SUBMARINE"]
}

test "a second press is dropped 15 pixels from the first, and counts 30 pixels from it" {
  set_time_limit(2m)
  (distance, dancers) = each((15.0, 0), (30.0, 2))
  tab = open_tab("/?night=tea-37")
  tab.resize(1280, 800)
  introduce(tab, "COMPANION", "SUBMARINE", "MAIN")
  wait(1s)
  tab.focus("Sit down: COMPANION and SUBMARINE")
  (x, y) = middle_of(tab, "Sit down: COMPANION and SUBMARINE")
  press_by(tab, :mouse, x, y)
  expect dancing(tab).is_empty()
  wait(150ms)
  press_by(tab, :mouse, x + distance, y)
  expect dancing(tab).size == dancers
}

// A line's button changes under the press, and moves too if the ending comes or goes.
test "on any line of the card, a double press leaves the page as a single one does" {
  set_time_limit(3m)
  way = each(Way.mouse, Way.finger, Way.enter, Way.space)
  floor = each("full", "one couple short", "emptied by a tab that wasn't heard")
  button = css(".card-line:nth-child({each(1..=3)}) button")
  full = fullest_save(first_night)
  _ = expect_double_press_to_count_once(way, button, tab => {
    put_save(tab, full)
    tab.visit("/")
    match floor {
      "full" => {}
      "one couple short" => tab.click("Sit down: PLANET and PAINTER")
      else => put_save(tab, full.replace("true", "false"), is_heard: false)
    }

    wait(1s)
    tab.focus(button)
  })
}
