import test_tabs { css, open_tab, role, wait }
import ./helpers/moves { introduce, open_occasion, prepare, start_over }
import ./helpers/saves { published_save, put_save, save_in }
import ./helpers/screen { card, chosen, dancing, remark }

with test_tabs

test "two tabs play one evening, and don't erase each other's nights" {
  (first, second, third) = (open_tab("/"), open_tab("/"), open_tab("/?night=tea-1"))
  prepare(second, "CLARINET", "PLANET", "lane")
  introduce(first, "PLANET", "PAINTER", "pant")
  third.click("Hint")
  second.click("Dance")
  wait(1s)
  expect dancing(first) == ["CLARINET", "PLANET"]
  expect card(first) == ["PANT", "LANE"]
  third.reload()
  expect remark(third).starts_with("Only one guest")
}

test "a refusal lasts until another tab moves on this night, and the picks outlast that" {
  set_time_limit(2m)
  (first, second) = (open_tab("/?night=tea-37"), open_tab("/?night=tea-37"))
  third = open_tab("/?night=rehearsal-1")
  refusal = "COMPANION has no A after MO. The letters have to come in order."
  introduce(first, "COMPANION", "SUBMARINE", "MOAN")
  expect remark(first) == refusal
  introduce(third, "PLANET", "PAINTER", "PANT")
  wait(10ms)
  expect remark(first) == refusal

  introduce(second, "TRAMPOLINE", "GRAMOPHONE", "RAMP")
  wait(10ms)
  expect card(first) == ["RAMP"]
  expect remark(first) == "Type a word of four letters or more that's hidden, in order, in both."
  expect chosen(first) == ["COMPANION", "SUBMARINE"] and first.value("Childhood word") == "MOAN"
}

type StaleMove = pair | sit_down | hint | next_night | occasion

// A tab that's frozen, or in the back/forward cache, isn't told of another tab's saves.
test "a tab that missed another's moves doesn't erase them" {
  move = StaleMove.all[each(0..StaleMove.all.size)]
  tab = open_tab(match move {
    :next_night => "/?night=ball-12"
    :occasion => "/?night=tea-1"
    else => "/?night=ball-13"
  })

  if move == :sit_down { introduce(tab, "MEMORABLE", "MARMALADE", "rale") }
  put_save(tab, published_save, is_heard: false)
  match move {
    :pair => introduce(tab, "OBSTACLE", "PORTABLE", "tale")
    :sit_down => tab.click("Sit down: MEMORABLE and MARMALADE")
    :hint => tab.click("Hint")
    :next_night => tab.click("Next night")
    :occasion => open_occasion(tab, "Grand ball")
  }

  if move == :pair {
    expect remark(tab) == "OBSTACLE and PORTABLE were both TALE once."
  }

  for _ in 0..2 {
    expect card(tab) == ["RALE", "TALE"]
    expect dancing(tab).size == match move {
      :pair => 4
      :sit_down => 0
      else => 2
    }

    tab.reload()
  }
}

test "a stale button doesn't sit down a couple who have since cut in" {
  tab = open_tab("/?night=ball-13")
  introduce(tab, "MEMORABLE", "PORTABLE", "oral")
  put_save(tab, published_save, is_heard: false)
  tab.click("Sit down: MEMORABLE and PORTABLE")
  expect dancing(tab) == ["MARMALADE", "MEMORABLE"]
}

test "starting over works in a tab that missed another's moves" {
  tab = open_tab("/?night=ball-13")
  introduce(tab, "MEMORABLE", "MARMALADE", "rale")
  put_save(tab, published_save, is_heard: false)
  start_over(tab)
  expect dancing(tab).is_empty() and card(tab).is_empty()

  // The next save mustn't bring the erased evening back.
  tab.click("Hint")
  tab.reload()
  expect dancing(tab).is_empty() and card(tab).is_empty()
  expect remark(tab) == "Only one guest in the hall shares a word with NEWSPAPER."
}

// The controls are found with the Tab key, so that one that's added later is tried too.
test "whatever is pressed in a tab that missed a save, it shows what it saved" {
  set_time_limit(5m)
  is_won = each(false, true)
  elsewhere = open_tab("/", browser: "elsewhere")
  introduce(elsewhere, "PLANET", "PAINTER", "pant")
  if is_won { introduce(elsewhere, "CHARIOT", "CLARINET", "cart") }
  seen_save = save_in(elsewhere)
  control_count = elsewhere.count(css("button, input, [tabindex]"))
  introduce(elsewhere, "PLANET", "CLARINET", "lane")
  missed_save = save_in(elsewhere)

  tab = open_tab("/")
  var erasures = 0
  for steps in 0..control_count {
    put_save(tab, seen_save)
    tab.visit("/")
    if not is_won { prepare(tab, "CHARIOT", "CLARINET", "cart") }
    put_save(tab, missed_save, is_heard: false)
    tab.focus(role(:tab, "Rehearsal 4 guests"))
    for _ in 0..steps { tab.press("tab") }
    tab.press("enter")
    is_erased = tab.count(css("dialog button", text: "Start over")) == 1
    if is_erased {
      tab.click("Start over")
      erasures += 1
    }

    if save_in(tab) != missed_save {
      shown = (dancing(tab), tab.texts(css(".card-line")))
      tab.reload()
      expect shown == (dancing(tab), tab.texts(css(".card-line")))
    }

    // The match that the tab missed is only lost if the player said yes to that.
    tab.visit("/?night=rehearsal-1")
    expect card(tab).has("LANE") == not is_erased
  }

  // Starting over is the last control, so the Tab key has been past all the others.
  expect erasures > 0
}
