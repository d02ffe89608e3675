// Undo beside another tab: first what leaves a move to take back, and then what doesn't.
import test_tabs { open_tab, wait }
import ./helpers/moves { PageMove, cut_in_on_tea_37, introduce, make_move, start_over }
import ./helpers/saves { copy_saves, put_save, save_in, set_aside_in }
import ./helpers/screen { card, dancing, news, says_damaged }

with test_tabs

test "another tab's play on another night doesn't stop Undo, and isn't erased by it" {
  first = open_tab("/?night=tea-37")
  introduce(first, "COMPANION", "SUBMARINE", "MAIN")
  second = open_tab("/?night=rehearsal-1")
  introduce(second, "PLANET", "PAINTER", "PANT")
  first.click("Undo")
  for tab in [first, second] { tab.reload() }
  expect card(first).is_empty() and dancing(second) == ["PAINTER", "PLANET"]
}

test "another tab's visit to this night, or a press that changes nothing, doesn't stop Undo" {
  set_time_limit(2m)
  first = cut_in_on_tea_37()
  second = open_tab("/?night=tea-36")
  second.click("Next night")
  introduce(second, "SUBMARINE", "TRAMPOLINE", "MINE")
  expect not second.is_visible("Undo")
  first.click("Undo")
  wait(10ms)
  expect card(second) == ["MAIN", "RAMP"]
}

test "a tab that missed another night's save, sound or damaged, can still undo" {
  set_time_limit(2m)
  is_damaged = each(false, true)
  (tab, other) = (cut_in_on_tea_37(), open_tab("/?night=rehearsal-1", browser: "other"))
  copy_saves(tab, other)
  introduce(other, "PLANET", "PAINTER", "PANT")
  other.click("Next night")
  sound = save_in(other) else ""
  save = if is_damaged { sound.replace(`"number":2`, `"number":200`) } else { sound }
  put_save(tab, save, is_heard: false)
  tab.click("Undo")
  expect says_damaged(tab) == is_damaged
  expect (set_aside_in(tab) == save) == is_damaged
  tab.reload()
  expect card(tab) == ["MAIN", "RAMP"]
  tab.visit("/?night=rehearsal-1")
  expect card(tab) == ["PANT"]
}

test "only the tab that made a night's last move can take it back" {
  (first, second) = (open_tab("/?night=tea-37"), open_tab("/?night=tea-37"))
  introduce(first, "COMPANION", "SUBMARINE", "MAIN")
  introduce(second, "TRAMPOLINE", "GRAMOPHONE", "RAMP")
  wait(10ms)
  expect not first.is_visible("Undo")
  second.click("Undo")
  wait(10ms)
  for tab in [first, second] { expect card(tab) == ["MAIN"] and not tab.is_visible("Undo") }
}

test "a tab that missed another's moves on this night doesn't take them back" {
  set_time_limit(2m)
  (tab, other) = (open_tab("/?night=tea-37"), open_tab("/?night=tea-37", browser: "other"))
  introduce(tab, "COMPANION", "SUBMARINE", "MAIN")
  copy_saves(tab, other)
  if each(true, false) {
    introduce(other, "TRAMPOLINE", "GRAMOPHONE", "RAMP")

    // A tab that runs an earlier version writes no stamp.
    put_save(tab, save_in(other), is_heard: false)
  } else {
    start_over(other)
    introduce(other, "COMPANION", "SUBMARINE", "MAIN")
    expect save_in(other) == save_in(tab)
    copy_saves(other, tab, is_heard: false)
  }

  tab.click("Undo")
  expect news(tab) == "Nothing was taken back: another tab changed this night."
  expect card(tab) == card(other) and not tab.is_visible("Undo")
  expect save_in(tab) == save_in(other)
}

// Storage that's nearly full may have room for a save, but not for its stamp.
type Notice = heard | missed | unstamped

test "however another tab changes this night, Undo takes nothing back and erases nothing" {
  set_time_limit(2m)
  is_saved = each(false, true)
  sit_down = PageMove.sit_down("COMPANION", "SUBMARINE")
  (move, is_changed_back) = each<(PageMove, Bool)>(
    (:undo, false),
    (:hint, false),
    (sit_down, false),
    (:start_over, false),
    (sit_down, true),
  )

  notice = each(Notice.heard, Notice.missed, Notice.unstamped)

  // The other tab can't undo once it has seen this one's move, and only a stamp shows a change that
  // has been changed back.
  if (is_saved and move == :undo) or (notice == :unstamped and is_changed_back) { return }

  (tab, other) = (open_tab("/?night=tea-37"), open_tab("/?night=tea-37", browser: "other"))
  introduce(other, "COMPANION", "SUBMARINE", "MAIN")
  copy_saves(other, tab)
  tab.set_storage_full(not is_saved)
  introduce(tab, "TRAMPOLINE", "GRAMOPHONE", "RAMP")
  tab.set_storage_full(false)
  copy_saves(tab, other)
  make_move(other, move)
  if is_changed_back { other.click("Undo") }
  if notice == :unstamped {
    put_save(tab, save_in(other))
  } else {
    copy_saves(other, tab, is_heard: notice == :heard)
  }

  if notice == :missed {
    tab.click("Undo")
    expect news(tab) == "Nothing was taken back: another tab changed this night."
  }

  expect not tab.is_visible("Undo")
  expect card(tab) == if is_saved { card(other) } else { ["MAIN", "RAMP"] }
  expect save_in(tab) == save_in(other)
}
