// Undo in a tab whose save has failed: first what it takes back, and then what it leaves alone.
import test_tabs { css, open_tab, wait }
import ./helpers/moves { PageMove, introduce, make_move }
import ./helpers/saves { add_unreadable_night }
import ./helpers/screen { card, dancing, news, remark }

with test_tabs

test "a move is taken back when storage is full, for the move, the undo or both" {
  (is_full_for_move, is_full_for_undo) = each((true, true), (true, false), (false, true))
  tab = open_tab("/?night=rehearsal-1")
  introduce(tab, "PLANET", "PAINTER", "PANT")
  tab.set_storage_full(is_full_for_move)
  introduce(tab, "PLANET", "CLARINET", "LANE")
  tab.set_storage_full(is_full_for_undo)
  tab.click("Undo")
  expect card(tab) == ["PANT"] and dancing(tab) == ["PAINTER", "PLANET"]
}

test "Undo says what it took back, though the move wasn't saved and another night has been" {
  set_time_limit(2m)
  (first, second) = (open_tab("/?night=tea-37"), open_tab("/?night=rehearsal-1"))
  introduce(first, "COMPANION", "SUBMARINE", "MAIN")
  first.set_storage_full(true)
  introduce(first, "TRAMPOLINE", "GRAMOPHONE", "RAMP")
  first.set_storage_full(false)
  introduce(second, "PLANET", "PAINTER", "PANT")
  first.click("Undo")
  expect news(first) == "Took back pairing TRAMPOLINE and GRAMOPHONE with RAMP."
  for _ in 0..2 {
    expect card(first) == ["MAIN"] and dancing(first) == ["COMPANION", "SUBMARINE"]
    expect card(second) == ["PANT"]
    for tab in [first, second] { tab.reload() }
  }
}

test "whatever becomes of the save and of other nights, Undo says what it took back" {
  set_time_limit(2m)
  (move, said) = each(
    (PageMove.sit_down("PLANET", "PAINTER"), "Took back sitting PLANET and PAINTER down."),
    (:hint, "Took back a hint. The guest book remembers it."),
    (:start_over, "Took back starting over."),
  )

  (is_full_for_move, is_full_for_undo) = each((true, true), (true, false), (false, true))
  is_other_first = each(true, false)
  (tab, other) = (open_tab("/?night=rehearsal-1"), open_tab("/?night=rehearsal-2"))
  introduce(tab, "PLANET", "PAINTER", "PANT")
  tab.set_storage_full(is_full_for_move)
  make_move(tab, move)
  for is_others_turn in [is_other_first, not is_other_first] {
    tab.set_storage_full(is_full_for_undo and not is_others_turn)
    if is_others_turn { other.click("Hint") } else { tab.click("Undo") }
    wait(1s)
  }

  expect news(tab) == said and tab.is_focused(css(".undo-news"))
  expect card(tab) == ["PANT"] and dancing(tab) == ["PAINTER", "PLANET"]
  other.reload()
  expect remark(other).starts_with("Only one guest")
}

test "taking back a move that was never saved leaves another tab its own Undo" {
  (first, second) = (open_tab("/?night=tea-37"), open_tab("/?night=tea-37"))
  introduce(first, "COMPANION", "SUBMARINE", "MAIN")
  second.set_storage_full(true)
  introduce(second, "TRAMPOLINE", "GRAMOPHONE", "RAMP")
  second.set_storage_full(false)
  for tab in [second, first] { tab.click("Undo") }
  expect news(first) == "Took back pairing COMPANION and SUBMARINE with MAIN."
}

test "a tab whose move wasn't saved doesn't undo over another tab's move" {
  is_same_night = each(true, false)
  tab = open_tab("/?night=tea-37")
  other = open_tab(if is_same_night { "/?night=tea-37" } else { "/?night=tea-38" })
  tab.set_storage_full(true)
  introduce(tab, "COMPANION", "SUBMARINE", "MAIN")
  tab.set_storage_full(false)
  other.click("Hint")
  wait(10ms)
  if is_same_night { expect not tab.is_visible("Undo") } else { tab.click("Undo") }
  other.reload()
  expect remark(other).starts_with("Only one guest")
}

test "a tab whose move wasn't saved has nothing to take back after another tab's Undo" {
  (first, second) = (open_tab("/?night=tea-37"), open_tab("/?night=tea-37"))
  introduce(first, "COMPANION", "SUBMARINE", "MAIN")
  second.set_storage_full(true)
  introduce(second, "TRAMPOLINE", "GRAMOPHONE", "RAMP")
  second.set_storage_full(false)
  first.click("Undo")
  wait(10ms)
  expect not second.is_visible("Undo")
  for tab in [first, second] {
    tab.reload()
    expect card(tab).is_empty()
  }
}

// Its diary is then the one that it last saved, so it goes back to reading the other tab's.
test "a tab that reverses its unsaved move by hand can't undo what another did meanwhile" {
  (tab, other) = (open_tab("/?night=tea-37"), open_tab("/?night=tea-37"))
  introduce(tab, "COMPANION", "SUBMARINE", "MAIN")
  tab.set_storage_full(true)
  tab.click("Sit down: COMPANION and SUBMARINE")
  tab.set_storage_full(false)
  introduce(other, "TRAMPOLINE", "GRAMOPHONE", "RAMP")
  if each(false, true) { add_unreadable_night(tab) }
  wait(1s)
  tab.click("Dance again: COMPANION and SUBMARINE")
  expect card(tab) == ["MAIN", "RAMP"] and not tab.is_visible("Undo") and other.is_visible("Undo")
}
