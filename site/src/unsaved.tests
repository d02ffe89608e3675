import random
import test_tabs { BrowserTab, css, open_blank_tab, open_tab, wait }
import ./helpers/moves { PageMove, introduce, make_move, start_over }
import ./helpers/saves { add_unreadable_night, fullest_save, put_save, save_in }
import ./helpers/screen { card, dancing, expect_in_window, says_damaged }
import ./night { Night }

with test_tabs

fn warning() -> Text {
  css("[role=alert]", text: "Your latest progress isn't saved.")
}

fn says_unsaved(tab: BrowserTab) -> Bool { tab.is_visible(warning()) }

// Stet's own notice of a failed save has a Dismiss button, and says nothing more once that's been
// pressed. So the page mustn't show that notice, or give its own warning a button.
fn expect_nothing_to_dismiss(tab: BrowserTab) {
  expect not tab.is_visible("Dismiss") and tab.count(css("[role=alert] button")) == 0
}

fn pair_the_rest_of_tea_37(tab: BrowserTab) {
  introduce(tab, "TRAMPOLINE", "GRAMOPHONE", "RAMP")
  introduce(tab, "MACAROON", "HONEYMOON", "MOON")
}

fn unsaved_on_a_phone() -> BrowserTab {
  tab = open_tab("/?night=tea-37")
  tab.resize(375, 667)
  tab.set_storage_full(true)
  introduce(tab, "COMPANION", "SUBMARINE", "MAIN")
  tab
}

test "with storage full, a night's progress lasts while the page is open" {
  tab = open_tab("/")
  tab.set_storage_full(true)
  introduce(tab, "PLANET", "PAINTER", "pant")
  tab.click("Next night")
  tab.click("Previous night")
  expect dancing(tab) == ["PAINTER", "PLANET"]
}

test "on a phone, the warning is in view and covers no control" {
  tab = unsaved_on_a_phone()
  expect_in_window(tab, warning(), 375, 667)
  for control in ["Childhood word", "Dance", "Hint", "Undo"] {
    expect not tab.bounding_box(warning()).overlaps(tab.bounding_box(control))
  }
}

test "a finish that isn't saved comes with a warning that can't be dismissed" {
  tab = unsaved_on_a_phone()
  expect_nothing_to_dismiss(tab)
  pair_the_rest_of_tea_37(tab)
  expect says_unsaved(tab) and tab.has_text(css(".finale"), "isn't saved")
  for target in [css(".finale"), warning()] { expect_in_window(tab, target, 375, 667) }
}

test "a tab that stays unsaved because another saved first goes on saying so" {
  set_time_limit(2m)
  (first, second) = (open_tab("/?night=tea-37"), open_tab("/?night=rehearsal-1"))
  first.set_storage_full(true)
  introduce(first, "COMPANION", "SUBMARINE", "MAIN")
  expect_nothing_to_dismiss(first)
  first.set_storage_full(false)
  introduce(second, "PLANET", "PAINTER", "PANT")
  pair_the_rest_of_tea_37(first)
  expect says_unsaved(first) and not says_unsaved(second)
  second.reload()
  expect dancing(second) == ["PAINTER", "PLANET"]
}

test "the warning goes once the progress is saved" {
  tab = unsaved_on_a_phone()
  expect says_unsaved(tab)
  tab.set_storage_full(false)
  introduce(tab, "TRAMPOLINE", "GRAMOPHONE", "RAMP")
  expect not says_unsaved(tab)
  tab.reload()
  expect dancing(tab) == ["COMPANION", "GRAMOPHONE", "SUBMARINE", "TRAMPOLINE"]
}

type Step = pair | press_card | hint | start_over | undo | step_out | change_tab | fill_or_free

fn play(tab: BrowserTab, step: Step, edit rng: random.Rng) {
  lines = card(tab).size
  match step {
    :pair => {
      matches = [("PLANET", "PAINTER", "PANT"), ("CHARIOT", "CLARINET", "CART")]
      (first, second, word) = matches[if dancing(tab).has("PLANET") { 1 } else { 0 }]
      introduce(tab, first, second, word)
    }
    :press_card => if lines > 0 {
      tab.click(css(".card-line:nth-child({rng.below(lines) + 1}) button"))
    }
    :hint => if dancing(tab).size < 4 { tab.click("Hint") }
    :start_over => if lines > 0 { start_over(tab) }
    :undo => if tab.is_visible("Undo") {
      tab.click("Undo")
      expect tab.has_text(css(".undo-news"), "Took back")
    }
    :step_out => for arrow in ["Next night", "Previous night"] { tab.click(arrow) }
    :change_tab | :fill_or_free => {}
  }
}

fn progress(tab: BrowserTab) -> List<Text> {
  tab.texts(css(".guest.dancing, .card-line, .summary, .result"))
}

// The book covers the page, so it has to give the warning itself.
fn look_in_book(tab: BrowserTab) -> (Text, Bool) {
  tab.press_in("Guest book", "enter")
  seen = (tab.name_of(css("#night-1")), tab.has_text(css("dialog"), "isn't saved"))
  tab.press("escape")
  seen
}

// A page test is too slow for generated inputs, so a number seeds each game.
test "a tab shows what a reload would, or else says that it isn't saved" {
  set_time_limit(3m)
  var rng = random.new(each(1..=6))
  tabs = [open_tab("/?night=rehearsal-1"), open_tab("/?night=rehearsal-1")]
  reloaded = open_blank_tab()
  var active = 0, is_full = false, steps = List<Step>.filled(4, :pair)
  for _ in 0..3 { steps.extend(Step.all) }
  rng.shuffle(edit steps)
  for step in steps {
    if step == :change_tab { active = 1 - active }
    if step == :fill_or_free {
      is_full = not is_full
      for tab in tabs { tab.set_storage_full(is_full) }
    }

    before = save_in(reloaded)
    play(tabs[active], step, edit rng)
    wait(1s)
    if save_in(reloaded) != before { expect not says_unsaved(tabs[active]) }

    reloaded.visit("/?night=rehearsal-1")
    (saved_mark, _) = look_in_book(reloaded)
    for tab in tabs {
      expect_nothing_to_dismiss(tab)
      tab.press("escape")  // The form stands in for the ending while anyone is picked.
      expect progress(tab) == progress(reloaded) or says_unsaved(tab)
      (mark, book_says_unsaved) = look_in_book(tab)
      expect mark == saved_mark or book_says_unsaved
    }
  }
}

// Each of these ends the failure without saving anything, since the tab has nothing left to save.
test "however a tab gets back to what it last saved, it then shows what a reload would" {
  set_time_limit(2m)
  (there, back) = each<(PageMove, PageMove)>(
    (:sit_down("PLANET", "PAINTER"), :dance_again("PLANET", "PAINTER")),
    (:sit_down("PLANET", "PAINTER"), :undo),
    (:start_over, :pair("PLANET", "PAINTER", "PANT")),
  )

  (is_same_night, is_damaged) = (each(true, false), each(true, false))
  if is_same_night and back == :undo { return }  // There's then nothing to take back.
  (tab, other) = (open_tab("/"), open_tab("/"))
  introduce(tab, "PLANET", "PAINTER", "PANT")
  tab.set_storage_full(true)
  make_move(tab, there)
  tab.set_storage_full(false)
  if is_same_night {
    introduce(other, "CHARIOT", "CLARINET", "CART")
  } else {
    other.click("Next night")
  }

  if is_damaged { add_unreadable_night(tab) }
  wait(1s)
  make_move(tab, back)
  reloaded = open_tab("/?night=rehearsal-1")
  expect progress(tab) == progress(reloaded) and not says_unsaved(tab)
  expect says_damaged(tab) == says_damaged(reloaded)
  expect tab.is_visible("Undo") == (back != :undo and not is_same_night)
}

test "in any window, the warning is in view and clear of whichever control is in use" {
  set_time_limit(3m)
  (width, height) = each((320, 568), (375, 553), (375, 667), (667, 375), (768, 800), (1366, 650))
  tab = open_blank_tab()
  tab.resize(width, height)
  put_save(tab, fullest_save(Night { occasion: :ball, number: 13 }))
  tab.visit("/")
  tab.set_storage_full(true)
  tab.click("Sit down: NEWSPAPER and ENTERTAINER")
  for control in ["Childhood word", "Dance", "Hint", "Guest book"] {
    for place in ["How to play", "Start this night over"] {
      tab.focus(place)
      for target in [place, control] {
        tab.focus(target)
        expect_in_window(tab, warning(), width, height)
        box = tab.bounding_box(warning())
        expect not box.overlaps(tab.bounding_box(target))
        expect not box.overlaps(tab.bounding_box("Undo"))
      }
    }
  }

  expect not tab.overflows_horizontally(css("html")) and not tab.overflows_horizontally(warning())
}
