import test_tabs { BrowserTab, css, open_tab, wait }
import ./app { dancing, introduce }

with test_tabs

fn warning() -> Text { css("[role=alert]", showing: "saved") }

fn says_unsaved(tab: BrowserTab) -> Bool { tab.is_visible(warning()) }

fn dismiss_all(tab: BrowserTab) {
  if tab.is_visible("Dismiss") { tab.click("Dismiss") }
}

fn pair_the_rest_of_tea_37(tab: BrowserTab) {
  introduce(tab, "TRAMPOLINE", "GRAMOPHONE", "RAMP")
  introduce(tab, "MACAROON", "HONEYMOON", "MOON")
}

fn expect_in_view(tab: BrowserTab, target: Str, height: Int) {
  box = tab.bounding_box(target)
  expect box.y >= 0.0 and box.y + box.height <= F64(height)
}

fn unsaved_on_a_phone() -> BrowserTab {
  tab = open_tab("/?night=tea-37")
  tab.resize(375, 667)
  tab.set_storage_full(true)
  introduce(tab, "COMPANION", "SUBMARINE", "MAIN")
  tab
}

test "on a phone, the warning is in view and covers no control" {
  tab = unsaved_on_a_phone()
  expect_in_view(tab, warning(), 667)
  for control in ["Childhood word", "Dance", "Hint", "Undo"] {
    expect not tab.bounding_box(warning()).overlaps(tab.bounding_box(control))
  }
}

test "a finish that isn't saved comes with a warning, whatever was dismissed" {
  tab = unsaved_on_a_phone()
  dismiss_all(tab)
  pair_the_rest_of_tea_37(tab)
  expect says_unsaved(tab)
  for target in [css(".finale"), warning()] { expect_in_view(tab, target, 667) }
}

test "a tab that stays unsaved because another saved first goes on saying so" {
  set_time_limit(2m)
  (first, second) = (open_tab("/?night=tea-37"), open_tab("/?night=rehearsal-1"))
  first.set_storage_full(true)
  introduce(first, "COMPANION", "SUBMARINE", "MAIN")
  dismiss_all(first)
  first.set_storage_full(false)
  introduce(second, "PLANET", "PAINTER", "PANT")
  pair_the_rest_of_tea_37(first)
  expect says_unsaved(first) and not says_unsaved(second)
  second.reload()
  expect dancing(second) == ["PAINTER", "PLANET"]
}

test "the warning goes once the progress is saved" {
  tab = unsaved_on_a_phone()
  expect says_unsaved(tab)
  tab.set_storage_full(false)
  introduce(tab, "TRAMPOLINE", "GRAMOPHONE", "RAMP")
  expect not says_unsaved(tab)
  tab.reload()
  expect dancing(tab) == ["COMPANION", "GRAMOPHONE", "SUBMARINE", "TRAMPOLINE"]
}
