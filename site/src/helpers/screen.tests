// What a player can read on the page.
import test_tabs { BrowserTab, css }

pub fn remark(tab: BrowserTab) -> Text { tab.texts(css(".remark")).join("") }

// What the page says of a press of Undo.
pub fn news(tab: BrowserTab) -> Text { tab.texts(css(".undo-news")).join("") }

pub fn chosen(tab: BrowserTab) -> List<Text> { tab.texts(css(".guest[aria-pressed=true] .name")) }

pub fn dancing(tab: BrowserTab) -> List<Text> { tab.texts(css(".guest.dancing .name")) }

// The word on each line of the dance card.
pub fn card(tab: BrowserTab) -> List<Text> { tab.texts(css(".card-line b")) }

pub fn names_on_card(tab: BrowserTab) -> List<Text> { tab.texts(css(".card-line span")) }

pub fn says_damaged(tab: BrowserTab) -> Bool {
  tab.is_visible("Some saved progress couldn't be read, but you can play on.")
}

pub fn turn_to(tab: BrowserTab, occasion: Str) {
  tab.click(css("dialog [role=tab]", text: occasion))
}

// What a screen reader says of a night, after its name.
pub fn mark_of(tab: BrowserTab, occasion: Str, number: Int) -> Text {
  tab.press_in("Guest book", "enter")
  turn_to(tab, occasion)
  label = tab.name_of(css("#night-{number}"))
  tab.press("escape")
  label.strip_prefix("{occasion} {number}: ") else panic("{label} is another night")
}

pub fn expect_in_window(tab: BrowserTab, target: Str, width: Int, height: Int) {
  box = tab.bounding_box(target)
  expect box.x >= 0.0 and box.x + box.width <= F64(width)
  expect box.y >= 0.0 and box.y + box.height <= F64(height)
}
