// Single and double presses, by mouse, finger and key.
import test_tabs { BrowserTab, css, open_blank_tab, wait }
import ./saves { save_in }

pub type Way = mouse | finger | enter | space

pub fn click_in_place(tab: BrowserTab) {
  tab.pointer_down()
  tab.pointer_up()
}

// Presses a point of the window, whatever is there, or else a key, wherever the focus is.
pub fn press_by(tab: BrowserTab, way: Way, x: F64, y: F64) {
  page = css(if tab.count(css("dialog")) == 0 { "html" } else { "dialog" })
  corner = tab.bounding_box(page)
  match way {
    :mouse => {
      tab.point_at(page, x - corner.x, y - corner.y)
      click_in_place(tab)
    }
    :finger => {
      tab.finger_down(page, x - corner.x, y - corner.y)
      tab.finger_up()
    }
    :enter | :space => tab.press(way.name)
  }
}

pub fn middle_of(tab: BrowserTab, target: Str) -> (F64, F64) {
  box = tab.bounding_box(target)
  (box.x + box.width / 2.0, box.y + box.height / 2.0)
}

// Presses the target once in one browser and twice in another, and expects the two to end up alike.
// `set_up` opens the page in each, and focuses the target if a key is to press it. Returns the tab
// that had one press, so that the caller can check that it did its job.
pub fn expect_double_press_to_count_once(
  way: Way,
  target: Str,
  set_up: fn(BrowserTab),
  width: Int = 375,
  height: Int = 667,
) -> BrowserTab {
  outcomes = [1, 2].map(presses => {
    tab = open_blank_tab(browser: "{presses} presses")
    if way == :finger { tab.add_touch_screen() }
    tab.resize(width, height)
    set_up(tab)
    (x, y) = middle_of(tab, target)
    press_by(tab, way, x, y)
    wait(400ms)

    // Nobody's hand is quite still.
    if presses == 2 { press_by(tab, way, x + 3.0, y - 2.0) }
    wait(1s)
    (tab, state_of(tab))
  })

  expect outcomes[0].1 == outcomes[1].1
  outcomes[0].0
}

// All that a player could notice.
data PageState {
  address: Text,
  screen: Text,
  focused: Text,
  scrolled: F64,
  saved: Text?,
  copied: Text?,
}

fn state_of(tab: BrowserTab) -> PageState {
  PageState {
    address: tab.address(),
    screen: tab.screen(),
    focused: if tab.count(css(":focus")) == 0 { "" } else { tab.name_of(css(":focus")) },
    scrolled: tab.bounding_box(css("html")).y,
    saved: save_in(tab),
    copied: tab.copied(),
  }
}
