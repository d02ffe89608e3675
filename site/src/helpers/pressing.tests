// Single and double presses, by mouse, finger and key.
import test_tabs { BrowserTab, css }
import ./saves { save_in }

pub type Way = mouse | finger | enter | space

pub fn click_in_place(tab: BrowserTab) {
  tab.pointer_down()
  tab.pointer_up()
}

// Presses a point of the window, whatever is there, or else a key, wherever the focus is.
pub fn press_by(tab: BrowserTab, way: Way, x: F64, y: F64) {
  page = css(if tab.count(css("dialog")) == 0 { "html" } else { "dialog" })
  corner = tab.bounding_box(page)
  match way {
    :mouse => {
      tab.point_at(page, x - corner.x, y - corner.y)
      click_in_place(tab)
    }
    :finger => {
      tab.finger_down(page, x - corner.x, y - corner.y)
      tab.finger_up()
    }
    :enter | :space => tab.press(way.name)
  }
}

// All that a player could notice: what's shown, the focus, the scrolling and what's saved.
pub fn state_of(tab: BrowserTab) -> (Text, Text, F64, Text?, Text?) {
  focused = if tab.count(css(":focus")) == 0 { "" } else { tab.name_of(css(":focus")) }
  scrolled = tab.bounding_box(css("html")).y
  (tab.screen(), focused, scrolled, save_in(tab), tab.copied())
}
