import test_tabs { css, open_tab }
import ./app { introduce }
import ./finale { follow_hints }

with test_tabs

test "the longest names stay on their cards, and the page never scrolls sideways" {
  set_time_limit(2m)
  tab = open_tab("/?night=ball-13")
  follow_hints(tab)
  for width in [320, 390, 768, 1000, 1440] {
    tab.resize(width, 800)
    expect not tab.overflows_horizontally(css("html"))
    cards = tab.bounding_boxes(css(".guest"))
    for i, last_letter in tab.bounding_boxes(css(".name span:last-child")) {
      expect last_letter.x + last_letter.width <= cards[i].x + cards[i].width
    }
  }
}

test "on a laptop, all the guests and the form are in sight at once" {
  set_time_limit(2m)
  tab = open_tab("/?night=ball-13")
  tab.resize(1366, 650)
  expect tab.bounding_boxes(css(".guest, .desk")).all(box => box.y + box.height <= 650.0)
}

test "long names don't push the dance card's button off a small phone" {
  tab = open_tab("/?night=ball-100")
  tab.resize(320, 800)
  introduce(tab, "POMEGRANATE", "HEADMASTER", "mate")
  expect not tab.overflows_horizontally(css("html"))
}

test "a long word isn't printed over the names on the dance card" {
  tab = open_tab("/?night=ball-100")
  introduce(tab, "PLEASANT", "PHEASANT", "peasant")
  expect not tab.overflows_horizontally(css(".card-line b"))
}
