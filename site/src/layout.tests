import test_tabs { BrowserTab, css, open_blank_tab, open_tab, wait }
import ./helpers/moves { ball_13_couples, follow_hints, introduce }
import ./helpers/reference { all_couples, published_guests }
import ./helpers/saves { fullest_save, nights_of, put_save }
import ./helpers/screen { dancing, expect_in_window }
import ./night { Night, Occasion }

with test_tabs

test "the longest names stay on their cards, and the page never scrolls sideways" {
  set_time_limit(2m)
  tab = open_tab("/?night=ball-13")
  follow_hints(tab)
  for width in [320, 390, 768, 1000, 1440] {
    tab.resize(width, 800)
    expect not tab.overflows_horizontally(css("html"))
    cards = tab.bounding_boxes(css(".guest"))
    for i, last_letter in tab.bounding_boxes(css(".name span:last-child")) {
      expect last_letter.x + last_letter.width <= cards[i].x + cards[i].width
    }
  }
}

test "on a laptop, all the guests and the form are in sight at once" {
  set_time_limit(2m)
  tab = open_tab("/?night=ball-13")
  for width in [1024, 1120, 1200, 1366] {
    tab.resize(width, 650)
    expect tab.bounding_boxes(css(".guest, .desk")).all(box => box.y + box.height <= 650.0)
  }
}

// The form is the only thing that can lie over the guests.
fn expect_all_in_view(tab: BrowserTab, height: F64) {
  form = tab.bounding_box(css(".desk"))
  expect tab.bounding_boxes(css(".guest")).all(box => box.y >= 0.0 and box.y + box.height <= form.y)
  field = tab.bounding_box("Childhood word")
  expect field.y + field.height <= height
}

test "on a phone, a fresh night opens with every name and the word field in view" {
  set_time_limit(2m)
  tab = open_blank_tab()
  if each(true, false) { tab.add_touch_screen() }
  for (width, height) in [(375, 667), (360, 740), (390, 844)] {
    tab.resize(width, height)
    for code in ["rehearsal-1", "tea-1", "supper-1", "ball-13"] {
      tab.visit("/?night={code}")
      expect_all_in_view(tab, F64(height))
    }
  }
}

test "on a phone, each new dance is seen, and the next ball opens with everyone in view" {
  set_time_limit(2m)
  tab = open_tab("/?night=ball-13")
  tab.resize(375, 667)
  for (first, second, word) in ball_13_couples {
    introduce(tab, first, second, word)
    wait(1s)
    room = tab.bounding_box(css("#ballroom"))
    expect room.y >= 0.0 and room.y + room.height <= tab.bounding_box(css(".desk")).y
    expect tab.bounding_boxes(css(".dancer")).all(box => box.y >= room.y)
  }

  tab.focus("Start this night over")
  tab.click("Play the next night")
  expect_all_in_view(tab, 667.0)
}

test "on a phone, Undo is in view after a dance, and gone after a change of night" {
  tab = open_tab("/?night=ball-13")
  tab.resize(375, 667)
  introduce(tab, "NEWSPAPER", "ENTERTAINER", "NEAR")
  expect_in_window(tab, css(".undo button"), 375, 667)
  for arrow in ["Next night", "Previous night"] {
    tab.click(arrow)
    expect not tab.is_visible("Undo")
  }

  expect dancing(tab) == ["ENTERTAINER", "NEWSPAPER"]
}

test "Undo is in view from the masthead to the card, and so is what it took back" {
  set_time_limit(2m)
  (width, height) = each((320, 568), (667, 375), (1366, 650))
  tab = open_blank_tab()
  tab.resize(width, height)
  put_save(tab, fullest_save(Night { occasion: :ball, number: 13 }))
  tab.visit("/")
  for action in ["Sit down", "Dance again"] {
    tab.click("{action}: NEWSPAPER and ENTERTAINER")
    wait(1s)
    for place in ["How to play", "Start this night over"] {
      tab.focus(place)
      expect_in_window(tab, css(".undo button"), width, height)
    }

    expect not tab.overflows_horizontally(css("html"))
  }

  tab.click("Undo")
  expect_in_window(tab, css(".undo-news"), width, height)
}

test "Undo covers nothing in the form or the ending" {
  set_time_limit(2m)
  tab = open_blank_tab()
  if each(true, false) { tab.add_touch_screen() }
  tab.visit("/")
  for (first, second, word) in [
    ("PLANET", "CLARINET", "LANE"),
    ("PLANET", "PAINTER", "PANT"),
    ("CHARIOT", "CLARINET", "CART"),
  ] {
    introduce(tab, first, second, word)
    for width in [320, 480, 768, 1000, 1440] {
      tab.resize(width, 800)
      undo = tab.bounding_box("Undo")
      for box in tab.bounding_boxes(css(".desk p, .desk input, .desk button")) {
        expect box.y + box.height <= undo.y or box.x >= undo.x + undo.width
      }
    }
  }
}

test "long names don't push the dance card's button off a small phone" {
  tab = open_tab("/?night=ball-100")
  tab.resize(320, 800)
  introduce(tab, "POMEGRANATE", "HEADMASTER", "mate")
  expect not tab.overflows_horizontally(css("html"))
}

test "a long word isn't printed over the names on the dance card" {
  tab = open_tab("/?night=ball-100")
  introduce(tab, "PLEASANT", "PHEASANT", "peasant")
  expect not tab.overflows_horizontally(css(".card-line b"))
}

// The size of the longest word, name, or word beside a name, that a night can put on the card.
fn longest_on_card(night: Night, part: Str) -> Int? {
  names = published_guests(night)
  all_couples(names)
    .map(couple => {
      name_size = max(names[couple.first].size, names[couple.second].size)
      match part {
        "word" => Int(couple.word.size)
        "name" => Int(name_size)
        else => Int(couple.word.size) + name_size
      }
    })
    .max()
}

test "on the nights with the longest words and names, nothing spills out of its place" {
  set_time_limit(2m)
  occasion = each(Occasion.rehearsal, Occasion.tea, Occasion.supper, Occasion.ball)
  nights = nights_of(occasion)
  tab = open_tab("/")
  for part in ["word", "name", "both"] {
    night = nights.max_by(night => longest_on_card(night, part) else 0) else panic("no nights")
    put_save(tab, fullest_save(night))
    tab.visit("/")
    expect tab.is_visible("Nobody is left sitting.")
    for width in [320, 360, 480, 768, 1000, 1440] {
      tab.resize(width, 800)
      for place in ["html", ".guest", ".desk", ".paper", ".paper li", ".card-line > *"] {
        expect not tab.overflows_horizontally(css(place))
      }
    }
  }
}
