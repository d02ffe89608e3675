import test_tabs { css, open_tab }
import ./helpers/moves { introduce }

with test_tabs

test "a couple's extra letters fade, and their word stays" {
  tab = open_tab("/")
  expect tab.attribute(css("#ballroom"), "aria-label") == "An empty dance floor"
  introduce(tab, "PLANET", "PAINTER", "pant")
  expect tab.count(css(".dancer")) == 2
  expect tab.texts(css(".kept")).join("") == "PANTPANT"
  expect tab.texts(css(".extra")).join("") == "IERLE"
  expect tab.attribute(css("#ballroom"), "aria-label") == "Dancing: PANT"
}

test "a couple leaves the floor when someone cuts in" {
  tab = open_tab("/")
  introduce(tab, "PLANET", "PAINTER", "pant")
  introduce(tab, "CLARINET", "PLANET", "lane")
  expect tab.texts(css(".kept")).join("") == "LANELANE"
}

test "however many couples there are, each has room, inside the picture" {
  count = each(1..=6)
  spots = List.filled_by(count, position => spot_for(position, count))
  for i, spot in spots {
    expect 80 <= spot.x <= 560 and F64(spot.y) + 35.0 * spot.scale < 400.0
    expect spots[..i].all(other => other.y != spot.y or spot.x - other.x >= 180)
  }
}

test "both names' letters land on the same toy blocks" {
  tab = open_tab("/")
  introduce(tab, "PLANET", "PAINTER", "pant")
  for (letter, x) in [("P", -30), ("A", -10), ("N", 10), ("T", 30)] {
    expect tab.texts(css(".kept[x='{x}']")) == [letter, letter]
    expect tab.count(css(".toy-block[x='{x - 9}']")) == 1
  }
}
