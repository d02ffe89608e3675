import ./helpers/reference { count_pairings }

fn party_of(take words: List<Text>, take names: List<Text>) -> Party? {
  Party.of(Dictionary(words), names)
}

test "a guest list that unravels is a party" {
  expect party_of(["PLAN", "PANT", "PAIN"], ["PLANK", "PLANET", "PAINTER", "PAINS"]) is not none
  expect party_of([], []) is not none
}

test "a list with somebody left over is refused" {
  expect party_of(["PANT"], ["PLANET", "PAINTER", "PANTRY"]) is none
  expect party_of(["PANT"], ["PLANET", "PAINTER", "MUSHROOM", "CARDIGAN"]) is none
}

test "a name can't be invited twice, since a save couldn't tell the two apart" {
  expect party_of(["PANT"], ["PLANET", "PLANET"]) is none
}

test "one more known word can allow a second pairing, and then the list is refused" {
  names: List<Text> = ["PLANKS", "PLANET", "PAINTER", "PAINS"]
  expect party_of(["PLAN", "PANT", "PAIN"], names) is not none
  expect party_of(["PLAN", "PANT", "PAIN", "PANS"], names) is none
}

type Position = Int where 0 <= it < 6

test "whoever suits whom, a list that's accepted has one pairing" (
  extra: List<(Position, Position)>,
) {
  var names: List<Text> = ["0", "1", "2", "3", "4", "5"], words = List<Text>()
  var are_matched = List.filled(6, List.filled(6, false))
  for i, (first, second) in [(0, 1), (2, 3), (4, 5)]
      + extra.map(pair => (Int(pair.0), Int(pair.1))) {
    // Each link gets a word of its own letter, so that no word turns up by accident.
    if i >= 26 or first == second { continue }
    word = "{Char(u8(65 + i))}".repeat(4)
    words.push(word)
    names[first].add(word)
    names[second].add(word)
    are_matched[first][second] = true
    are_matched[second][first] = true
  }

  if party_of(words, names) is not none {
    expect count_pairings([0, 1, 2, 3, 4, 5], are_matched) == 1
  }
}
