test "gaps are allowed" {
  expect carries("PLANET", "PANT") and carries("PAINTER", "PANT")
  expect places("PLANET", "PANT") == [0, 2, 3, 5]
  expect places("PAINTER", "PANT") == [0, 1, 3, 4]
}

test "the letters have to be in order" {
  expect not carries("PLANET", "PALE")
  expect places("PLANET", "PALE") == [0, 2]
}

test "a letter can't be used twice" {
  expect not carries("PLANET", "PLANNET")
  expect carries("BALLOON", "BALL") and not carries("BALCONY", "BALL")
}

test "whatever letters are dropped from a name, it carries the rest" (letters: List<(Bool, Bool)>) {
  var name = "", word = ""
  for (is_vowel, is_kept) in letters {
    letter = if is_vowel { "A" } else { "B" }
    name.add(letter)
    if is_kept { word.add(letter) }
  }

  expect carries(name, word)
  expect not carries(word, name) or word == name
}
