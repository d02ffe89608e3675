fn is_in_capitals(word: Str) -> Bool { word.bytes.all(letter => letter is 'A'..='Z') }

test "childhood words have at least four letters, and none is listed twice" {
  expect known_words.all(word => word.size >= 4 and is_in_capitals(word))
  expect Set.of(known_words).size == known_words.size
}

test "everyday words are known, and come first" {
  expect known_words[..everyday_words.size] == everyday_words
}

test "long words fit on a name card, and none is listed twice" {
  expect long_words.all(name => 6 <= name.size <= 12 and is_in_capitals(name))
  expect Set.of(long_words).size == long_words.size
}
