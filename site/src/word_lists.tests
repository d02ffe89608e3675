import test_tabs { open_tab }

fn is_in_capitals(word: Str) -> Bool { word.bytes.all(letter => letter is 'A'..='Z') }

test "childhood words have at least four letters, and none is listed twice" {
  expect known_words.all(word => word.size >= 4 and is_in_capitals(word))
  expect Set.of(known_words).size == known_words.size
}

test "everyday words are known, and come first" {
  expect known_words[..everyday_words.size] == everyday_words
}

test "long words fit on a name card, and none is listed twice" {
  expect long_words.all(name => 6 <= name.size <= 12 and is_in_capitals(name))
  expect Set.of(long_words).size == long_words.size
}

test "the game knows every word in its lists" {
  listed = [everyday_text, uncommon_text].flat_map(text => split_by_hand(text))
  expect known_words == listed
  expect everyday_words == split_by_hand(everyday_text)
}

fn split_by_hand(text: Str) -> List<Text> {
  text.upper_ascii()
    .replace("\n", " ")
    .split(' ')
    .list()
    .filter(word => word != "")
    .map(word => Text(word))
}

// These are spelled backward, to spare the reader.
test "the commonest obscenities are left out" {
  for backward in [
    "KCUF", "TIHS", "TNUC", "SSIP", "TAWT", "TULS", "EROHW", "KNAW", "ESRA", "HCTIB",
  ] {
    stem = backward.bytes.reversed()
    expect not known_words.any(word => word.bytes.starts_with(stem) and word.size <= stem.size + 2)
  }
}

// A saved match is dropped once its word is no longer known, even if no night's guests change.
test "the lists haven't shrunk since they were published" {
  expect everyday_words.size >= 1494 and known_words.size >= 7585
}

test "every known word fits in the field where it's typed" with test_tabs {
  limit = (open_tab("/").attribute("Childhood word", "maxlength") else "").to_int() else 0
  expect known_words.all(word => word.size <= limit)
}
