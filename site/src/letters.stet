// What it means for a short word to be hidden in a long one, and how to find it there.

// The rule itself: each letter of `name` is either used for the word's next letter, or skipped.
pub spec fn is_hidden(word: [u8], name: [u8]) -> Bool {
  decreases name.size

  if word.is_empty() { return true }
  if name.is_empty() { return false }
  (word[0] == name[0] and is_hidden(word[1..], name[1..])) or is_hidden(word, name[1..])
}

// Every other claim takes `is_hidden` on trust, so this checks it against the rule in other words:
// a word is hidden wherever its letters can be pointed to from left to right. `places` claims the
// converse, since it points to them in any name that hides the word.
pub proof fn letters_in_order_are_hidden(word: [u8], name: [u8], spots: [Int]) {
  require spots.size == word.size
  require every i, spot in spots { 0 <= spot < name.size and name[spot] == word[i] }
  require every i in 1..spots.size { spots[i - 1] < spots[i] }
  claim is_hidden(word, name)

  hidden_from(word, name, spots, 0, 0)
}

proof fn hidden_from(word: [u8], name: [u8], spots: [Int], found: Int, at: Int) {
  require spots.size == word.size and 0 <= found <= word.size and 0 <= at <= name.size
  require every i, spot in spots { 0 <= spot < name.size and name[spot] == word[i] }
  require every i in 1..spots.size { spots[i - 1] < spots[i] }
  require found == word.size or at <= spots[found]
  claim is_hidden(word[found..], name[at..])
  decreases name.size - at

  if found < word.size {
    hidden_from(word, name, spots, if spots[found] == at { found + 1 } else { found }, at + 1)
  }
}

// This is why the search can take the first letter that fits, and never has to go back.
proof fn rest_is_hidden(word: [u8], name: [u8]) {
  require word.size > 0
  claim if is_hidden(word, name) { is_hidden(word[1..], name) }
  decreases name.size

  if name.size > 0 { rest_is_hidden(word, name[1..]) }
}

pub fn carries(name: Str, word: Str) -> Bool {
  claim result == is_hidden(word.bytes, name.bytes)

  var found: Size = 0
  for at, letter in name.bytes {
    invariant is_hidden(word.bytes, name.bytes) == is_hidden(word.bytes[found..], name.bytes[at..])

    if found < word.size and word[found] == letter {
      proof rest_is_hidden(word.bytes[found..], name.bytes[at + 1..])
      found += 1
    }
  }

  found == word.size
}

// Returns where the word's letters are in the name. If the name doesn't carry the whole word, the
// list stops short at the first letter that can't be found.
pub fn places(name: Str, word: Str) -> List<Int> {
  claim (result.size == word.size) == is_hidden(word.bytes, name.bytes)
  claim result.size <= word.size
  claim every i, place in result { 0 <= place < name.size and name[place] == word[i] }
  claim every i in 1..result.size { result[i - 1] < result[i] }

  var found = List<Int>()
  for at, letter in name.bytes {
    invariant is_hidden(word.bytes, name.bytes)
      == is_hidden(word.bytes[found.size..], name.bytes[at..])

    if found.size < word.size and word[found.size] == letter {
      proof rest_is_hidden(word.bytes[found.size..], name.bytes[at + 1..])
      found.push(at)
    }
  }

  found
}
