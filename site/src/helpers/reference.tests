// Answers that are worked out apart from the game's rules, to check those against. Keep them apart,
// however alike they look.
import ../floor { Couple }
import ../night { Night }
import ../word_lists { known_words }

// This looks for each letter in what's left of the name, and shares no code with letters.stet.
pub fn is_inside(word: Str, name: Str) -> Bool {
  var from = 0
  for letter in word.bytes {
    from += (name.bytes[from..].find(letter) else return false) + 1
  }

  true
}

// Every couple who could dance, each with their longest word.
pub fn all_couples(names: [Text]) -> List<Couple> {
  var couples = List<Couple>()
  for second, name in names {
    words = known_words.filter(word => is_inside(word, name))
    for first in 0..second {
      shared = words.filter(word => is_inside(word, names[first]))
      word = shared.max_by(word => word.size) else continue
      couples.push(Couple { first, second, word })
    }
  }

  couples
}

// Counts the pairings that include everyone by trying them all. It shares no code with the party's
// own check.
pub fn count_pairings(guests: [Int], are_matched: [List<Bool>]) -> Int {
  first = guests.first() else return 1
  var total = 0
  for partner in guests[1..] {
    if are_matched[first][partner] {
      total += count_pairings(guests[1..].filter(guest => guest != partner), are_matched)
    }
  }

  total
}

// Each line has a night's code, and then its guests as they were first published.
const guest_lists: Str = embed "../golden/guest_lists.txt"

pub fn published_guests(night: Night) -> List<Text> {
  for line in guest_lists.lines() {
    if line.strip_prefix("{night.code()} ") is some(names) {
      return names.words().list().map(name => Text(name))
    }
  }

  panic("{night.code()} isn't in golden/guest_lists.txt")
}

pub fn published_night_count() -> Int { guest_lists.lines().size }
