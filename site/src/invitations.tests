import ./night { nights_per_occasion }
import ./party { count_pairings }

// This looks for each letter in what's left of the name, and shares no code with letters.stet.
fn is_inside(word: Str, name: Str) -> Bool {
  var from = 0
  for letter in word.bytes {
    from += (name.bytes[from..].find(letter) else return false) + 1
  }

  true
}

fn matches(names: [Text], words: [Text]) -> List<List<Bool>> {
  inside = names.map(name => words.filter(word => is_inside(word, name)))
  inside.map(mine => inside.map(theirs => mine.any(word => theirs.has(word))))
}

test "every night has one pairing, which everyday words reach, and has false leads" {
  set_time_limit(2m)
  occasion = each(Occasion.rehearsal, Occasion.tea, Occasion.supper, Occasion.ball)
  guests = List.filled_by(occasion.guest_count, guest => Int(guest))
  var lists = Set<List<Text>>()
  for number in 1..=nights_per_occasion {
    names = party_for(Night { occasion, number }).names
    lists.add(names.sorted())
    expect names.size == occasion.guest_count and Set.of(names).size == names.size
    expect count_pairings(guests, matches(names, known_words)) == 1

    everyday = matches(names, everyday_words)
    expect count_pairings(guests, everyday) == 1
    links = guests.sum(guest => everyday[guest][..guest].count(is_match => is_match))
    expect links >= names.size - 1
  }

  expect lists.size == nights_per_occasion
}

// Links and saved games name a night by its number. If this fails, they now lead to other guests.
test "a night keeps its guests" {
  names = party_for(Night { occasion: :ball, number: 13 }).names
  expect names[..4] == ["NEWSPAPER", "ENTERTAINER", "BRANDYWINE", "NIGHTINGALE"]
}
