import test_tabs { css, open_tab }
import ./helpers/reference { count_pairings, is_inside, published_guests, published_night_count }
import ./hints { hinted_word }

fn matches(names: [Text], words: [Text]) -> List<List<Bool>> {
  inside = names.map(name => words.filter(word => is_inside(word, name)))
  inside.map(mine => inside.map(theirs => mine.any(word => theirs.has(word))))
}

test "every night has one pairing, which everyday words reach, and has false leads" {
  set_time_limit(2m)
  occasion = each(Occasion.rehearsal, Occasion.tea, Occasion.supper, Occasion.ball)
  guests = List.filled_by(occasion.guest_count, guest => Int(guest))
  var lists = Set<List<Text>>()
  for number in 1..=nights_per_occasion {
    party = party_for(Night { occasion, number })
    expect party.dictionary.words.value == known_words
    names = party.names
    lists.add(names.sorted())
    expect names.size == occasion.guest_count and Set.of(names).size == names.size
    expect count_pairings(guests, matches(names, known_words)) == 1

    everyday = matches(names, everyday_words)
    expect count_pairings(guests, everyday) == 1
    links = guests.sum(guest => everyday[guest][..guest].count(is_match => is_match))
    expect links >= names.size - 1
    expect guests.all(guest => everyday_words.has(hinted_word(party, Size(guest))))
  }

  expect lists.size == nights_per_occasion
}

// Links and saved games name a night by its number. If this fails, they now lead to other guests,
// so undo the change and leave the golden file alone (see "The words" in README.md).
test "every night keeps its guests" {
  set_time_limit(2m)
  var changed = List<Text>()
  for occasion in Occasion.all {
    for number in 1..=nights_per_occasion {
      night = Night { occasion, number }
      names = party_for(night).names
      if names != published_guests(night) { changed.push("{night.code()} {names.join(" ")}") }
      expect names_for(night) == published_guests(night)
    }
  }

  expect changed == []
  expect published_night_count() == Occasion.all.size * nights_per_occasion
}

// The other tests run as native code. This one asks the JavaScript that a player's browser runs.
test "the page seats every night's published guests" with test_tabs {
  set_time_limit(2m)
  occasion = each(Occasion.rehearsal, Occasion.tea, Occasion.supper, Occasion.ball)
  tab = open_tab("/?night={occasion.name}-1")
  for number in 1..=nights_per_occasion {
    expect tab.texts(css(".guest .name")) == published_guests(Night { occasion, number }).sorted()
    tab.click("Next night")
  }
}
