type Seat = Size where it < 6
type Move = pair(Seat, Seat) | part(Seat) | hint

test "an evening reads back as it was left, whatever was played" (moves: List<Move>) {
  set_time_limit(2m)
  night = Night { occasion: :tea, number: 1 }
  var evening = Diary {}.evening_of(night)
  party = copy evening.floor.party
  for move in moves {
    match move {
      :pair(first, second) => {
        word = party.dictionary.shared_word(party.names[first], party.names[second]) else continue
        if first != second { evening.pair(Couple { first, second, word }) }
      }
      :part(guest) => evening.part(guest)
      :hint => evening.take_hint()
    }
  }

  var diary = Diary {}
  diary.write(night, evening)
  restored = diary.evening_of(night)
  expect restored.floor.dances == evening.floor.dances
  expect restored.card == evening.card and restored.hints == evening.hints
}

test "a forged entry can't break a rule" {
  matches: List<Match> = [
    Match { first: "PLANET", second: "CLARINET", word: "LANE", is_dancing: true },
    Match { first: "PLANET", second: "PAINTER", word: "PANT", is_dancing: true },
    Match { first: "CHARIOT", second: "CLARINET", word: "CAT", is_dancing: true },
    Match { first: "CHARIOT", second: "CHARIOT", word: "CART", is_dancing: true },
    Match { first: "CHARIOT", second: "CARPET", word: "CART", is_dancing: true },
  ]

  diary = Diary { entries: [Entry { night: first_night, matches, hinted: ["NOBODY"] }] }
  evening = diary.evening_of(first_night)
  expect evening.floor.couples().map(couple => copy couple.word) == ["PANT"]
  expect evening.card.size == 2 and evening.hints.is_empty()
}
