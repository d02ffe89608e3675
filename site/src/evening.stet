// A game in progress: the floor, a dance card of every match that's been found, and the hints
// taken.
import ./floor { Couple, Dance, Floor }
import ./hints { Clue, Hint, is_next_step, next_to_settle }
import ./party { Guest, Party }

pub type Evening {
  pub readonly floor: Floor,
  pub readonly card: List<Couple> = [],
  pub readonly hints: List<Hint> = [],
}
  // Any couple on the card can be sent back to the floor.
  claim every couple in @card { is_match(@floor.party, couple) }

  // No couple has two lines, so a false lead is only counted once.
  claim every line, couple in @card {
    every earlier in 0..line { not is_about(@card[earlier], couple.first, couple.second) }
  }

  // Every dancer is on the card with their word. Only the card is saved, so a reload relies on
  // this.
  claim every guest in 0..@floor.dances.size { is_noted(@card, guest, @floor.dances[guest]) }

  // The hints about a guest come in the order of the clues, with none skipped or repeated.
  claim every i, hint in @hints {
    hint.guest < @floor.dances.size and Int(hint.clue) == count_about(@hints[..i], hint.guest)
  }

spec fn count_about(hints: [Hint], guest: Guest) -> Int { hints.count(hint => hint.guest == guest) }

spec fn is_about(couple: Couple, guest: Int, partner: Int) -> Bool {
  (couple.first == guest and couple.second == partner)
    or (couple.first == partner and couple.second == guest)
}

spec fn is_noted(card: [Couple], guest: Int, whereabouts: Dance?) -> Bool {
  dance = whereabouts else return true
  any couple in card {
    is_about(couple, guest, dance.partner) and couple.word == dance.word
  }
}

spec fn is_match(party: Party, couple: Couple) -> Bool {
  couple.first < party.names.size
    and couple.second < party.names.size
    and couple.first != couple.second
    and party.dictionary.is_childhood_word(
      couple.word,
      party.names[couple.first],
      party.names[couple.second],
    )
}

pub fn Evening.new(take party: Party) -> Evening {
  claim identical(result.floor.party, party)
  claim every dance in result.floor.dances { dance is none }
  claim result.card.is_empty() and result.hints.is_empty()

  Evening { floor: Floor(party) }
}

// Pairs two guests and notes them on the card, which keeps the latest word for each couple.
pub fn Evening.pair(edit self, take couple: Couple) {
  require couple.first < @floor.dances.size and couple.second < @floor.dances.size
  claim never panics
  claim succeeds == old is_match(@floor.party, couple)
  claim if fails { identical(self, old self) }
  claim if succeeds {
    @floor.follows_pairing(old @floor, couple.first, couple.second, couple.word)
  }

  claim @hints == old @hints

  // The couple has a line, and every other line stays as it was.
  claim if succeeds { @card.has(couple) }
  claim every line, noted in old @card {
    line < @card.size and (@card[line] == noted or is_about(noted, couple.first, couple.second))
  }

  claim every noted in @card { noted == couple or old @card.has(noted) }

  @floor.pair(couple.first, couple.second, couple.word)
  if @card.find_where(noted => are_same_guests(noted, couple)) is some(line) {
    @card[line] = couple
  } else {
    @card.push(couple)
  }
}

fn are_same_guests(a: Couple, b: Couple) -> Bool {
  (a.first, a.second) == (b.first, b.second) or (a.first, a.second) == (b.second, b.first)
}

pub fn Evening.part(edit self, guest: Guest) {
  require guest < @floor.dances.size
  claim @floor.follows_parting(old @floor, guest)
  claim @card == old @card and @hints == old @hints

  @floor.part(guest)
}

pub fn Evening.is_dancing(self, couple: Couple) -> Bool {
  @floor.partner_of(couple.first) == couple.second
}

pub fn Evening.differs_from(self, other: Evening) -> Bool {
  @floor.dances != other.floor.dances or @card != other.card or @hints != other.hints
}

// The fullest hint that's been given about the couple who are next to be settled.
pub fn Evening.current_hint(self) -> Hint? {
  claim (result is not none) == any hint in @hints { is_next_step(@floor, hint.guest) }
  claim if result is some(hint) {
    is_next_step(@floor, hint.guest) and @hints.has(hint) and every other in @hints {
      other.guest != hint.guest or Int(other.clue) <= Int(hint.clue)
    }
  }

  guest = try next_to_settle(@floor)
  prove every later in 0..@hints.size {
    every earlier in 0..=later {
      count_about(@hints[..earlier], guest) <= count_about(@hints[..later], guest)
    }
  }

  @hints.last_where(hint => hint.guest == guest)
}

pub fn Evening.take_hint(edit self) {
  claim identical(@floor, old @floor) and @card == old @card
  claim if @floor.is_full() { @hints == old @hints }
  claim every guest in 0..@floor.dances.size {
    if is_next_step(@floor, guest) { has_next_clue(@hints, old @hints, guest) }
  }

  if next_to_settle(@floor) is some(guest) { @take_hint_about(guest) }
}

// Does nothing once the word itself has been given away.
pub fn Evening.take_hint_about(edit self, guest: Guest) {
  require guest < @floor.dances.size
  claim identical(@floor, old @floor) and @card == old @card
  claim has_next_clue(@hints, old @hints, guest)

  clue = Clue.all.get(@hints.count(hint => hint.guest == guest)) else return
  @hints.push(Hint { guest, clue })
}

// One hint about the guest has been added, unless all four had been given.
spec fn has_next_clue(hints: [Hint], before: [Hint], guest: Guest) -> Bool {
  if count_about(before, guest) >= 4 { return hints == before }
  hints.size == before.size + 1
    and hints[..before.size] == before
    and hints[before.size].guest == guest
}
