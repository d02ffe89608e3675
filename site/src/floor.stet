// Who is dancing with whom. Only the functions here can change that, and each has to keep the
// rules.
import ./dictionary { min_word_size }
import ./letters { carries }
import ./party { Guest, Party, exactly_one_pairing, true_partner }

pub data Dance { partner: Guest, word: Text }

pub data Couple { first: Guest, second: Guest, word: Text }

pub type Refusal = same_guest | too_short | not_inside(Guest) | unknown_word

// There's an entry in `dances` for each guest, which is none while they're sitting.
pub type Floor { pub readonly party: Party, pub readonly dances: List<Dance?> }
  claim @dances.size == @party.names.size
  claim every guest in 0..@dances.size { keeps_the_rules(@party, @dances, guest) }

// A dancer's partner is someone else, who dances with them alone, to a word that they both carry.
spec fn keeps_the_rules(party: Party, dances: [Dance?], guest: Int) -> Bool {
  dance = dances[guest] else return true
  dance.partner < dances.size
    and dance.partner != guest
    and (dances[dance.partner] is some(back) and back.partner == guest and back.word == dance.word)
    and party.dictionary.is_childhood_word(
      dance.word,
      party.names[guest],
      party.names[dance.partner],
    )
}

pub fn Floor.new(take party: Party) -> Floor {
  claim identical(result.party, party)
  claim every dance in result.dances { dance is none }

  dances = List<Dance?>.filled(party.names.size, none)
  Floor { party, dances }
}

pub fn Floor.partner_of(self, guest: Guest) -> Guest? { @dances[guest]?.partner }

// Starts two guests dancing. Either may be cutting in, and then the old partner sits down.
pub fn Floor.pair(edit self, first: Guest, second: Guest, word: Str) {
  require first < @dances.size and second < @dances.size
  claim never panics
  spec names = old @party.names
  claim succeeds
    == (first != second
      and old @party.dictionary.is_childhood_word(word, names[first], names[second]))
  claim if fails { identical(self, old self) }
  claim if succeeds { @follows_pairing(old self, first, second, word) }

  if first == second { fail Refusal.same_guest }
  if word.size < min_word_size { fail Refusal.too_short }
  if not carries(@party.names[first], word) { fail Refusal.not_inside(first) }
  if not carries(@party.names[second], word) { fail Refusal.not_inside(second) }
  if not @party.dictionary.words.has(word) { fail Refusal.unknown_word }

  @part(first)
  @part(second)
  @dances[first] = Dance { partner: second, word }
  @dances[second] = Dance { partner: first, word }
}

// The two dance together to the word, their old partners sit down, and nobody else is disturbed.
pub spec fn Floor.follows_pairing(
  self,
  before: Floor,
  first: Guest,
  second: Guest,
  word: Str,
) -> Bool {
  identical(@party, before.party) and every guest, was in before.dances {
    if guest == first {
      @dances[guest] is some(dance) and dance.partner == second and dance.word == word
    } else if guest == second {
      @dances[guest] is some(dance) and dance.partner == first and dance.word == word
    } else if was?.partner == first or was?.partner == second {
      @dances[guest] is none
    } else {
      @dances[guest] == was
    }
  }
}

// Sends a guest and their partner back to their chairs.
pub fn Floor.part(edit self, guest: Guest) {
  require guest < @dances.size
  claim @follows_parting(old self, guest)

  partner = @partner_of(guest) else return
  @dances[guest] = none
  @dances[partner] = none
}

// The guest and any partner sit down, and nobody else is disturbed.
pub spec fn Floor.follows_parting(self, before: Floor, guest: Guest) -> Bool {
  identical(@party, before.party) and every other, was in before.dances {
    @dances[other] == if other == guest or was?.partner == guest { none } else { was }
  }
}

// Lists each dancing couple once, in the order of the chairs.
pub fn Floor.couples(self) -> List<Couple> {
  claim every couple in result { @has_couple(couple) }
  claim every guest, dance in @dances {
    dance is none or any couple in result { couple.first == guest or couple.second == guest }
  }

  claim every i, couple in result {
    every earlier in 0..i { are_apart(result[earlier], couple) }
  }

  var couples = List<Couple>()
  seating = @party.seating()
  for chair, guest in seating {
    invariant every couple in couples { @has_couple(couple) and seating[..chair].has(couple.first) }

    dance = @dances[guest] else continue
    if couples.any(couple => couple.first == dance.partner) { continue }
    couples.push(Couple { first: guest, second: dance.partner, word: dance.word })
  }

  couples
}

spec fn Floor.has_couple(self, couple: Couple) -> Bool {
  couple.first < @dances.size
    and (@dances[couple.first] is some(dance)
      and dance.partner == couple.second
      and dance.word == couple.word)
}

spec fn are_apart(a: Couple, b: Couple) -> Bool {
  a.first != b.first and a.first != b.second and a.second != b.first and a.second != b.second
}

pub fn Floor.is_full(self) -> Bool {
  claim result == every dance in @dances { dance is not none }

  // Nobody can win with any pairing but the one.
  claim if result {
    every guest in 0..@dances.size { @partner_of(guest) == true_partner(guest) }
  } by {
    exactly_one_pairing(@party, @dances.map(dance => Int(dance?.partner else 0)))
  }

  @dances.all(dance => dance is not none)
}

// Whether some guests are still sitting, and no two of them could dance.
pub fn Floor.is_stuck(self) -> Bool {
  claim result == (not @is_full() and every guest in 0..@dances.size { not @could_stand_up(guest) })

  // The player is never told to cut in while two sitters could dance, whichever is picked first.
  claim every first, one in @dances {
    every second, other in @dances {
      if result and first != second and one is none and other is none {
        not @party.dictionary.could_dance(@party.names[first], @party.names[second])
      }
    }
  }

  // Nor are they told so while every couple on the floor is right.
  claim if result {
    any guest, dance in @dances {
      dance is not none and @partner_of(guest) != true_partner(guest)
    }
  }

  for guest in 0..@dances.size {
    if @has_sitting_match(guest) { return false }
  }

  not @is_full()
}

spec fn Floor.could_stand_up(self, guest: Int) -> Bool {
  @dances[guest] is none and any other in 0..guest {
    @dances[other] is none
      and @party.dictionary.could_dance(@party.names[other], @party.names[guest])
  }
}

fn Floor.has_sitting_match(self, guest: Guest) -> Bool {
  proved require guest < @dances.size
  claim result == @could_stand_up(guest)

  if @dances[guest] is not none { return false }
  for other in 0..guest {
    if @dances[other] is not none { continue }
    if @party.dictionary.shared_word(@party.names[other], @party.names[guest]) is not none {
      return true
    }
  }

  false
}
