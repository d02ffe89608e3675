// Hints follow the party's order, so each is about a guest whom the player could have reasoned out.
import ./floor { Floor }
import ./party { Guest, Party, true_partner }

// Each hint about a couple gives away more than the one before.
pub type Clue = guest | partner | outline | word

pub data Hint { guest: Guest, clue: Clue }

// Returns the guest whom the next hint is about.
pub fn next_to_settle(floor: Floor) -> Guest? {
  claim (result is none) == floor.is_full()
  claim if result is some(guest) { is_next_step(floor, guest) }

  for guest in 0..floor.dances.size {
    if floor.partner_of(guest) != true_partner(guest) { return guest }
  }

  none
}

// The guest isn't with their true partner, but everyone before them is. Of all who come after, that
// partner is the only one whom they could dance with.
pub spec fn is_next_step(floor: Floor, guest: Guest) -> Bool {
  names = floor.party.names
  guest < true_partner(guest) < names.size
    and floor.partner_of(guest) != true_partner(guest)
    and (every earlier in 0..guest { floor.partner_of(earlier) == true_partner(earlier) })
    and every later in guest + 1..names.size {
      floor.party.dictionary.could_dance(names[guest], names[later])
        == (later == true_partner(guest))
    }
}

// The word that a hint outlines, and then gives away.
pub fn hinted_word(party: Party, guest: Guest) -> Text {
  require guest < party.names.size
  claim never panics
  claim party.dictionary.is_childhood_word(
    result,
    party.names[guest],
    party.names[true_partner(guest)],
  )

  (name, partner) = (party.names[guest], party.names[true_partner(guest)])
  party.dictionary.shared_word(name, partner) else panic("true partners share a word")
}

// A hint never sets the player back: whoever was rightly paired still is, and so is one more guest.
pub proof fn hints_lead_on(before: Floor, after: Floor, guest: Guest, word: Str) {
  require is_next_step(before, guest)
  require after.follows_pairing(before, guest, true_partner(guest), word)
  claim every other in 0..before.dances.size {
    if other == guest or before.partner_of(other) == true_partner(other) {
      after.partner_of(other) == true_partner(other)
    }
  }
}
