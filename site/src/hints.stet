// Hints follow the party's order, so each is about a guest whom the player could have reasoned out.
import ./floor { Floor }
import ./party { Guest, true_partner }

// Each hint about a couple gives away more than the one before.
pub type Clue = guest | partner | outline | word

pub data Hint { guest: Guest, clue: Clue }

// Returns the guest whom the next hint is about.
pub fn next_to_settle(floor: Floor) -> Guest? {
  claim (result is none) == floor.is_full()
  claim if result is some(guest) { is_next_step(floor, guest) }

  for guest in 0..floor.dances.size {
    if floor.partner_of(guest) != true_partner(guest) { return guest }
  }

  none
}

// The guest isn't with their true partner, but everyone before them is. Of all who come after, that
// partner is the only one whom they could dance with.
spec fn is_next_step(floor: Floor, guest: Guest) -> Bool {
  names = floor.party.names
  guest < true_partner(guest) < names.size
    and floor.partner_of(guest) != true_partner(guest)
    and (every earlier in 0..guest { floor.partner_of(earlier) == true_partner(earlier) })
    and every later in guest + 1..names.size {
      floor.party.dictionary.could_dance(names[guest], names[later])
        == (later == true_partner(guest))
    }
}
