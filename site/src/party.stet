// A guest list for which exactly one pairing includes everyone.
//
// The guests are kept in the order in which the puzzle unravels. The first can only dance with the
// second. With those two gone, the third can only dance with the fourth, and so on. That's quick to
// check, and it means that a party can always be solved by reasoning, with no guessing.
import ./dictionary { Dictionary }

// A guest's position in the party's list.
pub type Guest = Size

pub type Party { pub readonly dictionary: Dictionary, pub readonly names: List<Text> }
  claim @names.size % 2 == 0
  claim every guest in 0..@names.size { unravels_at(@dictionary, @names, guest) }

  // Saves and views tell the guests apart by name.
  claim are_distinct(@names)

spec fn are_distinct(names: [Text]) -> Bool {
  every guest, name in names {
    every earlier in 0..guest { names[earlier] != name }
  }
}

// Among the guests who come later, the first of each couple could dance with the second alone.
spec fn unravels_at(dictionary: Dictionary, names: [Text], guest: Int) -> Bool {
  guest % 2 == 1 or every later in guest + 1..names.size {
    dictionary.could_dance(names[guest], names[later]) == (later == guest + 1)
  }
}

// Returns none unless the names all differ, and unravel in the order given. This is the only way to
// make a Party.
pub fn Party.of(take dictionary: Dictionary, take names: List<Text>) -> Party? {
  claim (result is not none)
    == (names.size % 2 == 0
      and are_distinct(names)
      and every guest in 0..names.size { unravels_at(dictionary, names, guest) })
  claim if result is some(party) {
    identical(party.dictionary, dictionary) and party.names == names
  }

  if names.size % 2 == 1 { return none }
  for guest in 0..names.size {
    if names[..guest].has(names[guest]) { return none }
    if guest % 2 == 0 and not suits_only_next(dictionary, names, guest) { return none }
  }

  Party { dictionary, names }
}

fn suits_only_next(dictionary: Dictionary, names: [Text], guest: Guest) -> Bool {
  proved require guest < names.size and guest % 2 == 0
  claim result == unravels_at(dictionary, names, guest)

  for later in guest + 1..names.size {
    is_match = dictionary.shared_word(names[guest], names[later]) is not none
    if is_match != (later == guest + 1) { return false }
  }

  true
}

// The guests sit in alphabetical order, since the party's own order would give the answer away.
pub fn Party.seating(self) -> List<Guest> {
  claim result.size == @names.size
  claim every guest in result { guest < @names.size }
  claim every guest in 0..@names.size { result.has(guest) }
  claim every i, guest in result {
    every earlier in 0..i { result[earlier] != guest }
  }

  claim every i in 1..result.size { @names[result[i - 1]] <= @names[result[i]] }

  List.filled_by(@names.size, guest => Size(guest)).sorted_by(guest => @names[guest][..])
}

// Who a guest dances with when nobody is left sitting.
pub fn true_partner(guest: Guest) -> Guest {
  if guest % 2 == 0 { guest + 1 } else { guest - 1 }
}

// Whether `partners`, which names a partner for each guest, is a pairing that includes everyone.
pub spec fn Party.is_full_pairing(self, partners: [Int]) -> Bool {
  partners.size == @names.size and every guest, partner in partners {
    0 <= partner < @names.size
      and partner != guest
      and partners[partner] == guest
      and @dictionary.could_dance(@names[guest], @names[partner])
  }
}

// The brief's promise: the true partners are a pairing that includes everyone, and no other is.
pub proof fn exactly_one_pairing(party: Party, partners: [Int]) {
  claim party.is_full_pairing(partners)
    == (partners.size == party.names.size
      and every guest in 0..party.names.size { partners[guest] == true_partner(guest) })

  // The prover can find this induction by itself. It's here to show a reader why the claim holds.
  if party.is_full_pairing(partners) {
    first_couples_are_forced(party, partners, party.names.size / 2)
  }
}

proof fn first_couples_are_forced(party: Party, partners: [Int], couples: Int) {
  require party.is_full_pairing(partners) and 0 <= couples * 2 <= party.names.size
  claim every guest in 0..couples * 2 { partners[guest] == true_partner(guest) }
  decreases couples

  if couples > 0 {
    // The earlier guests are all taken, so the next one's partner has to come later.
    first_couples_are_forced(party, partners, couples - 1)
    next = couples * 2 - 2

    // Only one later guest will do.
    prove partners[next] == next + 1
  }
}
