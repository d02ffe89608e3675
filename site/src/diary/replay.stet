// An evening is read back by playing its moves again, so a save that's stale or has been tampered
// with can't break a rule.
part of diary

pub fn Diary.evening_of(self, night: Night) -> Evening {
  // Whatever was saved, the guests and the words are the night's own.
  claim identical(result.floor.party, party_for(night))

  // A night that has never been played takes nothing from those that have.
  claim if every entry in @entries { entry.night != night } {
    result.card.is_empty() and result.hints.is_empty()
  }

  // An evening that was written reads back with the same dancers, card and hints.
  claim every saved: Evening {
    if @entry_for(night) is some(entry) and entry.is_save_of(saved, result.floor.party) {
      result.floor.dances == saved.floor.dances
        and result.card == saved.card
        and result.hints == saved.hints
    }
  }

  var evening = Evening(party_for(night))
  entry = @entry_for(night) else return evening

  // Every match goes on the card first, since pairing a later one could part an earlier one.
  restore_card(edit evening, entry)
  restore_dancers(edit evening, entry)
  restore_hints(edit evening, entry)
  evening
}

// Whether the night's entry has something that the rules left out when `evening` was read from it.
pub fn Diary.has_more_than(self, night: Night, evening: Evening) -> Bool {
  claim result == (@entry_for(night) is some(entry) and not entry.records(evening))

  entry = @entry_for(night) else return false
  kept = Entry.of(night, evening)
  entry.matches != kept.matches or entry.hinted != kept.hinted
}

spec fn Entry.is_save_of(self, saved: Evening, party: Party) -> Bool {
  identical(saved.floor.party, party) and @records(saved)
}

fn restore_card(edit evening: Evening, entry: Entry) {
  proved require evening.card.is_empty()
  claim identical(evening.floor.party, old evening.floor.party)
    and evening.hints == old evening.hints
  claim every dance in evening.floor.dances { dance is none }
  claim every saved: Evening {
    if entry.is_save_of(saved, evening.floor.party) { evening.card == saved.card }
  }

  for line, found in entry.matches {
    invariant every saved: Evening {
      if entry.is_save_of(saved, evening.floor.party) { evening.card == saved.card[..line] }
    }

    replay(edit evening, found)
  }

  for guest in 0..evening.floor.dances.size { evening.part(guest) }
}

fn restore_dancers(edit evening: Evening, entry: Entry) {
  proved require every dance in evening.floor.dances { dance is none }
  claim identical(evening.floor.party, old evening.floor.party)
    and evening.hints == old evening.hints
  claim every saved: Evening {
    if entry.is_save_of(saved, evening.floor.party) and old evening.card == saved.card {
      evening.card == saved.card and evening.floor.dances == saved.floor.dances
    }
  }

  for line, found in entry.matches {
    invariant every saved: Evening {
      if entry.is_save_of(saved, evening.floor.party) and old evening.card == saved.card {
        evening.card == saved.card
          and (every guest, dance in evening.floor.dances {
            dance is none or dance == saved.floor.dances[guest]
          })
          and every earlier in 0..line {
            not entry.matches[earlier].is_dancing
              or evening.floor.dances[saved.card[earlier].first] is not none
          }
      }
    }

    if found.is_dancing { replay(edit evening, found) }
  }
}

fn restore_hints(edit evening: Evening, entry: Entry) {
  proved require evening.hints.is_empty()
  claim identical(evening.floor, old evening.floor) and evening.card == old evening.card
  claim every saved: Evening {
    if entry.is_save_of(saved, evening.floor.party) { evening.hints == saved.hints }
  }

  for i, name in entry.hinted {
    invariant every saved: Evening {
      if entry.is_save_of(saved, evening.floor.party) { evening.hints == saved.hints[..i] }
    }

    if evening.floor.party.names.find(name) is some(guest) { evening.take_hint_about(guest) }
  }
}

// A match that the rules refuse is left out.
fn replay(edit evening: Evening, found: Match) {
  first = evening.floor.party.names.find(found.first) else return
  second = evening.floor.party.names.find(found.second) else return
  evening.pair(Couple { first, second, word: found.word }) catch _ { return }
}
