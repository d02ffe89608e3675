// What's saved between visits. Guests are saved by name, and a page is read back by playing its
// moves again, so a save that's stale or has been tampered with can't break a rule.
import json { Json }
import ./evening { Evening }
import ./floor { Couple }
import ./invitations { party_for }
import ./night { Night, Occasion, first_night }

data Match { first: Text, second: Text, word: Text, is_dancing: Bool }
pub Match is Json

// `hinted` names a guest once for each hint that was about them.
data Entry { night: Night, matches: List<Match> = [], hinted: List<Text> = [] }
pub Entry is Json

// The entries are in the order of the player's latest visit to each night.
pub data Diary { entries: List<Entry> = [] }
pub Diary is Json

pub fn Diary.write(edit self, night: Night, evening: Evening) {
  names = evening.floor.party.names
  matches = evening.card.map(couple => Match {
    first: names[couple.first],
    second: names[couple.second],
    word: couple.word,
    is_dancing: evening.is_dancing(couple),
  })

  @entries.retain(entry => entry.night != night)
  @entries.push(Entry { night, matches, hinted: evening.hints.map(hint => copy names[hint.guest]) })
}

pub fn Diary.evening_of(self, night: Night) -> Evening {
  // Whatever was saved, the guests and the words are the night's own.
  claim identical(result.floor.party, party_for(night))

  var evening = Evening(party_for(night))
  entry = @entries.first_where(entry => entry.night == night) else return evening

  // Every match goes on the card first, since pairing a later one could part an earlier one.
  for found in entry.matches { replay(edit evening, found) }
  for guest in 0..evening.floor.dances.size { evening.part(guest) }
  for found in entry.matches {
    if found.is_dancing { replay(edit evening, found) }
  }

  for name in entry.hinted {
    if evening.floor.party.names.find(name) is some(guest) { evening.take_hint_about(guest) }
  }

  evening
}

// A match that the rules refuse is left out.
fn replay(edit evening: Evening, found: Match) {
  first = evening.floor.party.names.find(found.first) else return
  second = evening.floor.party.names.find(found.second) else return
  evening.pair(Couple { first, second, word: found.word }) catch _ { return }
}

pub fn Diary.latest_night(self) -> Night { @entries.last()?.night else first_night }

pub fn Diary.latest_night_of(self, occasion: Occasion) -> Night {
  if @entries.last_where(entry => entry.night.occasion == occasion) is some(latest) {
    latest.night
  } else {
    Night { occasion, number: 1 }
  }
}
