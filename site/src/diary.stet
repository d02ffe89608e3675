// What's saved between visits: the save's layout, its seal, and how a move is written in it. Guests
// are saved by name. The parts in diary/ have everything that's read or worked out from it.
import crc
import json { Json }
import ./dictionary { Dictionary, min_word_size }
import ./evening { Evening }
import ./floor { Couple }
import ./invitations { names_for, party_for }
import ./letters { carries }
import ./marks { Mark, Record }
import ./night { Night, Occasion, first_night, nights_per_occasion }
import ./party { Party }
import ./word_lists { known_words }

part diary/before_book, diary/book, diary/replay, diary/salvage, diary/undo

data Match { first: Text, second: Text, word: Text, is_dancing: Bool }
pub Match is Json

data Entry {
  night: Night,
  matches: List<Match> = [],

  // This names a guest once for each hint that was about them.
  hinted: List<Text> = [],

  // The guest book's part, which an entry from before the book lacks. It outlasts the moves that
  // led to it, so it can't be checked by playing them again, and is sealed instead.
  all_hints: Size = 0,
  first_finish: Size? = none,
  seal: u32? = none,
}

pub Entry is Json

// The night is sealed in too, so that a damaged number can't hand its star to another night.
// Players' saves hold these seals, so what goes into one can never change.
fn seal_for(night: Night, all_hints: Size, first_finish: Size?) -> u32 {
  finish = if first_finish is some(hints) { "{hints}" } else { "never" }
  crc.crc32(0, "{night.code()} {all_hints} {finish}")
}

fn Entry.is_intact(self) -> Bool {
  seal = @seal else return @all_hints == 0 and @first_finish is none
  seal == seal_for(@night, @all_hints, @first_finish)
}

// The entries are in the order in which they were last written.
pub data Diary { entries: List<Entry> = [] }
pub Diary is Json

pub fn Diary.write(edit self, night: Night, evening: Evening) {
  claim @entry_for(night) is some(entry) and entry.records(evening)
  claim @latest_night() == night

  // Playing one night never costs the player their progress on another.
  claim every other: Night { other == night or @entry_for(other) == old @entry_for(other) }

  // The book takes the move in, and its seal is never mistaken for damage.
  claim @record_of(night) == (old @record_of(night)).after(evening)
  claim @entry_for(night) is some(entry) and entry.is_intact()

  // No move changes another night's mark, or any night's first finish.
  claim every other: Night { other == night or @record_of(other) == old @record_of(other) }
  claim every any_night: Night {
    if old @record_of(any_night).first_finish is some(hints) {
      @record_of(any_night).first_finish == hints
    }
  }

  Record { all_hints, first_finish, .. } = @record_of(night).after(evening)
  seal = seal_for(night, all_hints, first_finish)
  @entries.retain(entry => entry.night != night)
  @entries.push(Entry { ..Entry.of(night, evening), all_hints, first_finish, seal })
}

fn Entry.of(night: Night, evening: Evening) -> Entry {
  names = evening.floor.party.names
  matches = evening.card.map(couple => Match {
    first: names[couple.first],
    second: names[couple.second],
    word: couple.word,
    is_dancing: evening.is_dancing(couple),
  })

  Entry { night, matches, hinted: evening.hints.map(hint => copy names[hint.guest]) }
}

// The entry has the evening's card and hints, with names in place of positions.
spec fn Entry.records(self, evening: Evening) -> Bool {
  names = evening.floor.party.names
  @matches.size == evening.card.size
    and (every line, couple in evening.card { @matches[line].records(couple, evening) })
    and @hinted.size == evening.hints.size
    and every i, hint in evening.hints { @hinted[i] == names[hint.guest] }
}

spec fn Match.records(self, couple: Couple, evening: Evening) -> Bool {
  names = evening.floor.party.names
  couple.first < names.size
    and couple.second < names.size
    and @first == names[couple.first]
    and @second == names[couple.second]
    and @word == couple.word
    and @is_dancing == (evening.floor.dances[couple.first]?.partner == couple.second)
}

fn Diary.entry_for(self, night: Night) -> read Entry? {
  @entries.first_where(entry => entry.night == night)
}

// A night's card and hints, without the book's part.
pub fn Diary.play_on(self, night: Night) -> (List<Match>, List<Text>) {
  entry = @entry_for(night) else return ([], [])
  (entry.matches, entry.hinted)
}

pub fn Diary.latest_night(self) -> Night { @entries.last()?.night else first_night }

pub fn Diary.latest_night_of(self, occasion: Occasion) -> Night {
  if @entries.last_where(entry => entry.night.occasion == occasion) is some(latest) {
    latest.night
  } else {
    Night { occasion, number: 1 }
  }
}
