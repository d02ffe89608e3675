// What's saved between visits. Guests are saved by name, and a page is read back by playing its
// moves again, so a save that's stale or has been tampered with can't break a rule.
import crc
import json { Json }
import ./dictionary { min_word_size }
import ./evening { Evening }
import ./floor { Couple }
import ./invitations { names_for, party_for }
import ./letters { carries }
import ./marks { Mark, Record }
import ./night { Night, Occasion, first_night, nights_per_occasion }
import ./party { Party }
import ./word_lists { known_words }

data Match { first: Text, second: Text, word: Text, is_dancing: Bool }
pub Match is Json

data Entry {
  night: Night,
  matches: List<Match> = [],

  // This names a guest once for each hint that was about them.
  hinted: List<Text> = [],

  // The guest book's part, which an entry from before the book lacks. It outlasts the moves that
  // led to it, so it can't be checked by playing them again, and is sealed instead.
  all_hints: Size = 0,
  first_finish: Size? = none,
  seal: u32? = none,
}

pub Entry is Json

// The night is sealed in too, so that a damaged number can't hand its star to another night.
fn seal_for(night: Night, all_hints: Size, first_finish: Size?) -> u32 {
  finish = if first_finish is some(hints) { "{hints}" } else { "never" }
  crc.crc32(0, "{night.code()} {all_hints} {finish}")
}

fn Entry.is_intact(self) -> Bool {
  seal = @seal else return @all_hints == 0 and @first_finish is none
  seal == seal_for(@night, @all_hints, @first_finish)
}

// The entries are in the order in which they were last written.
pub data Diary { entries: List<Entry> = [] }
pub Diary is Json

// A diary whose entries are yet to be read, so that each can fail by itself.
data RawDiary { entries: List<json.RawJson> }
RawDiary is Json

// Returns none if any part of the text is amiss. An unknown name counts, since a misspelled
// "matches" would otherwise read as a night with none.
pub fn Diary.from_sound_text(text: Str) -> Diary? {
  diary = json.decode_strict<Diary>(text) catch _ { return none }
  nights = Set.of(diary.entries.map(entry => entry.night))
  is_sound = nights.size == diary.entries.size and diary.entries.all(entry => entry.is_intact())
  if is_sound { diary } else { none }
}

// Keeps the nights of a damaged save that can be read. Returns none if it has no list of them.
pub fn Diary.salvage(text: Str) -> Diary? {
  raw = try json.try_decode<RawDiary>(text)
  Diary.of(raw.entries.filter_map(entry => Entry.salvage(entry.text())))
}

fn Entry.salvage(text: Str) -> Entry? {
  entry = try json.try_decode<Entry>(text)
  if not entry.is_intact() { return none }

  // With no seal to vouch for a star, a misspelled "hinted" would make one.
  if entry.seal is none and entry.record_before_book().mark() == :starred {
    return json.decode_strict<Entry>(text) catch _ { return none }
  }

  entry
}

// A damaged number can make two entries name one night, which then keeps the one that suits it.
fn Diary.of(entries: [Entry]) -> Diary {
  // Nothing is made up, and an entry is only left out for another of the same night.
  claim every kept in result.entries { entries.has(kept) }
  claim every entry in entries {
    any kept in result.entries { kept.night == entry.night }
  }

  var diary = Diary {}
  for entry in entries {
    if diary.entry_for(entry.night) is some(rival) and rival.fit() >= entry.fit() { continue }
    diary.entries.retain(other => other.night != entry.night)
    diary.entries.push(entry)
  }

  diary
}

// Whether the entry is sealed, whether the rules accept all of it, and how much of it they accept.
fn Entry.fit(self) -> (Bool, Bool, Int) {
  alone = Diary { entries: [self] }
  evening = alone.evening_of(@night)
  is_accepted = not alone.has_more_than(@night, evening)
  (@seal is not none, is_accepted, evening.card.size + evening.hints.size)
}

pub fn Diary.write(edit self, night: Night, evening: Evening) {
  claim @entry_for(night) is some(entry) and entry.records(evening)
  claim @latest_night() == night

  // Playing one night never costs the player their progress on another.
  claim every other: Night { other == night or @entry_for(other) == old @entry_for(other) }

  // The book takes the move in, and its seal is never mistaken for damage.
  claim @record_of(night) == (old @record_of(night)).after(evening)
  claim @entry_for(night) is some(entry) and entry.is_intact()

  // No move changes another night's mark, or any night's first finish.
  claim every other: Night { other == night or @record_of(other) == old @record_of(other) }
  claim every any_night: Night {
    if old @record_of(any_night).first_finish is some(hints) {
      @record_of(any_night).first_finish == hints
    }
  }

  Record { all_hints, first_finish, .. } = @record_of(night).after(evening)
  seal = seal_for(night, all_hints, first_finish)
  @entries.retain(entry => entry.night != night)
  @entries.push(Entry { ..Entry.of(night, evening), all_hints, first_finish, seal })
}

// What it takes to undo a move: the evening before it, and the entry that it wrote.
pub type Receipt { before: Evening, written: Entry }

// Call this once the move has been written.
pub fn Diary.receipt_for(self, night: Night, take before: Evening) -> Receipt {
  Receipt { before, written: @entry_for(night) else panic("the move hasn't been written") }
}

pub fn Diary.can_take_back(self, receipt: Receipt) -> Bool {
  @entry_for(receipt.written.night) == receipt.written
}

// A night's card and hints, without the book's part.
pub fn Diary.play_on(self, night: Night) -> (List<Match>, List<Text>) {
  entry = @entry_for(night) else return ([], [])
  (entry.matches, entry.hinted)
}

// The book's part stays as the move left it. A hint or an ending can't be unseen, and `write` would
// take the hints that come back after starting over for new ones.
pub fn Diary.take_back(edit self, receipt: Receipt) {
  spec night = receipt.written.night
  claim if old @entry_for(night) == receipt.written {
    @entry_for(night) is some(entry) and entry.records(receipt.before)
  } else {
    // Whatever else has been written for the night since, it isn't erased.
    identical(self, old self)
  }

  claim every other: Night { other == night or @entry_for(other) == old @entry_for(other) }

  if not @can_take_back(receipt) { return }
  Entry { matches, hinted, .. } = Entry.of(receipt.written.night, receipt.before)
  @entries.retain(entry => entry.night != receipt.written.night)
  @entries.push(Entry { ..receipt.written, matches, hinted })
}

// For the two proofs below: the diary after a move, and after that's been taken back.
fn move_and_undo(diary: Diary, night: Night, before: Evening, after: Evening) -> (Diary, Diary) {
  var moved = diary
  moved.write(night, after)
  var undone = moved
  undone.take_back(moved.receipt_for(night, before))
  (moved, undone)
}

// Whatever a move made of the evening, the one from before it reads back once it's undone.
pub proof fn undo_restores(diary: Diary, night: Night, before: Evening, after: Evening) {
  claim if move_and_undo(diary, night, before, after) returns (_, undone) {
    if undone.evening_of(night) returns restored {
      if identical(restored.floor.party, before.floor.party) {
        restored.floor.dances == before.floor.dances
          and restored.card == before.card
          and restored.hints == before.hints
      }
    }
  }
}

// Undo can't win a star back, lose a finish, count a hint twice or be mistaken for damage.
pub proof fn undo_leaves_the_book(diary: Diary, night: Night, before: Evening, after: Evening) {
  claim if move_and_undo(diary, night, before, after) returns (moved, undone) {
    were_counted = before.hints.size <= diary.record_of(night).all_hints
    (was, now) = (moved.record_of(night), undone.record_of(night))
    now.first_finish == was.first_finish
      and now.all_hints >= was.all_hints
      and (now.all_hints == was.all_hints or not were_counted)
      and (undone.entry_for(night) is some(entry) and entry.is_intact())
  }
}

pub fn Diary.record_of(self, night: Night) -> Record {
  entry = @entry_for(night) else return Record {}
  if entry.seal is none { return entry.record_before_book() }
  Record {
    all_hints: max(entry.all_hints, entry.hinted.size),
    present_hints: entry.hinted.size,
    has_match: not entry.matches.is_empty(),
    first_finish: entry.first_finish,
  }
}

pub fn Diary.marks_of(self, occasion: Occasion) -> List<Mark> {
  claim result.size == nights_per_occasion
  claim every night: Night {
    if night.occasion == occasion { result[night.number - 1] == @record_of(night).mark() }
  }

  List.filled_by(nights_per_occasion, i => @record_of(Night { occasion, number: i + 1 }).mark())
}

// The nearest night after this one that has never been finished, wrapping from the last to the
// first.
pub fn Diary.next_unfinished(self, night: Night) -> Night? {
  claim (result is none) == every other: Night {
    other.occasion != night.occasion or @record_of(other).first_finish is not none
  }

  claim if result is some(next) {
    next.occasion == night.occasion
      and @record_of(next).first_finish is none
      and every other: Night {
        if other.occasion == night.occasion and steps_to(night, other) < steps_to(night, next) {
          @record_of(other).first_finish is not none
        }
      }
  }

  for step in 1..=nights_per_occasion {
    next = night.plus(i8(step))
    if @record_of(next).first_finish is none { return next }
  }

  none
}

spec fn steps_to(from: Night, to: Night) -> Int {
  if to.number > from.number { to.number - from.number } else { to.number + 100 - from.number }
}

// An entry from before the book is finished if its floor is full. It has no seal, so it's held
// against its night's guests, and if none of it fits them, it's taken to be another night's.
fn Entry.record_before_book(self) -> Record {
  names = names_for(@night)
  card = @matches.filter(found => found.fits(names))
  if card.is_empty() and not @hinted.any(name => names.has(name)) { return Record {} }

  dancing = card.filter(found => found.is_dancing)
  is_full =
    names.all(name => dancing.count(found => name == found.first or name == found.second) == 1)
  Record {
    all_hints: @hinted.size,
    present_hints: @hinted.size,
    has_match: not card.is_empty(),
    first_finish: if is_full { @hinted.size } else { none },
  }
}

fn Match.fits(self, names: [Text]) -> Bool {
  @first != @second
    and [@first, @second].all(name => names.has(name) and carries(name, @word))
    and @word.size >= min_word_size
    and known_words.has(@word)
}

fn Entry.of(night: Night, evening: Evening) -> Entry {
  names = evening.floor.party.names
  matches = evening.card.map(couple => Match {
    first: names[couple.first],
    second: names[couple.second],
    word: couple.word,
    is_dancing: evening.is_dancing(couple),
  })

  Entry { night, matches, hinted: evening.hints.map(hint => copy names[hint.guest]) }
}

// Whether the night's entry has something that the rules left out when `evening` was read from it.
pub fn Diary.has_more_than(self, night: Night, evening: Evening) -> Bool {
  claim result == (@entry_for(night) is some(entry) and not entry.records(evening))

  entry = @entry_for(night) else return false
  kept = Entry.of(night, evening)
  entry.matches != kept.matches or entry.hinted != kept.hinted
}

pub fn Diary.evening_of(self, night: Night) -> Evening {
  // Whatever was saved, the guests and the words are the night's own.
  claim identical(result.floor.party, party_for(night))

  // A night that has never been played takes nothing from those that have.
  claim if every entry in @entries { entry.night != night } {
    result.card.is_empty() and result.hints.is_empty()
  }

  // An evening that was written reads back with the same dancers, card and hints.
  claim every saved: Evening {
    if @entry_for(night) is some(entry) and entry.is_save_of(saved, result.floor.party) {
      result.floor.dances == saved.floor.dances
        and result.card == saved.card
        and result.hints == saved.hints
    }
  }

  var evening = Evening(party_for(night))
  entry = @entry_for(night) else return evening

  // Every match goes on the card first, since pairing a later one could part an earlier one.
  restore_card(edit evening, entry)
  restore_dancers(edit evening, entry)
  restore_hints(edit evening, entry)
  evening
}

fn Diary.entry_for(self, night: Night) -> read Entry? {
  @entries.first_where(entry => entry.night == night)
}

// The entry has the evening's card and hints, with names in place of positions.
spec fn Entry.records(self, evening: Evening) -> Bool {
  names = evening.floor.party.names
  @matches.size == evening.card.size
    and (every line, couple in evening.card { @matches[line].records(couple, evening) })
    and @hinted.size == evening.hints.size
    and every i, hint in evening.hints { @hinted[i] == names[hint.guest] }
}

spec fn Match.records(self, couple: Couple, evening: Evening) -> Bool {
  names = evening.floor.party.names
  couple.first < names.size
    and couple.second < names.size
    and @first == names[couple.first]
    and @second == names[couple.second]
    and @word == couple.word
    and @is_dancing == (evening.floor.dances[couple.first]?.partner == couple.second)
}

spec fn Entry.is_save_of(self, saved: Evening, party: Party) -> Bool {
  identical(saved.floor.party, party) and @records(saved)
}

fn restore_card(edit evening: Evening, entry: Entry) {
  proved require evening.card.is_empty()
  claim identical(evening.floor.party, old evening.floor.party)
    and evening.hints == old evening.hints
  claim every dance in evening.floor.dances { dance is none }
  claim every saved: Evening {
    if entry.is_save_of(saved, evening.floor.party) { evening.card == saved.card }
  }

  for line, found in entry.matches {
    invariant every saved: Evening {
      if entry.is_save_of(saved, evening.floor.party) { evening.card == saved.card[..line] }
    }

    replay(edit evening, found)
  }

  for guest in 0..evening.floor.dances.size { evening.part(guest) }
}

fn restore_dancers(edit evening: Evening, entry: Entry) {
  proved require every dance in evening.floor.dances { dance is none }
  claim identical(evening.floor.party, old evening.floor.party)
    and evening.hints == old evening.hints
  claim every saved: Evening {
    if entry.is_save_of(saved, evening.floor.party) and old evening.card == saved.card {
      evening.card == saved.card and evening.floor.dances == saved.floor.dances
    }
  }

  for line, found in entry.matches {
    invariant every saved: Evening {
      if entry.is_save_of(saved, evening.floor.party) and old evening.card == saved.card {
        evening.card == saved.card
          and (every guest, dance in evening.floor.dances {
            dance is none or dance == saved.floor.dances[guest]
          })
          and every earlier in 0..line {
            not entry.matches[earlier].is_dancing
              or evening.floor.dances[saved.card[earlier].first] is not none
          }
      }
    }

    if found.is_dancing { replay(edit evening, found) }
  }
}

fn restore_hints(edit evening: Evening, entry: Entry) {
  proved require evening.hints.is_empty()
  claim identical(evening.floor, old evening.floor) and evening.card == old evening.card
  claim every saved: Evening {
    if entry.is_save_of(saved, evening.floor.party) { evening.hints == saved.hints }
  }

  for i, name in entry.hinted {
    invariant every saved: Evening {
      if entry.is_save_of(saved, evening.floor.party) { evening.hints == saved.hints[..i] }
    }

    if evening.floor.party.names.find(name) is some(guest) { evening.take_hint_about(guest) }
  }
}

// A match that the rules refuse is left out.
fn replay(edit evening: Evening, found: Match) {
  first = evening.floor.party.names.find(found.first) else return
  second = evening.floor.party.names.find(found.second) else return
  evening.pair(Couple { first, second, word: found.word }) catch _ { return }
}

pub fn Diary.latest_night(self) -> Night { @entries.last()?.night else first_night }

pub fn Diary.latest_night_of(self, occasion: Occasion) -> Night {
  if @entries.last_where(entry => entry.night.occasion == occasion) is some(latest) {
    latest.night
  } else {
    Night { occasion, number: 1 }
  }
}
