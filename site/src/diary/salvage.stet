// Reading a save's text, and keeping what can be read of one that's damaged.
part of diary

// A diary whose entries are yet to be read, so that each can fail by itself.
data RawDiary { entries: List<json.RawJson> }
RawDiary is Json

// Returns none if any part of the text is amiss. An unknown name counts, since a misspelled
// "matches" would otherwise read as a night with none.
pub fn Diary.from_sound_text(text: Str) -> Diary? {
  diary = json.decode_strict<Diary>(text) catch _ { return none }
  nights = Set.of(diary.entries.map(entry => entry.night))
  is_sound = nights.size == diary.entries.size and diary.entries.all(entry => entry.is_intact())
  if is_sound { diary } else { none }
}

// Keeps the nights of a damaged save that can be read. Returns none if it has no list of them.
pub fn Diary.salvage(text: Str) -> Diary? {
  raw = try json.try_decode<RawDiary>(text)
  Diary.of(raw.entries.filter_map(entry => Entry.salvage(entry.text())))
}

fn Entry.salvage(text: Str) -> Entry? {
  entry = try json.try_decode<Entry>(text)
  if not entry.is_intact() { return none }

  // With no seal to vouch for a star, a misspelled "hinted" would make one.
  if entry.seal is none and entry.record_before_book().mark() == :starred {
    return json.decode_strict<Entry>(text) catch _ { return none }
  }

  entry
}

// A damaged number can make two entries name one night, which then keeps the one that suits it.
fn Diary.of(entries: [Entry]) -> Diary {
  // Nothing is made up, and an entry is only left out for another of the same night.
  claim every kept in result.entries { entries.has(kept) }
  claim every entry in entries {
    any kept in result.entries { kept.night == entry.night }
  }

  var diary = Diary {}
  for entry in entries {
    rival = diary.entry_for(entry.night)
    if rival is some(kept) and kept.credibility() >= entry.credibility() { continue }
    diary.entries.retain(other => other.night != entry.night)
    diary.entries.push(entry)
  }

  diary
}

// How far an entry can be believed to be its night's. Each field outweighs those below it.
data Credibility {
  is_sealed: Bool,

  // These are about its matches and hints, when they're played again with the night's guests.
  is_all_accepted: Bool,
  accepted_count: Int,
}

Credibility is Ordered

fn Entry.credibility(self) -> Credibility {
  alone = Diary { entries: [self] }
  evening = alone.evening_of(@night)
  Credibility {
    is_sealed: @seal is not none,
    is_all_accepted: not alone.has_more_than(@night, evening),
    accepted_count: evening.card.size + evening.hints.size,
  }
}
