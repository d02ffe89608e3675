// Working out the guest book's part for an entry that was saved before there was a book.
part of diary

// An entry from before the book is finished if its floor is full. It has no seal, so it's held
// against its night's guests, and if none of it fits them, it's taken to be another night's.
fn Entry.record_before_book(self) -> Record {
  names = names_for(@night)
  card = @matches.filter(found => found.is_legal_among(names))
  if card.is_empty() and not @hinted.any(name => names.has(name)) { return Record {} }

  dancing = card.filter(found => found.is_dancing)
  is_full =
    names.all(name => dancing.count(found => name == found.first or name == found.second) == 1)
  Record {
    all_hints: @hinted.size,
    present_hints: @hinted.size,
    has_match: not card.is_empty(),
    first_finish: if is_full { @hinted.size } else { none },
  }
}

// This spells out the rule for a word, where `evening_of` would leave it to `Floor.pair`. A floor
// needs a party, and making one for each night in the book would take seconds.
fn Match.is_legal_among(self, names: [Text]) -> Bool {
  claim result
    == (@first != @second
      and names.has(@first)
      and names.has(@second)
      and Dictionary(known_words).is_childhood_word(@word, @first, @second))

  @first != @second
    and [@first, @second].all(name => names.has(name) and carries(name, @word))
    and @word.size >= min_word_size
    and known_words.has(@word)
}
