// The sentences that the page works out.
import ./evening { Evening }
import ./floor { Couple, Floor, Refusal }
import ./hints { Hint, hinted_word }
import ./letters { places }
import ./marks { Mark }
import ./party { Guest, Party, true_partner }

// `floor` is as it was before the couple stood up, which shows whom they've left behind.
pub fn announce(couple: Couple, floor: Floor) -> Text {
  names = floor.party.names
  reunion = "{names[couple.first]} and {names[couple.second]} were both {couple.word} once."
  left_behind = [couple.first, couple.second]
    .filter_map(guest => floor.partner_of(guest))
    .filter(partner => partner != couple.first and partner != couple.second)
    .map(partner => copy names[partner])
  match left_behind.size {
    0 => reunion
    1 => "{reunion} {left_behind[0]} sits down."
    else => "{reunion} {list_of(left_behind)} sit down."
  }
}

pub type Move = dance(Couple) | sit_down(Couple) | hint | start_over

pub fn tell_undo(move: Move, names: [Text]) -> Text {
  match move {
    :dance(couple) =>
      "Took back pairing {names[couple.first]} and {names[couple.second]} with {couple.word}."
    :sit_down(couple) => "Took back sitting {names[couple.first]} and {names[couple.second]} down."
    :hint => "Took back a hint. The guest book remembers it."
    :start_over => "Took back starting over."
  }
}

pub fn explain_refusal(refusal: Refusal, word: Str, names: [Text]) -> Text {
  if not word.bytes.all(letter => letter is 'A'..='Z') { return "Use only the letters A to Z." }
  match refusal {
    :same_guest => "Nobody can dance with themselves."
    :too_short => "A childhood word has at least four letters."
    :not_inside(guest) => explain_gap(names[guest], word)
    :unknown_word => "They both carry {word}, but it isn't a word that this game knows."
  }
}

// Says where the search for a word in a name runs out.
fn explain_gap(name: Str, word: Str) -> Text {
  found = places(name, word).size
  missing = word[found..found + 1]
  if name.contains(missing) {
    "{name} has no {missing} after {word[..found]}. The letters have to come in order."
  } else {
    "{name} has no {missing}."
  }
}

pub fn prompt(chosen_count: Int, is_newcomer: Bool) -> Text {
  match chosen_count {
    0 if is_newcomer =>
      "Pick two guests who hide the same short word. PLANET and PAINTER hide PANT."
    0 => "Pick two guests who hide the same short word. Leave nobody sitting."
    1 => "Now pick a partner, from either side of the hall."
    else => "Type a word of four letters or more that's hidden, in order, in both."
  }
}

pub fn tell_hint(hint: Hint, party: Party) -> Text {
  (name, partner) = (party.names[hint.guest], party.names[true_partner(hint.guest)])
  word = hinted_word(party, hint.guest)
  match hint.clue {
    :guest if hint.guest == 0 => "Only one guest in the hall shares a word with {name}."
    :guest => "Apart from couples who are already right, only one guest shares a word with {name}."
    :partner => "{name} is waiting for {partner}."
    :outline => "{name} and {partner} remember {outline(word)}."
    :word => "{name} and {partner} remember {word}."
  }
}

fn outline(word: Str) -> Text {
  "a word of {word.size} letters that starts with {word[..1]} and ends with {word[word.size - 1..]}"
}

pub fn sum_up(evening: Evening) -> Text {
  couples = count_of(evening.floor.dances.size / 2, "couple", "couples")
  false_leads = evening.card.count(couple => couple.second != true_partner(couple.first))
  followed = count_of(false_leads, "false lead", "false leads")
  "You reunited {couples}, with {followed} and {count_of(evening.hints.size, "hint", "hints")}."
}

pub fn tell_mark(mark: Mark) -> Text {
  match mark {
    :unplayed => "unplayed"
    :begun => "begun"
    :finished(hints) => tell_result(hints)
    :starred => "starred, finished with no hints"
  }
}

pub fn tell_result(hints: Size) -> Text {
  if hints == 0 {
    "finished with no hints ★"
  } else {
    "finished with {hints.with_noun("hint", "hints")}"
  }
}

pub fn tally(marks: [Mark]) -> Text {
  finished = marks.count(mark => mark.is_finished())
  "{finished} finished and {marks.count(mark => mark == :starred)} starred"
}

fn count_of(count: Int, one: Str, several: Str) -> Text {
  if count == 0 { "no {several}" } else { count.with_noun(one, several) }
}

// Names the guests later in the party whom this one could also have danced with, word by word.
pub fn old_flames(party: Party, guest: Guest) -> Text? {
  name = party.names[guest]
  var sharers = Map<Text, List<Text>>()
  for other in party.names[guest + 1..] {
    if party.dictionary.shared_word(name, other) is some(word) {
      sharers.get_or_insert(word, []).push(other)
    }
  }

  if sharers.is_empty() { return none }
  flames = sharers.map((word, others) => "{word} with {list_of(others)}")

  // A comma tells the "and" between two words from one between two names.
  last_joint = if sharers.any((_, others) => others.size > 1) { ", and " } else { " and " }
  "{name} also shares {list_of(flames, last_joint: last_joint)}."
}

fn list_of(items: [Text], last_joint: Str = " and ") -> Text {
  if items.size < 2 { return items.join("") }
  "{items[..items.size - 1].join(", ")}{last_joint}{items[items.size - 1]}"
}

expect list_of(["A", "B", "C"]) == "A, B and C"
