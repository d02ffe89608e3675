// Chooses a night's guests. The search isn't proved: it only proposes a list, and `Party.of`
// decides.
//
// A list is built from its last couple to its first. Each new couple is a flirt, who also suits
// some of the guests so far, and a wallflower, who suits none of them.
import random { Rng }
import ./dictionary { Dictionary }
import ./letters { carries }
import ./night { Night, Occasion, first_night, nights_per_occasion }
import ./party { Party }
import ./word_lists { everyday_words, known_words, long_words }

// Trying more names for each flirt gives more false leads, but the same few names keep winning.
const flirts_tried = 24

// After this many tries at adding a couple, it's quicker to begin the list again.
const max_tries = 30

data Invitee { name: Text, everyday_words: List<Text>, known_words: List<Text> }

pub fn party_for(night: Night) -> Party {
  // Every night is checked, and played, with all the words that the game knows.
  claim result.dictionary.words.value == known_words
  claim result.names.size == night.occasion.guest_count

  // The first night is the brief's own example, with one false lead.
  names: List<Text> = if night == first_night {
    ["CHARIOT", "CLARINET", "PLANET", "PAINTER"]
  } else {
    choose_names(night)
  }

  Party.of(Dictionary(known_words), names) else panic("{night.code()} doesn't unravel")
}

// Each line has a night's code, and then the guests whom `party_for` chooses.
const published_text: Str = embed "golden/guest_lists.txt"
const published_lines: List<Text> = published_text.lines().map(line => Text(line))

// Looks a night's guests up. It's for going through many nights, which would take seconds to
// choose.
pub fn names_for(night: Night) -> List<Text> {
  line = published_lines[Int(night.occasion) * nights_per_occasion + night.number - 1]
  line.words().list()[1..].map(name => Text(name))
}

fn choose_names(night: Night) -> List<Text> {
  var rng = random.stream(night.number, Int(night.occasion))
  loop {
    if try_names(night.occasion, edit rng) is some(names) { return names }
  }
}

// Returns none if the guests so far seem to leave no room for another couple.
fn try_names(occasion: Occasion, edit rng: Rng) -> List<Text>? {
  var pool = long_words.filter(name => name.size <= occasion.max_name_size)
  var invited = List<Invitee>()
  for _ in 0..max_tries {
    rng.shuffle(edit pool)
    flirt = invite(choose_flirt(pool[..flirts_tried], invited) else continue)
    wallflower = invite(pool.first_where(name => is_wallflower(name, flirt, invited)) else continue)
    pool.retain(name => name != flirt.name and name != wallflower.name)
    invited.push(flirt)
    invited.push(wallflower)
    if invited.size == occasion.guest_count {
      return invited.reversed().map(invitee => copy invitee.name)
    }
  }

  none
}

fn invite(name: Str) -> Invitee {
  Invitee {
    name,
    everyday_words: everyday_words.filter(word => carries(name, word)),
    known_words: known_words.filter(word => carries(name, word)),
  }
}

// A flirt has to tempt the wallflower who was invited last. That hides each step of the solution
// until the one before it has been found.
fn choose_flirt(names: [Text], invited: [Invitee]) -> Text? {
  latest = invited.last() else return names.first()
  names
    .filter(name => latest.is_tempted_by(name))
    .max_by(name => invited.count(invitee => invitee.is_tempted_by(name)))
}

fn Invitee.is_tempted_by(self, name: Str) -> Bool {
  @everyday_words.any(word => carries(name, word))
}

fn is_wallflower(name: Str, flirt: Invitee, invited: [Invitee]) -> Bool {
  flirt.is_tempted_by(name)
    and not look_alike(name, flirt.name)
    and not invited.any(invitee => invitee.known_words.any(word => carries(name, word)))
}

// Names with four letters running in common, such as FARMHOUSE and HOUSEBOAT, are too easy to pair.
fn look_alike(first: Str, second: Str) -> Bool {
  for start in 0..=first.size - 4 {
    if second.bytes.contains(first.bytes[start..start + 4]) { return true }
  }

  false
}
