// The built-in words. The lists in words/ are in lower case, and the game plays in capitals.

const everyday_text: Str = embed "words/everyday.txt"
const uncommon_text: Str = embed "words/uncommon.txt"
const guests_text: Str = embed "words/guests.txt"

// Every party can be finished with these alone, so that nobody needs a crossword solver's words.
pub const everyday_words: List<Text> = read_words(everyday_text)

// All the childhood words, with the everyday ones first.
pub const known_words: List<Text> = read_words(everyday_text) + read_words(uncommon_text)

// The long words that may be invited.
pub const long_words: List<Text> = read_words(guests_text)

fn read_words(text: Str) -> List<Text> {
  var words = List<Text>()
  for word in text.words() { words.push(word.upper_ascii()) }
  words
}
