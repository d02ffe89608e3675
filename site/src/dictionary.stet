// Which two guests could dance, given the words that the game knows.
import ./letters { carries, is_hidden }

pub const min_word_size = 4

// The words are frozen so that every copy of a party shares the one list.
pub type Dictionary { pub readonly words: Frozen<List<Text>> }

pub fn Dictionary.new(take words: List<Text>) -> Dictionary {
  claim result.words.value == words

  Dictionary { words: Frozen.of(words) }
}

// The brief's rule for a couple's word.
pub spec fn Dictionary.is_childhood_word(self, word: Str, first: Str, second: Str) -> Bool {
  word.size >= 4
    and @words.has(word)
    and is_hidden(word.bytes, first.bytes)
    and is_hidden(word.bytes, second.bytes)
}

pub spec fn Dictionary.could_dance(self, first: Str, second: Str) -> Bool {
  any word in @words { @is_childhood_word(word, first, second) }
}

// Returns the first word in the dictionary that both names carry.
pub fn Dictionary.shared_word(self, first: Str, second: Str) -> Text? {
  claim (result is not none) == @could_dance(first, second)
  claim if result is some(word) { @is_childhood_word(word, first, second) }

  // Hints rely on this to prefer everyday words.
  claim if result is some(word) {
    any at in 0..@words.size {
      @words[at] == word
        and every earlier in 0..at { not @is_childhood_word(@words[earlier], first, second) }
    }
  }

  for word in @words {
    if word.size >= min_word_size and carries(first, word) and carries(second, word) { return word }
  }

  none
}
