// The built-in words. They're all in capitals, as the slabs are.

pub const shortest_word = 3
pub const longest_word = 7

const all_text: Str = embed "words/all.txt"
const everyday_text: Str = embed "words/everyday.txt"

const all_words: List<Text> = read_words(all_text)

// Bridges are built from these, so that nobody needs a rare word to get across.
pub const everyday_words: List<Text> = read_words(everyday_text)

fn read_words(text: Str) -> List<Text> {
  text.words().list().map(word => word.upper_ascii()).sorted()
}

pub fn is_word(letters: [u8]) -> Bool { is_listed(all_words, letters) }
pub fn is_everyday(letters: [u8]) -> Bool { is_listed(everyday_words, letters) }

// Whether any word starts with these letters. A whole word starts with itself.
pub fn starts_a_word(letters: [u8]) -> Bool {
  word = all_words.get(place_in(all_words, letters)) else return false
  word.bytes.starts_with(letters)
}

fn is_listed(sorted_words: [Text], letters: [u8]) -> Bool {
  claim if result {
    any listed in sorted_words { listed.bytes == letters }
  }

  word = sorted_words.get(place_in(sorted_words, letters)) else return false
  word.bytes == letters
}

// Where these letters are in the list, or where they would go.
fn place_in(sorted_words: [Text], letters: [u8]) -> Int {
  sorted_words.partition_point(word => word.bytes < letters)
}
