// The built-in words. They're all in capitals, as the slabs are.

pub const shortest_word = 3
pub const longest_word = 7

const all_text: Str = embed "words/all.txt"
const everyday_text: Str = embed "words/everyday.txt"

const accepted: WordList = read_words(all_text)
const everyday: WordList = read_words(everyday_text)

// Bridges are built from these, so that nobody needs a rare word to get across.
pub fn everyday_words() -> read List<Text> { everyday.words }

fn read_words(text: Str) -> WordList {
  WordList.of(text.words().list().map(word => word.upper_ascii()).sorted())
    else panic("each word has 3 to 7 letters, and is listed once")
}

pub fn is_word(letters: [u8]) -> Bool {
  claim result == any word in accepted.words { word.bytes == letters }
  claim if result { is_well_formed(letters) }

  accepted.has(letters)
}

pub fn is_everyday(letters: [u8]) -> Bool { everyday.has(letters) }

// Whether any word starts with these letters. A whole word starts with itself.
pub fn starts_a_word(letters: [u8]) -> Bool {
  claim result == any word in accepted.words { word.bytes.starts_with(letters) }

  accepted.has_prefix(letters)
}

// Words that can be searched by halves.
type WordList { words: List<Text> }
  claim every word in @words { is_well_formed(word) }
  claim every later in 0..@words.size {
    every earlier in 0..later { @words[earlier].bytes < @words[later].bytes }
  }

spec fn is_well_formed(letters: [u8]) -> Bool {
  3 <= letters.size <= 7 and every letter in letters { 'A' <= letter <= 'Z' }
}

// This is none unless the words are in order, with no repeats, and each is 3 to 7 capitals.
fn WordList.of(words: [Text]) -> WordList? {
  claim if result is some(list) { list.words == words }

  for i, word in words {
    if i > 0 and words[i - 1].bytes >= word.bytes { return none }
    if not (shortest_word <= word.size <= longest_word) { return none }
    if not word.bytes.all(letter => letter is 'A'..='Z') { return none }
  }

  WordList { words }
}

fn WordList.has(self, letters: [u8]) -> Bool {
  claim result == any word in @words { word.bytes == letters }

  word = @words.get(@place_of(letters)) else return false
  word.bytes == letters
}

fn WordList.has_prefix(self, letters: [u8]) -> Bool {
  claim result == any word in @words { word.bytes.starts_with(letters) }

  word = @words.get(@place_of(letters)) else return false
  prove every other in @words {
    if other.bytes.starts_with(letters) { word.bytes.starts_with(letters) }
  } by {
    starts_alike(letters, word, other)
  }

  word.bytes.starts_with(letters)
}

// Where these letters are in the list, or where they would go.
fn WordList.place_of(self, letters: [u8]) -> Int {
  claim 0 <= result <= @words.size
  claim every i, word in @words { (word.bytes < letters) == (i < result) }

  @words.partition_point(word => word.bytes < letters)
}

// Whatever comes between some letters and a word that starts with them starts with them too.
proof fn starts_alike(start: [u8], between: [u8], word: [u8]) {
  require word.starts_with(start)
  claim not (word < start)
  claim if start <= between and between <= word { between.starts_with(start) }
  decreases start.size

  if start.size > 0 and between.size > 0 and between[0] == start[0] {
    starts_alike(start[1..], between[1..], word[1..])
  }
}
