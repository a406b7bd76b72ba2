import ./samples { fingerprint }

expect is_word("ICE") and is_word("GLACIER") and is_word("THAWED")
expect not is_word("") and not is_word("AT") and not is_word("ICEB") and not is_word("ZZZZ")
expect not is_word("MPH") and not is_word("XVII") and not is_word("PARIS")

expect starts_a_word("") and starts_a_word("ICEB") and starts_a_word("ICEBERG")
expect not starts_a_word("ICEQ") and not starts_a_word("ICEBERGS") and not starts_a_word("ZZ")

expect is_everyday("SNOW") and is_word("ADZE") and not is_everyday("ADZE")

test "a list is refused unless it's in order, and its words are three to seven capitals" {
  expect WordList.of(["ICE", "ICEBERG"]) is not none
  bad: List<Text> = each(["ICY", "ICE"], ["ICE", "ICE"], ["AT"], ["ICEBERGS"], ["ICe"])
  expect WordList.of(bad) is none
}

test "every word has three to seven capitals, and can be found" {
  for word in accepted.words {
    expect shortest_word <= word.size <= longest_word
    expect word.bytes.all(letter => letter is 'A'..='Z')
    expect is_word(word) and starts_a_word(word[..2])
  }
}

test "every everyday word is accepted" { expect everyday.words.all(word => is_word(word)) }

const dropped: List<Text> = [
  "WHITEY", "WHITEYS", "LIMEY", "LIMEYS", "MONGOL", "MONGOLS", "SPASTIC", "GYPSTER", "MIDGET",
  "MIDGETS", "NIGGARD", "CRAP", "CRAPPED", "CRAPPER", "CRAPPY", "TURD", "TURDS", "FART", "FARTS",
  "FARTED", "FARTING", "DICK", "DICKS", "PUSSY", "PUSSIES", "PUSSIER", "BUGGER", "BUGGERS",
  "BUGGERY",
]

test "the slurs and crude words are out, but not words that only start like them" {
  expect dropped.filter(word => is_word(word)) == []
  expect is_word("CRAPS") and is_word("FARTHER") and is_word("DICKER")
}

// A save is cut short at a word that's no longer accepted, and bridges are built from the everyday
// ones. Adding an accepted word does no harm.
test "the word lists stay as they were, apart from the dropped words" {
  at_first = (accepted.words + dropped).sorted()
  expect at_first.size == 28_001 and fingerprint(at_first) == "4845b8bba4911d8f"
  expect everyday.words.size == 2933 and fingerprint(everyday.words) == "6f1420b703a29a31"
}
