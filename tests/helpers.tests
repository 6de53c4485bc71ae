import ../sentences { Profile }

// Returns the text's sentences, with a | between each and the next.
pub fn marked(text: Str, max_length: Size = 0) -> Text {
  sentences.split(text, max_length: max_length).map(sentence => sentence.text).join("|")
}

// Returns the names of the reasons that end the text's sentences.
pub fn reasons(text: Str, max_length: Size = 0) -> Text {
  sentences.split(text, max_length: max_length).map(sentence => sentence.reason.name).join(" ")
}

// Returns the start and the end of each of the text's sentences.
pub fn spans(text: Str, max_length: Size = 0) -> List<(Size, Size)> {
  sentences.split(text, max_length: max_length).map(sentence => (sentence.start, sentence.end))
}

// Expects the text to be split at each | and nowhere else. A | stands for one space.
pub fn expect_split(example: Str) { expect marked(example.replace("|", " ")) == example }

// Expects the same, and that these are the reasons for its breaks.
pub fn expect_breaks(example: Str, reasons_for_breaks: Str) {
  expect_split(example)
  expect reasons(example.replace("|", " ")) == "{reasons_for_breaks} end_of_text".trim()
}

// Expects what `expect_split` does, where a | stands for nothing.
pub fn expect_unspaced_split(example: Str) { expect marked(example.replace("|", "")) == example }

// Expects what `expect_split` does, when the text is split with a profile.
pub fn expect_split_with(profile: Profile, example: Str) {
  text = example.replace("|", " ")
  expect sentences.split_with(text, profile).map(sentence => sentence.text).join("|") == example
}

// Returns the names of the reasons, when the text is split with a profile.
pub fn reasons_with(profile: Profile, text: Str) -> Text {
  sentences.split_with(text, profile).map(sentence => sentence.reason.name).join(" ")
}

// Returns the set of the words in a text.
pub fn set_of(words: Str) -> Set<Text> { Set.of(words.words().map(word => "{word}")) }

// Endings that no note, symbol or smiley at the ^ may change, each with the reason for its break.
pub const endings: List<(Text, Text)> = [
  ("It rained.^|We left.", "full_stop"),
  ("It rained.^ and froze.", ""),
  ("Why?!^|We left.", "exclamation"),
  ("Well...^|We left.", "ellipsis"),
  ("Well…^ I left.", ""),
  ("Ask Acme Inc.^|We left.", "abbreviation"),
  ("Ask Acme Inc.^ Chairman Lee.", ""),
  ("It's the U.S.^|We left.", "initials"),
  ("1.^ Mix it.", ""),
  ("Why?^|Ann asked.", "question"),
  ("“Why?”^ Ann asked.", ""),
  ("It rained.[a b]^|We left.", "full_stop"),
  ("(Go. 😀)^|We left.", "full_stop"),
  ("He left (tired.^ Very) at six.", ""),
  ("好。^|他说。", "full_stop"),
]
