// Splits prose into sentences, and says why each one ends where it does.

pub module

must only panic explicitly

import ./src/cuts { Places }
import ./src/cutter
import ./src/learning
import ./src/lines
import ./src/profiles { OwnWords }
import ./src/promises { keeps_the_rules, keeps_wide_numbers, keeps_within, only_adds_breaks }
import ./src/quotes { Quotes }
import ./src/reasons
import ./src/splitter

pub type Reason = reasons.Reason

// What's known of a collection's words, in plain sets that you can read, save, correct or write.
pub type Profile = profiles.Profile

// Learns abbreviations or a whole profile from a collection, one document at a time.
pub type Learner = learning.Learner

// A sentence borrows its text from the input, where it runs from byte `start` to just before `end`.
pub data Sentence { text: Str, start: Size, end: Size, reason: Reason }

// Returns the sentences of a text, in order. All that's between them is white space.
//
// `abbreviations` adds to the English ones that are built in. Write each with or without its last
// period, and with no space in it. One that's in lowercase matches in any case, and any other only
// as it's written.
//
// A sentence with more than `max_length` code points comes back in pieces, unless that's 0. A piece
// is only longer than that if it can't be cut.
pub fn split(text: Str, abbreviations: Set<Text> = Set(), max_length: Size = 0) -> List<Sentence> {
  claim terminates
  claim never panics
  claim keeps_the_rules(text, result)
  claim keeps_wide_numbers(text, result, Quotes.find(text))
  claim only_adds_breaks(text, splitter.split(text, OwnWords { abbreviations }), result, max_length)
  claim keeps_within(text, result, Places.find(text), max_length)

  cutter.cut_to_fit(text, splitter.split(text, OwnWords { abbreviations }), max_length)
}

// Returns the sentences of a text as `split` does, with the help of a profile.
pub fn split_with(text: Str, profile: Profile, max_length: Size = 0) -> List<Sentence> {
  claim terminates
  claim never panics
  claim keeps_the_rules(text, result)
  claim keeps_wide_numbers(text, result, Quotes.find(text))
  claim only_adds_breaks(text, splitter.split(text, OwnWords.of(profile)), result, max_length)
  claim keeps_within(text, result, Places.find(text), max_length)

  cutter.cut_to_fit(text, splitter.split(text, OwnWords.of(profile)), max_length)
}

// Returns the text with one sentence on each line. With `with_reasons`, a tab and the name of the
// reason follow each sentence. `max_length` is as in `split`, so it counts the input's code points.
pub fn one_per_line(
  text: Str,
  abbreviations: Set<Text> = Set(),
  with_reasons: Bool = false,
  max_length: Size = 0,
) -> Text {
  claim terminates
  claim never panics
  claim lines.has_lines_for(result, split(text, abbreviations, max_length), with_reasons)

  lines.one_each(split(text, abbreviations, max_length), with_reasons)
}

// Returns the text with one sentence on each line as `one_per_line` does, with the help of a
// profile.
pub fn one_per_line_with(
  text: Str,
  profile: Profile,
  with_reasons: Bool = false,
  max_length: Size = 0,
) -> Text {
  claim terminates
  claim never panics
  claim lines.has_lines_for(result, split_with(text, profile, max_length), with_reasons)

  lines.one_each(split_with(text, profile, max_length), with_reasons)
}

// Returns the sentence's text, with one space in place of any white space that holds a line break
// or a tab. Other spaces, such as no-break ones, are kept.
pub fn Sentence.on_one_line(self) -> Text {
  claim lines.is_unwrapped(result, @text)

  lines.unwrap(@text)
}

// Returns the words that nearly always carry a period in a sample, ready to pass to `split`.
pub fn learn(sample: Str) -> Set<Text> {
  claim terminates
  claim never panics
  claim every learned in result { learning.is_borne_out_by(learned, sample) }

  var learner = Learner.new()
  learner.read(sample)
  learner.abbreviations()
}

// Returns the profile that a sample teaches, ready to pass to `split_with`.
pub fn learn_profile(sample: Str) -> Profile {
  claim terminates
  claim never panics
  claim every learned in result.abbreviations { learning.is_borne_out_by(learned, sample) }
  claim every starter in result.starters { learning.is_starter_borne_out_by(starter, sample) }

  var learner = Learner.new()
  learner.read(sample)
  learner.profile()
}
