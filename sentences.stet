// Splits prose into sentences, and says why each one ends where it does.

pub module

must only panic explicitly

part src/proofs/sentences

import ./src/asides { Asides }
import ./src/chars { char_at, count_chars }
import ./src/cuts { Places }
import ./src/endings
import ./src/learning
import ./src/lines
import ./src/lists
import ./src/marks
import ./src/notes
import ./src/profiles { OwnWords }
import ./src/quotes { Quotes }
import ./src/reasons
import ./src/spacing { has_ink_at, has_no_blank_line, holds_blank_line }
import ./src/tails
import ./src/tokens
import ./src/trailers

pub type Reason = reasons.Reason

// What's known of a collection's words, in plain sets that you can read, save, correct or write.
pub type Profile = profiles.Profile

// Learns abbreviations or a whole profile from a collection, one document at a time.
pub type Learner = learning.Learner

// A sentence borrows its text from the input, where it runs from byte `start` to just before `end`.
pub data Sentence { text: Str, start: Size, end: Size, reason: Reason }

// Returns the sentences of a text, in order. All that's between them is white space.
//
// `abbreviations` adds to the English ones that are built in. Write each with or without its last
// period, and with no space in it. One that's in lowercase matches in any case, and any other only
// as it's written.
//
// A sentence with more than `max_length` code points comes back in pieces, unless that's 0. A piece
// is only longer than that if it can't be cut.
pub fn split(text: Str, abbreviations: Set<Text> = Set(), max_length: Size = 0) -> List<Sentence> {
  claim terminates
  claim never panics
  claim keeps_the_rules(text, result)
  claim keeps_wide_numbers(text, result, Quotes.find(text))
  claim only_adds_breaks(text, split_by(text, OwnWords { abbreviations }), result, max_length)
  claim keeps_within(text, result, Places.find(text), max_length)

  cut_to_fit(text, split_by(text, OwnWords { abbreviations }), max_length)
}

// Returns the sentences of a text as `split` does, with the help of a profile.
pub fn split_with(text: Str, profile: Profile, max_length: Size = 0) -> List<Sentence> {
  claim terminates
  claim never panics
  claim keeps_the_rules(text, result)
  claim keeps_wide_numbers(text, result, Quotes.find(text))
  claim only_adds_breaks(text, split_by(text, OwnWords.of(profile)), result, max_length)
  claim keeps_within(text, result, Places.find(text), max_length)

  cut_to_fit(text, split_by(text, OwnWords.of(profile)), max_length)
}

fn split_by(text: Str, own: OwnWords) -> List<Sentence> {
  from text

  claim terminates
  claim never panics
  claim keeps_the_rules(text, result) and has_no_cuts(result)
  claim keeps_wide_numbers(text, result, Quotes.find(text))

  survey = Survey.of(text)
  var found = List<Sentence>(), start = spacing.skip_space(text, 0), at = start, word_end = start
  var is_closer = false
  while at < text.size {
    invariant start <= word_end <= at <= text.size and text.is_boundary(word_end)
    invariant at == text.size or has_ink_at(text, at)
    invariant at < text.size or start == at
    invariant not is_closer or tokens.is_mark_at(text, at)
    invariant every i, sentence in found {
      is_part_of(text, sentence) and is_gap(text, end_of_first(found, i), sentence.start)
    }

    invariant is_gap(text, end_of_first(found, found.size), start)
    invariant every sentence in found { has_no_blank_line(text, sentence.start, sentence.end) }
    invariant has_no_blank_line(text, start, at)

    invariant has_no_cuts(found)

    // No break so far cuts a number.
    invariant every sentence in found { not cuts_number(text, sentence.end) }
    invariant keeps_wide_numbers(text, found, survey.quotes)

    // Nor a note, and no token begins in one.
    invariant every sentence in found { not notes.cuts_note(text, sentence.end) }
    invariant not notes.cuts_note(text, at)

    // Nor does one come before a closer, whether or not the next sentence has been found yet.
    invariant every i in 1..found.size { keeps_closer(text, found[i - 1].end, found[i].start) }
    invariant found.is_empty() or keeps_closer(text, end_of_first(found, found.size), start)
    invariant every i, sentence in found {
      (sentence.reason == :end_of_text) == (i == found.size - 1 and start == text.size)
    }

    // Each reason so far fits the gap after its sentence.
    invariant every i in 1..found.size {
      fits_gap(found[i - 1].reason, text, found[i - 1].end, found[i].start)
    }

    invariant if start < text.size and found.last() is some(last) {
      fits_gap(last.reason, text, last.end, start)
    }

    token = if is_closer { tokens.closer_at(text, at, word_end) } else { tokens.token_at(text, at) }
    word_end = token.word_end
    end = token.end
    at = spacing.skip_space(text, end)
    is_closer = survey.quotes.closes_at(text, at, is_joined: at == end)
      or survey.is_tail(text, at)
      or tokens.is_stops_smiley(text, at, word_end)

    gap = Gap { start, word_end, end, next: at, is_closer }
    if reason_to_end(text, gap, survey, own) is some(reason) {
      found.push(Sentence { text: text[start..end], start, end, reason })
      start = at
      word_end = at
      is_closer = false
    }
  }

  found
}

fn cut_to_fit(text: Str, take whole: List<Sentence>, max_length: Size) -> List<Sentence> {
  proved require keeps_the_rules(text, whole) and has_no_cuts(whole)

  claim keeps_the_rules(text, result)
  claim only_adds_breaks(text, whole, result, max_length)
  claim keeps_within(text, result, Places.find(text), max_length)
  claim if keeps_wide_numbers(text, whole, Quotes.find(text)) {
    keeps_wide_numbers(text, result, Quotes.find(text))
  }

  if max_length == 0 { return whole }

  places = Places.find(text)
  var found = List<Sentence>()
  for done, sentence in whole {
    invariant found.is_empty() == (done == 0)
    invariant done == 0 or ends_alike(found[found.size - 1], whole[done - 1])
    invariant done == 0 or found[0].start == whole[0].start
    invariant every piece in found { is_sound(text, piece) }
    invariant has_sound_breaks(text, found)
    invariant only_adds_breaks(text, whole[..done], found, max_length)
    invariant keeps_within(text, found, places, max_length)
    invariant if keeps_wide_numbers(text, whole, places.quotes) {
      keeps_wide_numbers(text, found, places.quotes)
    }

    proof sentence_is_sound(text, whole, done)
    more = pieces_of(text, sentence, places, max_length)
    proof pieces_only_add_breaks(text, whole, done, found, more, max_length)
    spec (before, added) = (found, more)
    found.append(more)
    proof sound_breaks_join(text, before, added, found)
  }

  proof if not whole.is_empty() { sound_pieces_keep_the_rules(text, whole, found) }

  found
}

fn pieces_of(text: Str, sentence: Sentence, places: Places, max_length: Size) -> List<Sentence> {
  from text

  proved require places.are_found_in(text) and is_sound(text, sentence) and max_length > 0

  claim result.size > 0 and result[0].start == sentence.start
  claim ends_alike(result[result.size - 1], sentence)
  claim result.size == 1 or count_chars(text, sentence.start, sentence.end) > max_length
  claim every piece in result { is_sound(text, piece) }
  claim every i in 1..result.size { result[i - 1].reason == :too_long }
  claim has_sound_breaks(text, result)
  claim keeps_within(text, result, places, max_length)
  claim if not tokens.cuts_wide_number(text, sentence.end, places.quotes) {
    keeps_wide_numbers(text, result, places.quotes)
  }

  var found = List<Sentence>(), start = sentence.start
  while places.first_cut(text, start, sentence.end, max_length) is some(end) {
    invariant sentence.start <= start < sentence.end and text.is_boundary(start)
    invariant every piece in found { piece.reason == :too_long and is_sound(text, piece) }
    invariant has_sound_breaks(text, found)
    invariant if found.last() is some(last) { is_sound_break(text, last, start) }
    invariant keeps_within(text, found, places, max_length)
    invariant keeps_wide_numbers(text, found, places.quotes)
    decreases sentence.end - start

    piece = Sentence { text: text[start..end], start, end, reason: :too_long }
    start = spacing.skip_space(text, end)
    prove is_sound(text, piece) by {
      unfold is_sound(text, piece)
      unfold is_sound(text, sentence)
    }

    prove not holds_blank_line(text, end, start) by { unfold is_sound(text, sentence) }
    prove is_sound_break(text, piece, start) by { unfold is_sound_break(text, piece, start) }
    spec before = found
    found.push(piece)
    proof sound_breaks_join(text, before, [piece], found)
  }

  rest = Sentence { ..sentence, text: text[start..sentence.end], start }
  spec before = found
  found.push(rest)
  proof sound_breaks_join(text, before, [rest], found)
  found
}

// Returns the text with one sentence on each line. With `with_reasons`, a tab and the name of the
// reason follow each sentence. `max_length` is as in `split`, so it counts the input's code points.
pub fn one_per_line(
  text: Str,
  abbreviations: Set<Text> = Set(),
  with_reasons: Bool = false,
  max_length: Size = 0,
) -> Text {
  claim terminates
  claim never panics
  claim has_lines_for(result, split(text, abbreviations, max_length), with_reasons)

  lines_of(split(text, abbreviations, max_length), with_reasons)
}

// Returns the text with one sentence on each line as `one_per_line` does, with the help of a
// profile.
pub fn one_per_line_with(
  text: Str,
  profile: Profile,
  with_reasons: Bool = false,
  max_length: Size = 0,
) -> Text {
  claim terminates
  claim never panics
  claim has_lines_for(result, split_with(text, profile, max_length), with_reasons)

  lines_of(split_with(text, profile, max_length), with_reasons)
}

fn lines_of(found: [Sentence], with_reasons: Bool) -> Text {
  claim has_lines_for(result, found, with_reasons)

  var output = ""
  for i, sentence in found {
    // Each sentence so far has its line.
    invariant has_lines_for(output, found[..i], with_reasons)

    var line = sentence.on_one_line()
    proof lines.has_no_line_feed(line, sentence.text)
    if with_reasons { line.add("\t{sentence.reason.name}") }
    proof lines.adds_one_line(output, line)
    output.add(line)
    output.push('\n')
  }

  output
}

// Returns the sentence's text, with one space in place of any white space that holds a line break
// or a tab. Other spaces, such as no-break ones, are kept.
pub fn Sentence.on_one_line(self) -> Text {
  claim lines.is_unwrapped(result, @text)

  lines.unwrap(@text)
}

// Returns the words that nearly always carry a period in a sample, ready to pass to `split`.
pub fn learn(sample: Str) -> Set<Text> {
  claim terminates
  claim never panics
  claim every learned in result { learning.is_borne_out_by(learned, sample) }

  var learner = Learner.new()
  learner.read(sample)
  learner.abbreviations()
}

// Returns the profile that a sample teaches, ready to pass to `split_with`.
pub fn learn_profile(sample: Str) -> Profile {
  claim terminates
  claim never panics
  claim every learned in result.abbreviations { learning.is_borne_out_by(learned, sample) }
  claim every starter in result.starters { learning.is_starter_borne_out_by(starter, sample) }

  var learner = Learner.new()
  learner.read(sample)
  learner.profile()
}

// What has to be found in the text as a whole, since the words around a gap don't show it.
data Survey { quotes: Quotes, asides: Asides, item_starts: Set<Size>, tails: Set<Size> }

fn Survey.of(text: Str) -> Survey {
  claim result.quotes.are_found_in(text)
  claim identical(result.quotes, Quotes.find(text))

  (found, item_starts) = (Quotes.find(text), lists.item_starts(text))
  found_tails = tails.find(text, found, item_starts)
  Survey {
    asides: Asides.find(text, found, found_tails),
    tails: found_tails,
    quotes: found,
    item_starts,
  }
}

fn Survey.is_tail(self, text: Str, at: Size) -> Bool {
  claim if result and has_ink_at(text, at) { tokens.is_mark_at(text, at) }

  char_at(text, at) is some(c)
    and (marks.is_symbol(c) or trailers.is_keycap_at(text, at))
    and @tails.has(at)
}

// The space from `end` to `next`, which may be empty, in a sentence that began at `start`. Only
// trailers, closing marks, tails and a stop's smileys come between `word_end` and `end`, and
// `is_closer` says that one of the last three is at `next`.
data Gap { start: Size, word_end: Size, end: Size, next: Size, is_closer: Bool }
  where start <= word_end <= end <= next

// Decides whether a sentence ends at a gap. The firm rules come first, and the guesswork after.
fn reason_to_end(text: Str, gap: Gap, survey: Survey, own: OwnWords) -> Reason? {
  proved require survey.quotes.are_found_in(text)
  require text.is_boundary(gap.start), text.is_boundary(gap.word_end)
  require text.is_boundary(gap.end), text.is_boundary(gap.next)

  claim result != :too_long
  claim (result == :end_of_text) == (gap.next == text.size)
  claim if result is some(reason) and gap.next < text.size {
    fits_gap(reason, text, gap.end, gap.next)
  }

  claim if result is none {
    gap.next < text.size and not holds_blank_line(text, gap.end, gap.next)
  }

  claim if result is not none and is_gap(text, gap.end, gap.next) {
    not tokens.parts_numbers_period_from_digit(text, gap.end)
      and not tokens.cuts_wide_number(text, gap.end, survey.quotes)
  }

  claim if result is not none and gap.is_closer {
    gap.next == text.size or holds_blank_line(text, gap.end, gap.next)
  }

  Gap { start, word_end, end, next, is_closer } = gap
  proof tokens.digits_are_ink(char_at(text, end) else ' ')
  if next == text.size { return :end_of_text }
  if spacing.has_blank_line(text, end, next) { return :blank_line }
  if is_closer or tokens.is_inside_number(text, end, survey.quotes) { return none }
  if survey.item_starts.has(next) { return :list_item }

  (sentence, closers, rest) = (text[start..word_end], text[word_end..end], text[next..])
  reason = try endings.weigh(sentence, closers, is_spaced: end < next, rest, own)
  if reason is :abbreviation | :initials and survey.asides.opens_phrase(text, next) { return none }
  if survey.asides.covers(text, end, start) { none } else { reason }
}

// The claims above are written in these terms.

// What's true of a text's sentences, whatever words or limit the caller adds.
spec fn keeps_the_rules(text: Str, found: [Sentence]) -> Bool {
  opaque

  // The sentences and the gaps between them are the whole text, and no ink is left in a gap.
  (every i, sentence in found {
    is_part_of(text, sentence) and is_gap(text, end_of_first(found, i), sentence.start)
  })
    and is_gap(text, end_of_first(found, found.size), text.size)
    and (every sentence in found { has_no_blank_line(text, sentence.start, sentence.end) })
    and (every sentence in found {
      sentence.reason == :too_long or not cuts_number(text, sentence.end)
    })
    and (every sentence in found { not notes.cuts_note(text, sentence.end) })
    and (every i in 1..found.size { parts_nothing(text, found[i - 1], found[i].start) })
    // A reason that's about the layout of the text is true of it.
    and (every i, sentence in found { (sentence.reason == :end_of_text) == (i == found.size - 1) })
    and every i in 1..found.size {
      fits_gap(found[i - 1].reason, text, found[i - 1].end, found[i].start)
    }
}

// A cut may fall inside a word, so it has its own terms for numbers and closing marks.
spec fn parts_nothing(text: Str, sentence: Sentence, next: Size) -> Bool {
  if sentence.reason == :too_long {
    cuts.is_safe(text, sentence.end, next)
  } else {
    keeps_closer(text, sentence.end, next)
  }
}

// What `keeps_the_rules` asks of one sentence.
spec fn is_sound(text: Str, sentence: Sentence) -> Bool {
  opaque

  is_part_of(text, sentence)
    and has_no_blank_line(text, sentence.start, sentence.end)
    and (sentence.reason == :too_long or not cuts_number(text, sentence.end))
    and not notes.cuts_note(text, sentence.end)
}

// What it asks of the break between a sentence and another that begins at `next`.
spec fn is_sound_break(text: Str, sentence: Sentence, next: Size) -> Bool {
  opaque

  sentence.reason != :end_of_text
    and is_gap(text, sentence.end, next)
    and fits_gap(sentence.reason, text, sentence.end, next)
    and parts_nothing(text, sentence, next)
}

// Each whole sentence's end stays, with its reason, and so does its start if it fits. Any other
// break is a cut.
spec fn only_adds_breaks(
  text: Str,
  whole: [Sentence],
  found: [Sentence],
  max_length: Size,
) -> Bool {
  opaque

  (every sentence in whole {
    any piece in found { is_last_piece(text, piece, sentence, max_length) }
  })
    and every piece in found {
      piece.reason == :too_long or any sentence in whole { ends_alike(piece, sentence) }
    }
}

spec fn is_last_piece(text: Str, piece: Sentence, sentence: Sentence, max_length: Size) -> Bool {
  ends_alike(piece, sentence)
    and (piece.start == sentence.start
      or 0 < max_length < count_chars(text, sentence.start, sentence.end))
}

spec fn ends_alike(a: Sentence, b: Sentence) -> Bool { a.end == b.end and a.reason == b.reason }

spec fn keeps_within(text: Str, found: [Sentence], places: Places, max_length: Size) -> Bool {
  if max_length == 0 { return has_no_cuts(found) }
  every piece in found {
    places.is_short_enough(text, piece.start, piece.end, max_length)
  }
}

spec fn has_no_cuts(found: [Sentence]) -> Bool {
  every sentence in found { sentence.reason != :too_long }
}

spec fn is_part_of(text: Str, sentence: Sentence) -> Bool {
  sentence.start < sentence.end <= text.size
    and text.is_boundary(sentence.start)
    and text.is_boundary(sentence.end)
    and sentence.text.bytes == text.bytes[sentence.start..sentence.end]
}

// Where the first `count` sentences end.
spec fn end_of_first(found: [Sentence], count: Int) -> Int {
  if 0 < count <= found.size { found[count - 1].end } else { 0 }
}

spec fn is_gap(text: Str, start: Int, end: Int) -> Bool {
  0 <= start <= end <= text.size and every at in start..end { not has_ink_at(text, at) }
}

// True on each side of the period in 3.14.
spec fn cuts_number(text: Str, at: Size) -> Bool {
  tokens.parts_digit_from_ink(text, at) or tokens.parts_numbers_period_from_digit(text, at)
}

// No break falls between the period and the digit of ．５, after a quote that isn't taken to close.
spec fn keeps_wide_numbers(text: Str, found: [Sentence], found_quotes: Quotes) -> Bool {
  every sentence in found {
    not tokens.cuts_wide_number(text, sentence.end, found_quotes)
  }
}

// `blank_line` is given exactly when the gap holds one.
spec fn fits_gap(reason: Reason, text: Str, end: Size, next: Size) -> Bool {
  (reason == :blank_line) == holds_blank_line(text, end, next)
}

// If what follows a gap is a closing mark, then the gap holds a blank line.
spec fn keeps_closer(text: Str, end: Size, next: Size) -> Bool {
  not quotes.is_closing_mark(text, next, end == next) or holds_blank_line(text, end, next)
}

// The output is a line for each sentence, in order, and each line ends with LF.
spec fn has_lines_for(output: [u8], found: [Sentence], with_reasons: Bool) -> Bool {
  rows = output.parts('\n')
  (output.size == 0 or output.last() == '\n')
    and rows.size == found.size + 1
    and every i, sentence in found { is_line_for(rows[i], sentence, with_reasons) }
}

spec fn is_line_for(line: [u8], sentence: Sentence, with_reasons: Bool) -> Bool {
  opaque

  if not with_reasons { return lines.is_unwrapped(line, sentence.text) }
  label = "\t".bytes + sentence.reason.name.bytes
  line.ends_with(label) and lines.is_unwrapped(line[..line.size - label.size], sentence.text)
}
