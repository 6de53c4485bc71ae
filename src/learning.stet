// Learns a collection's profile from its own text, in which nothing has to be marked.
part proofs/learning

import unicode
import ./chars { char_at, first_char }
import ./english
import ./marks
import ./profiles { Profile }
import ./scanning
import ./spacing
import ./words

// How a word was seen.
data Tally {
  with_period: Size = 0,
  without_period: Size = 0,
  // The periods after which its sentence seemed to go on.
  mid_sentence: Size = 0,
  // The periods that a name followed.
  before_name: Size = 0,
  // The uses that followed a word or a comma.
  after_word: Size = 0,
  // The uses that followed an ordinal in mid-sentence.
  after_ordinal: Size = 0,
}

// A text that a learner has read. Only proofs keep it.
data Sample { text: Text }

// Counts words over any number of samples. Words are told apart by case, as "Mass." is from "mass".
pub type Learner { tallies: Map<Text, Tally>, bytes_read: Size, samples: ProofOnly<List<Sample>> }
  claim are_within(@tallies, @bytes_read)

  // The tallies are true counts of all that has been read. Only words that begin with a digit are
  // left out.
  claim every word: Text {
    if begins_with_digit(word) {
      not @tallies.has(word)
    } else {
      tally_of(@tallies, word).with_period == times_in_all(@samples, word, :with_period)
        and tally_of(@tallies, word).without_period == times_in_all(@samples, word, :without_period)
        and tally_of(@tallies, word).after_word == times_in_all(@samples, word, :after_word)
    }
  }

pub fn Learner.new() -> Learner {
  claim result.samples == [] and result.bytes_read == 0

  Learner { tallies: Map(), bytes_read: 0, samples: proof_only([]) }
}

// Counts the words of a sample. Pass whole documents or paragraphs, since a word is judged by
// what's on either side of it.
pub fn Learner.read(edit self, sample: Str) {
  claim terminates
  claim never panics except [read_too_much]
  claim @samples == old @samples + [Sample { text: sample }]

  bytes_read = Size.of(@bytes_read + sample.size) else read_too_much()
  count_words(edit @tallies, sample, proof_only(@bytes_read))
  @bytes_read = bytes_read
  @samples = proof_only(@samples + [Sample { text: sample }])
}

// Each word takes at least a byte, so this one limit keeps every count from overflowing.
fn read_too_much() -> never { panic("a learner can't read more than 2^56 bytes") }

fn count_words(edit tallies: Map<Text, Tally>, sample: Str, bytes_read: ProofOnly<Size>) {
  proved require are_within(tallies, bytes_read) and bytes_read + sample.size <= 1 << 56

  claim never panics
  claim are_within(tallies, bytes_read + sample.size)
  claim every word: Text { is_counted(word, old tallies, tallies, sample, sample.size) }

  var from: Size = 0
  while scanning.find_word(sample, from) is some((start, end)) {
    // No word straddles `from`, so each is counted once.
    invariant scanning.is_between_words(sample, from)

    // Each has taken at least a byte.
    invariant are_within(tallies, bytes_read + from)
    invariant every word: Text { is_counted(word, old tallies, tallies, sample, from) }
    decreases sample.size - from

    proof counts_one_word(sample, from, start, end)

    word = sample[start..end]
    if not begins_with_digit(word) {
      use = Use {
        word,
        after: sample[end..],
        is_after_word: is_after_word(sample, start),
        // An ordinal's period would be just after the last word, and that's quick to rule out.
        is_after_ordinal: sample[from] == '.' and is_after_ordinal(sample, start),
      }

      count_use(edit tallies, use, proof_only(bytes_read + from))
    }

    from = end
  }

  proof counts_no_more(sample, from)
}

// One use of a word, with the text after it and what's known of the text before it.
data Use { word: Str, after: Str, is_after_word: Bool, is_after_ordinal: Bool }

fn count_use(edit tallies: Map<Text, Tally>, use: Use, limit: ProofOnly<Int>) {
  proved require are_within(tallies, limit) and 0 <= limit < 1 << 56

  spec was = tally_of(old tallies, use.word)
  spec periods = if has_period_at(use.after, 0) { 1 } else { 0 }
  claim tally_of(tallies, use.word).with_period == was.with_period + periods
  claim tally_of(tallies, use.word).without_period == was.without_period + 1 - periods
  claim tally_of(tallies, use.word).after_word
    == was.after_word + if use.is_after_word { 1 } else { 0 }
  claim every other: Text {
    other == use.word or tallies.get(other) == (old tallies).get(other)
  }

  claim are_within(tallies, limit + 1)
  claim never panics

  tallies.get_or_insert(use.word, Tally {}).count(use, limit)
}

// This runs for every word, and is only apart from `count_use` to keep their proofs short.
inline fn Tally.count(edit self, use: Use, limit: ProofOnly<Int>) {
  proved require @is_within(limit) and limit < 1 << 56

  spec periods = if has_period_at(use.after, 0) { 1 } else { 0 }
  claim @with_period == old @with_period + periods
  claim @without_period == old @without_period + 1 - periods
  claim @after_word == old @after_word + if use.is_after_word { 1 } else { 0 }
  claim @is_within(limit + 1)
  claim never panics

  if use.is_after_word { count_one(edit @after_word) }
  if use.is_after_ordinal { count_one(edit @after_ordinal) }
  if use.after.strip_prefix(".") is some(after_period) and not after_period.starts_with(".") {
    count_one(edit @with_period)
    if seems_to_go_on(use.word, after_period) { count_one(edit @mid_sentence) }
    if is_before_name(after_period) { count_one(edit @before_name) }
  } else {
    count_one(edit @without_period)
  }
}

// `Tally.count` is proved never to reach this panic. A plain `+= 1` would do as well, but
// `stet add` reads no claims, and would report it to users as an unproved guard.
fn count_one(edit count: Size) { count = Size.of(count + 1) else read_too_much() }

// Returns the abbreviations among the words that have been read, each with its period.
pub fn Learner.abbreviations(self) -> Set<Text> {
  claim every word, tally in @tallies {
    if is_abbreviation(word, tally) { result.has(word + ".") }
  }

  // Nothing is learned from a word that's rare, or that often goes without a period.
  claim every learned in result { nearly_always_has_period(learned, @samples) }

  var learned = Set<Text>()
  for word, tally in @tallies {
    if is_abbreviation(word, tally) { learned.add(word + ".") }
  }

  learned
}

// Returns all that the samples so far teach. Their order makes no difference.
pub fn Learner.profile(self) -> Profile {
  claim every learned in result.abbreviations { nearly_always_has_period(learned, @samples) }
  claim every starter in result.starters { is_nearly_always_lowercase(starter, @samples) }

  starters = @starters()
  Profile {
    abbreviations: @abbreviations(),
    titles: @titles(),
    ordinal_words: @ordinal_words(starters),
    starters,
  }
}

// A word that's nearly always in lowercase in mid-sentence is no name, so its capital is a sign
// that a sentence has begun.
fn Learner.starters(self) -> Set<Text> {
  claim every starter in result { is_nearly_always_lowercase(starter, @samples) }

  var learned = Set<Text>()
  for word, tally in @tallies {
    if is_capitalized(word)
        and @tallies.get(unicode.lower(word)) is some(lowercase)
        and lowercase.after_word >= 3
        and lowercase.after_word >= 9 * tally.after_word {
      learned.add(word)
    }
  }

  learned
}

fn Learner.titles(self) -> Set<Text> {
  var learned = Set<Text>()
  for word, tally in @tallies {
    if is_abbreviation(word, tally)
        and words.case_of(word) == :capital
        and tally.before_name >= 3
        and 10 * tally.before_name >= 9 * tally.uses() {
      learned.add(word + ".")
    }
  }

  learned
}

fn Learner.ordinal_words(self, starters: Set<Text>) -> Set<Text> {
  var learned = Set<Text>()
  for word, tally in @tallies {
    if tally.after_ordinal >= 3
        and 3 * tally.after_ordinal >= tally.uses()
        and words.case_of(word) == :capital
        and not (starters.has(word) or words.next_word(word).is_starter()) {
      learned.add(word)
    }
  }

  learned
}

fn Tally.uses(self) -> Int { @with_period + @without_period }

// True of a word with two or more letters, of which only the first is a capital.
fn is_capitalized(word: Str) -> Bool {
  if words.case_of(word) != :capital { return false }

  chars = word.char_list()
  chars.count(unicode.is_letter) >= 2 and chars.count(unicode.is_upper) == 1
}

// Says whether what begins at `start` follows a word or a comma.
fn is_after_word(sample: Str, start: Size) -> Bool {
  claim result == follows_word_or_comma(sample, start)

  // Most words come after a plain letter and a space.
  if sample.get(start - 1) == ' ' and sample.get(start - 2) is some('a'..='z') { return true }

  last = spacing.ink_before(sample, start) else return false
  char_at(sample, last) is some(c) and (marks.is_word_part(c) or marks.is_comma(c))
}

// Says whether what begins at `start` follows an ordinal that follows a lowercase word.
fn is_after_ordinal(sample: Str, start: Size) -> Bool {
  with_ordinal = spacing.before_gap(sample.first_bytes(start)) else return false
  before = words.before_ordinal(with_ordinal) else return false
  words.case_of(words.last_word(spacing.before_gap(before) else return false)) == :lowercase
}

fn is_before_name(after_period: Str) -> Bool {
  rest = spacing.after_gap(after_period) else return false
  next = words.next_word(rest)
  next.begins(rest) and next.case == :capital and not next.is_starter()
}

// A number is never learned, though a heading's "4." may always carry a period.
fn begins_with_digit(word: Str) -> Bool { first_char(word) is some(c) and unicode.is_digit(c) }

// Carrying a period isn't enough by itself, since some words only ever come last in a sentence.
// "Amen" does, and so do most Korean verbs. Learning one would hide every ending that it makes.
// Nor is a heading's "IV." an abbreviation.
fn is_abbreviation(word: Str, tally: Tally) -> Bool {
  tally.with_period >= 3
    and tally.with_period >= 9 * tally.without_period
    and 3 * tally.mid_sentence >= tally.with_period
    and not words.is_roman_number(word)
}

fn seems_to_go_on(word: Str, after_period: Str) -> Bool {
  if first_char(after_period) is some(c) and marks.is_pause(c) { return true }

  next = words.next_word(spacing.after_gap(after_period) else return false)
  match next.case {
    :capital if is_shouted_starter(next.text) => false
    :lowercase | :digit => true
    // What goes before a name is a title with a capital, or else is very short, like "ул.".
    :capital =>
      not next.is_starter() and (words.case_of(word) == :capital or word.char_count() <= 3)
    :caseless | :symbol => false
  }
}

// True of "THE", in text that's all capitals.
fn is_shouted_starter(word: Str) -> Bool {
  word.size > 1
    and english.sentence_starters.has(
      word.first_bytes(1) + word.last_bytes(word.size - 1).lower_ascii()
    )
    and word == word.upper_ascii()
}

// The claims about learning are written in these terms.

pub spec fn is_borne_out_by(learned: [u8], sample: Str) -> Bool {
  nearly_always_has_period(learned, [Sample { text: sample }])
}

pub spec fn is_starter_borne_out_by(starter: Str, sample: Str) -> Bool {
  is_nearly_always_lowercase(starter, [Sample { text: sample }])
}

// Where it follows a word or a comma in the samples, the word is in lowercase at least three times,
// and at least nine times in ten.
spec fn is_nearly_always_lowercase(word: Str, samples: [Sample]) -> Bool {
  lowercase = times_in_all(samples, unicode.lower(word), :after_word)
  lowercase >= 3 and 10 * lowercase >= 9 * (lowercase + times_in_all(samples, word, :after_word))
}

// `learned` is a word and a period. In the samples, that word has its period at least three times,
// and at least nine times in ten.
spec fn nearly_always_has_period(learned: [u8], samples: [Sample]) -> Bool {
  if learned.last() != '.' { return false }

  word = learned[..learned.size - 1]
  with_period = times_in_all(samples, word, :with_period)
  with_period >= 3
    and 10 * with_period >= 9 * (with_period + times_in_all(samples, word, :without_period))
}

// The kinds of use that the claims count.
type Setting = with_period | without_period | after_word

spec fn times_in_all(samples: [Sample], word: [u8], setting: Setting) -> Int {
  samples.sum(sample => times(sample.text, word, setting, sample.text.size))
}

// How many uses of the word start before `limit`.
spec fn times(sample: Str, word: [u8], setting: Setting, limit: Int) -> Int {
  opaque

  range_list(0, limit).count(start => is_use(sample, word, setting, start))
}

// The word stands here whole, and not as part of a longer one.
spec fn is_use(sample: Str, word: [u8], setting: Setting, start: Int) -> Bool {
  end = start + word.size
  scanning.is_word(sample, start, end)
    and sample.bytes[start..end] == word
    and is_in_setting(sample, start, end, setting)
}

spec fn is_in_setting(sample: Str, start: Int, end: Int, setting: Setting) -> Bool {
  match setting {
    :with_period => has_period_at(sample, end)
    :without_period => not has_period_at(sample, end)
    :after_word => follows_word_or_comma(sample, start)
  }
}

spec fn follows_word_or_comma(sample: Str, start: Int) -> Bool {
  opaque

  any at in 0..start {
    spacing.is_ink_before(sample, at, start)
      and (scanning.is_word_part_at(sample, at)
        or char_at(sample, at) is some(',' | '，' | '、' | '،'))
  }
}

// An ellipsis isn't a period.
spec fn has_period_at(sample: Str, at: Int) -> Bool {
  sample.bytes.get(at) == '.' and sample.bytes.get(at + 1) != '.'
}

spec fn tally_of(tallies: Map<Text, Tally>, word: Text) -> Tally { tallies.get(word) else Tally {} }

spec fn are_within(tallies: Map<Text, Tally>, limit: Int) -> Bool {
  every _, tally in tallies { tally.is_within(limit) }
}

spec fn Tally.is_within(self, limit: Int) -> Bool {
  @mid_sentence <= @with_period
    and @before_name <= @with_period
    and @with_period + @without_period <= limit
    and @after_word <= limit
    and @after_ordinal <= limit
}

// The word's tally has grown by its uses before `limit`.
spec fn is_counted(
  word: Text,
  before: Map<Text, Tally>,
  after: Map<Text, Tally>,
  sample: Str,
  limit: Int,
) -> Bool {
  if begins_with_digit(word) { return after.has(word) == before.has(word) }

  (was, now) = (tally_of(before, word), tally_of(after, word))
  now.with_period == was.with_period + times(sample, word, :with_period, limit)
    and now.without_period == was.without_period + times(sample, word, :without_period, limit)
    and now.after_word == was.after_word + times(sample, word, :after_word, limit)
}
