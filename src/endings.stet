// Weighs a possible ending against the words around it.
import unicode
import ./abbreviations { Kind }
import ./chars { first_char, last_char }
import ./english
import ./labels
import ./marks { Stop }
import ./notes
import ./profiles { OwnWords }
import ./reasons { Reason }
import ./smileys
import ./spacing
import ./trailers
import ./words { NextWord }

// A sentence as far as its `stop`, the part of it `before` that, and the trailers and followers
// `after_stop`. It's quoted if those have a closing quote.
data Ending { sentence: Str, before: Str, stop: Stop, after_stop: Str, is_quoted: Bool }

// Says why a sentence ends, or returns none if it goes on. `sentence` is what it has so far,
// apart from the trailers and followers in `after_stop`, and `rest` is the text from the next ink
// on. `is_spaced` says that white space comes before that, and `own` has the caller's words.
pub fn weigh(sentence: Str, after_stop: Str, is_spaced: Bool, rest: Str, own: OwnWords) -> Reason? {
  claim result is not some(:list_item | :blank_line | :end_of_text)

  // This comes first so that a long row of marks is read back only once, from its end.
  if begins_with_punctuation(rest) { return none }

  ending = try ending_of(sentence, after_stop)
  if is_labels_period(ending) { return none }

  next = word_after(ending, is_spaced, rest)
  if is_ordinals_period(ending, next, rest, own) { return none }

  match abbreviation_of(ending, next, own) {
    some(kind) => weigh_abbreviation(kind, ending, next, own)
    none => weigh_stop(ending, next, rest, own)
  }
}

// Reads the word that an ending is judged by. Long vowels lead into it as dashes do, and both the
// label of "(b) Go" and the sum of "$50 is" are read as numbers.
fn word_after(ending: Ending, is_spaced: Bool, rest: Str) -> NextWord {
  word = words.next_word(unicode.split_prefix_where(rest, marks.is_long_vowel).1)
  if is_spaced and labels.is_next(ending.sentence, word) {
    word.as_label()
  } else {
    word.as_bare_number()
  }
}

// True of the period in "1. Mix it". A wide one with a note on it is a full stop.
fn is_labels_period(ending: Ending) -> Bool {
  is_period = ending.stop == :period
    or (ending.sentence.strip_suffix("．") == ending.before
      and notes.end_of(ending.after_stop, 0) is none)
  is_period and not ending.is_quoted and labels.is_only_name(ending.before)
}

// True of the period in "am 3. Oktober". Only white space and smileys may come before that word.
fn is_ordinals_period(ending: Ending, next: NextWord, rest: Str, own: OwnWords) -> Bool {
  next.begins(rest)
    and next.is_in(own.ordinal_words)
    and smileys.trim_end(ending.after_stop).is_empty()
    and words.before_ordinal(ending.sentence) is not none
}

// Says what kind of abbreviation the stop belongs to, if any. "No." is only one before a number.
fn abbreviation_of(ending: Ending, next: NextWord, own: OwnWords) -> Kind? {
  if ending.stop != :period { return none }

  kind = try abbreviations.kind_at_end(ending.before, own)
  if kind == :numbered and not next.is_number() { none } else { kind }
}

// A stop that nothing else explains ends its sentence, unless the next words seem to go on with it.
fn weigh_stop(ending: Ending, next: NextWord, rest: Str, own: OwnWords) -> Reason? {
  goes_on =
    next.case == :lowercase and (ending.is_quoted or not is_written_in_lowercase(ending.sentence))
  match ending.stop {
    _ if ending.is_quoted and is_quoting_particle(rest) => none
    :question | :exclamation | :ellipsis if ending.is_quoted and names_speaker(rest, own) => none
    :full_stop => :full_stop
    :ellipsis => if can_follow_ellipsis(next) { :ellipsis } else { none }
    :period if not ending.is_quoted and is_set_off(rest) => :full_stop
    _ if goes_on => none
    :period => :full_stop
    :question => :question
    :exclamation => :exclamation
  }
}

// An abbreviation explains its period, so it takes more than a capital to end the sentence there.
fn weigh_abbreviation(kind: Kind, ending: Ending, next: NextWord, own: OwnWords) -> Reason? {
  is_own_starter =
    next.is_starter_in(own.starters) and not abbreviations.leads_to_name(ending.before, own)
  is_starter = (next.is_starter() or is_own_starter)
    and not next.is_reference()
    and not (next.text == "I" and is_opening_phrase(ending.before))
  is_ending = match kind {
    _ if ending.is_quoted => next.case == :capital or is_starter
    :leading | :numbered => false
    :trailing => next.case == :capital or is_starter
    :plain | :initials => is_starter
  }

  if not is_ending { none } else if kind == :initials { :initials } else { :abbreviation }
}

// True of a few words such as "At 5 p.m", after which "I" has its capital in any case.
fn is_opening_phrase(text: Str) -> Bool {
  text.size <= longest_opening_phrase
    and text.words().count() <= 3
    and english.prepositions.has(words.next_word(text).text)
}

const longest_opening_phrase = 32  // In bytes.

// Periods that are joined to a word, as in ".NET" or "...and", don't count.
fn begins_with_punctuation(rest: Str) -> Bool {
  first = first_char(rest) else return false
  if first is '.' | '…' {
    (_, after) = unicode.split_prefix_where(rest, c => c is '.' | '…')
    return not (first_char(after) is some(c) and marks.is_letter_or_digit(c))
  }

  marks.is_stop(first) or marks.is_pause(first)
}

fn ending_of(sentence: Str, after_stop: Str) -> Ending? {
  (before, stops) = unicode.split_suffix_where(sentence, marks.is_stop)
  last = try last_char(stops)

  // A stop ends nothing at the start of a sentence or a bracket, as in "... And", "[...]" or "(!)".
  previous = try last_char(before)
  if marks.is_opening_bracket(previous) { return none }

  // French puts a space before some stops, and an ellipsis may be spaced out as ". . .".
  is_spaced_period = stops == "." and spacing.is_space(previous)
  is_ellipsis =
    stops.ends_with("..") or (is_spaced_period and smileys.trim_end(before).ends_with("."))
  stop: Stop = if is_ellipsis { :ellipsis } else { try marks.stop_of(last) }
  Ending { sentence, before, stop, after_stop, is_quoted: trailers.has_quote(after_stop) }
}

// Says whether a text begins as "Ann asked" or "Mr. Lee said" does. A capital wouldn't be needed on
// "He said" if it went with the quotation, so that begins a new sentence.
fn names_speaker(text: Str, own: OwnWords) -> Bool {
  var rest = text
  for count in 0..=longest_name {
    if not (first_char(rest) is some(c) and unicode.is_letter(c)) { return false }
    word = words.next_word(rest)
    if count > 0 and english.speech_verbs.has(word.text) { return true }
    if word.case != :capital or (word.is_starter() and word.text != "I") { return false }

    rest = spacing.after_gap(after_name(word, own)) else return false
  }

  false
}

const longest_name = 3  // In words, and in the parts of one word.

// Returns what follows one word of a name, which may have several parts, as "J.-P." and "O'Brien"
// do. It has no period but a title's or an initial's.
fn after_name(first: NextWord, own: OwnWords) -> Str {
  var part = first
  for _ in 1..longest_name { part = joined_part(after_part(part, own)) else break }

  after_part(part, own)
}

fn after_part(part: NextWord, own: OwnWords) -> Str {
  is_title = abbreviations.kind_at_end(part.text, own) is not none
  if is_title { part.rest.trim_prefix(".") } else { part.rest }
}

// The "s" of "Ann's" is no part of her name.
fn joined_part(text: Str) -> NextWord? {
  var rest = text
  mark = try rest.next_char()
  if not unicode.is_letter(try first_char(rest)) { return none }

  part = words.next_word(rest)
  if mark == '-' or (mark is '\'' | '’' and part.case == :capital) { part } else { none }
}

// A name in quotes or italics keeps its lowercase even at the start of a sentence.
fn is_set_off(rest: Str) -> Bool {
  first_char(rest) is some(c) and (marks.is_quote(c) or c is '*' | '_')
}

// Japanese joins a quotation to the rest of its sentence with one of these.
fn is_quoting_particle(rest: Str) -> Bool { rest.starts_with("と") or rest.starts_with("って") }

// If a writer began this sentence in lowercase, then the next one may begin that way too. A label
// shows nothing of how they write.
fn is_written_in_lowercase(sentence: Str) -> Bool {
  words.next_word(sentence.first_bytes(longest_word)).case == :lowercase
    and labels.first_lettered(sentence) is none
}

// How many bytes are read to judge a word. This keeps a long sentence from being read over and
// over.
const longest_word = 32

// An ellipsis is often just a pause, so it takes a capital to end a sentence, and "I" always has
// one.
fn can_follow_ellipsis(next: NextWord) -> Bool {
  next.case is :capital | :caseless and next.text != "I"
}
