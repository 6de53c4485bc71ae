// Weighs a possible ending against the words around it.
import unicode
import ./marks { Stop }
import ./reasons { Reason }
import ./spacing
import ./words { NextWord, first_char }

// A stop, and the part of its sentence that comes before it.
data Ending { before: Str, stop: Stop }

// Says why a sentence ends, or returns none if it goes on. `sentence` is what it has so far, and
// `rest` is the text from the next ink on.
pub fn weigh(sentence: Str, rest: Str) -> Reason? {
  // This comes first so that a long row of marks is read back only once, from its end.
  if begins_with_punctuation(rest) { return none }

  ending = try ending_of(sentence)
  next = words.next_word(rest)
  goes_on = next.case == :lowercase and not is_written_in_lowercase(sentence)
  match ending.stop {
    :full_stop => :full_stop
    :ellipsis => if can_follow_ellipsis(next) { :ellipsis } else { none }
    _ if goes_on => none
    :period => :full_stop
    :question => :question
    :exclamation => :exclamation
  }
}

// Periods that are joined to a word, as in ".NET" or "...and", don't count.
fn begins_with_punctuation(rest: Str) -> Bool {
  first = first_char(rest) else return false
  if first is '.' | '…' {
    (_, after) = unicode.split_prefix_where(rest, c => c is '.' | '…')
    return not (first_char(after) is some(c) and marks.is_letter_or_digit(c))
  }

  marks.is_stop(first) or marks.is_pause(first)
}

fn ending_of(sentence: Str) -> Ending? {
  (before, stops) = unicode.split_suffix_where(sentence, marks.is_stop)
  last = try words.last_char(stops)

  // A sentence may begin with an ellipsis, but a stop alone doesn't make one.
  if before.is_empty() { return none }

  // French puts a space before some stops, and an ellipsis may be spaced out as ". . .".
  (unspaced, space) = unicode.split_suffix_where(before, spacing.is_space)
  is_ellipsis =
    stops.ends_with("..") or (stops == "." and not space.is_empty() and unspaced.ends_with("."))
  Ending { before, stop: if is_ellipsis { :ellipsis } else { try marks.stop_of(last) } }
}

// If a writer began this sentence in lowercase, then the next one may begin that way too.
fn is_written_in_lowercase(sentence: Str) -> Bool {
  words.next_word(sentence.first_bytes(longest_word)).case == :lowercase
}

// How many bytes are read to judge a word. This keeps a long sentence from being read over and
// over.
const longest_word = 32

// An ellipsis is often just a pause, so it takes a capital to end a sentence, and "I" always has
// one.
fn can_follow_ellipsis(next: NextWord) -> Bool {
  next.case is :capital | :caseless and next.text != "I"
}
