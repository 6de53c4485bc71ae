// Finds each word of a sample, by the same rule as `words.split_last_word`.
import ./chars { char_at, char_before, char_end }
import ./marks
import ./spacing
import ./tokens

// Returns where the first word from this position on starts and ends.
pub fn find_word(text: Str, from: Size) -> (Size, Size)? {
  proved require is_between_words(text, from)

  claim if result is some((start, end)) { from <= start < end <= text.size }
  claim if result is some((start, end)) { text.is_boundary(start) and text.is_boundary(end) }
  claim match result {
    some((start, end)) => is_only_word(text, from, start, end) and is_between_words(text, end)
    none => every at in from..text.size { not is_word_part_at(text, at) }
  }

  start = try find_word_part(text, from)
  var end = char_end(text, start)
  for at in end..text.size {
    invariant is_word_part_before(text, end)
    invariant every done in start..max(at, end) { not parts_words(text, done) }
    invariant every done in end..at { not is_word_part_at(text, done) }

    c = char_at(text, at) else continue
    if marks.is_word_part(c) {
      end = char_end(text, at)
    } else if not (c is '\'' | '’' or (c == '.' and text.get(at + 1) != '.')) {
      break
    }
  }

  proof words_do_not_overlap(text, from, start, end)
  (start, end)
}

fn find_word_part(text: Str, from: Size) -> Size? {
  claim if result is some(start) { from <= start < text.size and text.is_boundary(start) }
  claim if result is some(start) { is_word_part_at(text, start) }
  claim every at in from..(result else text.size) { not is_word_part_at(text, at) }

  for at in from..text.size {
    if char_at(text, at) is some(c) and marks.is_word_part(c) { return at }
  }

  none
}

// The claims about words are written in these terms.

// A word begins and ends with a letter, a digit or an accent, and takes in all that it can.
pub spec fn is_word(text: Str, start: Int, end: Int) -> Bool {
  0 <= start < end <= text.size
    and is_word_part_at(text, start)
    and is_word_part_before(text, end)
    and (every at in start..end { not parts_words(text, at) })
    and is_between_words(text, start)
    and is_between_words(text, end)
}

// Something parts each letter before this position from each letter after it.
pub spec fn is_between_words(text: Str, at: Int) -> Bool {
  every left in 0..at {
    every right in at..text.size {
      if is_word_part_at(text, left) and is_word_part_at(text, right) {
        any between in left..right { parts_words(text, between) }
      }
    }
  }
}

// Only an apostrophe or a lone period can be inside a word, as in "gov't" and "U.S".
spec fn parts_words(text: Str, at: Int) -> Bool {
  c = char_at(text, at) else return false
  if c == '.' { text.get(at + 1) == '.' } else { not marks.is_word_part(c) and c is not '\'' | '’' }
}

pub spec fn is_word_part_at(text: Str, at: Int) -> Bool {
  char_at(text, at) is some(c) and marks.is_word_part(c)
}

spec fn is_word_part_before(text: Str, end: Int) -> Bool {
  text.is_boundary(end) and char_before(text, end) is some(c) and marks.is_word_part(c)
}

// No other word starts in `from..end`.
pub spec fn is_only_word(text: Str, from: Int, start: Int, end: Int) -> Bool {
  from <= start and is_word(text, start, end) and every first in from..end {
    every last in 0..text.size + 1 {
      if is_word(text, first, last) { first == start and last == end }
    }
  }
}

proof fn words_do_not_overlap(text: Str, from: Int, start: Int, end: Int) {
  require from <= start, is_word(text, start, end)
  require every at in from..start { not is_word_part_at(text, at) }

  claim is_only_word(text, from, start, end)
}
