// Splits prose into sentences, and says why each one ends where it does.

pub module

must only panic explicitly

import unicode
import ./src/endings
import ./src/pieces
import ./src/reasons
import ./src/spacing { char_at, is_ink_at, is_line_end_at }

pub type Reason = reasons.Reason

// A sentence borrows its text from the input, where it runs from byte `start` to just before `end`.
pub data Sentence { text: Str, start: Size, end: Size, reason: Reason }

// Returns the sentences of a text, in order. All that's between them is white space.
pub fn split(text: Str) -> List<Sentence> {
  claim terminates

  // The sentences and the gaps between them are the whole text, and no ink is left in a gap.
  claim every i, sentence in result {
    is_part_of(text, sentence) and is_gap(text, end_of_first(result, i), sentence.start)
  }

  claim is_gap(text, end_of_first(result, result.size), text.size)

  claim every sentence in result { has_no_blank_line(text, sentence.start, sentence.end) }
  claim every sentence in result { not cuts_number(text, sentence.end) }

  var found = List<Sentence>(), start = spacing.skip_space(text, 0), at = start
  while at < text.size {
    invariant start <= at <= text.size
    invariant start == text.size or is_ink_at(text, start)
    invariant at == text.size or is_ink_at(text, at)
    invariant at < text.size or start == at
    invariant every i, sentence in found {
      is_part_of(text, sentence) and is_gap(text, end_of_first(found, i), sentence.start)
    }

    invariant is_gap(text, end_of_first(found, found.size), start)
    invariant every sentence in found { has_no_blank_line(text, sentence.start, sentence.end) }
    invariant has_no_blank_line(text, start, at)
    invariant every sentence in found { not cuts_number(text, sentence.end) }

    end = pieces.piece_end(text, at)
    at = spacing.skip_space(text, end)
    if reason_to_end(text, start, end, at) is some(reason) {
      found.push(Sentence { text: text[start..end], start, end, reason })
      start = at
    }
  }

  found
}

// Decides whether the sentence that began at `start` ends at the gap from `end` to `next`.
fn reason_to_end(text: Str, start: Size, end: Size, next: Size) -> Reason? {
  require start <= end <= next <= text.size
  require text.is_boundary(start), text.is_boundary(end), text.is_boundary(next)

  claim if result is none {
    next < text.size and spacing.has_one_line_end_at_most(text, end, next)
  }

  claim if result is not none and is_gap(text, end, next) { not cuts_number(text, end) }

  if next == text.size { return :end_of_text }
  if spacing.has_blank_line(text, end, next) { return :blank_line }
  if pieces.is_inside_number(text, end) { return none }
  endings.weigh(text[start..end], text[next..])
}

// The claims above are written in these terms.

spec fn is_part_of(text: Str, sentence: Sentence) -> Bool {
  sentence.start < sentence.end <= text.size
    and sentence.text.bytes == text.bytes[sentence.start..sentence.end]
}

// Where the first `count` sentences end.
spec fn end_of_first(found: [Sentence], count: Int) -> Int {
  if 0 < count <= found.size { found[count - 1].end } else { 0 }
}

spec fn is_gap(text: Str, start: Int, end: Int) -> Bool {
  0 <= start <= end <= text.size and every at in start..end { not is_ink_at(text, at) }
}

// There's ink between any two line ends.
spec fn has_no_blank_line(text: Str, start: Size, end: Size) -> Bool {
  every first in start..end {
    every second in first + 1..end {
      if is_line_end_at(text, first) and is_line_end_at(text, second) {
        any at in first..second { is_ink_at(text, at) }
      }
    }
  }
}

// The position lies between a period and a digit of any script.
spec fn cuts_number(text: Str, at: Size) -> Bool {
  char_at(text, at) is some(digit)
    and unicode.is_digit(digit)
    and (char_at(text, at - 1) == '.' or char_at(text, at - 3) == '．')
}
