// Cuts a text into pieces. A sentence is a run of whole pieces, so it can only end where one does.
import unicode
import ./marks
import ./spacing { char_at, char_before, has_ink_at, is_space_at }

// Returns the end of the piece that begins at `start`. That's the next white space, unless a stop
// that needs no space after it comes first.
pub fn piece_end(text: Str, start: Size) -> Size {
  require start < text.size

  claim start < result <= text.size and text.is_boundary(result)
  claim every at in start + 1..result { not is_space_at(text, at) }
  claim not parts_digit_from_ink(text, result)

  for at in start + 1..text.size {
    if is_space_at(text, at) or follows_wide_stop(text, at) { return at }
  }

  text.size
}

// Returns the end of the character at `start`. A closing mark is a piece by itself, since the next
// sentence may be joined to it, as in 「はい。」彼は.
pub fn char_end(text: Str, start: Size) -> Size {
  require start < text.size

  claim start < result <= text.size and text.is_boundary(result)
  claim every at in start + 1..result { not text.is_boundary(at) }
  claim if text.is_boundary(start) { char_before(text, result) == char_at(text, start) }

  for at in start + 1..text.size {
    if text.is_boundary(at) { return at }
  }

  text.size
}

// Returns the end of any footnotes, such as [12] or ², that are joined to the end of a piece.
pub fn past_footnotes(text: Str, from: Size) -> Size {
  require text.is_boundary(from)

  claim from <= result <= text.size and text.is_boundary(result)
  claim every at in from..result { not is_space_at(text, at) }
  claim result == from or not is_digit(char_before(text, result))

  var end = from
  while footnote_end(text, end) is some(next) {
    decreases text.size - end

    end = next
  }

  end
}

fn footnote_end(text: Str, start: Size) -> Size? {
  claim if result is some(end) { start < end <= text.size and text.is_boundary(end) }
  claim if result is some(end) {
    not is_digit(char_before(text, end)) and every at in start..end { not is_space_at(text, at) }
  }

  first = try char_at(text, start)
  if marks.is_raised_digit(first) { return char_end(text, start) }
  if first != '[' { return none }

  for at in start + 1..text.size {
    if text[at] == ']' and at > start + 1 { return char_end(text, at) }
    if not text[at].is_digit() { break }
  }

  none
}

// Every wide stop takes three bytes.
fn follows_wide_stop(text: Str, at: Size) -> Bool {
  claim if result { not is_digit(char_before(text, at)) }

  char_at(text, at - 3) is some(c) and marks.is_wide_stop(c) and text.is_boundary(at)
}

// Says whether a position comes just after a period that's inside a number, as in 3.14 or ３．１４.
pub fn is_inside_number(text: Str, at: Size) -> Bool {
  claim result == parts_period_from_digit(text, at)

  (char_at(text, at - 1) == '.' or char_at(text, at - 3) == '．')
    and char_at(text, at) is some(c)
    and unicode.category(c) == :decimal_number
}

// The claims about numbers are written in these terms.

pub spec fn parts_period_from_digit(text: Str, at: Size) -> Bool {
  char_before(text, at) is some('.' | '．') and is_digit(char_at(text, at))
}

pub spec fn parts_digit_from_ink(text: Str, at: Size) -> Bool {
  is_digit(char_before(text, at)) and has_ink_at(text, at)
}

// The digit may be of any script.
pub spec fn is_digit(c: Char?) -> Bool { unicode.category(c else ' ') == :decimal_number }
