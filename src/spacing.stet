// Finds the white space in a text. Positions are byte offsets.
//
// A character is either space or "ink", which is everything else. A position in the middle of a
// character is neither, so a search can move a byte at a time and still stop between characters.
import unicode
import ./chars { char_at }

// A byte order mark counts as space, so that a file's first sentence doesn't begin with one.
pub fn is_space(c: Char) -> Bool {
  claim result == is_white(Int(c))

  c.is_space() or c == '\u{feff}'
}

pub fn is_space_at(text: Str, at: Int) -> Bool { char_at(text, at) is some(c) and is_space(c) }

pub fn is_ink_at(text: Str, at: Int) -> Bool {
  claim result == has_ink_at(text, at)

  char_at(text, at) is some(c) and not is_space(c)
}

// Returns the position of the next ink, or the text's size if there's no more.
pub fn skip_space(text: Str, from: Size) -> Size {
  require from <= text.size

  claim from <= result <= text.size
  claim result == text.size or has_ink_at(text, result)
  claim every at in from..result { not has_ink_at(text, at) }

  for at in from..text.size {
    if is_ink_at(text, at) { return at }
  }

  text.size
}

// Returns the position of the last ink before `end`, or none if a paragraph begins in between.
pub fn ink_before(text: Str, end: Size) -> Size? {
  claim if result is some(at) { at < text.size and text.is_boundary(at) }
  claim if result is some(at) { is_ink_before(text, at, end) }
  claim every at in 0..end { result == at or not is_ink_before(text, at, end) }

  for at in reverse 0..end {
    if is_ink_at(text, at) {
      return if has_blank_line(text, at + 1, end) { none } else { at }
    }
  }

  none
}

// CR LF ends one line, at its LF. A form feed ends none, since a page can end in mid-sentence.
pub fn is_line_end_at(text: Str, at: Int) -> Bool {
  claim result == ends_line_at(text, at)

  match char_at(text, at) {
    some('\n' | '\u{85}' | '\u{2028}' | '\u{2029}') => true
    some('\r') => char_at(text, at + 1) != '\n'
    else => false
  }
}

// Says whether a gap holds a blank line, or Unicode's paragraph separator, which stands for one.
pub fn has_blank_line(text: Str, start: Size, end: Size) -> Bool {
  claim result == holds_blank_line(text, start, end)

  var has_line_ended = false
  for at in start..end {
    invariant has_line_ended == any first in start..at { ends_line_at(text, first) }

    if is_line_end_at(text, at) {
      if has_line_ended or char_at(text, at) == '\u{2029}' { return true }
      has_line_ended = true
    }
  }

  false
}

// Says whether part of a text, which may have ink in it, is free of blank lines.
pub fn is_one_paragraph(text: Str, start: Size, end: Size) -> Bool {
  claim result == has_no_blank_line(text, start, end)

  var has_line_ended = false
  for at in start..end {
    invariant if has_line_ended {
      any first in start..at {
        ends_line_at(text, first) and every later in first..at { not has_ink_at(text, later) }
      }
    }

    invariant has_no_blank_line(text, start, at)
    invariant has_line_ended or is_unbroken(text, start, at)

    if is_line_end_at(text, at) {
      if has_line_ended or char_at(text, at) == '\u{2029}' { return false }
      has_line_ended = true
    } else if has_line_ended and is_ink_at(text, at) {
      has_line_ended = false
    }
  }

  true
}

// Returns a text without the space that it begins with, or none if that space ends a paragraph.
pub fn after_gap(text: Str) -> Str? {
  (gap, rest) = unicode.split_prefix_where(text, is_space)
  if has_blank_line(gap, 0, gap.size) { none } else { rest }
}

// Returns a text without the space that it ends with, or none if that space ends a paragraph.
pub fn before_gap(text: Str) -> Str? {
  (rest, gap) = unicode.split_suffix_where(text, is_space)
  if has_blank_line(gap, 0, gap.size) { none } else { rest }
}

// Visits each character with its position, and says whether it's the first ink after a blank line.
pub fn each_char(text: Str, visit: fn(Size, Char, Bool)) {
  var gap_start: Size = 0
  for at in 0..text.size {
    c = char_at(text, at) else continue
    visit(at, c, not is_space(c) and has_blank_line(text, gap_start, at))
    if not is_space(c) { gap_start = at + 1 }
  }
}

// Claims are written in the terms below. They restate NOTES.md, and don't call the tests above, so
// that a slip in one of those can't change what's claimed.

// Unicode's White_Space, and the byte order mark.
pub spec fn is_white(code: Int) -> Bool {
  code is 0x9..=0xd | 0x20 | 0x85 | 0xa0 | 0x1680 | 0x2000..=0x200a
    or code is 0x2028 | 0x2029 | 0x202f | 0x205f | 0x3000 | 0xfeff
}

pub spec fn has_ink_at(text: Str, at: Int) -> Bool {
  char_at(text, at) is some(c) and not is_white(Int(c))
}

// There's ink at `at`, and from there to `end` only white space, with no blank line.
pub spec fn is_ink_before(text: Str, at: Int, end: Int) -> Bool {
  at < end
    and has_ink_at(text, at)
    and (every later in at + 1..end { not has_ink_at(text, later) })
    and not holds_blank_line(text, at + 1, end)
}

pub spec fn ends_line_at(text: Str, at: Int) -> Bool {
  char_at(text, at) is some('\n' | '\u{85}' | '\u{2028}' | '\u{2029}')
    or (char_at(text, at) == '\r' and char_at(text, at + 1) != '\n')
}

// The gap from `start` to `end` has two line ends, or a paragraph separator.
pub spec fn holds_blank_line(text: Str, start: Int, end: Int) -> Bool {
  any first in start..end {
    char_at(text, first) == '\u{2029}'
      or (ends_line_at(text, first) and any second in first + 1..end { ends_line_at(text, second) })
  }
}

// Part of a text has no paragraph separator, and there's ink between any two of its line ends.
pub spec fn has_no_blank_line(text: Str, start: Int, end: Int) -> Bool {
  (every at in start..end { char_at(text, at) != '\u{2029}' }) and every first in start..end {
    every second in first + 1..end {
      if ends_line_at(text, first) and ends_line_at(text, second) {
        any at in first..second { has_ink_at(text, at) }
      }
    }
  }
}

// It has no blank line, and doesn't end with the first half of one.
pub spec fn is_unbroken(text: Str, start: Int, end: Int) -> Bool {
  has_no_blank_line(text, start, end) and every first in start..end {
    if ends_line_at(text, first) {
      any at in first..end { has_ink_at(text, at) }
    }
  }
}

pub proof fn unbroken_parts_join(text: Str, start: Int, middle: Int, end: Int) {
  require start <= middle <= end, is_unbroken(text, start, middle), is_unbroken(text, middle, end)

  claim is_unbroken(text, start, end)
}
