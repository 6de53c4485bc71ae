// Reads smileys, such as :) and ;-P.
import unicode
import ./chars { char_at }
import ./spacing

// Returns the end of the smiley that begins at `start`, if one does.
pub fn end_of(text: Str, start: Size) -> Size? {
  claim if result is some(end) { start < end and text.is_boundary(end) }
  claim every at in start..(result else start) {
    char_at(text, at) is some(':' | ';' | '-' | ')' | '(' | 'D' | 'P')
  }

  if text.get(start) is not some(':' | ';') { return none }
  mouth = if char_at(text, start + 1) == '-' { start + 2 } else { start + 1 }
  if char_at(text, mouth) is not some(')' | '(' | 'D' | 'P') { return none }

  end = mouth + 1
  if end == text.size or spacing.is_space_at(text, end) { end } else { none }
}

// A quick search, which is true of any text that has a smiley with a bracket for its mouth.
pub fn may_be_among_brackets(text: Str) -> Bool {
  [":)", ";)", "-)", ":(", ";(", "-("].any(ending => text.contains(ending))
}

// Says whether the character at this position is the last of a smiley.
pub fn is_mouth_at(text: Str, at: Size) -> Bool { start_of(text, at + 1) is not none }

// Says whether the opening bracket at `at` ends something like :( or :-(, and so opens no aside.
//
// `end_of` decides what a stop keeps, so it knows each smiley exactly. This is for a bracket with
// no stop before it, and only glances at its neighbors. So it takes :[ too, and misses ;(. Using
// `end_of` here would move breaks, such as those in README.md's limits.
pub fn looks_like_frown(text: Str, at: Size) -> Bool {
  char_at(text, at - 1) is some(':' | '-') and spacing.is_space_at(text, at + 1)
}

// Returns a text without the white space and smileys that it ends with.
pub fn trim_end(text: Str) -> Str {
  var rest = text
  loop {
    decreases rest.size

    (ink, _) = unicode.split_suffix_where(rest, spacing.is_space)
    rest = ink.first_bytes(start_of(ink, ink.size) else return ink)
  }
}

fn start_of(text: Str, end: Int) -> Size? {
  claim if result is some(start) { start < end }

  for size in 2..=3 {
    if end >= size and Size.of(end - size) is some(start) and end_of(text, start) == end {
      return start
    }
  }

  none
}
