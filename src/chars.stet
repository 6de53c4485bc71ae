// Reads a text's characters, which are Unicode's code points. Positions are byte offsets.
import unicode

// Returns the character that starts at this position, if one does.
pub fn char_at(text: Str, at: Int) -> Char? {
  claim (result is not none) == (at < text.size and text.is_boundary(at))
  claim if result is some(c) { utf8_whole(text, at) and Int(c) == utf8_point(text, at) }

  proof {
    if text.is_boundary(at) { utf8_chars_cut(text, at) }
  }

  (c, _) = try text.bytes.decode_char(at)
  c
}

// Returns the character that ends at this position, which has to lie between two characters.
pub fn char_before(text: Str, at: Size) -> Char? {
  claim if 0 < at and text.is_boundary(at) { result is not none }
  claim if result is some(c) {
    any start in 0..at {
      char_at(text, start) == c and every inside in start + 1..at { char_at(text, inside) is none }
    }
  }

  proof {
    if 0 < at and text.is_boundary(at) { prove text.is_boundary(text.first_bytes(at - 1).size) }
  }

  char_at(text, at - 1)
    else char_at(text, at - 2)
    else char_at(text, at - 3)
    else char_at(text, at - 4)
}

// Returns the end of the character at `start`.
pub fn char_end(text: Str, start: Size) -> Size {
  require start < text.size

  claim start < result <= text.size and text.is_boundary(result)
  claim every at in start + 1..result { not text.is_boundary(at) }
  claim if text.is_boundary(start) { char_before(text, result) == char_at(text, start) }

  for at in start + 1..text.size {
    if text.is_boundary(at) { return at }
  }

  text.size
}

pub fn first_char(text: Str) -> Char? {
  var rest = text
  rest.next_char()
}

pub fn last_char(text: Str) -> Char? {
  var rest = text
  rest.next_back()
}

// The claims about characters are written in these terms.

// A user's release can't assume that `char_at` returns inside a closure, so this doesn't call it.
pub spec fn count_chars(text: Str, start: Int, end: Int) -> Int {
  opaque

  range_list(start, end).count(at => 0 <= at < text.size and text.is_boundary(at))
}

// The digit may be of any script.
pub spec fn is_digit(c: Char?) -> Bool { unicode.category(c else ' ') == :decimal_number }

// A character takes up its size in bytes, and no other begins inside it.
proof fn char_has_its_size(text: Str, at: Int, c: Char) {
  require char_at(text, at) == c

  claim text.is_boundary(at + c.utf8_size())
  claim every inside in at + 1..at + c.utf8_size() { char_at(text, inside) is none }
}

pub proof fn char_before_has_its_size(text: Str, end: Size, c: Char) {
  require text.is_boundary(end) and char_before(text, end) == c

  claim char_at(text, end - c.utf8_size()) == c

  prove every start in 0..end {
    if char_at(text, start) == c
        and every inside in start + 1..end { char_at(text, inside) is none } {
      start == end - c.utf8_size()
    }
  } by {
    char_has_its_size(text, start, c)
  }
}
