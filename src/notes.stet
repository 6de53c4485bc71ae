// Reads notes, such as [12], [citation needed] and ¹⁻³.
import unicode
import ./chars { char_at, char_before, char_end, count_chars }
import ./marks
import ./spacing { has_no_blank_line, is_unbroken }
import ./tokens

// Returns the end of the row of notes that begins at `from`, which may be empty.
pub fn past_row(text: Str, from: Size) -> Size {
  proved require text.is_boundary(from)

  claim from <= result and text.is_boundary(result) and is_unbroken(text, from, result)
  claim result == from or not chars.is_digit(char_before(text, result))
  claim is_inside_note(text, from) or not cuts_note(text, result)

  var end = from
  while end_of(text, end) is some(next) {
    // The row so far has no blank line, and no step lands inside a note.
    invariant from <= end and text.is_boundary(end) and is_unbroken(text, from, end)
    invariant is_inside_note(text, from) or not is_inside_note(text, end)
    decreases text.size - end

    end = next
  }

  end
}

// Returns the end of the note that begins at `start`, if one does.
pub fn end_of(text: Str, start: Size) -> Size? {
  claim if result is some(end) {
    start < end and text.is_boundary(end) and is_unbroken(text, start, end)
  }

  claim if result is some(end) { not chars.is_digit(char_before(text, end)) }
  claim if not is_inside_note(text, start) { not cuts_note(text, result else start) }

  first = try char_at(text, start)
  if first == '[' { return bracketed_end(text, start) }
  if marks.is_raised_digit(first) { raised_end(text, start) } else { none }
}

const longest_note = 40  // In characters, between the brackets. A number may be longer.

fn bracketed_end(text: Str, start: Size) -> Size? {
  claim if result is some(end) {
    start < end
      and char_at(text, end - 1) == ']'
      and text.is_boundary(end)
      and is_unbroken(text, start, end)
  }

  claim if result is none {
    every end in start..text.size + 1 { not is_bracketed_note(text, start, end) }
  }

  var count = 0, is_number = true
  for at in start + 1..text.size {
    invariant count == count_chars(text, start + 1, at) and count < at

    // A note that began at `start` has all of these characters in it.
    invariant every end in start..text.size + 1 {
      if is_bracketed_note(text, start, end) { at < end }
    }

    c = char_at(text, at) else continue
    if c == ']' {
      end = char_end(text, at)

      // A note has no bracket in it, so it can only end here.
      prove end == at + 1 and is_barred(c)

      is_note =
        count > 0 and spacing.is_one_paragraph(text, start, end) and not has_address(text, end)
      return if is_note { end } else { none }
    }

    count += 1
    is_number = is_number and c.is_digit()
    if marks.is_bracket(c) or marks.is_wide_stop(c) { return none }
    if count > longest_note and not is_number { return none }
  }

  none
}

// Says whether the second half of a Markdown link begins here. The search gives up where another
// address could begin, so that a line is read only once.
fn has_address(text: Str, start: Size) -> Bool {
  claim if result { char_at(text, start) == '(' }

  if char_at(text, start) != '(' { return false }

  for at in start + 1..text.size {
    if text[at] == ')' { return true }
    if spacing.is_line_end_at(text, at) or (text[at - 1] == ']' and text[at] == '(') { break }
  }

  false
}

fn raised_end(text: Str, start: Size) -> Size {
  require char_at(text, start) is some(first) and marks.is_raised_digit(first)

  claim start < result and is_raised_note(text, start, result)
  claim every end in result + 1..text.size + 1 { not is_raised_note(text, start, end) }

  var end = char_end(text, start)
  for at in end..text.size {
    invariant every done in end..at {
      if char_at(text, done) is some(c) {
        marks.is_comma_or_dash(c) and not marks.is_raised_digit(c)
      }
    }

    c = char_at(text, at) else continue
    if marks.is_raised_digit(c) {
      end = char_end(text, at)
    } else if not marks.is_comma_or_dash(c) {
      break
    }
  }

  end
}

// The claim about notes is written in these terms.

// A break here would part a note from the stop that it's joined to, or cut the note in two.
pub spec fn cuts_note(text: Str, at: Int) -> Bool {
  any start in 0..at + 1 {
    any end in at + 1..text.size + 1 { is_stops_note(text, start, end) }
  }
}

// A break here would cut a stop's note in two.
pub spec fn is_inside_note(text: Str, at: Int) -> Bool {
  any start in 0..at {
    any end in at + 1..text.size + 1 { is_stops_note(text, start, end) }
  }
}

spec fn is_stops_note(text: Str, start: Size, end: Size) -> Bool {
  char_before(text, start) is some(c)
    and marks.is_stop(c)
    and (is_bracketed_note(text, start, end) or is_raised_note(text, start, end))
}

// This leaves out anything that may be a link.
spec fn is_bracketed_note(text: Str, start: Int, end: Int) -> Bool {
  char_at(text, start) == '['
    and char_at(text, end - 1) == ']'
    and char_at(text, end) != '('
    and 1 <= count_chars(text, start + 1, end - 1) <= 40
    and has_no_blank_line(text, start, end)
    and every at in start + 1..end - 1 { not is_barred(char_at(text, at) else ' ') }
}

spec fn is_barred(c: Char) -> Bool {
  opaque

  c is '。' | '｡' | '．' | '？' | '！'
    or (unicode.category(c) is :open_punctuation | :close_punctuation and not marks.is_quote(c))
}

spec fn is_raised_note(text: Str, start: Int, end: Int) -> Bool {
  text.is_boundary(end)
    and marks.is_raised_digit(char_at(text, start) else ' ')
    and marks.is_raised_digit(char_before(text, end) else ' ')
    and every at in start..end {
      if char_at(text, at) is some(c) { marks.is_raised_digit(c) or marks.is_comma_or_dash(c) }
    }
}

// A stop's note can only begin directly after a stop.
pub proof fn no_stop_no_note(text: Str, start: Size, end: Size) {
  require start <= end <= text.size, text.is_boundary(start)
  require every at in start..end { not marks.is_stop(char_at(text, at) else ' ') }

  claim cuts_note(text, start) or not (cuts_note(text, end) or is_inside_note(text, end))
}

// Nor can one begin inside the character from `start` to `end`.
pub proof fn no_note_in_char(text: Str, start: Size, end: Size) {
  require start < end, not cuts_note(text, start)
  require every at in start + 1..end { not text.is_boundary(at) }

  claim every at in start..end { not cuts_note(text, at) }
  claim not is_inside_note(text, end)
}
