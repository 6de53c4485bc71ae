// Reads notes, such as [12], [citation needed] and ¹⁻³.
import unicode
import ./marks
import ./pieces
import ./spacing { char_at, char_before, has_no_blank_line }

// Returns the end of the row of notes that begins at `from`, which may be empty.
pub fn past_row(text: Str, from: Size) -> Size {
  var end = from
  while end_of(text, end) is some(next) {
    decreases text.size - end

    end = next
  }

  end
}

// Returns the end of the note that begins at `start`, if one does.
pub fn end_of(text: Str, start: Size) -> Size? {
  first = try char_at(text, start)
  if first == '[' { return bracketed_end(text, start) }
  if marks.is_raised_digit(first) { raised_end(text, start) } else { none }
}

const longest_note = 40  // In characters, between the brackets. A number may be longer.

fn bracketed_end(text: Str, start: Size) -> Size? {
  var count = 0, is_number = true
  for at in start + 1..text.size {
    c = char_at(text, at) else continue
    if c == ']' {
      end = pieces.char_end(text, at)
      is_note =
        count > 0 and spacing.is_one_paragraph(text, start, end) and not has_address(text, end)
      return if is_note { end } else { none }
    }

    count += 1
    is_number = is_number and c.is_digit()
    if marks.is_bracket(c) or marks.is_wide_stop(c) { return none }
    if count > longest_note and not is_number { return none }
  }

  none
}

// Says whether the second half of a Markdown link begins here. The search gives up where another
// address could begin, so that a line is read only once.
fn has_address(text: Str, start: Size) -> Bool {
  if char_at(text, start) != '(' { return false }

  for at in start + 1..text.size {
    if text[at] == ')' { return true }
    if spacing.is_line_end_at(text, at) or (text[at - 1] == ']' and text[at] == '(') { break }
  }

  false
}

fn raised_end(text: Str, start: Size) -> Size {
  var end = pieces.char_end(text, start)
  for at in end..text.size {
    c = char_at(text, at) else continue
    if marks.is_raised_digit(c) {
      end = pieces.char_end(text, at)
    } else if not marks.is_comma_or_dash(c) {
      break
    }
  }

  end
}

// The claim about notes is written in these terms.

// A break here would part a note from the stop that it's joined to, or cut the note in two.
pub spec fn cuts_note(text: Str, at: Int) -> Bool {
  any start in 0..at + 1 {
    any end in at + 1..text.size + 1 {
      char_before(text, start) is some(c)
        and marks.is_stop(c)
        and (is_bracketed_note(text, start, end) or is_raised_note(text, start, end))
    }
  }
}

// This leaves out anything that may be a link.
spec fn is_bracketed_note(text: Str, start: Int, end: Int) -> Bool {
  char_at(text, start) == '['
    and char_at(text, end - 1) == ']'
    and char_at(text, end) != '('
    and 1 <= range_list(start + 1, end - 1).count(at => char_at(text, at) is not none) <= 40
    and has_no_blank_line(text, start, end)
    and every at in start + 1..end - 1 { not is_barred(char_at(text, at) else ' ') }
}

spec fn is_barred(c: Char) -> Bool {
  c is '。' | '｡' | '．' | '？' | '！'
    or (unicode.category(c) is :open_punctuation | :close_punctuation and not marks.is_quote(c))
}

spec fn is_raised_note(text: Str, start: Int, end: Int) -> Bool {
  text.is_boundary(end)
    and marks.is_raised_digit(char_at(text, start) else ' ')
    and marks.is_raised_digit(char_before(text, end) else ' ')
    and every at in start..end {
      if char_at(text, at) is some(c) { marks.is_raised_digit(c) or marks.is_comma_or_dash(c) }
    }
}
