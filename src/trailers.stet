// Reads the trailers: what may be joined to a stop without hiding it.
import ./marks
import ./notes
import ./pieces
import ./spacing { char_at }

// Returns the end of the row of trailers that begins at `from`, which may be empty.
pub fn past_row(text: Str, from: Size) -> Size {
  var end = from
  while end_of(text, end) is some(next) {
    decreases text.size - end

    end = next
  }

  end
}

fn end_of(text: Str, start: Size) -> Size? {
  if notes.end_of(text, start) is some(end) { return end }

  first = try char_at(text, start)
  if marks.is_trailer(first) { return pieces.char_end(text, start) }
  if ornaments_end(text, start) is some(end) { return end }

  // A footnote's number is passed over even if its closing bracket is missing.
  if first != '[' { return none }
  number_end = text.bytes.skip(start + 1, digits)
  if number_end > start + 1 { number_end } else { none }
}

const digits = ascii_set("0123456789")

// Ornaments are only trailers if they lead up to white space or a closing mark.
fn ornaments_end(text: Str, start: Size) -> Size? {
  for at in start..text.size {
    c = char_at(text, at) else continue
    if marks.is_ornament(c) or marks.is_formatting(c) or is_keycap_at(text, at) { continue }

    can_close =
      marks.is_closing_bracket(c) or (marks.is_quote(c) and not marks.is_opening_bracket(c))
    return if at > start and (can_close or spacing.is_space(c)) { at } else { none }
  }

  text.size
}

// A keycap is an emoji that begins with a plain character, as 1️⃣ does.
pub fn is_keycap_at(text: Str, at: Size) -> Bool {
  char_at(text, at) is some('0'..='9' | '#')
    and (char_at(text, at + 1) == '\u{20e3}'
      or (char_at(text, at + 1) == '\u{fe0f}' and char_at(text, at + 4) == '\u{20e3}'))
}

// Says whether there's a quote among some trailers. One that's inside a note doesn't count.
pub fn has_quote(row: Str) -> Bool {
  var at: Size = 0
  while at < row.size {
    decreases row.size - at

    if char_at(row, at) is some(c) and marks.is_quote(c) { return true }
    at = notes.end_of(row, at) else (at + 1)
  }

  false
}
