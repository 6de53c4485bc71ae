// Reads the trailers: what may be joined to a stop without hiding it. followers.stet says how
// they differ from the other things that stay with a stop.
import ./chars { char_at, char_end }
import ./marks
import ./notes { cuts_note, is_inside_note }
import ./smileys
import ./spacing { is_unbroken }
import ./tokens

// Returns the end of the row of trailers that begins at `from`, which may be empty.
pub fn past_row(text: Str, from: Size) -> Size {
  proved require text.is_boundary(from)

  claim from <= result and text.is_boundary(result) and is_unbroken(text, from, result)
  claim is_inside_note(text, from) or not cuts_note(text, result)

  var end = from
  while end_of(text, end) is some(next) {
    // Each note is passed over whole, so no step lands inside one.
    invariant is_inside_note(text, from) or not is_inside_note(text, end)
    decreases text.size - end

    end = next
  }

  end
}

fn end_of(text: Str, start: Size) -> Size? {
  claim if result is some(end) {
    start < end and text.is_boundary(end) and is_unbroken(text, start, end)
  }

  claim is_inside_note(text, start) or not cuts_note(text, result else start)

  notes.end_of(text, start) else marks_end(text, start)
}

fn marks_end(text: Str, start: Size) -> Size? {
  claim if result is some(end) { start < end and text.is_boundary(end) }
  claim every at in start..(result else start) { is_plain_at(text, at) }

  first = try char_at(text, start)
  if marks.is_trailer(first) { return char_end(text, start) }
  if first != '[' {
    return smileys.end_of(text, start) else ornaments_end(text, start)
  }

  // A footnote's number is passed over even if its closing bracket is missing.
  number_end = text.bytes.skip(start + 1, digits)
  if number_end > start + 1 { number_end } else { none }
}

const digits = ascii_set("0123456789")

// Ornaments are only trailers if they lead up to white space or a closing mark.
fn ornaments_end(text: Str, start: Size) -> Size? {
  claim if result is some(end) { start < end and text.is_boundary(end) }
  claim every at in start..(result else start) { is_plain_at(text, at) }

  if opens_comment(text, start) { return none }

  var end = text.size
  for at in start..text.size {
    invariant end == text.size and every done in start..at { is_plain_at(text, done) }

    c = char_at(text, at) else continue
    if spacing.is_space(c) or can_close(c) {
      end = at
      break
    }

    if not (marks.is_ornament(c) or marks.is_formatting(c) or is_keycap_at(text, at)) {
      return none
    }
  }

  if end > start { end } else { none }
}

// The dashes of HTML's <!-- do hide the stop before them.
fn opens_comment(text: Str, dashes: Size) -> Bool {
  text.bytes.slice(dashes - 2, dashes + 2) == "<!--".bytes
}

fn can_close(c: Char) -> Bool {
  marks.is_closing_bracket(c) or (marks.is_quote(c) and not marks.is_opening_bracket(c))
}

// A keycap is an emoji that begins with a plain character, as 1️⃣ does.
pub fn is_keycap_at(text: Str, at: Size) -> Bool {
  claim if result { char_at(text, at) is some('0'..='9' | '#') }

  text.get(at) is some('0'..='9' | '#')
    and (char_at(text, at + 1) == '\u{20e3}'
      or (char_at(text, at + 1) == '\u{fe0f}' and char_at(text, at + 4) == '\u{20e3}'))
}

// Says whether there's a quote among some trailers. One that's inside a note doesn't count.
pub fn has_quote(row: Str) -> Bool {
  var at: Size = 0
  while at < row.size {
    decreases row.size - at

    if char_at(row, at) is some(c) and marks.is_quote(c) { return true }
    at = notes.end_of(row, at) else (at + 1)
  }

  false
}

// No white space and no stop begins here.
spec fn is_plain_at(text: Str, at: Int) -> Bool {
  not (char_at(text, at) is some(c) and (spacing.is_white(Int(c)) or marks.is_stop(c)))
}
