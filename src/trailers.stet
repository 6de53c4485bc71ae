// Reads the trailers: what may be joined to a stop without hiding it.
import ./marks
import ./notes
import ./pieces
import ./spacing { char_at }

// Returns the end of the row of trailers that begins at `from`, which may be empty.
pub fn past_row(text: Str, from: Size) -> Size {
  var end = from
  while end_of(text, end) is some(next) {
    decreases text.size - end

    end = next
  }

  end
}

fn end_of(text: Str, start: Size) -> Size? {
  if notes.end_of(text, start) is some(end) { return end }

  first = try char_at(text, start)
  if marks.is_trailer(first) { return pieces.char_end(text, start) }

  // A footnote's number is passed over even if its closing bracket is missing.
  if first != '[' { return none }
  number_end = text.bytes.skip(start + 1, digits)
  if number_end > start + 1 { number_end } else { none }
}

const digits = ascii_set("0123456789")

// Says whether there's a quote among some trailers. One that's inside a note doesn't count.
pub fn has_quote(row: Str) -> Bool {
  var at: Size = 0
  while at < row.size {
    decreases row.size - at

    if char_at(row, at) is some(c) and marks.is_quote(c) { return true }
    at = notes.end_of(row, at) else (at + 1)
  }

  false
}
