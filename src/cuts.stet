// Finds where to cut a sentence that's too long.
import unicode
import ./marks
import ./notes
import ./pieces
import ./quotes { Quotes }
import ./spacing { char_at, char_before }
import ./trailers

// What has to be found in the text as a whole, to know where it can be cut.
pub type Places { quotes: Quotes, held_by_notes: Set<Size> }

pub fn Places.find(text: Str) -> Places {
  found = Quotes.find(text)
  Places { held_by_notes: held_by_notes(text, found), quotes: found }
}

// Returns each position from the end of a stop to just before the end of its last note.
fn held_by_notes(text: Str, found: Quotes) -> Set<Size> {
  proved require found.are_found_in(text)

  var held = Set<Size>(), held_until: Size = 0
  for at in 0..text.size {
    if at < held_until {
      held.add(at)
    } else if char_at(text, at) is some(c) and marks.is_stop(c) {
      held_until = last_note_end(text, pieces.char_end(text, at), c, found)
    }
  }

  held
}

// Returns the end of the last note of the stop that ends at `stop_end`, or else `stop_end`. As in
// splitting, a note may follow the stop's closing marks, and those may follow spaces and symbols.
fn last_note_end(text: Str, stop_end: Size, stop: Char, found: Quotes) -> Size {
  proved require found.are_found_in(text)

  var end = stop_end, at = stop_end, takes_note = true
  while char_at(text, at) is some(c) {
    decreases text.size - at

    if takes_note and notes.end_of(text, at) is some(note_end) {
      if not spacing.is_one_paragraph(text, end, at) { break }
      end = note_end
      at = note_end
      continue
    }

    if found.closes_at(text, at, is_joined: not spacing.is_space(char_before(text, at) else ' ')) {
      takes_note = true
    } else if takes_note and marks.is_trailer(c) and not marks.is_wide_stop(stop) {
      // Emphasis and the like are passed over, as in **Go.**[1].
    } else if spacing.is_space(c) or marks.is_symbol(c) or trailers.is_keycap_at(text, at) {
      takes_note = false
    } else {
      break
    }

    at = pieces.char_end(text, at)
  }

  end
}

// The kinds of place for a cut, from the worst to the best.
type Kind = between_characters | space | pause

// Returns where the first piece of `start..end` ends, or none if it all fits or can't be cut.
//
// The next search reads again what follows the cut. That has only worse kinds of place in it, so
// nothing is read more than a few times.
pub fn Places.first_cut(self, text: Str, start: Size, end: Size, max_length: Size) -> Size? {
  var best: Size? = none, best_kind = Kind.between_characters, length = 0
  for at in start..end {
    if char_at(text, at) is none { continue }

    kind = kind_at(text, at)
    if at > start and Int(kind) >= Int(best_kind) and @allows(text, at, end) {
      best = at
      best_kind = kind
    }

    length += 1
    if length > max_length and best is not none { return best }
  }

  none
}

fn kind_at(text: Str, at: Size) -> Kind {
  match (char_before(text, at), spacing.is_space_at(text, at)) {
    (some('，' | '、' | '；' | '：'), _) | (some(',' | ';' | ':'), true) => :pause
    (_, true) => :space
    else => :between_characters
  }
}

// Says whether a piece can end at this position, in a sentence that goes on to `end`.
fn Places.allows(self, text: Str, at: Size, end: Size) -> Bool {
  before = char_before(text, at) else return false
  after = char_at(text, at) else return false
  if spacing.is_space(before) or marks.is_combining(after) { return false }
  if unicode.is_digit(before) and is_numbers_period(text, at) { return false }
  if is_numbers_period(text, at - before.utf8_size()) { return false }
  if @held_by_notes.has(at) { return false }

  next = spacing.skip_space(text, at)
  is_closer = @quotes.closes_at(text, next, is_joined: next == at)
  next < end and (not is_closer or quotes.is_apostrophe(text, at, after))
}

// True of the period in 3.14 and .5, but not of the one in Fig.5.
fn is_numbers_period(text: Str, at: Int) -> Bool {
  char_at(text, at) is some(c)
    and c is '.' | '．'
    and unicode.is_digit(char_at(text, at + c.utf8_size()) else ' ')
    and not unicode.is_letter(char_before(text, at) else ' ')
}
