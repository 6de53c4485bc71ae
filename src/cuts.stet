// Finds where to cut a sentence that's too long.
import unicode
import ./chars { char_at, char_before, char_end, count_chars }
import ./followers
import ./marks
import ./notes { cuts_note }
import ./numbers
import ./quotes { Quotes }
import ./spacing { has_ink_at, is_white }

// What has to be found in the text as a whole, to know where it can be cut.
pub type Places { pub readonly quotes: Quotes, held_by_notes: Set<Size> }

pub fn Places.find(text: Str) -> Places {
  claim result.are_found_in(text)
  claim identical(result.quotes, Quotes.find(text))

  found = Quotes.find(text)
  Places { held_by_notes: held_by_notes(text, found), quotes: found }
}

// Returns each position from the end of a stop to just before the end of its last note.
fn held_by_notes(text: Str, found: Quotes) -> Set<Size> {
  proved require found.are_found_in(text)

  claim every at in 0..text.size { result.has(at) or not cuts_note(text, at) }

  var held = Set<Size>(), at: Size = 0
  while char_at(text, at) is some(c) {
    invariant text.is_boundary(at) and not cuts_note(text, at)
    invariant every done in 0..at { held.has(done) or not cuts_note(text, done) }
    decreases text.size - at

    end = char_end(text, at)
    proof notes.no_note_in_char(text, at, end)
    at = if marks.is_stop(c) { followers.last_note_end(text, end, c, found) } else { end }
    for inside in end..at {
      invariant every done in 0..inside { held.has(done) or not cuts_note(text, done) }

      held.add(inside)
    }
  }

  held
}

// The kinds of place for a cut, from the worst to the best.
type Kind = between_characters | space | pause

// Returns where the first piece of `start..end` ends, or none if it all fits or can't be cut.
//
// The next search reads again what follows the cut. That has only worse kinds of place in it, so
// nothing is read more than a few times.
pub fn Places.first_cut(self, text: Str, start: Size, end: Size, max_length: Size) -> Size? {
  proved require @are_found_in(text)

  claim if result is some(cut) { start < cut < end and @allows(text, cut, end) }
  claim result is none or count_chars(text, start, end) > max_length
  claim @is_short_enough(text, start, result else end, max_length)

  var best: Size? = none, best_kind = Kind.between_characters, length = 0
  for at in start..end {
    invariant length == count_chars(text, start, at) and length <= at
    invariant if best is some(cut) {
      start < cut < at
        and @allows(text, cut, end)
        and count_chars(text, start, cut) <= length <= max_length
    } else {
      best_kind == :between_characters
        and every done in start + 1..at { not @is_plain_place(text, done, end) }
    }

    if char_at(text, at) is none { continue }

    kind = kind_at(text, at)
    if at > start and Int(kind) >= Int(best_kind) and @allows(text, at, end) {
      best = at
      best_kind = kind
    }

    length += 1
    if length > max_length and best is not none { return best }
  }

  none
}

fn kind_at(text: Str, at: Size) -> Kind {
  match (char_before(text, at), spacing.is_space_at(text, at)) {
    (some('，' | '、' | '；' | '：'), _) | (some(',' | ';' | ':'), true) => :pause
    (_, true) => :space
    else => :between_characters
  }
}

// Says whether a piece can end at this position, in a sentence that goes on to `end`.
fn Places.allows(self, text: Str, at: Size, end: Size) -> Bool {
  proved require @are_found_in(text)

  claim if @is_plain_place(text, at, end) { result }
  claim if result { text.is_boundary(at) and not cuts_note(text, at) }
  claim if result { not numbers.pairing_forbids_break(text, at, @quotes) }
  claim if result {
    spacing.skip_space(text, at) < end and is_safe(text, at, spacing.skip_space(text, at))
  }

  before = char_before(text, at) else return false
  after = char_at(text, at) else return false
  if spacing.is_space(before) or marks.is_combining(after) { return false }
  if not numbers.allows_cut(text, at, @quotes) { return false }
  if @held_by_notes.has(at) { return false }

  next = spacing.skip_space(text, at)
  is_closing_mark = @quotes.closes_at(text, next, is_joined: next == at)
  next < end and (not is_closing_mark or quotes.is_apostrophe(text, at, after))
}

// The claims about cuts are written in these terms.

pub spec fn Places.are_found_in(self, text: Str) -> Bool {
  @quotes.are_found_in(text)
    and every at in 0..text.size { @held_by_notes.has(at) or not cuts_note(text, at) }
}

// The piece is within the limit, or has nowhere to be cut.
pub spec fn Places.is_short_enough(
  self,
  text: Str,
  start: Size,
  end: Size,
  max_length: Size,
) -> Bool {
  opaque

  count_chars(text, start, end) <= max_length
    or every at in start + 1..end { not @is_plain_place(text, at, end) }
}

// A place that no note holds, with ink directly before it, and more before `end` that's no quote or
// closing bracket.
spec fn Places.is_plain_place(self, text: Str, at: Size, end: Size) -> Bool {
  text.is_boundary(at)
    and not is_white(Int(char_before(text, at) else ' '))
    and not (cuts_off_mark(text, at) or numbers.may_forbid_cut(text, at) or @held_by_notes.has(at))
    and any next in at..end {
      has_ink_at(text, next)
        and (every between in at..next { not has_ink_at(text, between) })
        and not may_close(char_at(text, next) else ' ')
    }
}

spec fn may_close(c: Char) -> Bool { marks.is_quote(c) or marks.is_closing_bracket(c) }

// It harms nothing to end a piece at `at`, and begin another at `next`.
pub spec fn is_safe(text: Str, at: Size, next: Size) -> Bool {
  opaque

  not cuts_off_mark(text, at)
    and not numbers.forbids_cut(text, at)
    and (not quotes.is_closing_mark(text, next, at == next) or quotes.is_inside_word(text, at))
}

spec fn cuts_off_mark(text: Str, at: Size) -> Bool {
  unicode.category(char_at(text, at) else ' ') is :nonspacing_mark | :spacing_mark | :enclosing_mark
}
