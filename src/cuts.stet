// Finds where to cut a sentence that's too long.
import ./marks
import ./spacing { char_at, char_before }

// The kinds of place for a cut, from the worst to the best.
type Kind = between_characters | space | pause

// Returns where the first piece of `start..end` ends, or none if it all fits or can't be cut.
//
// The next search reads again what follows the cut. That has only worse kinds of place in it, so
// nothing is read more than a few times.
pub fn first_cut(text: Str, start: Size, end: Size, max_length: Size) -> Size? {
  var best: Size? = none, best_kind = Kind.between_characters, length = 0
  for at in start..end {
    if char_at(text, at) is none { continue }

    kind = kind_at(text, at)
    if at > start and Int(kind) >= Int(best_kind) and allows(text, at, end) {
      best = at
      best_kind = kind
    }

    length += 1
    if length > max_length and best is not none { return best }
  }

  none
}

fn kind_at(text: Str, at: Size) -> Kind {
  match (char_before(text, at), spacing.is_space_at(text, at)) {
    (some('，' | '、' | '；' | '：'), _) | (some(',' | ';' | ':'), true) => :pause
    (_, true) => :space
    else => :between_characters
  }
}

// Says whether a piece can end at this position, in a sentence that goes on to `end`.
fn allows(text: Str, at: Size, end: Size) -> Bool {
  before = char_before(text, at) else return false
  after = char_at(text, at) else return false
  if spacing.is_space(before) or marks.is_combining(after) { return false }

  spacing.skip_space(text, at) < end
}
