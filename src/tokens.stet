// Reads a text a token at a time. A sentence is a run of whole tokens, so it can only end where one
// does.
import ./chars { char_at, char_before, char_end }
import ./marks
import ./notes { cuts_note }
import ./numbers
import ./smileys
import ./spacing { has_ink_at, is_unbroken }
import ./trailers

// If a token ends with a stop and its trailers, `word_end` is just after that stop. Otherwise it's
// the token's end.
pub data Token { word_end: Size, end: Size }

// Reads the token that begins at `start`. It runs to the next white space that isn't inside a
// stop's note, unless a stop that needs no space after it comes first.
pub fn token_at(text: Str, start: Size) -> Token {
  proved require text.is_boundary(start)

  claim start <= result.word_end <= result.end
  claim text.is_boundary(result.word_end) and text.is_boundary(result.end)
  claim if has_ink_at(text, start) {
    start < result.word_end and is_token(text, start, result.end)
  }

  claim cuts_note(text, start) or not cuts_note(text, result.end)

  var word_end = start, end = start
  while char_at(text, end) is some(c) and not spacing.is_space(c) {
    // The token so far has no blank line.
    invariant is_unbroken(text, start, end)

    // A stop is read together with its notes, so no step ends among them.
    invariant cuts_note(text, start) or not cuts_note(text, end)
    decreases text.size - end

    word_end = char_end(text, end)
    proof {
      // No note begins in the middle of this character.
      if not cuts_note(text, end) { notes.no_note_in_char(text, end, word_end) }
      spacing.unbroken_parts_join(text, start, end, word_end)
    }

    if marks.is_wide_stop(c) {
      return Token { word_end, end: notes.past_row(text, word_end) }
    }

    end = if marks.is_stop(c) { trailers.past_row(text, word_end) } else { word_end }
  }

  Token { word_end, end }
}

// Reads the closing mark, tail or smiley at `start`, which follows the word that ends at
// `word_end`. It's a token by itself, since the next sentence may be joined to it, as in
// 「はい。」彼は.
pub fn closer_at(text: Str, start: Size, word_end: Size) -> Token {
  proved require start < text.size and text.is_boundary(start)

  claim result.word_end == word_end and start < result.end and text.is_boundary(result.end)
  claim if is_mark_at(text, start) { is_token(text, start, result.end) }
  claim if is_mark_at(text, start) { cuts_note(text, start) or not cuts_note(text, result.end) }

  if smileys.end_of(text, start) is some(smiley_end) { return Token { word_end, end: smiley_end } }

  // A keycap's digit takes the next character along, so that no token ends inside a number.
  last = if trailers.is_keycap_at(text, start) { start + 1 } else { start }
  end = char_end(text, last)
  Token {
    word_end,
    end: if follows_stop(text, word_end) { notes.past_row(text, end) } else { end },
  }
}

// Says whether a smiley begins at `at`, and the word that ends at `word_end` has a stop for it to
// stay with.
pub fn is_stops_smiley(text: Str, at: Size, word_end: Size) -> Bool {
  claim if result { is_mark_at(text, at) }

  smileys.end_of(text, at) is not none and follows_stop(text, word_end)
}

fn follows_stop(text: Str, at: Size) -> Bool {
  char_before(text, at) is some(c) and marks.is_stop(c)
}

// The claims about tokens are written in these terms.

pub spec fn is_token(text: Str, start: Size, end: Size) -> Bool {
  start < end
    and text.is_boundary(end)
    and is_unbroken(text, start, end)
    and not numbers.is_between_digit_and_ink(text, end)
}

// Ink that's no stop, and no digit but a keycap's.
pub spec fn is_mark_at(text: Str, at: Size) -> Bool {
  has_ink_at(text, at)
    and char_at(text, at) is some(c)
    and not marks.is_stop(c)
    and (not chars.is_digit(c) or trailers.is_keycap_at(text, at))
}
