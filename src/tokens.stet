// Reads a text a token at a time. A sentence is a run of whole tokens, so it can only end where one
// does.
import ./chars { char_at, char_before, char_end }
import ./marks
import ./notes { cuts_note }
import ./numbers
import ./spacing { has_ink_at, is_unbroken }
import ./trailers

// If a token ends with a stop and its trailers, `word_end` is just after that stop. Otherwise it's
// the token's end.
pub data Token { word_end: Size, end: Size }

// Reads the token that begins at `start`. It runs to the next white space that isn't inside a
// stop's note, unless a stop that needs no space after it comes first.
pub fn token_at(text: Str, start: Size) -> Token {
  proved require text.is_boundary(start)

  claim start <= result.word_end <= result.end
  claim text.is_boundary(result.word_end) and text.is_boundary(result.end)
  claim if has_ink_at(text, start) {
    start < result.word_end and is_token(text, start, result.end)
  }

  claim cuts_note(text, start) or not cuts_note(text, result.end)

  var word_end = start, end = start
  while char_at(text, end) is some(c) and not spacing.is_space(c) {
    // The token so far has no blank line.
    invariant is_unbroken(text, start, end)

    // A stop is read together with its notes, so no step ends among them.
    invariant cuts_note(text, start) or not cuts_note(text, end)
    decreases text.size - end

    word_end = char_end(text, end)
    proof {
      // No note begins in the middle of this character.
      if not cuts_note(text, end) { notes.no_note_in_char(text, end, word_end) }
      spacing.unbroken_parts_join(text, start, end, word_end)
    }

    if marks.is_wide_stop(c) {
      return Token { word_end, end: notes.past_row(text, word_end) }
    }

    end = if marks.is_stop(c) { trailers.past_row(text, word_end) } else { word_end }
  }

  Token { word_end, end }
}

// The claims about tokens are written in these terms.

pub spec fn is_token(text: Str, start: Size, end: Size) -> Bool {
  start < end
    and text.is_boundary(end)
    and is_unbroken(text, start, end)
    and not numbers.is_between_digit_and_ink(text, end)
}
