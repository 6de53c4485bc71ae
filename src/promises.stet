// The terms in which `split` and `split_with` make their claims. None of this is ever run.
import ../sentences { Sentence }
import ./chars { count_chars }
import ./cuts { Places }
import ./notes
import ./numbers
import ./quotes { Quotes }
import ./reasons { Reason }
import ./spacing { has_ink_at, has_no_blank_line, holds_blank_line }

// What's true of a text's sentences, whatever words or limit the caller adds.
pub spec fn keeps_the_rules(text: Str, found: [Sentence]) -> Bool {
  opaque

  // The sentences and the gaps between them are the whole text, and no ink is left in a gap.
  (every i, sentence in found {
    is_part_of(text, sentence) and is_gap(text, end_of_first(found, i), sentence.start)
  })
    and is_gap(text, end_of_first(found, found.size), text.size)
    and (every sentence in found { has_no_blank_line(text, sentence.start, sentence.end) })
    and (every sentence in found {
      sentence.reason == :too_long or not numbers.forbids_ending(text, sentence.end)
    })
    and (every sentence in found { not notes.cuts_note(text, sentence.end) })
    and (every i in 1..found.size { parts_nothing(text, found[i - 1], found[i].start) })
    // A reason that's about the layout of the text is true of it.
    and (every i, sentence in found { (sentence.reason == :end_of_text) == (i == found.size - 1) })
    and every i in 1..found.size {
      fits_gap(found[i - 1].reason, text, found[i - 1].end, found[i].start)
    }
}

// A cut may fall inside a word, so it has its own terms for numbers and closing marks.
pub spec fn parts_nothing(text: Str, sentence: Sentence, next: Size) -> Bool {
  if sentence.reason == :too_long {
    cuts.is_safe(text, sentence.end, next)
  } else {
    keeps_closing_mark(text, sentence.end, next)
  }
}

// Each whole sentence's end stays, with its reason, and so does its start if it fits. Any other
// break is a cut.
pub spec fn only_adds_breaks(
  text: Str,
  whole: [Sentence],
  found: [Sentence],
  max_length: Size,
) -> Bool {
  opaque

  (every sentence in whole {
    any piece in found { is_last_piece(text, piece, sentence, max_length) }
  })
    and every piece in found {
      piece.reason == :too_long or any sentence in whole { ends_alike(piece, sentence) }
    }
}

pub spec fn is_last_piece(
  text: Str,
  piece: Sentence,
  sentence: Sentence,
  max_length: Size,
) -> Bool {
  ends_alike(piece, sentence)
    and (piece.start == sentence.start
      or 0 < max_length < count_chars(text, sentence.start, sentence.end))
}

pub spec fn ends_alike(a: Sentence, b: Sentence) -> Bool { a.end == b.end and a.reason == b.reason }

pub spec fn keeps_within(text: Str, found: [Sentence], places: Places, max_length: Size) -> Bool {
  if max_length == 0 { return has_no_cuts(found) }
  every piece in found {
    places.is_short_enough(text, piece.start, piece.end, max_length)
  }
}

pub spec fn has_no_cuts(found: [Sentence]) -> Bool {
  every sentence in found { sentence.reason != :too_long }
}

pub spec fn is_part_of(text: Str, sentence: Sentence) -> Bool {
  sentence.start < sentence.end <= text.size
    and text.is_boundary(sentence.start)
    and text.is_boundary(sentence.end)
    and sentence.text.bytes == text.bytes[sentence.start..sentence.end]
}

// Where the first `count` sentences end.
pub spec fn end_of_first(found: [Sentence], count: Int) -> Int {
  if 0 < count <= found.size { found[count - 1].end } else { 0 }
}

pub spec fn is_gap(text: Str, start: Int, end: Int) -> Bool {
  0 <= start <= end <= text.size and every at in start..end { not has_ink_at(text, at) }
}

// No break falls between the period and the digit of ．５, after a quote that isn't taken to close.
pub spec fn keeps_wide_numbers(text: Str, found: [Sentence], found_quotes: Quotes) -> Bool {
  every sentence in found {
    not numbers.pairing_forbids_break(text, sentence.end, found_quotes)
  }
}

// `blank_line` is given exactly when the gap holds one.
pub spec fn fits_gap(reason: Reason, text: Str, end: Size, next: Size) -> Bool {
  (reason == :blank_line) == holds_blank_line(text, end, next)
}

// If what follows a gap is a closing mark, then the gap holds a blank line.
pub spec fn keeps_closing_mark(text: Str, end: Size, next: Size) -> Bool {
  not quotes.is_closing_mark(text, next, end == next) or holds_blank_line(text, end, next)
}
