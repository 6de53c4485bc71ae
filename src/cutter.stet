// Cuts the sentences that are too long into pieces, at the places that cuts.stet finds.
part proofs/cutter

import ../sentences { Sentence }
import ./chars { count_chars }
import ./cuts { Places }
import ./notes
import ./numbers
import ./promises {
  ends_alike, has_no_cuts, is_last_piece, keeps_the_rules, keeps_wide_numbers, keeps_within,
  only_adds_breaks,
}
import ./quotes { Quotes }
import ./spacing { has_no_blank_line, holds_blank_line }

// A `max_length` of 0 is no limit.
pub fn cut_to_fit(text: Str, take whole: List<Sentence>, max_length: Size) -> List<Sentence> {
  proved require keeps_the_rules(text, whole) and has_no_cuts(whole)

  claim keeps_the_rules(text, result)
  claim only_adds_breaks(text, whole, result, max_length)
  claim keeps_within(text, result, Places.find(text), max_length)
  claim if keeps_wide_numbers(text, whole, Quotes.find(text)) {
    keeps_wide_numbers(text, result, Quotes.find(text))
  }

  if max_length == 0 { return whole }

  places = Places.find(text)
  var found = List<Sentence>()
  for done, sentence in whole {
    invariant found.is_empty() == (done == 0)
    invariant done == 0 or ends_alike(found[found.size - 1], whole[done - 1])
    invariant done == 0 or found[0].start == whole[0].start
    invariant every piece in found { is_sound(text, piece) }
    invariant has_sound_breaks(text, found)
    invariant only_adds_breaks(text, whole[..done], found, max_length)
    invariant keeps_within(text, found, places, max_length)
    invariant if keeps_wide_numbers(text, whole, places.quotes) {
      keeps_wide_numbers(text, found, places.quotes)
    }

    proof sentence_is_sound(text, whole, done)
    more = pieces_of(text, sentence, places, max_length)
    proof pieces_only_add_breaks(text, whole, done, found, more, max_length)
    spec (before, added) = (found, more)
    found.append(more)
    proof sound_breaks_join(text, before, added, found)
  }

  proof if not whole.is_empty() { sound_pieces_keep_the_rules(text, whole, found) }

  found
}

fn pieces_of(text: Str, sentence: Sentence, places: Places, max_length: Size) -> List<Sentence> {
  from text

  proved require places.are_found_in(text) and is_sound(text, sentence) and max_length > 0

  claim result.size > 0 and result[0].start == sentence.start
  claim ends_alike(result[result.size - 1], sentence)
  claim result.size == 1 or count_chars(text, sentence.start, sentence.end) > max_length
  claim every piece in result { is_sound(text, piece) }
  claim every i in 1..result.size { result[i - 1].reason == :too_long }
  claim has_sound_breaks(text, result)
  claim keeps_within(text, result, places, max_length)
  claim if not numbers.pairing_forbids_break(text, sentence.end, places.quotes) {
    keeps_wide_numbers(text, result, places.quotes)
  }

  var found = List<Sentence>(), start = sentence.start
  while places.first_cut(text, start, sentence.end, max_length) is some(end) {
    invariant sentence.start <= start < sentence.end and text.is_boundary(start)
    invariant every piece in found { piece.reason == :too_long and is_sound(text, piece) }
    invariant has_sound_breaks(text, found)
    invariant if found.last() is some(last) { is_sound_break(text, last, start) }
    invariant keeps_within(text, found, places, max_length)
    invariant keeps_wide_numbers(text, found, places.quotes)
    decreases sentence.end - start

    piece = Sentence { text: text[start..end], start, end, reason: :too_long }
    start = spacing.skip_space(text, end)
    prove is_sound(text, piece) by {
      unfold is_sound(text, piece)
      unfold is_sound(text, sentence)
    }

    prove not holds_blank_line(text, end, start) by { unfold is_sound(text, sentence) }
    prove is_sound_break(text, piece, start) by { unfold is_sound_break(text, piece, start) }
    spec before = found
    found.push(piece)
    proof sound_breaks_join(text, before, [piece], found)
  }

  rest = Sentence { ..sentence, text: text[start..sentence.end], start }
  spec before = found
  found.push(rest)
  proof sound_breaks_join(text, before, [rest], found)
  found
}
