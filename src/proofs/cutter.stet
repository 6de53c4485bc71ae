// Lemmas that say how the rules are kept as sentences are cut into pieces.
part of cutter

// What `keeps_the_rules` asks of one sentence.
spec fn is_sound(text: Str, sentence: Sentence) -> Bool {
  opaque

  promises.is_part_of(text, sentence)
    and has_no_blank_line(text, sentence.start, sentence.end)
    and (sentence.reason == :too_long or not numbers.forbids_ending(text, sentence.end))
    and not notes.cuts_note(text, sentence.end)
}

// What it asks of the break between a sentence and another that begins at `next`.
spec fn is_sound_break(text: Str, sentence: Sentence, next: Size) -> Bool {
  opaque

  sentence.reason != :end_of_text
    and promises.is_gap(text, sentence.end, next)
    and promises.fits_gap(sentence.reason, text, sentence.end, next)
    and promises.parts_nothing(text, sentence, next)
}

spec fn has_sound_breaks(text: Str, found: [Sentence]) -> Bool {
  opaque

  every i in 1..found.size { is_sound_break(text, found[i - 1], found[i].start) }
}

proof fn sound_breaks_join(text: Str, first: [Sentence], second: [Sentence], joined: [Sentence]) {
  require text.size <= Size.max_items(), identical(joined, first + second), second.size > 0
  require has_sound_breaks(text, first), second.size == 1 or has_sound_breaks(text, second)
  require first.size == 0 or is_sound_break(text, first[first.size - 1], second[0].start)

  claim has_sound_breaks(text, joined)

  unfold has_sound_breaks(text, first)
  unfold has_sound_breaks(text, second)
  unfold has_sound_breaks(text, joined)
}

proof fn sentence_is_sound(text: Str, whole: [Sentence], i: Size) {
  require text.size <= Size.max_items(), keeps_the_rules(text, whole), i < whole.size

  claim is_sound(text, whole[i])
  claim i == 0 or is_sound_break(text, whole[i - 1], whole[i].start)
}

proof fn sound_pieces_keep_the_rules(text: Str, whole: [Sentence], found: [Sentence]) {
  require text.size <= Size.max_items(), keeps_the_rules(text, whole)
  require found.size > 0, whole.size > 0
  require found[0].start == whole[0].start, ends_alike(found[found.size - 1], whole[whole.size - 1])
  require has_sound_breaks(text, found), every piece in found { is_sound(text, piece) }

  claim keeps_the_rules(text, found)
}

proof fn pieces_only_add_breaks(
  text: Str,
  whole: [Sentence],
  done: Size,
  found: [Sentence],
  more: [Sentence],
  max_length: Size,
) {
  require text.size <= Size.max_items(), done < whole.size
  require only_adds_breaks(text, whole[..done], found, max_length)
  require more.size > 0, is_last_piece(text, more[more.size - 1], whole[done], max_length)
  require every i in 1..more.size { more[i - 1].reason == :too_long }

  claim only_adds_breaks(text, whole[..done + 1], found + more, max_length)
}
