// Compares the cuts with those of a slow, plain model, on texts with no closing marks or notes.
import unicode
import ../sentences { Reason }

const fragments: List<Text> = "a|rain|The|雨|😀| | |  |\r\n|\n\n|\u{a0}|,|, |; |: |،|，|、|；|：|. |.|。|．|1|3.1|\u{301}|\u{20e3}".split(
  '|'
).map(it => "{it}")

// Returns the best kind of place that's just before `chars[at]`, from 1 to 3, if it's a place.
fn kind_of_place(chars: [Char], at: Size) -> Int? {
  (before, after) = (chars[at - 1], chars[at])
  if before.is_space() or after is '\u{301}' | '\u{20e3}' { return none }
  if before.is_digit() and after is '.' | '．' and (chars.get(at + 1) else ' ').is_digit() {
    return none
  }

  if before is '.' | '．'
      and after.is_digit()
      and not unicode.is_letter(chars.get(at - 2) else ' ') {
    return none
  }

  if "，、；：".contains("{before}") or (",;:".contains("{before}") and after.is_space()) {
    return 1
  }

  if after.is_space() { 2 } else { 3 }
}

fn piece_end(chars: [Char], start: Size, max_length: Size) -> Size {
  if chars.size - start <= max_length { return chars.size }

  for kind in 1..=3 {
    for at in reverse start + 1..start + max_length + 1 {
      if kind_of_place(chars, at) == kind { return at }
    }
  }

  for at in start + max_length + 1..chars.size {
    if kind_of_place(chars, at) is not none { return at }
  }

  chars.size
}

test "the pieces are those of the plain model" (picks: List<u8>) {
  text = picks.map(pick => fragments[pick % fragments.size]).join("")
  for max_length in [1, 2, 3, 5, 8, 13, 21] {
    var expected = List<(Text, Reason)>()
    for sentence in sentences.split(text) {
      chars = sentence.text.char_list()
      var start: Size = 0
      while start < chars.size {
        end = piece_end(chars, start, max_length)
        piece = chars[start..end].map(c => "{c}").join("")
        expected.push((piece, if end == chars.size { sentence.reason } else { :too_long }))
        start = end
        while start < chars.size and chars[start].is_space() { start += 1 }
      }
    }

    found = sentences.split(text, max_length: max_length)
    expect found.map(piece => ("{piece.text}", piece.reason)) == expected
  }
}
