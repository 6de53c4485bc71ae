// Cuts a long book, and sentences that would take hours if they were read again for each piece.
import error
import sentences

const paragraph = "We packed the car, and then we drove to the sea.[1, 2] It rained.\n\n"

// These have many places for a cut, or none at all.
const awkward =
  "a|a |a, |雨，| |\u{301}| \u{301}|1.|)| )|\"| »(|’|a’|😀|*|[1]|¹,|.[a b]|.[a](|. )[a]|.😀 "

// These are aimed at closing quotes before a word, smileys, and wide periods.
const awkward_marks = "“ ”a| :D|. :) | :) )[a]|\"．1"

fn main() {
  count = sentences.one_per_line(paragraph.repeat(250_000), max_length: 20).count("\n")
  if count != 1_000_000 { fail error.other("the book has {count} pieces") }

  for unit in "{awkward}|{awkward_marks}".split('|') {
    row = unit.repeat(300_000)
    text = "So, we go{row} on.{row} to the end"
    for max_length in [1, 200, 100_000] {
      began = Clock.monotonic()
      if sentences.split(text, max_length: max_length).last()?.end != text.size {
        fail error.other("the end was lost after {unit}")
      }

      if Clock.monotonic() - began > 30s { fail error.other("a row of {unit} took too long") }
    }
  }
}
