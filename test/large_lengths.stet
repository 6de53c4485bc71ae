// Cuts a long book, and sentences that would take hours if they were read again for each piece.
import sentences
import ./checks { expect_count, expect_end_kept, expect_quick }

const paragraph = "We packed the car, and then we drove to the sea.[1, 2] It rained.\n\n"

// What decides where a cut falls, and the units whose long rows have many such places, or none.
table Rule        | units: Str {
  kinds_of_place  | "a|a |a, |雨，| |😀|*"
  combining_marks | "\u{301}| \u{301}"
  numbers         | "1.|\"．1"
  closing_marks   | ")| )|\"| »(|’|a’|“ ”a"
  notes           | "[1]|¹,|.[a b]|.[a](|. )[a]|.😀 "
  smileys         | " :D|. :) | :) )[a]"
}

fn main() {
  count = sentences.one_per_line(paragraph.repeat(250_000), max_length: 20).count("\n")
  expect_count("the book", count, 1_000_000)

  for rule in Rule.all {
    for unit in rule.units.split('|') {
      row = unit.repeat(300_000)
      text = "So, we go{row} on.{row} to the end"
      for max_length in [1, 200, 100_000] {
        expect_quick("a row of {unit}", () => {
          expect_end_kept(unit, text, sentences.split(text, max_length: max_length))
        })
      }
    }
  }
}
