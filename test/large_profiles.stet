// Learns and uses a profile on a long book, and on texts that would take hours if the words beside
// an ordinal or an initial were read over and over.
import sentences { Profile }
import ./checks { expect_count, expect_end_kept, expect_quick }

const paragraph =
  "Insp. Lee read the terms am 3. Mai at Acme Inc. Terms were fair. Bolt Inc. met Gov. Terms.\n\n"

// Each is repeated in a row before an initial, before an ordinal and before the end.
const units = "a..|1..|1..A|a 1. A |A. Zed |1. Zed |A'|Zed.'|。Zed|。ー'|a, |a|1|.| |\n|<!--|<!-- "

fn main() {
  book = paragraph.repeat(100_000)
  learned = sentences.learn_profile(book)
  expect_count("the book", sentences.one_per_line_with(book, learned).count("\n"), 300_000)

  // A set that's empty isn't searched, so each of these has a word.
  listed = Set<Text>.of(["Zed"])
  profile = Profile {
    abbreviations: listed,
    starters: listed,
    titles: listed,
    ordinal_words: listed,
  }

  for unit in units.split('|') {
    row = unit.repeat(200_000)
    text = "A{row} A. Zed{row} 1. Zed{row} End."
    expect_quick("a row of {unit}", () => {
      _ = sentences.learn_profile(text)
      expect_end_kept(unit, text, sentences.split_with(text, profile))
    })
  }
}
