// Learns and uses a profile on a long book, and on texts that would take hours if the words beside
// an ordinal or an initial were read over and over.
import error
import sentences { Profile }

const paragraph =
  "Insp. Lee read the terms am 3. Mai at Acme Inc. Terms were fair. Bolt Inc. met Gov. Terms.\n\n"

const awkward =
  "a..|1..|1..A|a 1. A |A. Zed |1. Zed |A'|Zed.'|。Zed|。ー'|a, |a|1|.| |\n|<!--|<!-- "

fn main() {
  book = paragraph.repeat(100_000)
  learned = sentences.learn_profile(book)
  count = sentences.one_per_line_with(book, learned).count("\n")
  if count != 300_000 { fail error.other("the book has {count} sentences") }

  // A set that's empty isn't searched, so each of these has a word.
  listed = Set<Text>.of(["Zed"])
  profile = Profile {
    abbreviations: listed,
    starters: listed,
    titles: listed,
    ordinal_words: listed,
  }

  for unit in awkward.split('|') {
    row = unit.repeat(200_000)
    text = "A{row} A. Zed{row} 1. Zed{row} End."
    began = Clock.monotonic()
    _ = sentences.learn_profile(text)
    if sentences.split_with(text, profile).last()?.end != text.size {
      fail error.other("the end was lost after {unit}")
    }

    if Clock.monotonic() - began > 30s { fail error.other("a row of {unit} took too long") }
  }
}
