// Runs the package on a long book, and on texts that would take hours if any part of them were read
// over and over.
import error
import sentences
import ./checks { expect_count, expect_end_kept, expect_quick }

const paragraph = "Insp. Lee paid $3.50 (no more. Truly) at 5 p.m. “Why?” Ann asked. It rained!\n\n"

// What the package searches for, and the units whose long rows make that search go far or often.
table Search   | units: Str {
  stops        | ".|. |。|。」|a. — "
  spaces       | " |\n"
  words        | "a|a.|A. |Mr. |a'|\"?\" A "
  numbers      | "1.|No. $|Fig. A-1|雨．1|\"．1"
  labels       | "-\n|1. |i|i) a. |(a) A. |i. ii. |a. A. b"
  asides       | ")|) |(|( |(a. B |—(a. B"
  quotes       | "\"|\" |„|„\"'‚»a|(\"| '\"|„»“«"
  angle_quotes | "« | »(| ›»("
  curly_quotes | "“|“ |“a| ”a|“。 ”雨|‘。 ’雨|„“"
  notes        | "[1]|。[1]|。[1|.[|.[a b]|[a b]|[.]|。[a b]|. )[a]|»*.[»*.]"
  raised_notes | "²|¹,|.¹,|,"
  links        | ".[a](|。[a]("
  symbols      | "😀 |😀) |—”|😀*|.😀 |—)|ー|。ー|1\u{20e3}"
  smileys      | " :)|.:) |. :) . a |;( |) :D |😀) :) |)[a.] :)\n\n"
}

fn main() {
  book = paragraph.repeat(250_000)
  abbreviations = sentences.learn(book)
  if not abbreviations.has("Insp.") { fail error.other("Insp. wasn't learned") }
  expect_count("the book", sentences.one_per_line(book, abbreviations).count("\n"), 750_000)

  for search in Search.all {
    for unit in search.units.split('|') {
      text = "Go. {unit.repeat(500_000)} End.{unit.repeat(100_000)} End."
      expect_quick("a row of {unit}", () => {
        expect_end_kept(unit, text, sentences.split(text, sentences.learn(text)))
      })
    }
  }

  // Each stop in the aside asks what came before its bracket.
  aside = "{"*".repeat(500_000)}Go ({"No. Stop. ".repeat(500_000)}) on."
  expect_quick_split("a long aside", aside, 1)

  // Each closing quote's partner is far behind it, and each of these symbols is far from its
  // bracket.
  (openers, closers) = ("“雨".repeat(500_000), " ”雨。".repeat(500_000))
  far = "{openers}。{closers} {"😀".repeat(500_000)}♪) :) End."
  expect_quick_split("a deep quotation", far, 500_002)

  // Each of these brackets asks whether a stop comes last in it.
  nest = "{"Acme Inc. (The ".repeat(500_000)}Firm{") ".repeat(500_000)}is here."
  expect_quick_split("a deep nest", nest, 1)
}

fn expect_quick_split(what: Str, text: Str, count: Size) {
  expect_quick(what, () => expect_count(what, sentences.split(text).size, count))
}
