// Runs the package on a long book, and on texts that would take hours if any part of them were read
// over and over.
import error
import sentences

const paragraph = "Insp. Lee paid $3.50 (no more. Truly) at 5 p.m. “Why?” Ann asked. It rained!\n\n"

const awkward =
  ".|. |)|) |(|( |\"|\" |« |。|。」|a|a.|A. |Mr. |1.|1. |[1]| |\n|-\n|a'|(a. B |a. — |\"?\" A "

// These are aimed at the searches for a quote's partner, a footnote and the start of an aside.
const awkward_pairs = "„|„\"'‚»a|(\"| '\"|“ |。[1]|。[1|²|—(a. B|😀 |😀) |—”| »(| ›»(|„»“«"

// These are aimed at the searches for a note's end, a link's address and the end of some symbols.
const awkward_notes =
  ".[|.[a b]|[a b]|[.]|.[a](|。[a](|。[a b]|¹,|.¹,|,|. )[a]|»*.[»*.]|😀*|.😀 |—)|ー|。ー|1\u{20e3}"

// These are aimed at the searches forward and back over smileys.
const awkward_smileys = " :)|.:) |. :) . a |;( |) :D |😀) :) |)[a.] :)\n\n"

// These are aimed at the pairing of curly quotes, and the reading of labels and numbers.
const awkward_words =
  "“|“a| ”a|“。 ”雨|‘。 ’雨|„“|i|i) a. |(a) A. |i. ii. |a. A. b|No. $|Fig. A-1|雨．1|\"．1"

fn main() {
  book = paragraph.repeat(250_000)
  abbreviations = sentences.learn(book)
  if not abbreviations.has("Insp.") { fail error.other("Insp. wasn't learned") }

  count = sentences.one_per_line(book, abbreviations).count("\n")
  if count != 750_000 { fail error.other("the book has {count} sentences") }

  for unit in "{awkward}|{awkward_pairs}|{awkward_notes}|{awkward_smileys}|{awkward_words}".split(
    '|'
  ) {
    text = "Go. {unit.repeat(500_000)} End.{unit.repeat(100_000)} End."
    began = Clock.monotonic()
    found = sentences.split(text, sentences.learn(text))
    if found.last()?.end != text.size { fail error.other("the end was lost after {unit}") }
    if Clock.monotonic() - began > 30s { fail error.other("a row of {unit} took too long") }
  }

  // Each stop in the aside asks what came before its bracket.
  aside = "{"*".repeat(500_000)}Go ({"No. Stop. ".repeat(500_000)}) on."
  aside_began = Clock.monotonic()
  if sentences.split(aside).size != 1 { fail error.other("a long aside was split") }
  if Clock.monotonic() - aside_began > 30s { fail error.other("a long aside took too long") }

  // Each closing quote's partner is far behind it, and each of these symbols is far from its
  // bracket.
  (openers, closers) = ("“雨".repeat(500_000), " ”雨。".repeat(500_000))
  far = "{openers}。{closers} {"😀".repeat(500_000)}♪) :) End."
  far_began = Clock.monotonic()
  if sentences.split(far).size != 500_002 { fail error.other("deep quotations were split wrongly") }
  if Clock.monotonic() - far_began > 30s { fail error.other("deep quotations took too long") }

  // Each of these brackets asks whether a stop comes last in it.
  nest = "{"Acme Inc. (The ".repeat(500_000)}Firm{") ".repeat(500_000)}is here."
  nest_began = Clock.monotonic()
  if sentences.split(nest).size != 1 { fail error.other("a deep nest was split") }
  if Clock.monotonic() - nest_began > 30s { fail error.other("a deep nest took too long") }
}
