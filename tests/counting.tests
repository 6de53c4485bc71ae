// Compares the learner with a plain count, on documents that are written from a list of uses.
import ../sentences { Learner }

// Some of these differ only in case, or are part of another. `is_title` is true of those that can
// go before a name.
table Word | text: Str      | is_title: Bool | is_numeral: Bool {
  lower    | "mass"         | false          | false
  capital  | "Mass"         | true           | false
  longer   | "amass"        | false          | false
  elided   | "gov't"        | false          | false
  curly    | "gov’t"        | false          | false
  dotted   | "Mass.Ing"     | true           | false
  cyrillic | "ул"           | true           | false
  accented | "socie\u{301}" | false          | false
  digits   | "12"           | false          | true
  roman    | "IV"           | true           | true
}

type Sign = goes_on | name | ended

// What comes after a word. None of the words in it has a period.
table After | text: Str | has_period: Bool | sign: Sign {
  number    | ". 5"     | true             | :goes_on
  lowercase | ".\nof"   | true             | :goes_on
  comma     | ".,"      | true             | :goes_on
  name      | ". Lee"   | true             | :name
  starter   | ". The"   | true             | :ended
  shouted   | ". THE"   | true             | :ended
  paragraph | ".\n\nof" | true             | :ended
  bracket   | ".)"      | true             | :ended
  space     | " of"     | false            | :ended
  digit     | " 5"      | false            | :ended
  ellipsis  | "... of"  | false            | :ended
  quote     | "'. of"   | false            | :ended
  hyphen    | "-of"     | false            | :ended
}

table Before | text: Str {
  space      | " "
  bracket    | " ("
  quote      | " '"
  hyphen     | " ex-"
  ellipsis   | " so..."
  period     | " ."
}

// A use is repeated, or few words would reach three periods, and none nine in ten.
type Repeats = Int where 1 <= it <= 10
data Use { before: Before, word: Word, after: After, repeats: Repeats }

fn document_of(uses: [Use]) -> Text {
  uses
    .map(use => "{use.before.text}{use.word.text}{use.after.text} ; ".repeat(use.repeats))
    .join("")
}

fn is_learned(word: Word, all_uses: [Use]) -> Bool {
  uses = all_uses.filter(use => use.word == word)
  total = uses.sum(use => use.repeats)
  periods = uses.filter(use => use.after.has_period).sum(use => use.repeats)
  going_on = uses
    .filter(use => use.after.sign == :goes_on or (use.after.sign == :name and word.is_title))
    .sum(use => use.repeats)
  not word.is_numeral and periods >= 3 and 10 * periods >= 9 * total and 3 * going_on >= periods
}

fn expected_from(uses: [Use]) -> List<Text> {
  Word.all.filter(word => is_learned(word, uses)).map(word => "{word.text}.").sorted()
}

test "a learner agrees with a plain count after each document" (documents: List<List<Use>>) {
  var learner = Learner.new(), uses = List<Use>()
  for document in documents {
    learner.read(document_of(document))
    uses.extend(document)
    expect learner.abbreviations().keys().sorted() == expected_from(uses)
  }

  expect sentences.learn(document_of(uses)).keys().sorted() == expected_from(uses)
}

test "each word is counted in each setting" {
  use = Use { before: each(Before.all), word: each(Word.all), after: each(After.all), repeats: 3 }
  expect sentences.learn(document_of([use])).keys() == expected_from([use])
}

// The learner reads a word forward and `split` reads it backward, so the two could disagree.
test "split knows a word wherever the learner counted it" {
  use = Use { before: each(Before.all), word: each(Word.all), after: :number, repeats: 3 }
  text = "See {document_of([use])}"
  count = sentences.split(text, sentences.learn(text)).size
  expect count == if use.word.is_numeral { 4 } else { 1 }
}
