import ../sentences { Learner, Profile, learn_profile }
import ./helpers { expect_split_with, set_of }

fn profile_of(documents: [Str]) -> Profile {
  var learner = Learner.new()
  for document in documents { learner.read(document) }
  learner.profile()
}

test "a word that's in lowercase in mid-sentence is learned as a starter" {
  sample = "The terms are fair. We like the terms, and they like our terms. Terms matter."
  expect learn_profile(sample) == Profile { starters: set_of("Terms") }
  expect_split_with(learn_profile(sample), "It was sold to Widget Inc.|Terms were not disclosed.")
}

test "a starter is in lowercase at least three times, and nine times in ten" {
  (lowercase, capital) = (each(0..=20), each(0..=3))
  sample = "the terms ".repeat(lowercase) + "the Terms ".repeat(capital)

  // It also has to be seen with its capital.
  is_learned = lowercase >= 3 and lowercase * 100 >= 90 * (lowercase + capital) and capital > 0
  expect learn_profile(sample)
    == Profile { starters: set_of(if is_learned { "Terms" } else { "" }) }
}

test "documents add up in any order, and no word follows one of another document" {
  documents: List<Str> = ["our terms", "Terms apply", "the terms and terms"]
  (first, step) = (each(0..3), each(1, 2))
  expect profile_of([0, 1, 2].map(i => documents[(first + i * step) % 3]))
    == Profile { starters: set_of("Terms") }
  expect profile_of(["Terms and terms and terms and", " terms"]) == Profile {}
}

test "a use counts if it follows a word or a comma" {
  before = each("the ", "5\t", "the\r\n", "socie\u{301}\u{a0}", "so, ", "so,", ",\n", "雨，")
  expect learn_profile("Terms. {"{before}terms. ".repeat(3)}").starters == set_of("Terms")
  expect learn_profile("{"the terms. ".repeat(3)}{before}Terms").starters.is_empty()
}

test "no other use counts" {
  before = each("so. ", "so; ", "so: ", "so (", "so “", "so-", "boys' ", "so\n\n", "so,\u{2029}")
  expect learn_profile("Terms. {"{before}terms. ".repeat(3)}").starters.is_empty()
  expect learn_profile("{"the terms. ".repeat(3)}{before}Terms").starters == set_of("Terms")
}

test "a starter has two letters or more, and only the first is a capital" {
  (word, lowercase, is_learned) = each(
    ("Ox", "ox", true),
    ("The", "the", true),
    ("Über", "über", true),
    ("Затем", "затем", true),
    ("Don't", "don't", true),
    ("X", "x", false),
    ("X1", "x1", false),
    ("E\u{301}", "e\u{301}", false),
    ("TERMS", "terms", false),
    ("McKay", "mckay", false),
    ("iPhone", "iphone", false),
    ("ℂat", "ℂat", false),
  )

  sample = "{word} {"so {lowercase} ".repeat(3)}"
  expect learn_profile(sample).starters == set_of(if is_learned { word } else { "" })
}

test "an abbreviation that goes before names is learned as a title" {
  expect learn_profile("Insp. Morse met Insp. Lewis and Insp. Frost.")
    == Profile { abbreviations: set_of("Insp."), titles: set_of("Insp.") }
  expect learn_profile("Zet Pty. sells, Bolt Pty. buys and Arc Pty. Holdings lends.")
    == Profile { abbreviations: set_of("Pty.") }
}

test "a title has a name after its period at least three times, and in nine uses in ten" {
  (names, others) = (each(0..=20), each(0..=3))
  other = each("Insp. of ", "Insp. The ", "Insp Lee ")
  sample = "Insp. Lee ".repeat(names) + other.repeat(others)
  is_learned = names >= 3 and names * 100 >= 90 * (names + others)
  expect learn_profile(sample).titles == set_of(if is_learned { "Insp." } else { "" })
}

test "a name may be an initial, or on the next line" {
  name = each(" A. Lee", " O'Neil", " LEE", "\nLee", "\u{a0}Émile")
  expect learn_profile("Insp. Lee Insp. Lee Insp.{name}").titles == set_of("Insp.")
}

test "nothing else is taken for a name" {
  other = each(" He", " It's", " A man", " “Lee”", " (Lee)", ", Lee", "\n\nLee", " 5", " Ⅷ")
  expect learn_profile("Insp. Lee Insp. Lee Insp.{other}")
    == Profile { abbreviations: set_of("Insp.") }
}

test "a title begins with a capital, and is no number" {
  expect learn_profile(each("ул. Ленина ", "IV. Lee ", "12. Lee ").repeat(3)).titles.is_empty()
}

test "a word that follows ordinals is learned as an ordinal word" {
  profile = learn_profile("Er kam am 3. Oktober und ging am 9. Oktober, nicht am 12. Oktober.")
  expect profile == Profile { ordinal_words: set_of("Oktober") }
  expect_split_with(profile, "Wir kamen am 5. Oktober an.|Es war 1999.|Oktober ist kalt.")
}

test "an ordinal word follows an ordinal at least three times, and in a third of its uses" {
  (ordinals, others) = (each(0..=5), each(0..=11))
  sample = "am 3. Mai ".repeat(ordinals) + each("im Mai ", "im Mai.) ").repeat(others)
  is_learned = ordinals >= 3 and others <= 2 * ordinals
  expect learn_profile(sample).ordinal_words == set_of(if is_learned { "Mai" } else { "" })
}

test "the ordinal follows a lowercase word" {
  before = each("am 100. ", "für\n3.\r\n", "für's ٣.\u{a0}")
  expect learn_profile("{before}Mai ".repeat(3)).ordinal_words == set_of("Mai")
}

test "nothing else is taken for such an ordinal" {
  before = each(
    "3. ",
    "Am 3. ",
    "iPhone 3. ",
    "2 3. ",
    "am, 3. ",
    "am. 3. ",
    "am' 3. ",
    "am (3. ",
    "am .3. ",
    "am\n\n3. ",
    "am 3.\n\n",
    "am 1999. ",
    "am 1.5. ",
    "am a3. ",
    "am 3 ",
    "am 3.. ",
    "am 3.“ ",
    "am 3. „",
  )

  expect profile_of(["am 3. Mai, am 3. Mai, am", "{before}Mai"]).ordinal_words.is_empty()
}

test "an ordinal word begins with a capital, and is no starter" {
  expect learn_profile("to 3. {each("mai", "雨", "The", "I", "It's")} so ".repeat(3)) == Profile {}
  expect learn_profile("bis 3. Dann ging er dann ".repeat(3))
    == Profile { starters: set_of("Dann") }
}

test "an ordinal word may look like a Roman number" {
  expect learn_profile("im 3. CL-Spiel ".repeat(3)) == Profile { ordinal_words: set_of("CL") }
}
