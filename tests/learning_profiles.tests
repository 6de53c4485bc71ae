import ../sentences { Learner, Profile, learn_profile }
import ./helpers { expect_split_with, set_of }

fn profile_of(documents: [Str]) -> Profile {
  var learner = Learner.new()
  for document in documents { learner.read(document) }
  learner.profile()
}

test "a word that's in lowercase in mid-sentence is learned as a starter" {
  sample = "The terms are fair. We like the terms, and they like our terms. Terms matter."
  expect learn_profile(sample) == Profile { starters: set_of("Terms") }
  expect_split_with(learn_profile(sample), "It was sold to Widget Inc.|Terms were not disclosed.")
}

test "a starter is in lowercase at least three times, and nine times in ten" {
  (lowercase, capital) = (each(0..=20), each(0..=3))
  sample = "the terms ".repeat(lowercase) + "the Terms ".repeat(capital)

  // It also has to be seen with its capital.
  is_learned = lowercase >= 3 and lowercase * 100 >= 90 * (lowercase + capital) and capital > 0
  expect learn_profile(sample)
    == Profile { starters: set_of(if is_learned { "Terms" } else { "" }) }
}

test "documents add up in any order, and no word follows one of another document" {
  documents: List<Str> = ["our terms", "Terms apply", "the terms and terms"]
  (first, step) = (each(0..3), each(1, 2))
  expect profile_of([0, 1, 2].map(i => documents[(first + i * step) % 3]))
    == Profile { starters: set_of("Terms") }
  expect profile_of(["Terms and terms and terms and", " terms"]) == Profile {}
}

test "a use counts if it follows a word or a comma" {
  before = each("the ", "5\t", "the\r\n", "socie\u{301}\u{a0}", "so, ", "so,", ",\n", "雨，")
  expect learn_profile("Terms. {"{before}terms. ".repeat(3)}").starters == set_of("Terms")
  expect learn_profile("{"the terms. ".repeat(3)}{before}Terms").starters.is_empty()
}

test "no other use counts" {
  before = each("so. ", "so; ", "so: ", "so (", "so “", "so-", "boys' ", "so\n\n", "so,\u{2029}")
  expect learn_profile("Terms. {"{before}terms. ".repeat(3)}").starters.is_empty()
  expect learn_profile("{"the terms. ".repeat(3)}{before}Terms").starters == set_of("Terms")
}

test "a starter has two letters or more, and only the first is a capital" {
  (word, lowercase, is_learned) = each(
    ("Ox", "ox", true),
    ("The", "the", true),
    ("Über", "über", true),
    ("Затем", "затем", true),
    ("Don't", "don't", true),
    ("X", "x", false),
    ("X1", "x1", false),
    ("E\u{301}", "e\u{301}", false),
    ("TERMS", "terms", false),
    ("McKay", "mckay", false),
    ("iPhone", "iphone", false),
    ("ℂat", "ℂat", false),
  )

  sample = "{word} {"so {lowercase} ".repeat(3)}"
  expect learn_profile(sample).starters == set_of(if is_learned { word } else { "" })
}

test "an abbreviation that goes before names is learned as a title" {
  expect learn_profile("Insp. Morse met Insp. Lewis and Insp. Frost.")
    == Profile { abbreviations: set_of("Insp."), titles: set_of("Insp.") }
  expect learn_profile("Zet Pty. sells, Bolt Pty. buys and Arc Pty. Holdings lends.")
    == Profile { abbreviations: set_of("Pty.") }
}

test "a title has a name after its period at least three times, and in nine uses in ten" {
  (names, others) = (each(0..=20), each(0..=3))
  other = each("Insp. of ", "Insp. The ", "Insp Lee ")
  sample = "Insp. Lee ".repeat(names) + other.repeat(others)
  is_learned = names >= 3 and names * 100 >= 90 * (names + others)
  expect learn_profile(sample).titles == set_of(if is_learned { "Insp." } else { "" })
}

test "a name may be an initial, or on the next line" {
  name = each(" A. Lee", " O'Neil", " LEE", "\nLee", "\u{a0}Émile")
  expect learn_profile("Insp. Lee Insp. Lee Insp.{name}").titles == set_of("Insp.")
}

test "nothing else is taken for a name" {
  other = each(" He", " It's", " A man", " “Lee”", " (Lee)", ", Lee", "\n\nLee", " 5", " Ⅷ")
  expect learn_profile("Insp. Lee Insp. Lee Insp.{other}")
    == Profile { abbreviations: set_of("Insp.") }
}

test "a title begins with a capital, and is no number" {
  expect learn_profile(each("ул. Ленина ", "IV. Lee ", "12. Lee ").repeat(3)).titles.is_empty()
}
