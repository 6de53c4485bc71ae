// How a profile's starters split a text.
import ../sentences { Profile }
import ./helpers { expect_split_with, marked, reasons, reasons_with, set_of }

const terms = Profile { starters: set_of("Terms") }
const names = Profile { starters: set_of("Controls Will Young"), titles: set_of("Insp.") }

test "a profile's starter ends a sentence after an abbreviation" {
  expect_split_with(terms, "It was sold to Widget Inc.|Terms were not disclosed.")
  expect reasons_with(terms, "It was sold to Widget Inc. Terms were not disclosed.")
    == "abbreviation end_of_text"
}

test "it ends one after initials" {
  expect_split_with(names, "They took vitamin D.|Controls did not.")
  expect reasons_with(names, "They took vitamin D. Controls did not.") == "initials end_of_text"
}

test "it ends one after a profile's abbreviation" {
  (text, abbreviations) = ("Wir kauften Brot usw. Danach gingen wir.", set_of("usw."))
  profile = Profile { abbreviations, starters: set_of("Danach") }
  expect sentences.one_per_line_with(text, profile, with_reasons: true)
    == "Wir kauften Brot usw.\tabbreviation\nDanach gingen wir.\tend_of_text\n"
  expect sentences.one_per_line_with(text, Profile { abbreviations }, with_reasons: true)
    == "{text}\tend_of_text\n"
}

test "in a bracket, it needs a stop to come last" {
  expect_split_with(terms, "Acme Inc.|(Terms apply.)|We left.")
  expect reasons_with(terms, "Acme Inc. (Terms apply.) We left.")
    == "abbreviation full_stop end_of_text"
  expect_split_with(terms, "Acme Inc. (Terms apply) sells tools, e.g. Terms of Trade.")
}

test "it does what a built-in starter does, even if it has no capital" {
  head = each(
    "Ask Acme Inc.",
    "Ask Mr.",
    "See No.",
    "Go to Elm St.",
    "Buy ink, etc.",
    "It's the U.S.",
    "It's plan B.",
    "At 5 p.m.",
    "“Ask Acme Inc.”",
    "Ask Acme Inc.[1]",
    "We (of Acme Inc.",
  )
  text = "{head} {each("^ go.", "“^ go.”", "(^ go.)", "[^ go] on.", "^'s here.", "^ go) on.")}"
  starter = each("Terms", "Über", "iPhone", "그리고")
  found = sentences.split_with(text.replace("^", starter), Profile { starters: set_of(starter) })
  expect found.map(sentence => sentence.text).join("|").replace(starter, "They")
    == marked(text.replace("^", "They"))
  expect found.map(sentence => sentence.reason.name).join(" ") == reasons(text.replace("^", "They"))
}

test "it matches as it's written" {
  expect_split_with(terms, "Ask Acme Inc. {each("TERMS", "terms", "Term", "Termsheet")} now.")
  expect_split_with(Profile { starters: set_of("terms") }, "Ask Acme Inc. Terms now.")
}

test "it may have an apostrophe in it" {
  profile = Profile { starters: set_of("Don't C’est") }
  expect_split_with(profile, "Ask Acme Inc.|Don't ask Bolt Inc. Don Lee or Arc Inc.|“C’est tout.”")
}

test "an initial is no starter" {
  profile = Profile { starters: set_of("À") }
  expect_split_with(profile, "Voir Acme Inc.|À Paris, voir Bolt Inc. À. Roy.")
}

test "it doesn't count where it's likely to be a name" {
  expect_split_with(names, "Eric A. Young and J. R. Young met Gov. Will Ames and Insp. Young.")
}

test "only a built-in starter counts after a title, a rank or a name's initial" {
  ranks = "Gen Gov Sen Rep Col Maj Capt Lt Lieut Sgt Cpl Adm Cmdr Supt Det"
  others = "Insp|Elm Dr|Mt|CAPT|ex-Gov|Eric A|Eric\nÉ|O'Neil A|J. R|J.K. R|Mr. J|Dr. J|Insp. J"
  head = each("{ranks.replace(" ", "|")}|{others}".split('|').map(it => "{it}"))
  expect_split_with(names, "We saw {head}. Young there.")
  expect_split_with(names, "We saw {head}.|He left.")
}

test "a title is still one if it's also an abbreviation, an initial or part of a longer one" {
  profile = Profile {
    abbreviations: set_of("Insp. Gov. Lt.-Gen."),
    starters: set_of("Young"),
    titles: set_of("Insp. M. Dipl.-Ing. pan"),
  }

  title = each("Insp.", "Gov.", "Lt.-Gen.", "M.", "Dipl.-Ing.", "Pan.")
  expect_split_with(profile, "We saw {title} Young there.")
}

test "it counts after any other initial" {
  head =
    each("plan B", "Eric, B", "Eric-B", "James' B", "the 3rd B", "Fig. B", "5 p.m. B", "the U.S")
  expect_split_with(names, "We saw {head}.|Controls did not.")
}

test "it plays no part in finding a speaker" {
  expect_split_with(names, `"Why?" Will asked.`)
  expect_split_with(names, `"Why?" Ann Young asked.`)
}
