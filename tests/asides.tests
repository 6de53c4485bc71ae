import ./helpers { expect_breaks, expect_split, marked, reasons }

test "a stop inside an aside doesn't end the sentence around it" {
  expect_split(
    each(
      "He left (he was tired. Very tired!) and slept.|Ann stayed.",
      "He left [really? Yes (twice. Or more). Truly] at six.|Ann stayed.",
      "He left (he was tired. Very tired.)|Ann stayed.",
      "He said:(no. Not yet) and left.",
    )
  )

  expect marked("他走了（很累。真的）就睡了。好。") == "他走了（很累。真的）就睡了。|好。"
}

test "the rarer brackets make asides too" {
  expect marked("他〔很累。真的〕就睡了。好。") == "他〔很累。真的〕就睡了。|好。"
}

test "brackets that begin a sentence can hold several" {
  expect_split("He left.|(He was tired.|He slept (soundly. For hours) at home.)|Ann stayed.")
  expect_split(
    each(`"(He left.|He slept.)"`, "« [(He left.|He slept.)] »", "*(He left.|He slept.)*")
  )
}

test "a bracket that isn't a pair holds nothing together" {
  expect_split(
    each(
      "He left (tired.|Ann stayed (awake).|Bob slept.",
      "Take a) this.|Take b) that.|Go.",
      "It's in [0, 1).|Ann knew.|It's not in (1, 2].",
      "It rained :( and froze.|Then it thawed :) at last.",
      "It rained :[ and froze.|Then it thawed :] at last.",
    )
  )

  expect marked("He (left. Ann stayed.\n\nBob) slept.") == "He (left.|Ann stayed.|Bob) slept."
}

test "a bracket after an abbreviation doesn't cut its sentence in two" {
  example =
    "Acme Inc. (“We”) sells nuts, etc. (Table 2) in bulk.|So does Bolt Co.|(See below.)|It's new."
  expect_split(example)
  expect reasons(example.replace("|", " ")) == "full_stop abbreviation full_stop end_of_text"
}

// Each of these ends a sentence before "The".
const abbreviated: List<Text> = [
  "Ask Acme Inc.", "Buy nuts, etc.", "It's the U.S.", "Take plan B.", "Ask “Acme Inc.”",
  "Ask Acme Inc.[a]",
]

test "after an abbreviation, a bracket that has no stop last in it begins no sentence" {
  (opener, closer) = each(("(", ")"), ("[", "]"), ("(", "]"))
  inside = each(
    "The Firm",
    "“We”",
    "The Co. and others",
    "See it. Or don't",
    "See (it.) too",
    "See Lee et al. [1]",
    "See ./",
    "The\nFirm",
  )
  expect_split(
    "{each(abbreviated)} {opener}{inside}{closer} {each("sells", "Europe sells")} it.|Go."
  )
  expect_split("Ask Acme Inc. (See it. 😀) and go.")
}

test "after an abbreviation, a bracket that has a stop last in it can begin a sentence" {
  (opener, closer) = each(("(", ")"), ("[", "]"))
  ending = each(".", "?!", "…", "。", ".”", ". ", ". » ", " (it.)", ".[a b]", "!😀", ".*")
  head = each(abbreviated)
  expect_split("{head}|{opener}See below{ending}{closer}|It's new.")
  expect_split("{head} {opener}see below{ending}{closer}")
}

test "a stop is last in its bracket behind a smiley or a joined symbol, but not a spaced one" {
  expect_breaks("Ask Acme Inc.|(The firm left! :) )|We stayed.", "abbreviation exclamation")
  expect_breaks("Ask Acme Inc.|(The firm left.[1]†)|We stayed.", "abbreviation full_stop")
  expect_split("Ask Acme Inc. (The firm left. 😀)|We stayed.")
}

test "a bracket needs no stop if it's unclosed, of another kind, or after no abbreviation" {
  expect_split(
    each(
      "Ask Acme Inc.|(The Firm sells it.",
      "Ask Acme Inc.|⟨The Firm⟩ sells it.",
      "Ask Acme Inc.|“(The Firm)” sells it.",
      "It rained.|(The Firm) sells it.",
      "He said no.|(The Firm) sells it.",
      "Ask Mr. (The Firm.)",
      "Acme Inc.|(The Widget Co.) is here.",
    )
  )

  expect marked("Ask Acme Inc. (The\n\nFirm) now.") == "Ask Acme Inc.|(The|Firm) now."
  expect marked("Ask Acme Inc.\n\n(The Firm) now.") == "Ask Acme Inc.|(The Firm) now."
}

test "a quoted question stays with its speaker" {
  expect_split(
    each(
      `"Why?" Ann asked.|"Go!" Mr. John Lee shouted.|"Well..." I said.`,
      `"Why?"|Ann left.|"Go!"|He said no more.`,
      `"Why?"|"Ann said so."`,
      `"Why?" I asked.`,
      `"Who?"|Ann. said Bob.`,
      `"Go."|Ann asked why.`,
    )
  )
}

test "a speaker isn't looked for in the next paragraph" {
  expect marked("\"Why?\" Ann\n\nasked") == `"Why?"|Ann|asked`
}

test "a speaker's name may have a hyphen or an apostrophe in it" {
  expect_split(`"Why?" Ann O'Brien asked.|"Go!" Mary-Jane shouted.`)
}

test "a speaker's name may be made of any three parts of a name" {
  title = each("", "Dr. ", "J. ", "J.-P. ", "Lt.-Col. ")
  given = each("", "Ann ", "Mary-Jane ", "Ki-moon ")
  family = each("Lee", "O'Brien", "D’Arcy", "Lloyd-O'Hara", "Ørsted")
  expect_split("“Why?” {title}{given}{family} asked.|“Go!”|{title}{given}{family} left.")
  expect_split("“Why?”|{family}'s called it off.|“Why?”|No-one answered.")
}
