import ../sentences { Profile }
import ./helpers {
  endings, expect_split, expect_split_with, marked, reasons, reasons_with, set_of, spans,
}

test "a smiley doesn't hide the ending before it" {
  expect spans("It was great! :) We left.") == [(0, 16), (17, 25)]
  expect reasons("It was great! :) We left.") == "exclamation end_of_text"
  expect reasons("It was great. ;-) We left.") == "full_stop end_of_text"
  expect_split(
    each("It was great. ;-)|We left.", "It was great!:D|We left.", "“It broke.” :( :(|We left.")
  )
}

test "nor does it make one" {
  expect_split(
    each(
      "It was great! :) and we left.",
      "Ask Mr. :) Lee now.",
      "It was great! :)",
      "It was great :) We left.",
    )
  )
}

test "what's only like a smiley still goes on with the sentence" {
  other = each(":", ":-", ":--)", ":))", ":),", ":Do", ":d", ":O", "：)", ":):)")
  expect_split("It was great!{each("", " ")}{other} We left.")
}

test "after a stop's emoji, a smiley needs white space before it" {
  expect_split(each("Great!😀 :)|We left.", "Great!😀:) We left."))
}

test "a blank line ends a sentence on either side of a smiley" {
  expect marked("Great!\n\n:) We left.") == "Great!|:) We left."
  expect marked("Great! :)\n\n:) We left.") == "Great! :)|:) We left."
  expect reasons("Great! :)\n\nwe left.") == "blank_line end_of_text"
}

// The smileys go at the ^.
test "an ending is judged as if its smileys weren't there" {
  others: List<Text> = [
    "it rained.^|we left.",
    "Well . . .^|We left.",
    "Ask Yahoo!^ , Bob said.",
    "See No.^ 5 now.",
    "Es war am 3.^ Oktober.",
    "Es war am 3.[a]^|Oktober ist kalt.",
    "“Why?^ ”^ Ann asked.",
    `"He said, 'Go. '"^|We left.`,
    "**Go!**^|We left.",
    "« Viens.^ »[1]^|Il part.",
    "He left (so (tired. 😀)^ Very) at six.",
    "It rained.^|It froze.|Take b) now.",
    "Ask Acme Inc.^ (The Firm) now.",
    "Ask Acme Inc.|(See below.^ )|It's new.",
    "「好！」^ と言った。",
  ]

  example = each(endings.map(ending => ending.0) + others)
  smiley = "{each(":", ";")}{each("", "-")}{each(")", "(", "D", "P")}"
  with_smileys = example.replace("^", each(smiley, " {smiley}", "\n{smiley}\u{a0}{smiley}"))
  profile = Profile { ordinal_words: set_of("Oktober") }
  expect_split_with(profile, with_smileys)
  expect reasons_with(profile, with_smileys.replace("|", " "))
    == reasons_with(profile, example.replace("^", "").replace("|", " "))
}
