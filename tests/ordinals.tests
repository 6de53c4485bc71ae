// How a profile's ordinal words split a text.
import ../sentences { Profile }
import ./helpers { expect_split_with, reasons_with, set_of }

const german = Profile { ordinal_words: set_of("Oktober") }

test "an ordinal ends no sentence before an ordinal word" {
  example = "Wir kamen am 5. Oktober an.|Es war 1999.|Oktober ist kalt.|"
    + "Ich zählte bis 3.|Dann ging ich."
  expect_split_with(german, example)
  expect reasons_with(german, example.replace("|", " "))
    == "full_stop full_stop full_stop full_stop end_of_text"
}

test "an ordinal has one to three digits, of any script" {
  expect_split_with(
    german,
    "Er kam am {each("5", "05", "100", "٣", "１２", "(5", "3.–5")}. Oktober.",
  )
}

test "a blank line ends the sentence all the same, and one line break doesn't" {
  expect reasons_with(german, "Er kam am 5.\n\nOktober ist kalt.") == "blank_line end_of_text"
  expect reasons_with(german, "Er kam am 5.\nOktober ist kalt.") == "end_of_text"
}

test "only white space may come between them" {
  example = each(
    "Er sagte: „Bis zum 5.“|Oktober war gemeint.",
    "(Bis zum 5. )|Oktober war gemeint.",
    "Bis zum 5.[1]|Oktober war gemeint.",
    "Bis zum 5.†|Oktober war gemeint.",
    "Bis zum 5.|„Oktober“ war gemeint.",
    "Bis zum 5.|– Oktober war gemeint.",
  )

  expect_split_with(german, example)
  expect reasons_with(german, example.replace("|", " ")) == "full_stop end_of_text"
}

test "the end of a longer word is no ordinal" {
  expect_split_with(german, "Die Note war {each("1.5", "A5", "5a", "1'000")}.|Oktober ist kalt.")
  expect reasons_with(german, "Die Note war 1.5. Oktober ist kalt.") == "full_stop end_of_text"
}

test "a number with any other stop is no ordinal" {
  expect_split_with(german, "Es war 5{each("!", "?.", "..", "...", " .", "．")}|Oktober ist kalt.")
}

test "an ordinal word matches as it's written" {
  expect_split_with(german, "Er kam am 5.|{each("OKTOBER", "Oktoberfest", "Okt")} ist bald.")
}

test "a new list item still begins a sentence" {
  expect sentences.one_per_line_with("Termine:\n3. Oktober bis 4.\n5. Oktober", german, true)
    == "Termine:\tlist_item\n3. Oktober bis 4.\tlist_item\n5. Oktober\tend_of_text\n"
}
