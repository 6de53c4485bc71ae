import ./helpers { expect_split, marked, reasons, spans }

test "a smiley doesn't hide the ending before it" {
  expect spans("It was great! :) We left.") == [(0, 16), (17, 25)]
  expect reasons("It was great! :) We left.") == "exclamation end_of_text"
  expect reasons("It was great. ;-) We left.") == "full_stop end_of_text"
  expect_split(
    each("It was great. ;-)|We left.", "It was great!:D|We left.", "“It broke.” :( :(|We left.")
  )
}

test "nor does it make one" {
  expect_split(
    each(
      "It was great! :) and we left.",
      "Ask Mr. :) Lee now.",
      "It was great! :)",
      "It was great :) We left.",
    )
  )
}

test "what's only like a smiley still goes on with the sentence" {
  other = each(":", ":-", ":--)", ":))", ":),", ":Do", ":d", ":O", "：)", ":):)")
  expect_split("It was great!{each("", " ")}{other} We left.")
}

test "a blank line ends a sentence on either side of a smiley" {
  expect marked("Great!\n\n:) We left.") == "Great!|:) We left."
  expect marked("Great! :)\n\n:) We left.") == "Great! :)|:) We left."
  expect reasons("Great! :)\n\nwe left.") == "blank_line end_of_text"
}
