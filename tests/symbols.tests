import ./helpers { expect_split, reasons }

test "a symbol doesn't hide the ending before it" {
  example = "Wow!👍🏽|It froze.†|“Stop!—”|She ran.|“Wait!—” he said."
  expect_split(example)
  expect reasons(example.replace("|", " "))
    == "exclamation full_stop exclamation full_stop end_of_text"
  expect_split("Wow!😀|We left.")
}
