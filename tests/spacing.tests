import ../sentences { Sentence }
import ./helpers { marked, reasons }

test "a text with no ink has no sentences" {
  expect sentences.split(each("", " ", "\n\n\t", "\u{feff}", "\u{a0}\u{3000}")).is_empty()
}

test "a span counts bytes, and leaves out the white space around it" {
  expect sentences.split("\u{feff} Café\n\n  au lait \n") == [
    Sentence { text: "Café", start: 4, end: 9, reason: :blank_line },
    Sentence { text: "au lait", start: 13, end: 20, reason: :end_of_text },
  ]
}

test "a blank line ends a sentence, however it's written" {
  gap = each(
    "\n\n",
    "\r\n\r\n",
    "\r\r",
    " \n \t\n ",
    "\n\u{a0}\n",
    "\n\u{c}\n",
    "\n\n\n",
    "\u{2029}",
  )
  expect marked("A title{gap}and more") == "A title|and more"
  expect reasons("A title{gap}and more{gap}") == "blank_line end_of_text"
}

test "a wrapped line doesn't end a sentence" {
  gap = each("\n", "\r\n", "\r", " \n  ", "\n\u{c}", "\u{2028}")
  expect marked("We met{gap}Ann and{gap}Bo") == "We met{gap}Ann and{gap}Bo"
}
