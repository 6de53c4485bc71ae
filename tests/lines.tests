import ../sentences

test "each sentence gets a line, however the text was wrapped" {
  text = "  Dr. Lee came\r\n  home. Did\the?\n\nYes"
  expect sentences.one_per_line(text) == "Dr. Lee came home.\nDid he?\nYes\n"
  expect sentences.one_per_line(" \n") == ""
}

test "a reason can follow each sentence" {
  lines = sentences.one_per_line("It\trained. Why?\n\nWell", with_reasons: true)
  expect lines == "It rained.\tfull_stop\nWhy?\tblank_line\nWell\tend_of_text\n"
}

test "no kind of line break is left in a line" {
  line_break = each("\n", "\r", "\u{b}", "\u{c}", "\u{85}", "\u{2028}")
  expect sentences.one_per_line("It {line_break}rained") == "It rained\n"
}

test "spaces that don't break a line are kept" {
  expect sentences.one_per_line("Il  pleut\u{a0}!") == "Il  pleut\u{a0}!\n"
}
