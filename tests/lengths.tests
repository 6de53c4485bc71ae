import ../sentences { Profile, Sentence }
import ./helpers { marked, reasons, set_of, spans }

test "each piece has its own span, without the white space at a cut" {
  expect sentences.split("We packed the car, and then we drove to the sea.", max_length: 20) == [
    Sentence { text: "We packed the car,", start: 0, end: 18, reason: :too_long },
    Sentence { text: "and then we drove to", start: 19, end: 39, reason: :too_long },
    Sentence { text: "the sea.", start: 40, end: 48, reason: :end_of_text },
  ]

  expect marked("ab \u{a0}\r\n\u{feff}\t cd", each(2..11)) == "ab|cd"
}

test "a sentence that fits is left alone, and 0 is no limit" {
  text = "It rained. We left."
  max_length = each(10, 0)
  expect marked(text, max_length) == "It rained.|We left."
  expect reasons(text, max_length) == "full_stop end_of_text"
}

test "the last piece keeps the sentence's reason" {
  expect marked("It rained. We left.", 9) == "It|rained.|We left."
  expect reasons("It rained. We left.", 9) == "too_long full_stop end_of_text"
}

test "the last pause within the limit wins over any other space" {
  text = "Yes, we all went home; it was late."
  expect marked(text, 22) == "Yes, we all went home;|it was late."
  expect marked(text, 21) == "Yes,|we all went home;|it was late."
  expect marked("So: we all went", 12) == "So:|we all went"
}

test "a narrow pause needs white space after it" {
  expect marked("See a,b or c:d today.", 13) == "See a,b or|c:d today."
}

test "a wide pause needs none" {
  expect sentences.split("今天下雨，我们在家里看书喝茶。", max_length: 6) == [
    Sentence { text: "今天下雨，", start: 0, end: 15, reason: :too_long },
    Sentence { text: "我们在家里看", start: 15, end: 33, reason: :too_long },
    Sentence { text: "书喝茶。", start: 33, end: 45, reason: :end_of_text },
  ]

  pause = each("，", "、", "；", "：")
  expect marked("雨{pause}{each("", " ")}a b c", 6) == "雨{pause}|a b c"
}

test "a word that's too long is cut between characters" {
  expect marked("abcdefghij", 4) == "abcd|efgh|ij"
}

test "a combining mark stays on its letter or sign, even past the limit" {
  mark = each("\u{301}", "\u{93e}", "\u{20e3}", "\u{fe0f}")
  expect marked("cafe{mark}s", 4) == "caf|e{mark}s"
  expect marked("e{mark}a", 1) == "e{mark}|a"
  expect marked("ae{mark}{mark}", 2) == "a|e{mark}{mark}"
  expect marked("雨，{mark}雨", 2) == "雨|，{mark}|雨"
}

test "a combining mark after white space is on nothing" {
  expect marked("ab \u{301}c", 3) == "ab|\u{301}c"
}

test "each piece gets a line, and its length is that in the input" {
  expect sentences.one_per_line("One two\nthree four\n\nFive", with_reasons: true, max_length: 13)
    == "One two three\ttoo_long\nfour\tblank_line\nFive\tend_of_text\n"
  expect sentences.one_per_line("One two\r\nthree four\n\nFive", with_reasons: true, max_length: 13)
    == "One two\ttoo_long\nthree four\tblank_line\nFive\tend_of_text\n"
}

test "a limit works with a profile" {
  profile = Profile { abbreviations: set_of("usw."), starters: set_of("Danach") }
  text = "Wir kauften Brot usw. Danach gingen wir."
  expect sentences.split_with(text, profile, max_length: 18) == [
    Sentence { text: "Wir kauften Brot", start: 0, end: 16, reason: :too_long },
    Sentence { text: "usw.", start: 17, end: 21, reason: :abbreviation },
    Sentence { text: "Danach gingen wir.", start: 22, end: 40, reason: :end_of_text },
  ]

  expect sentences.one_per_line_with(text, profile, max_length: 18)
    == "Wir kauften Brot\nusw.\nDanach gingen wir.\n"
}

test "a number isn't cut at its period, but can be anywhere else" {
  expect marked("3.14", each(1, 2, 3)) == "3.1|4"
  expect marked("价格是３．５元", each(4, 5)) == "价格是|３．５元"
  expect marked("10.0.0.1", 3) == "1|0.0.0.1"
  expect marked("$.50", 2) == "$|.5|0"
  expect marked("1234567", 3) == "123|456|7"
}

test "a period that's no number's can be cut" {
  expect marked("Fig.5", 4) == "Fig.|5"
  expect marked("1999.", 4) == "1999|."
}

test "no piece begins with a closing mark" {
  expect marked("(abc)", 4) == "(ab|c)"
  expect marked("\"abc\"", 4) == "\"ab|c\""
  expect marked("« Il pleut »", 10) == "« Il|pleut »"
  expect marked("“走吧，”他说了。", 6) == "“走吧，”他|说了。"
  expect marked("((a) )b", 2) == "((|a) )|b"
}

test "nor does one begin with a closing quote that wrapping left before a word" {
  expect marked("“我们走，好吧。\n”她来了。", 8) == "“我们走，|好吧。\n”|她来了。"
}

test "an apostrophe or an opening quote is no closing mark" {
  apostrophe = each("'", "’")
  expect marked("don{apostrophe}t", 3) == "don|{apostrophe}t"
  expect marked("So {apostrophe}tis", 4) == "So|{apostrophe}tis"
  expect marked("Er rief »Hallo«", 9) == "Er rief|»Hallo«"
}

test "a note stays whole with its stop" {
  expect marked("It rained.[citation needed] We left.", 24)
    == "It|rained.[citation needed]|We left."
  expect marked("Risk rose.[1, 2]", 14) == "Risk|rose.[1, 2]"
  expect marked("Go.[see page 3]", 9) == "Go|.[see page 3]"
}

test "it does so in a row, and after closing marks" {
  ending = each(".", "。", "?”", "！」", ".**", ". »", ". 😀)", ". :D )", ".[a]", ".[a])")
  note = each("[1, 2]", "[who? Me.²]", "[a\nb]", "¹，²", "[{"1".repeat(41)}]")
  expect marked("ab{ending}{note} cd", each(2, 3)) == "ab|{ending}{note}|cd"
}

test "brackets that are no stop's note can be cut" {
  expect marked("Lee[ab cd]", 7) == "Lee[ab|cd]"
  expect marked("Go. [ab cd]", 7) == "Go. [ab|cd]"
  expect marked("Go.[ab c](d)", 7) == "Go.[ab|c](d)"
  expect marked("Go.†[ab cd]", 7) == "Go.†[ab|cd]"
  expect marked("好。「[ab cd]", 5) == "好。|「[ab|cd]"
  expect marked("Go.\n\n)[ab cd]", 5) == "Go.|)[ab|cd]"
}

test "a note is held to its stop across a smiley and a spaced closing quote" {
  expect spans("“It rose. :) ”[a b] We left.", 10) == [(0, 5), (6, 10), (10, 23), (24, 32)]
}
