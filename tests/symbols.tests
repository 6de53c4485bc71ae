import ./helpers { endings, expect_split, marked, reasons }

test "a symbol doesn't hide the ending before it" {
  example = "Wow!👍🏽|It froze.†|“Stop!—”|She ran.|“Wait!—” he said."
  expect_split(example)
  expect reasons(example.replace("|", " "))
    == "exclamation full_stop exclamation full_stop end_of_text"
  expect_split("Wow!😀|We left.")
}

const symbols: List<Text> = [
  "😀",
  "👍🏽",
  "❤\u{fe0f}\u{200d}🔥",
  "🇫🇷",
  "1\u{fe0f}\u{20e3}",
  "#\u{20e3}",
  "*\u{fe0f}\u{20e3}",
  "†",
  "‡",
  "—",
  "--",
  "😀†–2\u{fe0f}\u{20e3}",
]

// The symbols go at the ^.
test "an ending is judged as if its symbols weren't there" {
  others: List<Text> = [
    "“Why?^” Ann asked.",
    "(“Why?^”^)^|We left.",
    "“Why?^”[a]|We left.",
    "**Go!^**^|We left.",
    "« Viens.^ »|Il part.",
    "( Go.^ )^|We left.",
    "“好！^”^|他说。",
  ]

  example = each(endings.map(ending => ending.0) + others)
  with_symbols = example.replace("^", each(symbols))
  expect_split(with_symbols)
  expect reasons(with_symbols.replace("|", " "))
    == reasons(example.replace("^", "").replace("|", " "))
}

test "symbols stay after a French closing quote, unless a keycap's digit makes it a German one" {
  symbol = each(symbols)
  if symbol.starts_with("1") {
    expect_split("Er ging.|»{symbol} Geh.«")
  } else {
    expect_split("« Viens.{symbol} »{symbol}|Il part.")
  }
}

test "symbols that lead up to anything but a space or a closing mark still end nothing" {
  symbol = each(symbols)
  expect_split("It rained.{symbol}{each("x", "/", "(", "„", "[1]")} We left.")
  expect marked("好！{symbol}他说。") == "好！|{symbol}他说。"
}

test "other marks still end nothing" {
  expect_split(
    "It rained.{each("/", "</p>", ">", "+", "=", "~", "^", "#", "°", "$", "1", "😀>")} We left."
  )
}

test "the start of an HTML comment ends nothing" {
  expect_split(
    each(
      "Go <!-- Not yet --> now.",
      "<!--\nNot yet.|It's late -->",
      "Go.|<!--- Not yet ---> now.",
      "Type “<!--” First.",
      "Acme Inc. (The tag is <!--) sells tools.",
    )
  )
}

test "dashes after any other exclamation mark still leave it an ending" {
  expect_split(each("“Stop!--”|She ran.", "Go <!-|Not yet.", "Go <!!--|Not yet."))
}

test "a long vowel after a stop doesn't take the closing quote from its sentence" {
  expect marked("「はい！ー」彼は言った。") == "「はい！ー」|彼は言った。"
  expect reasons("「はい！ー」彼は言った。") == "exclamation end_of_text"
  expect marked("「はい！ー」と彼は言った。") == "「はい！ー」と彼は言った。"
}

test "after a stop, a row of long vowels does what dashes do" {
  head = each(
    "「はい！",
    "「『はい。』",
    "「はい！♪",
    "「はい！[注]",
    "(Go. ",
    "“Stop!",
    "Yes！",
    "It rained. ",
    "'はい！",
  )
  rest = each(
    "」彼は",
    "」と言った",
    "♪」彼は",
    " 」 彼は",
    "彼は",
    "and so",
    " We left",
    "” Ann said",
    "'Tom",
    "",
  )
  row = each("ー", "ーーー", "ｰ")
  dashes = "—".repeat(row.char_count())
  expect marked("{head}{row}{rest}") == marked("{head}{dashes}{rest}").replace(dashes, row)
  expect reasons("{head}{row}{rest}") == reasons("{head}{dashes}{rest}")
}

test "a long vowel is still a letter in its word" {
  expect marked("コーヒー。「ユーザー」だ。あー。") == "コーヒー。|「ユーザー」だ。|あー。"
}
