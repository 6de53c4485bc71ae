import ../sentences
import ./helpers { expect_split, expect_unspaced_split, marked, reasons, spans }

test "a wide period ends a Japanese sentence before a digit" {
  example = "本研究は重要である．|{each("2020", "２０２０")}年に調査を行った．|結果を示す．"
  expect_unspaced_split(example)
  expect reasons(example.replace("|", "")) == "full_stop full_stop end_of_text"
  expect_unspaced_split(
    each(
      "重要である（山田）．|2020年に調べた．",
      "これはコンピューター．|3台ある．",
      "図．|1を見よ．",
    )
  )
}

test "no other period ends one there" {
  expect_unspaced_split(
    each("値は３．１４である．|次へ．", "Ｖｅｒ．２を使う．", "重要である.2020年に調査した.")
  )
}

test "a wide period is a number's after an opening mark, and a full stop after a closing one" {
  enclosed = each(
    `"^"`,
    "'^'",
    "\u{ff02}^\u{ff02}",
    "“^”",
    "‘^’",
    "„^“",
    "«^»",
    "「^」",
    "（^）",
    "[^]",
    "“^\n”",
  )

  expect_unspaced_split("値は{enclosed.replace("^", "．５")}．|2020年だ．|".repeat(2) + "次へ．")
}

test "a number stays whole after a quote that opens a second quotation, with any limit" {
  text = "^甲^は^．５^".replace("^", each(`"`, "'", "\u{ff02}"))
  expect sentences.split(text, max_length: each(0..9)).any(piece => piece.text.contains("．５"))
}

test "a limit can cut after a wide period that's no number's" {
  expect marked("雨（雨（雨）．2020）", 7) == "雨（雨（雨）．|2020）"
}

test "a straight or German quote that closes makes it a full stop, and a Latin letter doesn't" {
  expect spans(`他说："走。"．５人来了。`) == [(0, 20), (20, 35)]
  expect spans("„Geh“．５ Leute") == [(0, 12), (12, 21)]
  expect_split("値はx．５だ。")
}

test "a limit keeps the break at a wide full stop" {
  expect marked("これである．2020年です", 6) == "これである．|2020年で|す"
  expect reasons("これである．2020年です", 6) == "full_stop too_long end_of_text"
}
