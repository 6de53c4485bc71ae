import ./helpers { expect_breaks, expect_split, expect_unspaced_split, marked, reasons, spans }

test "closing quotes and brackets stay with the sentence that they close" {
  expect_split(
    each(
      `He said, "Go home."|Then he left.`,
      `“Go home.”|‘Why?’|(Nobody knew.)|[The end.]|Fine.`,
      `She said, "He told me, 'Go.'"|"Really?"|'Yes.'`,
      "Er sagte: „Geh.“|»Warum?«|Darum.",
      "**Note.**|It's done.",
    )
  )
}

test "a closing mark stays even if there's a space before it" {
  expect_split(
    each(
      "« Bonjour. »|« Ça va ? »|Il part.",
      "( It rained. )|It stopped.",
      "“It rained.\n”|It stopped.",
      `" It rained . "|" It stopped . "|Good .`,
      `"He said, 'Go. ' "|They went.`,
      "„Er sagte: (Geh. )“|Sie ging.",
    )
  )
}

test "a closing mark stays even if a dash or a symbol comes before it" {
  expect_split("(It rained. 😀)|It stopped.|“Stop! —”|She left.")
  expect marked("“好！——”他笑了。「はい！♪」彼は笑った。")
    == "“好！——”|他笑了。|「はい！♪」|彼は笑った。"
}

test "a symbol that's joined to the end of a sentence stays with it" {
  expect_split("*« Il pleut. »*|Il part.")
  expect marked("**好。**\n\n好！😀") == "**好。**|好！😀"
}

test "a symbol begins the next sentence if no closing mark comes straight after it" {
  expect_split(
    each(
      "(It rained.|😀 It stopped.)",
      "It rained.|—’Tis over.|*»Geh.«*|—“…”",
      "It ends the call.|`)` comes last.",
    )
  )

  expect marked("(It rained. 😀\n\n) Go.") == "(It rained.|😀|) Go."
  expect marked("These close:\n- ) and\n- ] too") == "These close:|- ) and|- ] too"
}

test "a straight quote after a space closes its quotation if only more marks follow it" {
  expect_split(
    each(
      `"He said, 'Go. '"|They went.`,
      `He said "Go. ".|They went.`,
      `Did he say "Go. "?|He did.`,
      `'It's Ann's dog. '"|It ran.`,
    )
  )
}

test "a German quote closes its quotation whatever is around it" {
  expect_split(
    each(
      "„Geh.\n“|Sie ging.",
      "„Er sagte: ‚So geht’s. ‘“|Sie ging.",
      "(„Er (ging. )“)|Sie ging.",
      "»Er sagte: ›Geh. ‹ «|Sie ging.",
    )
  )

  expect marked("„好。“他笑了。") == "„好。“|他笑了。"
}

test "a German quote opens a quotation that begins with another mark" {
  expect_split("Er ging.|»›Geh‹, sagte er.«|»(Geh) doch.«|Sie ging.|»… und dann?«")
}

test "the same marks open an English or a French quotation once that one is closed" {
  expect_split(
    each(
      "„Geh.“|“ Go. ”|»Geh.«|« Va. »|« Oui. »",
      "„Idź.”|“ Go. ”|‚Idź.’|‘ Go. ’",
      "„Er sagte es.|“Go,” he said.",
    )
  )

  expect marked("„Geh.\n\nEr ging. “ Go. ”") == "„Geh.|Er ging.|“ Go. ”"
}

test "a straight quote at the end of a word opens nothing" {
  expect_split(
    each(
      `He is 6", they say.|" Go . "|Bye.`,
      `He is tall (6").|" Go . "|Bye.`,
      "He said 'go' twice.|' Go . '|Bye.",
    )
  )
}

test "a speech is opened again on a new line, even before another mark" {
  again = each(`"Go."`, `"'Go,' I said."`, `"(Go.)"`, `"$5 is all."`)
  expect marked("\"It rained.\n{again}") == "\"It rained.|{again}"
}

test "a mark that opens a word begins the next sentence" {
  expect_split(
    each("It rained.|’Tis over.", "It rained.|'Twas cold.", `It rained.|"Good," I said.`)
  )
}

test "a quotation can hold several sentences" {
  expect_split(`He said, "Stop.|Go home."|She went.`)
}

test "a sentence goes on after a quotation if the next word is in lowercase" {
  expect_split(
    each(
      `"Why?" she asked.|"Stop!" (he cried) and ran.`,
      `and then "why?" she asked.`,
      "« Pourquoi ? » dit-il.",
      `They sang "Help!", "Why?" and more.`,
    )
  )
}

test "a stop that's alone in brackets ends nothing" {
  expect_split(each("He ate ten (!) Mars bars.", "She wrote [...] The rest is lost."))
}

test "a footnote stays with its sentence" {
  expect_split("It rained.[1][23]|It stopped.²|“It froze.”[4]|See a[1] Then.")
}

test "a footnote stays after a wide stop or a spaced closer, and so does a closer after it" {
  expect marked("下雨了。[1][23]雨停了。²（天晴了。[4]）好。[注]好。")
    == "下雨了。[1][23]|雨停了。²|（天晴了。[4]）|好。[注]|好。"
  expect_split("« Il pleut. »[1]|Il part.|« Il neige. »²|[3] est un livre.")
}

test "closing marks stay where there are no spaces" {
  expect marked("「はい。」「いいえ。」彼は笑った。") == "「はい。」|「いいえ。」|彼は笑った。"
  expect marked("「はい。」と言った。次。") == "「はい。」と言った。|次。"
  expect marked(`他走了。"你好。"她笑了。“再见！”好。`)
    == `他走了。|"你好。"|她笑了。|“再见！”|好。`
}

test "a straight quote between Chinese characters isn't an apostrophe" {
  expect marked("他说'走。'她笑了。") == "他说'走。'|她笑了。"
}

test "a quote of full or half width is a quote too" {
  expect marked("他说：\u{ff02}走。\u{ff02}她笑了。") == "他说：\u{ff02}走。\u{ff02}|她笑了。"
  expect marked("｢はい｡｣と言った｡") == "｢はい｡｣と言った｡"
}

test "a quote that's left open doesn't reach into the next paragraph" {
  expect marked("\"It rained.\n\nIt froze. \" Go . \" Bye.")
    == `"It rained.|It froze.|" Go . "|Bye.`
}

test "a blank line ends a sentence even before a closing mark" {
  expect marked("(It rained.\n\n) It froze.") == "(It rained.|) It froze."
}

test "a curly quote closes its quotation even between white space and a word" {
  text = "他说：“我们走吧。\n”她没有回答。"
  expect spans(text) == [(0, 31), (31, 49)]
  expect reasons(text) == "full_stop end_of_text"
  expect_unspaced_split(
    each(
      "他说：“我们走吧。 ”|她没有回答。",
      "他说：‘我们走吧。\n’|她没有回答。",
      "他说：“她说：‘走吧。’\n”|她没有回答。",
    )
  )
}

test "a quote there begins the next sentence if it may not be a closing one" {
  expect marked("他说：“我们走吧。\n\n”她没有回答。") == "他说：“我们走吧。|”她没有回答。"
  expect reasons("他说：“我们走吧。\n\n”她没有回答。") == "blank_line end_of_text"
  expect marked("\"第一段。\n\"第二段。\"他说。") == `"第一段。|"第二段。"|他说。`
  expect_split(each("‘We left.|’Tis so.’|He came.", "Han gick.|”Nej”, sa hon."))
}

test "a curly quote can begin a word once no quotation of its style is open" {
  closed =
    each("“Go.”", "“Say “go” now.”", "„Geh.“", "„Sag „geh“ doch.“", "„Sag “go” doch.“", "‘Go.")
  expect_split("{closed}|Han gick.|”Nej”, sa hon.")
  expect_split("{each("‘Go.’", "‚Geh.‘", "“Go.")}|好。|’她来了。")
}

test "an English quotation and a German one can nest either way round" {
  expect_breaks("„Er sagte “go.|Now.”|Dann ging er.“|Sie blieb.", "full_stop full_stop full_stop")
  expect_breaks("“He said „Geh.|Jetzt.“ and left.”|We stayed.", "full_stop full_stop")
}
