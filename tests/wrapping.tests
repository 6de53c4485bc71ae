// Writes passages with no spaces between their words, in which wrapping may have left white space
// before any closing mark. The writer knows where each of those marks is.
import ../sentences
import ./helpers { marked }

table Style    | opener: Str | closer: Str {
  curly        | "“"         | "”"
  curly_single | "‘"         | "’"
  corner       | "「"        | "」"
}

// The last four have marks in them that close none of the quotations around them.
table Clause | text: Str {
  chinese    | "下雨了"
  hiragana   | "あめだ"
  katakana   | "コーヒーだ"
  korean     | "비가 왔다"
  apostrophe | "他读don’t了"
  elision    | "他读 ’Tis 了"
  german     | "他读„Geh“了"
  polish     | "他读„Idź”了"
}

table Space | text: Str {
  joined    | ""
  space     | " "
  new_line  | "\n"
  indented  | "\r\n\u{3000}"
}

// One sentence. Each of `closes` closes the innermost quotation that's open, after that space.
data Plan { opens: List<Style>, clause: Clause, closes: List<Space> }

test "no sentence or piece begins with a closing quote, wherever its line is wrapped" (
  plans: List<Plan>,
) {
  var open = List<Style>(), text = "", closers = Set<Size>(), ends = List<Size>()
  for plan in plans {
    for style in plan.opens.first_items(3) {
      text.add("他说：{style.opener}")
      open.push(style)
    }

    text.add("{plan.clause.text}。")
    for space in plan.closes.first_items(2) {
      style = open.pop() else break
      text.add(space.text)
      closers.add(text.size)
      text.add(style.closer)
    }

    ends.push(text.size)
  }

  expect sentences.split(text).map(sentence => sentence.end) == ends
  for max_length in [1, 3, 8] {
    expect not sentences.split(text, max_length: max_length).any(piece => closers.has(piece.start))
  }
}

test "an opening quote that's last on its line stays with the stop that it's joined to" {
  expect marked("他走了。“\n你好。”") == "他走了。“|你好。”"
}
