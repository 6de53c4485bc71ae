import ./helpers { endings, expect_breaks, expect_split, marked, reasons }

test "a citation doesn't hide the ending before it" {
  example = "Risk rose.[1,2]|Smoking mattered.[3–5][a]|Diet didn't.¹,²|"
    + "It's old.[citation needed]|We left."
  expect_split(example)
  expect reasons(example.replace("|", " ")) == "full_stop full_stop full_stop full_stop end_of_text"
}

test "the stop before a note decides, and not one inside it" {
  example = "Lee et al.[1, 2] found it.|“Why?”[note 3]|Nobody knew.[who?]|We left."
  expect_split(example)
  expect reasons(example.replace("|", " ")) == "full_stop question full_stop end_of_text"
}

test "a note stays after a wide stop, and a link doesn't" {
  expect marked("好。[来源请求]他说。") == "好。[来源请求]|他说。"
  expect reasons("好。[来源请求]他说。") == "full_stop end_of_text"
  expect marked("好。[链接](a.html)他说。") == "好。|[链接](a.html)他说。"
}

test "a note may be wrapped, but has no blank line in it" {
  expect_split("It rained.[citation\nneeded]|We left.")
  expect reasons("It rained.[citation\nneeded] We left.") == "full_stop end_of_text"
  expect marked("It rained.[citation\n\nneeded] We left.") == "It rained.[citation|needed] We left."
  expect reasons("It rained.[citation\n\nneeded] We left.") == "blank_line end_of_text"
}

test "code and bare citations end nothing" {
  expect_split(
    each("Call rows.[i].Name or run ls ./ Then wait.", "It rose with age.12 Smoking too.")
  )
}

// Each of these is a note, or a row of them.
const notes: List<Text> = [
  "[a]",
  "[1, 2]",
  "[3–5]",
  "[who?]",
  "[...]",
  "[ ]",
  "[a ]",
  "[ a]",
  "[“a”]",
  "[「注」]",
  "[²]",
  "[a.²]",
  "[See p. 3. Or not!]",
  "[a:\n- b]",
  "[a\r\n1. b\r\n2. c]",
  "[a,]",
  "[{"注".repeat(40)}]",
  "[{"a ".repeat(20)}]",
  "²",
  "¹²",
  "¹,²",
  "¹⁻³",
  "¹–³，⁵",
  "¹--³",
  "[a][b c]",
  "[a]¹,²[b.]",
]

// The note goes at the ^.
test "every note ends a sentence, or doesn't, as [1] does" {
  others: List<(Text, Text)> = [
    ("It rained.^We left.", ""),
    ("It rained.^, We said.", ""),
    ("Quoi ?^|Rien.", "question"),
    ("Ask Dr.^ Lee.", ""),
    ("“Why?^”|We left.", "question"),
    ("(“Why?^”^)^|We left.", "question"),
    ("**Go.**^|We left.", "full_stop"),
    ("« Viens. »^|Il part.", "full_stop"),
    ("( Why? )^|Ann asked.", "question"),
    ("Er ging.|»›Geh‹ doch.^«", "full_stop"),
  ]

  (example, reason) = each(endings + others)
  expect_breaks(example.replace("^", each(notes + ["[1]"])), reason)
}

test "every note stays with its sentence where there are no spaces" {
  example =
    each("好。^|他说。", "“好！”^|他说。", "（好？^）^|他说。", "「好。」^と言った。", "１．^|方法")
  with_note = example.replace("^", each(notes + ["[1]"]))
  expect marked(with_note.replace("|", "")) == with_note
}

test "what isn't a note ends nothing, and begins the sentence after a wide stop" {
  other =
    each("[]", "[{"a".repeat(41)}]", "[a (b) c]", "[a[b]c]", "[a（b）]", "[a", "[a](b)", "[1](b)")
  expect_split("It rained.{other} We left.")
  expect marked("好。{other}他说。") == "好。|{other}他说。"
}

test "a note has no wide stop in it" {
  stop = each("。", "｡", "．", "？", "！")
  expect marked("好。[真{stop}]他说。") == "好。|[真{stop}]|他说。"
}

test "a link needs the end of its address" {
  expect marked("好。[注](他说。") == "好。[注]|(他说。"
}

test "a comma or a dash is only part of a note between raised digits" {
  expect_split("It rained.¹{each(",", "⁻", ",2")} We left.")
  expect marked("好。¹——他说。") == "好。¹|——他说。"
}

test "brackets that aren't joined to a stop are no note" {
  expect_split(
    each("It rained.|[Who?]|We left.", "Ask Lee[who?]|We left.", "« Viens »[qui?]|Il part.")
  )
}

test "a footnote's number may be long, or lack its bracket" {
  number = "1".repeat(41)
  expect_split("It rained.[{number}]|It froze.[12|We left.")
  expect marked("好。[{number}]他说。") == "好。[{number}]|他说。"
}
