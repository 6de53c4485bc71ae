import ../sentences { Profile }
import ./helpers {
  expect_breaks, expect_split, expect_split_with, marked, reasons, reasons_with, set_of, spans,
}

test "a label stays with its item" {
  expect_split(
    each(
      "1. Mix it.|2. Bake it.|2.1. Wait.|3.) Eat.",
      "A. The first.|II. The second.",
      "## 4. Results",
      "When?|1999.|Bob knows.",
      `"Which?|B."|Bob knew.`,
    )
  )
}

test "each item of a list begins a sentence" {
  expect marked("Shopping\n- eggs\n- milk and\n  bread") == "Shopping|- eggs|- milk and\n  bread"
  expect marked("1. Mix it. Wait\r\n2. Bake it") == "1. Mix it.|Wait|2. Bake it"
  expect marked("Pick\n a) this\n b) that") == "Pick|a) this|b) that"
  expect reasons("Bring:\n• a pen") == "list_item end_of_text"
}

test "a label may be a small Roman numeral, be of full width, or follow an opening mark" {
  expect marked("i. to copy a Work;\nii. moral rights;\niii. other rights.")
    == "i. to copy a Work;|ii. moral rights;|iii. other rights."
  expect reasons("Steps:\n３. Bake") == "list_item end_of_text"
  expect marked("１．はじめに\n２．方法") == "１．はじめに|２．方法"
  expect_split("“1. Mix it.”|(2. Bake it.)")
}

test "a dash or a number that wrapping left at the start of a line isn't an item" {
  expect marked("It was late\n- too late.") == "It was late\n- too late."
  expect marked("See section\n7. It says so.") == "See section\n7.|It says so."
  expect marked("- one\n\nIt was\n- late") == "- one|It was\n- late"
  expect marked("It was:\n-\nlate") == "It was:\n-\nlate"
  expect marked("We met\nJ. Lee and\nK. Day.") == "We met\nJ. Lee and\nK. Day."
}

test "a lone number or abbreviation that wrapping left inside an item doesn't begin another" {
  expect marked("b) Obey the terms added under section\n7. This one counts.")
    == "b) Obey the terms added under section\n7.|This one counts."
  expect marked("- See Smith,\n  p. 12, for more.") == "- See Smith,\n  p. 12, for more."
  expect marked("Roe\nv. Wade and Brown\nv. Board") == "Roe\nv. Wade and Brown\nv. Board"
}

// Each has its labels, and what goes between a label and its item.
table Numbering | labels: Str               | separator: Str {
  digits        | "1 2 3 10"                | ". "
  bracketed     | "8 9 10"                  | ") "
  sections      | "2.1 2.2 3"               | ".\t"
  letters       | "a b c"                   | ". "
  late_letters  | "o p q"                   | ". "
  roman         | "i ii iii iv v vi ix xiv" | ". "
  roman_bracket | "iii iv v"                | ") "
  wide          | "１ ２ １０"              | "．"
  wide_period   | "1 2 3"                   | "．"
  arabic        | "١ ٢ ٣"                   | ". "
}

fn items_of(numbering: Numbering, item: Str) -> List<Text> {
  numbering.labels.words().map(label => "{label}{numbering.separator}{item}")
}

test "a list comes apart into its items, however they're numbered" {
  items = items_of(each(Numbering.all), each("Mix it.", "mix it;", "Mix\n  it", "方法"))
  expect marked(items.join(each("\n", "\r\n  ", "\n\n"))) == items.join("|")
}

test "a label stays with its item after any marks that lead into a sentence" {
  lead_in = each("“", "(", "- ", "• ", "## ", "> ", "**", "« ")
  for item in items_of(each(Numbering.all), "Mix it.") {
    expect marked("{lead_in}{item}") == "{lead_in}{item}"
  }
}

// The numbers and letters in each item are of a kind that its list doesn't use.
test "where an item's line is wrapped makes no difference" {
  (first, second, item) = each(
    ("-", "-", "See p. 12 of Roe v. Wade, in section 7. It says (in 3) to go."),
    ("a)", "b)", "Obey section 7. It says (in 3) to go."),
    ("iv.", "v.", "Obey section 7. It says (in 3) to go."),
    ("1.", "2.", "See p. 12 of Roe v. Wade (or plan b) now."),
  )

  text = "{first} {item}\n{second} {item}"
  for at in first.size + 1..first.size + 1 + item.size {
    if text[at] != ' ' { continue }
    wrapped = "{text[..at]}\n  {text[at + 1..]}"
    expect sentences.one_per_line(wrapped) == sentences.one_per_line(text)
  }
}

test "a list inside another may have just one item" {
  inner = each("- salt", "a) salt", "i. salt")
  expect marked("1. Mix\n{inner}\n2. Bake") == "1. Mix|{inner}|2. Bake"
  expect marked("- Mix\n1. salt\n1. flour") == "- Mix|1. salt|1. flour"
}

test "a lettered clause isn't cut before its lowercase words" {
  start = "{each("(a)", "a)", "a.", "(iv)", "(1)")} {each("The", "the")}"
  expect_split("{start} buyer pays the max. amount by Jan. of each year.")
  expect_split("a) Der Käufer zahlt ggf. die Kosten bzw. die Gebühr.")
  expect_split("(a) it rained. we left.")
}

test "a letter that's no label still begins its sentence in lowercase" {
  expect_split(each("a dog barked.|we left.", "i left.|it rained."))
  expect_split("{each("i.e.", "a.b", "(ab)", "(ill)", "é)", "[a]", "(a )")} it rained.|we left.")
}

test "clauses with a letter and a bracket come apart at their stops" {
  contract =
    "(a) The buyer pays.|(b) The seller delivers.|(c) Both sign.".replace("|", each(" ", "\n"))
  expect spans(contract) == [(0, 19), (20, 44), (45, 59)]
  expect reasons(contract) == "full_stop full_stop end_of_text"
  expect reasons("(a) Is it paid? (b) Is it signed! (iv) Yes.")
    == "question exclamation end_of_text"
  expect_breaks(
    each(
      "a) The buyer pays.|b) The seller delivers.",
      "(i) the buyer pays.|(ii) the seller delivers.",
      "It is agreed.|(a) The buyer pays.",
      "“The buyer pays.”|(b) The seller delivers.",
      "(a) It rose.[1]|(b) It fell.",
      "(a) The buyer pays the max. amount.|(b) The seller delivers.",
      "See subs.|(b) of the Act.",
    ),
    "full_stop",
  )
}

test "so do those with a letter and a period, after another such clause" {
  expect_breaks(
    each(
      "a. The buyer pays.|b. The seller delivers.",
      "i. the buyer pays.|ii. the seller delivers.",
      "It is agreed. a.|The buyer pays.",
    ),
    "full_stop",
  )
}

test "a lettered label begins no sentence where a number wouldn't" {
  expect_split(
    each(
      "See para. (b) of the Act.",
      "Ask Acme Inc. (b) The seller delivers.",
      "He left (tired. (b) Very tired) at six.",
      "(a) The buyer pays;\n(b) The seller delivers.",
    )
  )
}

test "nor does a letter that may be no label" {
  expect_split(
    each(
      "It rained. (ab) Then it froze.",
      "It was in Acme Mfg. v. Jones.",
      "(a) See Acme Mfg. v. Jones now.",
      "a) Der Käufer zahlt ggf. u. a. die Kosten.",
      "a. Der Käufer zahlt ggf. z.B. die Kosten.",
      "a. It is in subs. b.",
      "“a.” v. Jones",
      "好！(a) The buyer pays.",
    )
  )
}

test "a label is found behind opening marks, and after a smiley" {
  expect_breaks(
    each("It rained.|“(b) The seller delivers.”", "It rained.|*(b) We left.*"),
    "full_stop",
  )

  expect_breaks("It was great! :)|(b) We left.", "exclamation")
  expect_split("It rained... (b) The seller delivers.")
}

test "a profile is asked about the number 1, and not about a label or the word after it" {
  others = Profile { starters: set_of("Terms a"), ordinal_words: set_of("Oktober a") }
  expect_split_with(others, "Es gilt ab 3.|{each("(a)", "a)")} Oktober kommt.")
  expect reasons_with(others, "Es gilt ab 3. (a) Oktober kommt.") == "full_stop end_of_text"
  expect_split_with(others, "Ask Widget Inc. (a) Terms apply.")

  one = Profile { starters: set_of("1"), ordinal_words: set_of("1") }
  expect_split_with(one, "Es gilt ab 3. a) Oktober kommt.")
  expect_split_with(one, "Ask Widget Inc.|a) Terms apply.")
  expect_split_with(one, "a. Ask Widget Inc.|{each("b", "ii")}. Terms apply.")
}

test "a limit keeps the break between two clauses" {
  text = "(a) The buyer pays, and signs. (b) Both go."
  expect marked(text, 20) == "(a) The buyer pays,|and signs.|(b) Both go."
  expect reasons(text, 20) == "too_long full_stop end_of_text"
}
