import ../sentences { Learner }

fn learned(text: Str) -> Text { sentences.learn(text).keys().sorted().join(" ") }

const sample =
  "Insp. Morse wants qty. 4. Insp. Lewis has the qty. in stock. Ask Insp. Frost (qty., too)."

test "what's learned from a sample changes how other text is split" {
  text = "Insp. Japp took qty. 9. He left."
  expect learned(sample) == "Insp. qty."
  expect sentences.one_per_line(text) == "Insp.\nJapp took qty.\n9. He left.\n"
  expect sentences.one_per_line(text, sentences.learn(sample))
    == "Insp. Japp took qty. 9.\nHe left.\n"
}

test "a word needs three periods, and one at least nine times in ten" {
  (with_period, without) = (each(0..=20), each(0..=3))
  text = "Take qty. 4 ".repeat(with_period) + "Take qty 4 ".repeat(without)
  is_learned = with_period >= 3 and with_period * 100 >= 90 * (with_period + without)
  expect learned(text) == if is_learned { "qty." } else { "" }
}

test "a third of its periods have to be in mid-sentence" {
  expect learned("A qty. of it. A qty. The end. A qty.") == "qty."
  expect learned("A qty. of it. A qty. The end. A qty. The end. A qty.") == ""
}

test "a word that only ever ends sentences isn't learned" {
  sentence = each(
    "We came yesterday. Bob left. ",
    "Amen. The people rose. ",
    "FIT FOR ANY PURPOSE. THE RISK IS YOURS ",
    "Amen.\n\nand more ",
    "비가 왔습니다. ",
  )

  expect not learned(sentence.repeat(5)).contains(each("yesterday", "Amen", "PURPOSE", "왔습니다"))
}

test "numbers, ellipses and periods inside a word teach nothing" {
  expect learned(
    each("", "On 12. may ", "Part IV. of it ", "Well... maybe ", "At example.com now ").repeat(5)
  ) == ""
}

test "a word is counted wherever it stands" {
  expect learned("(qty. 1) ex-qty. 2 so...qty. 3") == "qty."
  expect learned("qty. 1 qty. 2 qty. 3 a/qty-based") == ""
}

test "a word is told apart by its case, and may have any letters, periods or an apostrophe" {
  expect learned("Boston, Mass. has mass ".repeat(3)) == "Mass."
  expect learned("на ул. Ленина, the gov't. of a Dipl.Ing. here ".repeat(3))
    == "Dipl.Ing. gov't. ул."
}

test "a learner adds up its documents" {
  var learner = Learner.new()
  for document in ["Take qty. 1", "Take qty. 2", "Take qty. 3"] {
    expect learner.abbreviations().is_empty()
    learner.read(document)
  }

  expect learner.abbreviations().keys() == ["qty."]
  learner.read("Any qty will do")
  expect learner.abbreviations().is_empty()
}
