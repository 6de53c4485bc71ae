import ./helpers { expect_split, marked, reasons }

test "each kind of stop ends a sentence, and is given as the reason" {
  text = "It rained. Did it? It poured! And then... Nothing."
  expect marked(text) == "It rained.|Did it?|It poured!|And then...|Nothing."
  expect reasons(text) == "full_stop question exclamation ellipsis end_of_text"
}

test "a blank line is the reason even after a stop" {
  expect reasons("One.\n\nTwo.") == "blank_line end_of_text"
}

test "a row of stops is one ending" {
  expect_split(each("What?!|No!!!|Yes.", "Quoi ?|Rien !|Bon.", "What ? !|No."))
  expect marked("本当！？はい。") == "本当！？|はい。"
}

test "a period inside a number never ends a sentence" {
  expect_split(
    each(
      "Pi is 3.14159.|It costs $1,000.50.|Add .5 more.",
      "Use version 2.10.3 at 10.0.0.1.|Then stop.",
      "It was 1999.|2000 came next.",
      "値は３．１４です．",
      "It is ٣.١٤ or so.",
    )
  )
}

test "a period inside a word doesn't end a sentence" {
  expect_split("Write to Ann.Lee@example.com.|See example.com/a.html?B=1 too.|.NET is next.")
}

test "a sentence goes on if the next word is in lowercase" {
  expect_split(each("It weighs 5 kilogr. or so.", "She works at Yahoo! in town.", "Why? é tarde."))
}

test "no sentence begins with a comma or its like" {
  expect_split(each("Ask Yahoo! , Bob said.", "Quoi ? ; Rien."))
}

test "a sentence needn't begin with a capital" {
  expect_split(
    each(
      "It sold.|iPhones do.",
      "It sold.|$5 was the price.",
      "Call it.|`open` returns a file.",
      `Call it.|"open" returns a file.|*mode* says how.`,
      "hello there.|how are you?|fine.",
      "Hola.|¿Qué tal?|¡Bien!",
      "यह घर है।|वह पेड़ है।",
      "هل أنت هنا؟|نعم.|جيد.",
      "გამარჯობა.|როგორ ხარ?",
      "It rained.|გამარჯობა.",
    )
  )
}

test "an ellipsis ends a sentence only before a capital" {
  expect_split(
    each(
      "Well... maybe not.",
      "Well… I think so.",
      "Count 1, 2, ... 10 of them.",
      "It was . . . odd.",
      "It ended. . . .|Then came more.",
      "It ended…|Then came more.",
      "... And so on.",
      "It ended .|2 were left .",
    )
  )
}

test "Chinese and Japanese need no space after a stop" {
  expect marked("今天下雨。你去吗？我不去！2020。3人") == "今天下雨。|你去吗？|我不去！|2020。|3人"
}

test "an invisible mark doesn't hide a stop" {
  expect_split("שלום.\u{200f}|מה שלומך?\u{200f}|Wow‼\u{fe0f}|It rained.\u{200b}|It stopped.")
}

test "a long row of silent answers is read only once" {
  expect reasons("“…” ".repeat(100_000)) == "end_of_text"
}
