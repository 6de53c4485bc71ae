import ../sentences
import ./helpers { expect_split, reasons }

test "a title or a Latin tag never ends a sentence" {
  expect_split(
    each(
      "Mr. and Mrs. He met Prof. Dr. Weber.|They talked.",
      "Read a classic, e.g. The Hobbit.|Cf. The Odyssey.",
      "It was Roe v. Wade, not Ali vs. The World.",
      "MR. SMITH met (Dr. Jones) and ex-Gov. Brown.",
      "Dr. He watched Dr. Who.",
      "Well...Mr. Smith came.",
    )
  )
}

test "other abbreviations end one only before a word that usually starts one" {
  expect_split(
    each(
      "She lives on Elm St.|The house is near St. Mark's.",
      "Apple Inc. Chairman Lee left Acme Co.|He retired.",
      "It's on Feb. 3, as Kim et al. (2020) said.",
      "We met on Elm Dr.|“It's late,” she said.",
    )
  )
}

test "an abbreviation that finishes a phrase ends one before any capital" {
  expect_split("Buy pens, ink, etc. at the shop.|It weighs 5 lbs.|Bob has nuts, etc.|Ann has none.")
  expect reasons("It weighs 5 lbs. 3 oz. Bob knows.") == "abbreviation end_of_text"
}

test "an ordinary word is only an abbreviation before a number" {
  expect_split(
    each(
      "See No. 5, art. IV and p. 12 by Jan. 6.",
      "He said no.|Bob likes art.|Ann ate a fig.|Tell Jan.|Bob left.",
      "No.|I won't.",
      "He has MS.|Doctors know.|It took 5 ms.|Bob came 1st.|Ann didn't.|Cy is Di's.|Ed left.",
    )
  )
}

test "an abbreviation isn't cut from a number that's a letter or has a sign" {
  expect_split(
    each(
      "See Art. V of the Constitution.",
      "See Sec. X of it.",
      "See Vol. I, p. 3 now.",
      "See Fig. A-1 for it.",
      "It cost c. £500 then.",
      "Pay max. $50 now.",
      "Add max. (.5 g) now.",
      "Call Tel. +44 20 now.",
      "See No. #5 now.",
      "See Art. V.|It says so.",
      "She said no. $50 was too much.",
    )
  )
}

test "the same letters and signs can begin a sentence elsewhere" {
  expect_split(
    each(
      "She said no.|I left.",
      "She said no.|X-rays were taken.",
      "She said no.|X\u{2011}rays were taken.",
      "She said no.|X's dog ran.",
      "She said no.|V.I.P. guests came.",
      "She said no.|A-list guests came.",
      "She said no.|#MeToo began.",
      "She said no.|+ 5 more did.",
      "He works at Acme Inc.|A friend does too.",
      "It rained.|$50 was lost.",
      "It rained.|I, for one, left.",
      "See Art.|I of it.",
    )
  )
}

test "initials stay with their name" {
  expect_split(
    each(
      "J. R. R. Tolkien met J. A. Smith and J.K. Rowling.|They talked.",
      "J.-P. Sartre read É. Zola, E\u{301}. Zola and А. С. Пушкин.",
      "The U.S. Senate met at 9 a.m. Monday with a Ph.D. Student.",
    )
  )
}

test "initials can end a sentence" {
  expect_split(
    each(
      "I live in the U.S.|How about you?",
      "We chose plan B.|It worked for you and I.|Did it?",
      "She left at 5 p.m.|I stayed.",
      `He said, "Go to the U.S."|Bob went.`,
    )
  )
}

test "a phrase that opens a sentence isn't one" {
  expect_split("At 5 p.m. I left.|In the U.S. I drive.")
  expect_split("It's 5 p.m.|I left.|At noon or 5 p.m.|I don't mind.")
}

test "a letter or a dotted word isn't always initials" {
  expect_split(
    "It's 20°C.|Ann likes AT&T.|Bob has 3.5.|Cy runs app.js.|Di has example.com.|Ed left."
  )
}

test "the reason says that an abbreviation was overruled" {
  expect reasons("Ask Acme Inc. They left the U.K. We stayed.")
    == "abbreviation initials end_of_text"
}

test "a caller can add abbreviations" {
  text = "Ask Insp. Morse or the Insp. He knows."
  expect sentences.one_per_line(text) == "Ask Insp.\nMorse or the Insp.\nHe knows.\n"

  own = Set<Text>.of([each("Insp.", "Insp", "insp.")])
  expect sentences.one_per_line(text, own) == "Ask Insp. Morse or the Insp.\nHe knows.\n"
}

test "a bracket after a caller's abbreviation doesn't cut its sentence in two" {
  expect sentences.split("Acme GmbH. (“We”) sells tools.", Set<Text>.of(["GmbH."])).size == 1
}

test "a caller's abbreviation with a capital leaves the ordinary word alone" {
  lines = sentences.one_per_line("Boston, Mass. Bay has mass. Ann left.", Set<Text>.of(["Mass."]))
  expect lines == "Boston, Mass. Bay has mass.\nAnn left.\n"
}

test "a caller's abbreviation may have a hyphen or a slash in it" {
  own = Set<Text>.of(["Dipl.-Ing.", "w/o."])
  expect sentences.one_per_line("Ask Dipl.-Ing. Weber. Go w/o. Ann.", own)
    == "Ask Dipl.-Ing. Weber.\nGo w/o. Ann.\n"
}

test "a caller's abbreviation matches however it's spelled, but not as part of a word" {
  inner = each("", ".", "-", ".-", "/", "&", "'", "·", "°", "\u{ad}", "2")
  written = "{each("Qz", "qz", "щ")}{inner}{each("Ing", "T", "m²", "º", "%")}"
  own = Set<Text>.of([each(written, "{written}.")])
  expect sentences.split("Ask {each("", "(", "ex-", "“")}{written}. Weber now.", own).size == 1

  longer = "Ask a{written}. Weber now."
  expect sentences.split(longer, own) == sentences.split(longer)
}
