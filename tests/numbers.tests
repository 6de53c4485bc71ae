// Compares each way to write a number with a plain one, after each kind of abbreviation.
import unicode
import ../sentences { Profile }
import ./helpers { expect_split, expect_split_with, set_of }

const profile = Profile {
  abbreviations: set_of("Abb."),
  titles: set_of("Insp."),
  starters: set_of("A I 1999"),
}

// Expects the same breaks and reasons with `number` as with `plain`.
fn expect_treated_as(plain: Str, number: Str, rest: Str) {
  abbreviation = each("Art", "no", "Vol", "etc", "Mr", "U.S", "plan B", "Abb", "Insp")
  head = "See {abbreviation}.{each("", "”", "[1]")}{each(" ", "\n", " (", " *")}"
  expected = sentences.one_per_line_with("{head}{plain}{rest}", profile, with_reasons: true)
  expect sentences.one_per_line_with("{head}{number}{rest}", profile, with_reasons: true)
    == expected.replace(plain, number)
}

test "V, X and a capital with a number are treated as IV is" {
  rest = each("", " of it.", ", p. 3.", ") now.", "(2).", ".2 now.", "–XII.", "--or not.", "' now.")
  expect_treated_as("IV", each("V", "X", "A-1", "I-95", "B\u{2011}2", "Ж-٣", "E\u{301}-1"), rest)
}

test "so is I, before a pause or a bracket" {
  expect_treated_as("IV", "I", "{each(",", ";", ":", ")")} now.")
}

test "a number with a sign is treated as the bare one is" {
  bare = each("50", "3.50", ".50", "５０", "1999")
  expect_treated_as(bare, "{each("$", "€", "+", "#")}{bare}", " now.")
}

test "every currency has such a sign" {
  for code in 0..0x11_0000 {
    if Char.of(u32(code)) is some(sign) and unicode.category(sign) == :currency_symbol {
      expect_split("Pay max. {sign}50 now.")
    }
  }
}

test "a numeral that only a profile lists as a starter is still one" {
  numeral = each("IV", "V")
  czech = Profile { abbreviations: set_of("atd."), starters: set_of(numeral) }
  expect_split_with(czech, "Chléb atd.|{numeral} Praze prší.")
}
