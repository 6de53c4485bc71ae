// Tries every quote, bracket, emoji, dash and invisible mark in Unicode's tables, and not a list of
// ours.
import unicode
import ./helpers { expect_split, marked }

fn chars_with(property: Str) -> List<Char> {
  ranges = unicode.property_ranges(property) else panic("Unicode has no {property}")
  var found = List<Char>()
  for i in 0..ranges.size by 2 {
    for code in ranges[i]..=ranges[i + 1] {
      found.push(Char.of(u32(code)) else panic("{property} has a surrogate"))
    }
  }

  found
}

// Any closing bracket matches any opening one, so each is tried with a round one.
test "every bracket that isn't a quote makes an aside" {
  quotes = chars_with("Quotation_Mark")
  for opener in chars_with("Ps") {
    gap = if quotes.has(opener) { "|" } else { " " }
    expect_split("He left {opener}at six.{gap}Or so) and slept.|Ann stayed.")
  }

  for closer in chars_with("Pe") {
    gap = if quotes.has(closer) { "|" } else { " " }
    expect_split("He left (at six.{gap}Or so{closer} and slept.|Ann stayed.")
  }
}

test "every quote that can close keeps a quotation with its speaker" {
  for quote in chars_with("Quotation_Mark") {
    if unicode.category(quote) == :open_punctuation { continue }
    expect_split("Why?{quote} Ann asked.|Go.{quote}|Bob went.")
  }
}

test "every quote that's the same at both ends is paired up" {
  for quote in chars_with("Quotation_Mark") {
    if unicode.category(quote) != :other_punctuation { continue }
    expect marked("他说：{quote}走。{quote}她笑了。{quote}好。{quote}")
      == "他说：{quote}走。{quote}|她笑了。|{quote}好。{quote}"
  }
}

test "no invisible mark around the space after a stop changes whether a sentence ends" {
  example = "It rained.|“Did it?”|Ask Dr.^Lee on Elm St.|He has 5 kilogr.^or so.[1]|Good…|Bye."
  for mark in chars_with("Default_Ignorable_Code_Point") {
    // The byte order mark is white space, Hangul's fillers are letters, and most codes are spare.
    if mark == '\u{feff}' or unicode.category(mark) is :other_letter | :unassigned { continue }
    expect_split(example.replace("|", "{mark}|{mark}").replace("^", "{mark} {mark}"))
  }
}

test "every emoji and dash stays with the stop that it's joined to, and hides nothing" {
  for symbol in chars_with(each("Emoji", "Pd")) {
    // The digits, # and * are only emoji as keycaps, and ‼ and ⁉ are stops.
    if symbol is '0'..='9' | '#' | '*' | '‼' | '⁉' { continue }
    expect_split("Wow!^|“Go.^”|(好。^)|好！^|Ask Dr.^ Lee.".replace("^", "{symbol}"))
  }
}

test "only a Chinese or Japanese letter or a closing mark lets ． end a sentence before a digit" {
  scripts = ["Han", "Bopomofo", "Hiragana", "Katakana"].flat_map(name => chars_with("sc={name}"))
  letters =
    Set.of(scripts + "ーｰ〆\u{ff9e}\u{ff9f}".char_list()).intersection(Set.of(chars_with("L")))
  closers = Set.of(chars_with("Pe") + chars_with("Pf"))
  for code in 0..0x2_0100 {
    c = Char.of(u32(code)) else continue
    expect (c, marked("{c}．2").ends_with("．|2")) == (c, letters.has(c) or closers.has(c))
  }
}
