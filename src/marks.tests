import unicode

// The claims about quotes and words share these tests with the code, so every character is tried.
test "letters, digits and accents are Unicode's" {
  for code in 0..0x11_0000 {
    c = Char.of(u32(code)) else continue
    expect is_letter_or_digit(c) == (unicode.is_letter(c) or unicode.is_digit(c))
    expect is_word_part(c)
      == (unicode.category(c).label is "Lu" | "Ll" | "Lt" | "Lm" | "Lo" | "Nd" | "Mn" | "Mc")
  }
}

// followers.stet says so, and tells a closing mark from a symbol by asking about one at a time.
test "every ornament is a symbol, and no symbol is a quote or a bracket" {
  for code in 0..0x11_0000 {
    c = Char.of(u32(code)) else continue
    expect is_symbol(c) or not is_ornament(c)
    expect not (is_symbol(c) and (is_quote(c) or is_bracket(c)))
  }
}
