import unicode

// The claims about quotes and words share these tests with the code, so every character is tried.
test "letters, digits and accents are Unicode's" {
  for code in 0..0x11_0000 {
    c = Char.of(u32(code)) else continue
    expect is_letter_or_digit(c) == (unicode.is_letter(c) or unicode.is_digit(c))
    expect is_word_part(c)
      == (unicode.category(c).label is "Lu" | "Ll" | "Lt" | "Lm" | "Lo" | "Nd" | "Mn" | "Mc")
  }
}
