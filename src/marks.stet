// Says what each punctuation mark can do.
import unicode
import ./spacing

// The marks that can end a sentence. Only a `period` is also used for abbreviations.
pub type Stop = period | full_stop | question | exclamation | ellipsis

// The full stops are those of Chinese and Japanese, Devanagari, Urdu, Armenian, Ethiopic, Burmese
// and Khmer.
pub fn stop_of(c: Char) -> Stop? {
  match c {
    '.' => :period
    '。' | '｡' | '．' | '।' | '॥' | '۔' | '։' | '።' | '။' | '។' => :full_stop
    '?' | '？' | '؟' | '፧' | '‽' | '⁇' | '⁈' | '⁉' => :question
    '!' | '！' | '‼' => :exclamation
    '…' => :ellipsis
    else => none
  }
}

pub fn is_stop(c: Char) -> Bool { stop_of(c) is not none }

// Chinese and Japanese put no space after a stop.
pub fn is_wide_stop(c: Char) -> Bool {
  claim if result { unicode.category(c) == :other_punctuation }

  c is '。' | '｡' | '．' | '？' | '！'
}

// A comma or its like, with which no sentence begins.
pub fn is_pause(c: Char) -> Bool { c is ',' | ';' | ':' | '、' | '，' | '；' | '：' | '،' }

pub fn is_comma(c: Char) -> Bool { c is ',' | '，' | '、' | '،' }

pub fn is_hyphen(c: Char) -> Bool { c is '-' | '\u{2010}' | '\u{2011}' }

pub fn is_bullet(c: Char) -> Bool { c is '-' | '*' | '+' | '•' | '◦' | '‣' }

// What may be joined to the front of a number, as in $50, +44 and #5.
pub fn is_number_sign(c: Char) -> Bool { c is '+' | '#' or unicode.category(c) == :currency_symbol }

// German's low quotes count as brackets, since they only ever open.
pub fn is_opening_bracket(c: Char) -> Bool { unicode.category(c) == :open_punctuation }

pub fn is_closing_bracket(c: Char) -> Bool { unicode.category(c) == :close_punctuation }

// Unlike the two tests above, this leaves out quotes.
pub fn is_bracket(c: Char) -> Bool {
  unicode.category(c) is :open_punctuation | :close_punctuation and not is_quote(c)
}

pub fn is_quote(c: Char) -> Bool {
  c is '"' | '\'' | '\u{ff02}' | '＇'
    or unicode.category(c) is :initial_punctuation | :final_punctuation
    or is_bracket_quote(c)
}

// The quotes that Unicode classes as brackets.
fn is_bracket_quote(c: Char) -> Bool {
  c is '„' | '‚' | '⹂' | '「'..='』' | '\u{301d}'..='\u{301f}' | '﹁'..='﹄' | '｢' | '｣'
}

// What may stand after a stop without hiding it: a closing mark, the end of some emphasis in
// Markdown, a footnote's raised number, or something invisible.
pub fn is_trailer(c: Char) -> Bool {
  claim if result { not is_stop(c) and not spacing.is_white(Int(c)) }

  is_quote(c) or is_closing_bracket(c) or is_raised_digit(c) or is_formatting(c)
}

pub fn is_formatting(c: Char) -> Bool { c is '*' | '_' or is_invisible(c) }

// A direction mark, a zero-width space or the like. The byte order mark is white space instead.
fn is_invisible(c: Char) -> Bool { unicode.is_default_ignorable(c) and c != '\u{feff}' }

pub fn is_raised_digit(c: Char) -> Bool { c is '⁰' | '¹' | '²' | '³' | '⁴'..='⁹' }

// What may stand between the raised digits of a note. A minus sign is often set for a dash.
pub fn is_comma_or_dash(c: Char) -> Bool {
  is_comma(c) or c is '⁻' | '−' or unicode.category(c) == :dash_punctuation
}

// A dash, a dagger, or any part of an emoji but the key of a keycap. These are the symbols that
// don't hide a stop. Others, such as < and =, are more likely to be code.
pub fn is_ornament(c: Char) -> Bool { c is '†' | '‡' | '\u{20e3}' or is_dash(c) or is_emoji(c) }

// This is for what follows a stop, where a long vowel has no syllable to lengthen.
fn is_dash(c: Char) -> Bool { unicode.category(c) == :dash_punctuation or is_long_vowel(c) }

// Unicode calls Japanese's ー a letter, though of no one script.
pub fn is_long_vowel(c: Char) -> Bool { c is 'ー' | 'ｰ' }

// Unicode also counts the keys of keycaps, and the stops ‼ and ⁉.
fn is_emoji(c: Char) -> Bool { c > '9' and not is_stop(c) and emoji.has(Int(c)) }

const emoji = codes_with("Emoji")

fn codes_with(property: Str) -> Set<Int> {
  ranges = unicode.property_ranges(property) else panic("Unicode has no {property}")
  var codes = Set<Int>()
  for i in 1..ranges.size by 2 {
    for code in ranges[i - 1]..=ranges[i] { codes.add(code) }
  }

  codes
}

// A dash, an emoji or any part of one, Markdown's emphasis, or the like. A backtick isn't one,
// since it quotes what follows it.
pub fn is_symbol(c: Char) -> Bool {
  claim if result { not is_stop(c) and unicode.category(c) != :decimal_number }

  match unicode.category(c) {
    :dash_punctuation | :math_symbol | :other_symbol => true
    :nonspacing_mark | :enclosing_mark | :format => true
    :modifier_symbol => c != '`'
    // Two emoji fall here. Looking them up would cost every letter of the text a search.
    else => c is '*' | '_' | '†' | '‡' | '・' | 'ℹ' | '〽' or is_long_vowel(c)
  }
}

// This asks for the category, as the other tests do, so that a proof can tell them apart.
pub fn is_letter_or_digit(c: Char) -> Bool {
  unicode.category(c) is :uppercase_letter | :lowercase_letter | :titlecase_letter
    | :modifier_letter | :other_letter | :decimal_number
}

// An accent may be a character of its own, after its letter.
pub fn is_accent(c: Char) -> Bool { unicode.category(c) is :nonspacing_mark | :spacing_mark }

// An accent, or a mark that goes around its character, as a keycap's does.
pub fn is_combining(c: Char) -> Bool { is_accent(c) or unicode.category(c) == :enclosing_mark }

pub fn is_word_part(c: Char) -> Bool { is_letter_or_digit(c) or is_accent(c) }

// Unicode gives 〆 and the half-width voicing marks no one script, as it does ー.
pub fn is_chinese_or_japanese_letter(c: Char) -> Bool {
  unicode.is_letter(c)
    and (unicode.script(c) is :han | :bopomofo | :hiragana | :katakana
      or is_long_vowel(c)
      or c is '〆' | '\u{ff9e}' | '\u{ff9f}')
}

// A Chinese, Japanese or Korean letter.
pub fn is_cjk_letter(c: Char) -> Bool {
  is_chinese_or_japanese_letter(c) or (unicode.is_letter(c) and unicode.script(c) == :hangul)
}

// Chinese, Japanese and Korean have no apostrophes, and their quotes often stand between letters.
pub fn takes_apostrophe(c: Char) -> Bool { is_word_part(c) and not is_cjk_letter(c) }

// What may stand before a sentence's first word without being any part of it.
pub fn is_lead_in(c: Char) -> Bool {
  c is '¿' | '¡' | '*' | '_' | '…'
    or is_quote(c)
    or is_opening_bracket(c)
    or is_invisible(c)
    or unicode.category(c) is :space_separator | :dash_punctuation
}

// In bytes. This keeps a row of marks from being read over and over.
pub const longest_lead_in = 64
