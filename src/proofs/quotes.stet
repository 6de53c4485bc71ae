// Lemmas that follow each style's open quotation through a text, and say what's found that way.
part of quotes

// `opener` is the quotation of this style that's open at `end`, if one plainly is. It's none unless
// a quote that can open this style has come before.
spec fn is_tracked(text: Str, end: Size, style: Style, opener: Size?) -> Bool {
  opaque

  (every at in 0..end {
    if opens_until(text, at, end) and style_of(char_at(text, at) else ' ') == style { opener == at }
  }) and (opener is none or has_opener(text, end, style))
}

spec fn has_opener(text: Str, end: Size, style: Style) -> Bool {
  any at in 0..end { style_of(partner_at(text, at) else ' ') == style }
}

// A quote of this style, and no apostrophe.
spec fn is_quote_of(text: Str, at: Size, style: Style) -> Bool {
  style_of(char_at(text, at) else ' ') == style and not is_inside_word(text, at)
}

// A character changes what's open in no style but its own, and closes nothing if it has none.
proof fn only_own_style_changes(text: Str, at: Size, openers: [Size?; 8]) {
  require at < text.size <= Size.max_items()
  require every style: Style { is_tracked(text, at, style, openers[Int(style)]) }

  claim every style: Style {
    is_quote_of(text, at, style) or is_tracked(text, at + 1, style, openers[Int(style)])
  } by {
    others_change_nothing(text, at, style, openers[Int(style)])
  }

  claim if style_of(char_at(text, at) else ' ') is none or is_inside_word(text, at) {
    is_judged_rightly(text, at, false)
  }
}

proof fn others_change_nothing(text: Str, at: Size, style: Style, opener: Size?) {
  require at < text.size <= Size.max_items(), is_tracked(text, at, style, opener)

  claim is_quote_of(text, at, style) or is_tracked(text, at + 1, style, opener)

  word_parts_are_attached(char_before(text, at) else ' ')
}

proof fn word_parts_are_attached(c: Char) {
  claim if is_white(Int(c)) { not marks.is_word_part(c) }
  claim if marks.is_opening_bracket(c) { not marks.is_word_part(c) }
}

// After a quote, only that quote can be the open one of its style.
proof fn quote_takes_over(text: Str, at: Size, style: Style, before: Size?, after: Size?) {
  require at < text.size <= Size.max_items()
  require is_tracked(text, at, style, before), is_quote_of(text, at, style)
  require after == at or not plainly_opens(text, at)
  require after is none or before is not none or partner_at(text, at) is not none

  claim is_tracked(text, at + 1, style, after)
}

// A quote's partner is its style's open quotation, and with one open it may be a closing quote.
proof fn partner_is_tracked(text: Str, at: Size, style: Style, opener: Size?) {
  require text.size <= Size.max_items()
  require is_tracked(text, at, style, opener), is_quote_of(text, at, style)

  claim if has_partner(text, at) { opener is some(start) and has_no_blank_line(text, start, at) }
  claim if opener is not none
      and can_open_too(char_at(text, at) else ' ')
      and is_attached(text, at) {
    may_end_quotation(text, at)
  }
}

// `Quotes.closes_at` goes by Unicode's categories, where the claims name the marks themselves.
proof fn closers_are_marks(c: Char) {
  claim if can_open_too(c) {
    marks.is_quote(c) and unicode.category(c) is not :close_punctuation | :final_punctuation
  }

  claim if c is '”' | '’' { unicode.category(c) == :final_punctuation }
  claim if marks.is_quote(c) or marks.is_closing_bracket(c) {
    not is_white(Int(c)) and not marks.is_stop(c) and not chars.is_digit(c)
  }
}

// What `are_found_in` says of one position.
proof fn found_at(found: Quotes, text: Str, at: Size, c: Char) {
  require found.are_found_in(text), char_at(text, at) == c

  claim if is_closing_quote(text, at) {
    can_open_too(c) and found.straight_and_german_closers.has(at)
  }

  claim if is_curly_closer(text, at) { c is '”' | '’' and found.curly_closers.has(at) }
  claim if found.straight_and_german_closers.has(at) and numbers.hangs_on_pairing(text, at) {
    may_end_quotation(text, at)
  }
}
