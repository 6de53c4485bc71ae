// Says whether a period belongs to a number, and so whether the text may be parted beside it.
//
// Here `at` is always the place of a break or a cut, and `period` is where a period begins.
import unicode
import ./chars { char_at, char_before, is_digit }
import ./marks
import ./quotes { Quotes }
import ./spacing { has_ink_at }

// What a period is, if a digit comes directly after it. A sentence has to end somewhere that makes
// sense, but a limit may cut inside any word. So the two differ on Fig.5, which is one word and yet
// has no period in its number.
table Role     | can_end_sentence: Bool | can_be_cut: Bool {
  in_number    | false                  | false  // 3.14, ３．１４ and .5
  after_letter | false                  | true   // Fig.5 and Ｖｅｒ．２
  full_stop    | true                   | true   // である．2020年 and 「雨」．2020年
}

const wide_period_size = 3  // Of ．, in bytes.

// Says whether a sentence may end here, as far as numbers go.
pub fn allows_ending(text: Str, at: Size, found: Quotes) -> Bool {
  proved require found.are_found_in(text)

  claim if result { not is_after_inner_period(text, at) }
  claim if result { not pairing_forbids_break(text, at, found) }
  claim if not result {
    is_between_period_and_digit(text, at) and not is_after_sure_full_stop(text, at)
  }

  period = period_before(text, at) else return true
  role = role_of(text, period, found) else return true
  role.can_end_sentence
}

// Says whether a limit may cut here, as far as numbers go. A number's period isn't cut from a digit
// on either side.
pub fn allows_cut(text: Str, at: Size, found: Quotes) -> Bool {
  proved require found.are_found_in(text)

  claim if result { not forbids_cut(text, at) }
  claim if result { not pairing_forbids_break(text, at, found) }
  claim result or may_forbid_cut(text, at)

  if period_before(text, at) is some(period) and role_of(text, period, found) is some(role) {
    // A digit is here, so only the period before it matters.
    prove not has_digit_after(text, at, '.') and not has_digit_after(text, at, '．')
    return role.can_be_cut
  }

  // Otherwise only one that begins here does.
  proof {
    prove not has_point(text, at - 1, '.') and not has_point(text, at - wide_period_size, '．')
    prove not pairing_forbids_break(text, at, found) by {
      unfold pairing_forbids_break(text, at, found)
    }
  }

  role = role_of(text, at, found) else return true
  role.can_be_cut or unicode.category(char_before(text, at) else ' ') != :decimal_number
}

// Returns where the period that ends at `at` begins, if one does.
fn period_before(text: Str, at: Size) -> Int? {
  claim (result == at - 1) == (char_at(text, at - 1) == '.')
  claim (result == at - wide_period_size) == (char_at(text, at - wide_period_size) == '．')
  claim result is none or result == at - 1 or result == at - wide_period_size

  if text.get(at - 1) == '.' { return at - 1 }
  if char_at(text, at - wide_period_size) == '．' { at - wide_period_size } else { none }
}

// Returns the role of the period that begins here, if one does and a digit follows it.
fn role_of(text: Str, period: Int, found: Quotes) -> Role? {
  proved require found.are_found_in(text)

  spec is_point = has_point(text, period, '.') or has_point(text, period, '．')
  spec wide_end = period + wide_period_size
  claim (result is not none)
    == (has_digit_after(text, period, '.') or has_digit_after(text, period, '．'))
  claim result == :full_stop or (result == :in_number) == is_point
  claim if result is not none and is_after_sure_full_stop(text, wide_end) { result == :full_stop }
  claim if result == :full_stop {
    char_at(text, period) == '．' and may_be_after_full_stop(text, wide_end)
  }

  claim if result == :full_stop { not (is_point and is_digit(char_before(text, period))) }
  claim if pairing_forbids_break(text, wide_end, found) { result == :in_number }

  c = try char_at(text, period)
  if c is not '.' | '．' { return none }
  if unicode.category(try char_at(text, period + c.utf8_size())) != :decimal_number { return none }

  before = char_before(text, period) else return :in_number
  proof chars.char_before_has_its_size(text, period, before)
  is_full_stop = c == '．'
    and (marks.is_chinese_or_japanese_letter(before)
      or found.closes_at(text, period - before.utf8_size(), is_joined: true))
  if is_full_stop { return :full_stop }
  if unicode.is_letter(before) { :after_letter } else { :in_number }
}

// The claims about numbers are written in these terms.
//
// Whether the ． of "．5 is a full stop hangs on which end of a quotation that quote is. Only
// `pairing_forbids_break` asks how the package paired the quotes. The others go by the text alone,
// so they tell what's sure from what only may be.

// No sentence may end here. That's so on each side of the period in 3.14, and after the one in
// Fig.5.
pub spec fn forbids_ending(text: Str, at: Size) -> Bool {
  is_between_digit_and_ink(text, at) or is_after_inner_period(text, at)
}

// No limit may cut here.
pub spec fn forbids_cut(text: Str, at: Size) -> Bool {
  may_forbid_cut(text, at) and not may_be_after_full_stop(text, at)
}

// A limit needn't cut here. That's so on each side of the period in 3.14, and after those in .5 and
// "．5, but not after the one in Fig.5.
pub spec fn may_forbid_cut(text: Str, at: Size) -> Bool {
  (is_digit(char_before(text, at)) and (has_point(text, at, '.') or has_point(text, at, '．')))
    or has_point(text, at - 1, '.')
    or (has_point(text, at - wide_period_size, '．') and not is_after_sure_full_stop(text, at))
}

// This kind of period is here, with a digit after it and no letter before it.
spec fn has_point(text: Str, period: Int, kind: Char) -> Bool {
  has_digit_after(text, period, kind) and not unicode.is_letter(char_before(text, period) else ' ')
}

spec fn has_digit_after(text: Str, period: Int, kind: Char) -> Bool {
  char_at(text, period) == kind and is_digit(char_at(text, period + kind.utf8_size()))
}

// Neither an ending nor a cut may part ． from its digit, if what comes before it is no letter, and
// no mark that the package takes for a closing one.
pub spec fn pairing_forbids_break(text: Str, at: Int, found: Quotes) -> Bool {
  opaque

  period = at - wide_period_size
  char_at(text, period) == '．'
    and is_digit(char_at(text, at))
    and char_before(text, period) is some(c)
    and not unicode.is_letter(c)
    and not found.takes_to_close(text, period - c.utf8_size())
}

// The character at `mark` isn't a closing one by sight, and has ． and a digit after it.
pub spec fn hangs_on_pairing(text: Str, mark: Size) -> Bool {
  c = char_at(text, mark) else return false
  period = mark + c.utf8_size()
  unicode.category(c) is not :close_punctuation | :final_punctuation
    and char_at(text, period) == '．'
    and is_digit(char_at(text, period + wide_period_size))
}

pub spec fn is_between_digit_and_ink(text: Str, at: Size) -> Bool {
  is_digit(char_before(text, at)) and has_ink_at(text, at)
}

spec fn is_between_period_and_digit(text: Str, at: Size) -> Bool {
  char_before(text, at) is some('.' | '．') and is_digit(char_at(text, at))
}

// The period that ends here has a digit after it, and is surely no full stop.
pub spec fn is_after_inner_period(text: Str, at: Size) -> Bool {
  is_between_period_and_digit(text, at) and not may_be_after_full_stop(text, at)
}

// ． ends here, directly after a Chinese or Japanese letter or a mark that's a closing one by
// sight.
spec fn is_after_sure_full_stop(text: Str, at: Int) -> Bool {
  period = at - wide_period_size
  char_at(text, period) == '．'
    and char_before(text, period) is some(c)
    and (marks.is_chinese_or_japanese_letter(c)
      or unicode.category(c) is :close_punctuation | :final_punctuation)
}

// That, or the ． is directly after a straight or German quote that may be a closing one.
spec fn may_be_after_full_stop(text: Str, at: Int) -> Bool {
  opaque

  period = at - wide_period_size
  is_after_sure_full_stop(text, at)
    or (char_at(text, period) == '．'
      and char_before(text, period) is some(c)
      and quotes.may_end_quotation(text, period - c.utf8_size()))
}

pub proof fn digits_are_ink(c: Char) {
  claim if is_digit(c) { not spacing.is_white(Int(c)) }
}
