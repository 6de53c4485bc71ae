// Reads notes, such as [12], [citation needed] and ¹⁻³.
import unicode
import ./marks
import ./spacing { char_at, char_before, has_no_blank_line }

// The claim about notes is written in these terms.

// A break here would part a note from the stop that it's joined to, or cut the note in two.
pub spec fn cuts_note(text: Str, at: Int) -> Bool {
  any start in 0..at + 1 {
    any end in at + 1..text.size + 1 {
      char_before(text, start) is some(c)
        and marks.is_stop(c)
        and (is_bracketed_note(text, start, end) or is_raised_note(text, start, end))
    }
  }
}

// This leaves out anything that may be a link.
spec fn is_bracketed_note(text: Str, start: Int, end: Int) -> Bool {
  char_at(text, start) == '['
    and char_at(text, end - 1) == ']'
    and char_at(text, end) != '('
    and 1 <= range_list(start + 1, end - 1).count(at => char_at(text, at) is not none) <= 40
    and has_no_blank_line(text, start, end)
    and every at in start + 1..end - 1 { not is_barred(char_at(text, at) else ' ') }
}

spec fn is_barred(c: Char) -> Bool {
  c is '。' | '｡' | '．' | '？' | '！'
    or (unicode.category(c) is :open_punctuation | :close_punctuation and not marks.is_quote(c))
}

spec fn is_raised_note(text: Str, start: Int, end: Int) -> Bool {
  text.is_boundary(end)
    and marks.is_raised_digit(char_at(text, start) else ' ')
    and marks.is_raised_digit(char_before(text, end) else ' ')
    and every at in start..end {
      if char_at(text, at) is some(c) { marks.is_raised_digit(c) or marks.is_comma_or_dash(c) }
    }
}
