// Finds the items of a list, which often have no stop to end them, and a period in their labels.
import unicode
import ./marks
import ./spacing
import ./words

// Returns the positions at which a list's items begin.
//
// Wrapping can leave a dash or a number at the start of a line by chance. So it only counts if it
// follows a colon, or if another line of its paragraph begins that way too.
pub fn item_starts(text: Str) -> Set<Size> {
  var starts = Set<Size>(), earlier_item: Size? = none, is_line_start = true, last_ink = ' '
  spacing.each_char(text, (at, c, is_new_paragraph) => {
    if is_new_paragraph { earlier_item = none }
    if spacing.is_space(c) {
      if spacing.is_line_end_at(text, at) { is_line_start = true }
      return
    }

    if is_line_start and text.slice(at, text.size) is some(line) and begins_with_marker(line) {
      if earlier_item is some(earlier) { starts.add(earlier) }
      if earlier_item is not none or last_ink is ':' | '：' { starts.add(at) }
      earlier_item = at
    }

    is_line_start = false
    last_ink = c
  })

  starts
}

// A marker is a bullet, or a label with a period or a bracket after it. Capital letters are left
// out, since a line of prose often begins with an initial.
fn begins_with_marker(line: Str) -> Bool {
  (marker, rest) = unicode.split_prefix_where(line, c => not spacing.is_space(c))

  // A wide period needs no space after it, but ３．１４ is a number.
  (number, after_period) = marker.cut_text("．")
  if after_period is some(item) and is_number_label(number) {
    return not unicode.is_digit(words.first_char(item) else ' ')
  }

  if not (words.first_char(rest) is some(' ' | '\t')) { return false }
  if marker.char_list() is [c] and is_bullet(c) { return true }

  label = marker.strip_suffix(".") else marker.strip_suffix(")") else return false
  is_number_label(label) or is_lowercase_label(label)
}

fn is_bullet(c: Char) -> Bool { c is '-' | '*' | '+' | '•' | '◦' | '‣' }

// Says whether all that a sentence has so far is a label, such as "2", "3.1", "b" or "IV", perhaps
// after opening marks, a bullet or the marks of a Markdown heading or quotation.
pub fn is_label(sentence: Str) -> Bool {
  if sentence.size > longest_label { return false }

  (_, label) =
    unicode.split_prefix_where(sentence, c => marks.is_lead_in(c) or is_bullet(c) or c is '#' | '>')
  is_number_label(label)
    or is_lowercase_label(label)
    or (label.size == 1 and label[0].is_letter())
    or words.is_roman_number(label)
}

const longest_label = 24  // In bytes.

// A number with four digits is more likely a year.
fn is_number_label(label: Str) -> Bool {
  label.split('.')
    .all(part => 1 <= part.char_count() <= 3 and part.char_list().all(unicode.is_digit))
}

// A letter or a Roman numeral. With l and c, "ill" and "civil" would be numerals too.
fn is_lowercase_label(label: Str) -> Bool {
  (label.size == 1 and label[0] is 'a'..='z')
    or (not label.is_empty() and label.trim_chars(small_roman_digits).is_empty())
}

const small_roman_digits = ascii_set("ivx")
