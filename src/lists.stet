// Finds the items of a list, which often have no stop to end them, and a period in their labels.
import unicode
import ./spacing
import ./words

// Returns the positions at which a list's items begin.
//
// Wrapping can leave a dash or a number at the start of a line by chance. So it only counts if it
// follows a colon, or if another line of its paragraph begins that way too.
pub fn item_starts(text: Str) -> Set<Size> {
  var starts = Set<Size>(), earlier_item: Size? = none, is_line_start = true, last_ink = ' '
  spacing.each_char(text, (at, c, is_new_paragraph) => {
    if is_new_paragraph { earlier_item = none }
    if spacing.is_space(c) {
      if spacing.is_line_end_at(text, at) { is_line_start = true }
      return
    }

    if is_line_start and text.slice(at, text.size) is some(line) and begins_with_marker(line) {
      if earlier_item is some(earlier) { starts.add(earlier) }
      if earlier_item is not none or last_ink is ':' | '：' { starts.add(at) }
      earlier_item = at
    }

    is_line_start = false
    last_ink = c
  })

  starts
}

// A marker is a bullet, or a label with a period or a bracket after it. Capital letters are left
// out, since a line of prose often begins with an initial.
fn begins_with_marker(line: Str) -> Bool {
  (marker, rest) = unicode.split_prefix_where(line, c => not spacing.is_space(c))
  if not (words.first_char(rest) is some(' ' | '\t')) { return false }
  if marker is "-" | "*" | "+" | "•" | "◦" | "‣" { return true }

  label = marker.strip_suffix(".") else marker.strip_suffix(")") else return false
  is_number_label(label) or (label.size == 1 and label[0] is 'a'..='z')
}

// Says whether all that a sentence has so far is a label, such as "2", "3.1", "b" or "IV", perhaps
// after the marks of a Markdown heading.
pub fn is_label(sentence: Str) -> Bool {
  if sentence.size > longest_label { return false }

  label = sentence.trim_start_chars(heading_marks)
  is_number_label(label)
    or (label.size == 1 and label[0].is_letter())
    or words.is_roman_number(label)
}

const heading_marks = ascii_set("#*_ ")
const longest_label = 24  // In bytes.

// A number with four digits is more likely a year.
fn is_number_label(label: Str) -> Bool {
  label.split('.').all(part => 1 <= part.size <= 3 and part.bytes.all(b => b.is_digit()))
}
