// Finds the items of a list, which often have no stop to end them, and a period in their labels.
import unicode
import ./chars { first_char }
import ./marks
import ./spacing
import ./words { NextWord }

type Kind = bullet | number | letters

// What a line begins with, if that may begin an item. A bullet has no label.
data Marker { kind: Kind, label: Text = "" }

data MarkedLine { at: Size, marker: Marker, follows_colon: Bool }

// Returns the positions at which a list's items begin.
pub fn item_starts(text: Str) -> Set<Size> {
  var starts = Set<Size>(), lines = List<MarkedLine>(), is_line_start = true, last_ink = ' '
  spacing.each_char(text, (at, c, is_new_paragraph) => {
    if is_new_paragraph {
      starts.extend(items_among(lines))
      lines.clear()
    }

    if spacing.is_space(c) {
      if spacing.is_line_end_at(text, at) { is_line_start = true }
      return
    }

    if is_line_start
        and text.slice(at, text.size) is some(line)
        and marker_of(line) is some(marker) {
      lines.push(MarkedLine { at, marker, follows_colon: last_ink is ':' | '：' })
    }

    is_line_start = false
    last_ink = c
  })

  starts.extend(items_among(lines))
  starts
}

// Wrapping can leave a dash, a number or a "p." at the start of a line by chance. So one that
// doesn't follow a colon needs support from the other marked lines of its paragraph.
fn items_among(lines: [MarkedLine]) -> List<Size> {
  (has_numbers, has_letters) = (has_series(lines, :number), has_series(lines, :letters))
  lines.filter_map(line => {
    is_supported = match line.marker.kind {
      _ if line.marker.label is "1" | "a" | "i" => lines.size > 1
      :bullet => lines.size > 1
      :number => has_numbers
      :letters => has_letters
    }

    if line.follows_colon or is_supported { line.at } else { none }
  })
}

// Says whether there are two different labels of one kind.
fn has_series(lines: [MarkedLine], kind: Kind) -> Bool {
  first = lines.first_where(line => line.marker.kind == kind) else return false
  lines.any(line => line.marker.kind == kind and line.marker != first.marker)
}

// A marker is a bullet, or a label with a period or a bracket after it. Capital letters are left
// out, since a line of prose often begins with an initial.
fn marker_of(line: Str) -> Marker? {
  (word, rest) = unicode.split_prefix_where(line, c => not spacing.is_space(c))

  // A wide period needs no space after it, but ３．１４ is a number.
  (number, after_period) = word.cut_text("．")
  if after_period is some(item) and is_number_label(number) {
    if unicode.is_digit(first_char(item) else ' ') { return none }
    return Marker { kind: :number, label: number }
  }

  if not (first_char(rest) is some(' ' | '\t')) { return none }
  if word.char_list() is [c] and is_bullet(c) { return Marker { kind: :bullet } }

  label = word.strip_suffix(".") else word.strip_suffix(")") else return none
  if is_number_label(label) { return Marker { kind: :number, label } }
  if is_lowercase_label(label) { Marker { kind: :letters, label } } else { none }
}

fn is_bullet(c: Char) -> Bool { c is '-' | '*' | '+' | '•' | '◦' | '‣' }

// Says whether all that a sentence has so far is a label, such as "2", "3.1", "b" or "IV", perhaps
// after opening marks, a bullet or the marks of a Markdown heading or quotation.
pub fn is_label(sentence: Str) -> Bool {
  if sentence.size > longest_label { return false }

  (_, label) =
    unicode.split_prefix_where(sentence, c => marks.is_lead_in(c) or is_bullet(c) or c is '#' | '>')
  is_number_label(label)
    or is_lowercase_label(label)
    or (label.size == 1 and label[0].is_letter())
    or words.is_roman_number(label)
}

// Says whether a sentence begins with a label such as "a)", "(iv)" or "b.". The end of the text
// counts as white space.
pub fn begins_with_lettered_label(sentence: Str) -> Bool {
  first = first_word(sentence)
  mark_after_label(first) is not none or (first.rest == "." and is_lowercase_label(first.text))
}

// Says whether the word after a sentence's stop is a lettered label. One with a period could be the
// "v." of a case's name, so it only counts if that sentence began with such a label too.
pub fn is_next_label(sentence: Str, next: NextWord) -> Bool {
  mark = mark_after_label(next) else return false
  mark == ')' or mark_after_label(first_word(sentence)) == '.'
}

// If a word is a lettered label, returns the bracket or the period that makes it one.
fn mark_after_label(word: NextWord) -> Char? {
  if not is_lowercase_label(word.text) { return none }

  var rest = word.rest
  mark = try rest.next_char()
  is_spaced = first_char(rest) is some(c) and spacing.is_space(c)
  if mark == ')' or (mark == '.' and is_spaced) { mark } else { none }
}

// This reads only as far as a label could reach.
fn first_word(sentence: Str) -> NextWord {
  words.next_word(sentence.first_bytes(marks.longest_lead_in + longest_label))
}

const longest_label = 24  // In bytes.

// A number with four digits is more likely a year.
fn is_number_label(label: Str) -> Bool {
  label.split('.')
    .all(part => 1 <= part.char_count() <= 3 and part.char_list().all(unicode.is_digit))
}

// A letter or a Roman numeral. With l and c, "ill" and "civil" would be numerals too.
fn is_lowercase_label(label: Str) -> Bool {
  (label.size == 1 and label[0] is 'a'..='z')
    or (not label.is_empty() and label.trim_chars(small_roman_digits).is_empty())
}

const small_roman_digits = ascii_set("ivx")
