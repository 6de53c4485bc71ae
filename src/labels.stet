// Reads the labels of items and clauses, such as 2.1., iv) and １．.
import unicode
import ./chars { first_char }
import ./marks
import ./spacing
import ./words { NextWord }

// A label's name is like "2.1", like "b" or "iv", or like "B" or "IV".
pub type Kind = number | lowercase | capitals

// A name, the period or the bracket that's its `mark`, and the character after that.
pub data Label { name: Str, kind: Kind, mark: Char, after: Char? }

// Reads the label that a text begins with. What has to come after it is up to the caller.
pub fn read(text: Str) -> Label? {
  (run, _) = unicode.split_prefix_where(text, c => c == '.' or marks.is_word_part(c))
  name = run.trim_end_chars(".")
  label_of(name, text.last_bytes(text.size - name.size))
}

fn label_of(name: Str, after_name: Str) -> Label? {
  var rest = after_name
  mark = try rest.next_char()
  if mark is not '.' | '．' | ')' { return none }

  Label { name, kind: try kind_of(name), mark, after: first_char(rest) }
}

// With l and c among the small Roman numerals, "ill" and "civil" would be labels too.
fn kind_of(name: Str) -> Kind? {
  if name.size == 1 and name[0] is 'a'..='z' { return :lowercase }
  if not name.is_empty() and name.trim_chars(small_roman_digits).is_empty() { return :lowercase }
  if (name.size == 1 and name[0] is 'A'..='Z') or words.is_roman_number(name) { return :capitals }
  if name.split('.').all(is_short_number) { :number } else { none }
}

const small_roman_digits = ascii_set("ivx")

// A number with four digits is more likely a year.
fn is_short_number(part: Str) -> Bool {
  1 <= part.char_count() <= 3 and unicode.trim_where(part, unicode.is_digit) == ""
}

const longest_label = 24  // In bytes.

// Says whether all that a sentence has so far is a label's name, perhaps after opening marks, a
// bullet or the marks of a Markdown heading or quotation.
pub fn is_only_name(sentence: Str) -> Bool {
  if sentence.size > longest_label { return false }

  (_, name) = unicode.split_prefix_where(
    sentence,
    c => marks.is_lead_in(c) or marks.is_bullet(c) or c is '#' | '>',
  )
  kind_of(name) is not none
}

// Returns the lettered label that a sentence begins with, after any opening marks. This reads only
// as far as a label could reach.
pub fn first_lettered(sentence: Str) -> Label? {
  lettered(words.next_word(sentence.first_bytes(marks.longest_lead_in + longest_label)))
}

// Says whether the word after a sentence's stop is a lettered label. One with a period could be the
// "v." of a case's name, so it only counts if it heads a clause, and that sentence is such a clause
// too.
pub fn is_next(sentence: Str, next: NextWord) -> Bool {
  label = lettered(next) else return false
  label.mark == ')'
    or (label.heads_clause_with_period()
      and first_lettered(sentence) is some(first)
      and first.heads_clause_with_period())
}

// A lettered label is one that could be taken for a lowercase word. It's like "b)", or like "b."
// with no ink directly after it.
fn lettered(word: NextWord) -> Label? {
  if word.case != :lowercase { return none }

  label = try label_of(word.text, word.rest)
  is_closed = label.mark == ')' or (label.mark == '.' and spacing.is_space(label.after else ' '))
  if label.kind == :lowercase and is_closed { label } else { none }
}

fn Label.heads_clause_with_period(self) -> Bool { @mark == '.' and @after is not none }
