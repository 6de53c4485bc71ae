// Reads the words on either side of a possible ending.
import unicode
import ./chars { first_char, last_char }
import ./english
import ./marks
import ./scanning

// How a word begins. `caseless` covers scripts that have no capitals and names such as iPhone, and
// `symbol` covers anything that isn't a word.
pub type Case = capital | lowercase | caseless | digit | symbol

// `onward` is the word and then the `rest`. Only `as_label` makes one that `is_label`.
pub data NextWord { text: Str, case: Case, rest: Str, onward: Str, is_label: Bool = false }

// Reads the word that a text begins with, apart from any marks that lead into it.
pub fn next_word(text: Str) -> NextWord {
  start = text.trim_start_chars(".")
  (lead_in, _) =
    unicode.split_prefix_where(start.first_bytes(marks.longest_lead_in), marks.is_lead_in)
  from_word = start.last_bytes(start.size - lead_in.size)
  (word, rest) = unicode.split_prefix_where(from_word, marks.is_word_part)
  NextWord { text: word, case: case_of(word), rest, onward: from_word }
}

pub fn case_of(word: Str) -> Case {
  first = first_char(word) else return :symbol
  if unicode.is_digit(first) { return :digit }
  if unicode.is_upper(first) { return :capital }
  if not unicode.is_lower(first) or is_georgian(first) { return :caseless }

  for c in word.chars {
    if unicode.is_upper(c) { return :caseless }
  }

  :lowercase
}

// Unicode calls Georgian's letters lowercase, but its sentences begin with them too.
fn is_georgian(c: Char) -> Bool { c is 'ა'..='ჿ' }

// Says whether a word is one that usually begins a sentence. "A." and "I." are initials.
pub fn NextWord.is_starter(self) -> Bool {
  english.sentence_starters.has(@text) and not (@text.size == 1 and @rest.starts_with("."))
}

// Says whether a word is among a profile's starters. A letter with a period after it is an initial.
pub fn NextWord.is_starter_in(self, starters: Set<Text>) -> Bool {
  is_initial = not @is_label and @text.char_count() == 1 and @rest.starts_with(".")
  not is_initial and @is_in(starters)
}

// A learner reads "Don't" as one word, where `text` is only "Don". Either may be listed. A label is
// listed if the number 1 is, whatever its letter.
pub fn NextWord.is_in(self, listed: Set<Text>) -> Bool {
  if listed.is_empty() or @text.is_empty() { return false }
  if @is_label { return listed.has("1") }

  listed.has(@text)
    or (scanning.find_word(@onward, 0) is some((start, end)) and listed.has(@onward[start..end]))
}

// Says whether nothing led into the word in the text that it was read from.
pub fn NextWord.begins(self, text: Str) -> Bool { @onward.size == text.size }

// Takes a word for a lettered label, which counts as a number and not as a lowercase word.
pub fn NextWord.as_label(self) -> NextWord { NextWord { ..self, case: :digit, is_label: true } }

// Reads the bare number in "$50", "+44", "#5" or ".5". Any other word is returned as it is.
pub fn NextWord.as_bare_number(self) -> NextWord {
  if @case != :symbol { return self }

  var unsigned = @onward
  bare = if marks.is_number_sign(unsigned.next_char() else ' ') { unsigned } else { @onward }
  if unicode.is_digit(first_char(bare.trim_prefix(".")) else ' ') { next_word(bare) } else { self }
}

// Says whether a word is a number, given that it follows an abbreviation or initials.
pub fn NextWord.is_number(self) -> Bool {
  @case == :digit
    or is_roman_number(@text)
    or (@text is "V" | "X" and not goes_on_with_word(@rest))
    or @is_reference()
}

// True if what follows a capital shows that it's no word, as in "Vol. I, p. 3" and "Fig. A-1".
pub fn NextWord.is_reference(self) -> Bool {
  var rest = @rest
  mark = rest.next_char() else return false
  if mark is ',' | ';' | ':' | ')' { return @text == "I" }
  marks.is_hyphen(mark) and is_capital_letter(@text) and unicode.is_digit(first_char(rest) else ' ')
}

// True of what follows the first letter of "X-rays", "X's" or "V.I.P.".
fn goes_on_with_word(text: Str) -> Bool {
  var rest = text
  mark = rest.next_char() else return false
  (marks.is_hyphen(mark) or can_be_inside_word(mark))
    and unicode.is_letter(first_char(rest) else ' ')
}

// The letter may be followed by its accents.
pub fn is_capital_letter(word: Str) -> Bool {
  var rest = word
  first = rest.next_char() else return false
  unicode.is_upper(first) and rest.char_list().all(marks.is_accent)
}

// One letter isn't enough, since "I" is more likely the pronoun.
pub fn is_roman_number(word: Str) -> Bool {
  word.size > 1 and word.trim_chars(roman_digits).is_empty()
}

const roman_digits = ascii_set("IVXLC")

// If a text ends with an ordinal, returns what's before it. An ordinal is a whole word of one to
// three digits, with its period.
pub fn before_ordinal(text: Str) -> Str? {
  unstopped = try text.strip_suffix(".")

  // This comes first so that a long row such as a..a..a isn't read back from each of its words.
  if not unicode.is_digit(try last_char(unstopped)) { return none }

  (before, number) = split_last_word(unstopped)
  is_ordinal = number.char_count() <= 3 and unicode.trim_where(number, unicode.is_digit) == ""
  if is_ordinal { before } else { none }
}

// Splits a text before its last word, which may have periods or apostrophes inside it, as "U.S" and
// "gov't" do. The word is empty if the text ends with anything else.
pub fn split_last_word(text: Str) -> (Str, Str) {
  (_, run) = unicode.split_suffix_where(text, can_be_inside_word)
  (_, word) =
    unicode.split_prefix_where(run.cut_last_text("..").1 else run, c => not marks.is_word_part(c))
  (text.first_bytes(text.size - word.size), word)
}

// Returns the word that a text ends with. It's empty if even a period or an apostrophe comes last.
pub fn last_word(text: Str) -> Str {
  if last_char(text) is some(c) and marks.is_word_part(c) { split_last_word(text).1 } else { "" }
}

fn can_be_inside_word(c: Char) -> Bool { marks.is_word_part(c) or c is '.' | '\'' | '’' }
