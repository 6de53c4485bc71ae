// Reads the words on either side of a possible ending.
import unicode
import ./marks

// How a word begins. `caseless` covers scripts that have no capitals and names such as iPhone, and
// `symbol` covers anything that isn't a word.
pub type Case = capital | lowercase | caseless | digit | symbol

pub data NextWord { text: Str, case: Case, rest: Str }

// Reads the word that a text begins with, apart from any marks that lead into it.
pub fn next_word(text: Str) -> NextWord {
  (_, from_word) = unicode.split_prefix_where(text.trim_start_chars("."), marks.is_lead_in)
  (word, rest) = unicode.split_prefix_where(from_word, marks.is_word_part)
  NextWord { text: word, case: case_of(word), rest }
}

fn case_of(word: Str) -> Case {
  first = first_char(word) else return :symbol
  if unicode.is_digit(first) { return :digit }
  if unicode.is_upper(first) { return :capital }
  if not unicode.is_lower(first) or is_georgian(first) { return :caseless }

  for c in word.chars {
    if unicode.is_upper(c) { return :caseless }
  }

  :lowercase
}

// Unicode calls Georgian's letters lowercase, but its sentences begin with them too.
fn is_georgian(c: Char) -> Bool { c is 'ა'..='ჿ' }

pub fn first_char(text: Str) -> Char? {
  var rest = text
  rest.next_char()
}

pub fn last_char(text: Str) -> Char? {
  var rest = text
  rest.next_back()
}
