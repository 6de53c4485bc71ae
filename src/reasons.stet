// Why a sentence ends where it does.
pub table Reason | description: Str {
  full_stop      | "it ends with a full stop"
  question       | "it ends with a question mark"
  exclamation    | "it ends with an exclamation mark"
  ellipsis       | "it trails off, and a new sentence follows"
  abbreviation   | "it ends with an abbreviation, and a new sentence follows"
  initials       | "it ends with initials, and a new sentence follows"
  list_item      | "the next line begins an item of a list"
  blank_line     | "a blank line follows"
  end_of_text    | "the text ends"
  too_long       | "the sentence is too long, and goes on in the next piece"
}
