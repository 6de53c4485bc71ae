// Why a sentence ends where it does.
pub table Reason | description: Str {
  blank_line     | "a blank line follows"
  end_of_text    | "the text ends"
}
