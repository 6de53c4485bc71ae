// Tells the marks that close a quotation or a bracket from those that open one.
import unicode
import ./marks
import ./spacing { char_at }

// A straight quote looks the same at both ends, so it takes a pass over the text to tell which
// end it is.
pub type Quotes { straight_closers: Set<Int> }

pub fn Quotes.find(text: Str) -> Quotes {
  var straight_closers = Set<Int>(), is_in_double = false, is_in_single = false, previous = ' '
  spacing.each_char(text, (at, c, is_new_paragraph) => {
    // A speech that runs on into the next paragraph is opened again there, and never closed here.
    if is_new_paragraph {
      is_in_double = false
      is_in_single = false
    }

    if c is '"' | '\'' {
      edit is_open = if c == '"' { is_in_double } else { is_in_single }
      match role_of(previous, c, char_at(text, at + 1) else ' ', is_open) {
        :opens => is_open = true
        :closes => {
          straight_closers.add(at)
          is_open = false
        }
        :apostrophe => {}
      }
    }

    previous = c
  })

  Quotes { straight_closers }
}

type Role = opens | closes | apostrophe

// The spacing around a straight quote usually shows its role. If it doesn't, quotes take turns.
fn role_of(before: Char, quote: Char, after: Char, is_open: Bool) -> Role {
  if quote == '\'' and marks.is_word_part(before) and marks.is_word_part(after) {
    return :apostrophe
  }

  is_free_before = spacing.is_space(before) or marks.is_opening_bracket(before)
  is_free_after =
    spacing.is_space(after) or marks.is_closing_bracket(after) or marks.is_pause(after)
  if is_free_before != is_free_after {
    return if is_free_before { :opens } else { :closes }
  }

  if is_open { :closes } else { :opens }
}

// Says whether the character at this position is a closing quote or bracket. `is_joined` means that
// no space comes before it.
pub fn Quotes.closes_at(self, text: Str, at: Size, is_joined: Bool) -> Bool {
  c = char_at(text, at) else return false
  after = char_at(text, at + c.utf8_size()) else ' '
  match unicode.category(c) {
    :close_punctuation => true
    // These also begin a word, as in ’Tis, or in German's »Hallo«.
    :final_punctuation => is_joined or not marks.is_letter_or_digit(after)
    // German closes with the marks that English opens with.
    :initial_punctuation => is_joined and spacing.is_space(after)
    else => @straight_closers.has(at)
  }
}
