// Tells the marks that close a quotation or a bracket from those that open one.
import unicode
import ./marks
import ./spacing { char_at }

// A straight quote looks the same at both ends, and German closes with the marks that English and
// French open with. So it takes a pass over the text to tell which end one of those is.
pub type Quotes { closers: Set<Int> }

// Each style of quotation is paired up by itself. `low` is „this“, and `inward` is »this«.
type Style = double | single | low | low_single | inward | inward_single

// Polish closes a low quote with ”.
fn style_of(c: Char) -> Style? {
  match c {
    '"' => :double
    '\'' => :single
    '„' | '“' | '”' => :low
    '‚' | '‘' | '’' => :low_single
    '»' | '«' => :inward
    '›' | '‹' => :inward_single
    else => none
  }
}

pub fn Quotes.find(text: Str) -> Quotes {
  var closers = Set<Int>(), openers: [Size?; 6] = [none; 6]
  for at in 0..text.size {
    quote = char_at(text, at) else continue
    style = style_of(quote) else continue
    if is_apostrophe(text, at, quote) { continue }

    // A speech that runs on into the next paragraph is opened again there, and never closed here.
    is_open = openers[Int(style)] is some(opener) and spacing.is_one_paragraph(text, opener, at)
    role = role_of(text, at, quote, is_open)
    openers[Int(style)] = if role == :opens { at } else { none }
    if role == :closes { closers.add(at) }
  }

  Quotes { closers }
}

fn is_apostrophe(text: Str, at: Size, quote: Char) -> Bool {
  quote is '\'' | '’'
    and marks.is_word_part(spacing.char_before(text, at) else ' ')
    and marks.is_word_part(char_at(text, at + quote.utf8_size()) else ' ')
}

// An English or French opening quote is `unpaired`, since its closing one is known by sight.
type Role = opens | closes | unpaired

// The spacing around a quote usually shows its role. If it doesn't, quotes take turns.
fn role_of(text: Str, at: Size, quote: Char, is_open: Bool) -> Role {
  before = spacing.char_before(text, at) else ' '
  after = char_at(text, at + quote.utf8_size()) else ' '
  is_free_before = spacing.is_space(before) or marks.is_opening_bracket(before)
  is_free_after =
    spacing.is_space(after) or marks.is_closing_bracket(after) or marks.is_pause(after)

  match quote {
    '„' | '‚' => :opens
    '”' | '’' => :closes
    '»' | '›' => if is_free_before and marks.is_letter_or_digit(after) { :opens } else { :closes }
    _ if is_free_after and not is_free_before => :closes
    _ if not is_open => if quote is '"' | '\'' { :opens } else { :unpaired }
    _ if is_free_after or not is_free_before => :closes
    // With only more marks after it, as in "He said, 'Go. '", it has nothing to open.
    _ if spacing.is_space(before) and not has_word_before_space(text, at) => :closes
    else => :opens
  }
}

fn has_word_before_space(text: Str, from: Size) -> Bool {
  for at in from..text.size {
    c = char_at(text, at) else continue
    if spacing.is_space(c) { return false }
    if marks.is_letter_or_digit(c) { return true }
  }

  false
}

// Says whether the character at this position is a closing quote or bracket. `is_joined` means that
// no space comes before it.
pub fn Quotes.closes_at(self, text: Str, at: Size, is_joined: Bool) -> Bool {
  c = char_at(text, at) else return false
  after = char_at(text, at + c.utf8_size()) else ' '
  match unicode.category(c) {
    :close_punctuation => true
    // These also begin a word, as in ’Tis, or in German's »Hallo«.
    :final_punctuation => is_joined or not marks.is_letter_or_digit(after)
    else => marks.is_quote(c) and @closers.has(at)
  }
}
