// Tells the marks that close a quotation or a bracket from those that open one.
part proofs/quotes

import unicode
import ./chars { char_at, char_before, last_char }
import ./marks
import ./numbers
import ./smileys
import ./spacing { has_no_blank_line, is_white }
import ./words

// Holds the positions of the closing quotes that can't be known by sight.
//
// A straight quote looks the same at both ends, and German closes with the marks that English and
// French open with. So it takes a pass over the text to tell which end one of those is. It takes
// another to find the curly ones, which would look like the start of ”Nej” or ’Tis.
pub type Quotes { straight_and_german_closers: Set<Int>, curly_closers: Set<Int> }

// The quotes that share a mark, and so are paired up together. The curly styles take in „this“,
// „this” and “this”, and the angle styles take in »this« and « this ».
type Style =
  | straight_double
  | straight_single
  | wide_double
  | wide_single
  | curly_double
  | curly_single
  | angle_double
  | angle_single

fn style_of(c: Char) -> Style? {
  match c {
    '"' => :straight_double
    '\'' => :straight_single
    '\u{ff02}' => :wide_double
    '＇' => :wide_single
    '„' | '“' | '”' => :curly_double
    '‚' | '‘' | '’' => :curly_single
    '»' | '«' => :angle_double
    '›' | '‹' => :angle_single
    else => none
  }
}

// The marks of a curly quotation, as English has them. German closes with English's `opener`.
table Curly | opener: Char | closer: Char | german_opener: Char {
  double    | '“'          | '”'          | '„'
  single    | '‘'          | '’'          | '‚'
}

// All six begin with this in UTF-8, which saves decoding the rest of the text.
const curly_first_byte = 0xe2

fn Curly.has(self, c: Char) -> Bool { c == @opener or c == @closer or c == @german_opener }

pub fn Quotes.find(text: Str) -> Quotes {
  claim result.are_found_in(text)

  straight_and_german_closers = find_straight_and_german_closers(text)
  var curly_closers = find_curly_closers(text, :double, straight_and_german_closers)
  curly_closers.add_all(find_curly_closers(text, :single, straight_and_german_closers))
  Quotes { straight_and_german_closers, curly_closers }
}

// Returns the positions of the straight and German quotes that close a quotation. These don't nest
// within a style, so it's enough to keep each style's last quote, if that was an opening one.
fn find_straight_and_german_closers(text: Str) -> Set<Int> {
  claim every at in 0..text.size { is_judged_rightly(text, at, result.has(at)) }

  var closers = Set<Int>(), openers: [Size?; 8] = [none; 8]
  for at in 0..text.size {
    // Each quote so far is judged, and each style's open quotation is known.
    invariant every done in 0..at { is_judged_rightly(text, done, closers.has(done)) }
    invariant every later in at..text.size { not closers.has(later) }
    invariant every style: Style { is_tracked(text, at, style, openers[Int(style)]) }

    // This covers whatever is skipped here, and the seven styles that a quote leaves alone.
    proof only_own_style_changes(text, at, openers)

    quote = char_at(text, at) else continue
    style = style_of(quote) else continue
    if is_apostrophe(text, at, quote) { continue }

    // A speech that runs on into the next paragraph is opened again there, and never closed here.
    last = openers[Int(style)]
    is_open = last is some(opener) and spacing.is_one_paragraph(text, opener, at)
    role = role_of(text, at, quote, is_open)
    openers[Int(style)] = if role == :opens { at } else { none }
    if role == :closes { closers.add(at) }

    // The quote's own style is known again. If it had a partner, that was `last`, so `role_of` was
    // told the truth.
    proof {
      quote_takes_over(text, at, style, last, openers[Int(style)])
      partner_is_tracked(text, at, style, last)
      prove is_judged_rightly(text, at, role == :closes)
    }
  }

  closers
}

// Returns the positions of the quotes that surely close a curly quotation of one style. Those can
// nest. `may_close_german` shows which of the opening marks may be German's closing ones.
fn find_curly_closers(text: Str, curly: Curly, may_close_german: Set<Int>) -> Set<Int> {
  claim every at in 0..text.size {
    if ends_curly_quotation(text, at, curly) { result.has(at) }
  }

  var found = Set<Int>(), open = List<Char>(), last: Size = 0
  for at in 0..text.size {
    invariant every done in 0..at {
      if ends_curly_quotation(text, done, curly) { found.has(done) }
    }

    invariant every opener in 0..at {
      if is_open_until(text, opener, at, curly) { last == opener and open.last() == curly.opener }
    }

    invariant if open.has(curly.german_opener) {
      any earlier in 0..at { char_at(text, earlier) == curly.german_opener }
    }

    if text[at] != curly_first_byte { continue }
    quote = char_at(text, at) else continue
    if not curly.has(quote) or is_apostrophe(text, at, quote) { continue }
    if not (open.is_empty() or spacing.is_one_paragraph(text, last, at)) { open.clear() }
    last = at

    after = char_at(text, at + quote.utf8_size()) else ' '
    if quote == curly.opener and open.last() == curly.german_opener and may_close_german.has(at) {
      // It ends a German quotation.
      _ = open.pop()
    } else if quote != curly.closer {
      open.push(quote)
    } else if curly == :double or marks.is_cjk_letter(after) {
      if open.pop() == curly.opener { found.add(at) }
    } else if not (stands_free(text, at) and marks.is_letter_or_digit(after)) {
      // Any other ’ is known by sight. It ends a quotation unless it begins a word, as in ’Tis.
      _ = open.pop()
    }
  }

  found
}

// Says whether a space, an opening bracket or nothing comes before this position.
fn stands_free(text: Str, at: Size) -> Bool {
  before = char_before(text, at) else ' '
  spacing.is_space(before) or marks.is_opening_bracket(before)
}

pub fn is_apostrophe(text: Str, at: Size, quote: Char) -> Bool {
  claim if char_at(text, at) == quote { result == is_inside_word(text, at) }

  quote is '\'' | '’' | '＇'
    and marks.takes_apostrophe(char_before(text, at) else ' ')
    and marks.takes_apostrophe(char_at(text, at + quote.utf8_size()) else ' ')
}

// English and French quotes are `unpaired`, since they don't take turns.
type Role = opens | closes | unpaired

// The spacing around a quote usually shows its role. If it doesn't, quotes take turns.
fn role_of(text: Str, at: Size, quote: Char, is_open: Bool) -> Role {
  require char_at(text, at) == quote, style_of(quote) is not none

  claim if plainly_opens(text, at) { result == :opens }
  claim if can_open_too(quote)
      and (ends_word(text, at) or (is_open and not begins_word(text, at))) {
    result == :closes
  }

  claim if result == :opens { is_open or partner_at(text, at) is not none }
  claim if result == :closes and numbers.hangs_on_pairing(text, at) {
    is_open and is_attached(text, at) and can_open_too(quote)
  }

  before = char_before(text, at) else ' '
  after = char_at(text, at + quote.utf8_size()) else ' '
  is_free_before = stands_free(text, at)
  is_free_after =
    spacing.is_space(after) or marks.is_closing_bracket(after) or marks.is_pause(after)

  match quote {
    '„' | '‚' => :opens
    '”' | '’' => :unpaired
    '»' | '›' => if is_free_before and is_opening_end(text, at, quote) { :opens } else { :unpaired }
    _ if is_free_after and not is_free_before => :closes
    _ if not is_open => if quote is '"' | '\'' | '\u{ff02}' | '＇' { :opens } else { :unpaired }
    _ if is_free_after or not is_free_before => :closes
    // With only more marks after it, as in "He said, 'Go. '", it has nothing to open.
    _ if spacing.is_space(before) and not has_word_before_space(text, at) => :closes
    else => :opens
  }
}

// Says whether a mark that usually closes, and has a space before it, begins something here. It
// does before a word, as in ’Tis or »Hallo«. Before another mark, as in »›Geh‹ …« or French's »[1],
// only its partner can show that it does.
fn is_opening_end(text: Str, at: Size, quote: Char) -> Bool {
  require char_at(text, at) == quote

  claim if marks.is_letter_or_digit(char_after(text, at)) { result }
  claim if result {
    marks.is_letter_or_digit(char_after(text, at)) or may_open_german(text, at)
  }

  after = char_at(text, at + quote.utf8_size()) else ' '
  if marks.is_letter_or_digit(after) { return true }
  if quote is not '»' | '›' or not can_begin_quotation(after) { return false }

  partner = if quote == '»' { '«' } else { '‹' }
  for later in at + 1..text.size {
    invariant every between in at + 1..later { char_at(text, between) != quote }

    c = char_at(text, later) else continue
    if c == quote { return false }
    if c == partner {
      return follows_quoted_text(text, at, later) and spacing.is_one_paragraph(text, at, later)
    }
  }

  false
}

fn can_begin_quotation(c: Char) -> Bool {
  (c == '.' or marks.is_lead_in(c)) and not spacing.is_space(c)
}

// Says whether the text from `opener` to `at` ends with a word, a stop or a note, and any closing
// marks. That's never so before a French opening quote, unless it follows an apostrophe, as it
// does in d’« amour ».
fn follows_quoted_text(text: Str, opener: Size, at: Size) -> Bool {
  require opener <= at, text.is_boundary(opener), text.is_boundary(at)

  claim if result { is_attached(text, at) }

  last = char_before(text, at) else return false
  if spacing.is_space(last) or marks.is_opening_bracket(last) { return false }

  (quoted, after) = unicode.split_suffix_where(text[opener..at], marks.is_trailer)
  if after.char_list().any(c => c == ']' or marks.is_raised_digit(c)) { return true }

  end = last_char(quoted) else return false
  marks.is_stop(end) or (marks.is_word_part(end) and last is not '\'' | '’')
}

// The D of :D is no word.
fn has_word_before_space(text: Str, from: Size) -> Bool {
  claim result == leads_to_word(text, from)

  for at in from..text.size {
    c = char_at(text, at) else continue
    if spacing.is_space(c) or smileys.end_of(text, at) is not none { return false }
    if marks.is_letter_or_digit(c) { return true }
  }

  false
}

// Says whether the character at this position is a closing quote or bracket. `is_joined` means that
// no space comes before it.
pub fn Quotes.closes_at(self, text: Str, at: Size, is_joined: Bool) -> Bool {
  proved require @are_found_in(text)

  claim if is_closing_mark(text, at, is_joined) { result }
  claim if result { is_mark_at(text, at) }
  claim if result and numbers.hangs_on_pairing(text, at) { may_end_quotation(text, at) }
  claim if is_joined { result == @takes_to_close(text, at) }

  c = char_at(text, at) else return false
  proof closers_are_marks(c)
  proof found_at(self, text, at, c)

  match unicode.category(c) {
    :close_punctuation => true
    :final_punctuation => is_joined or @curly_closers.has(at) or not is_opening_end(text, at, c)
    else => marks.is_quote(c) and @straight_and_german_closers.has(at)
  }
}

// The claims about quotes are written in these terms.

// A closing bracket, a closing quote that doesn't begin a word or a German quotation, or the end of
// a curly quotation.
pub spec fn is_closing_mark(text: Str, at: Size, is_joined: Bool) -> Bool {
  opaque

  c = char_at(text, at) else return false
  starts_word =
    not is_joined and (marks.is_letter_or_digit(char_after(text, at)) or may_open_german(text, at))
  unicode.category(c) == :close_punctuation
    or (unicode.category(c) == :final_punctuation and not starts_word)
    or is_closing_quote(text, at)
    or is_curly_closer(text, at)
}

// Ink that's no stop and no digit.
spec fn is_mark_at(text: Str, at: Size) -> Bool {
  char_at(text, at) is some(c)
    and not is_white(Int(c))
    and not marks.is_stop(c)
    and not chars.is_digit(c)
}

spec fn is_curly_closer(text: Str, at: Size) -> Bool {
  opaque

  ends_curly_quotation(text, at, :double) or ends_curly_quotation(text, at, :single)
}

// The last quote of its style in the paragraph is its opening one, which has no German quotation to
// close. A ’ may be an apostrophe, except before a script that has none.
spec fn ends_curly_quotation(text: Str, at: Size, curly: Curly) -> Bool {
  char_at(text, at) == curly.closer
    and (curly == :double or marks.is_cjk_letter(char_after(text, at)))
    and any opener in 0..at {
      is_open_until(text, opener, at, curly) and has_no_blank_line(text, opener, at)
    }
}

spec fn is_open_until(text: Str, opener: Size, end: Size, curly: Curly) -> Bool {
  char_at(text, opener) == curly.opener
    and (every at in 0..opener { char_at(text, at) != curly.german_opener })
    and every at in opener + 1..end {
      c = char_at(text, at)
      (c != curly.opener and c != curly.closer and c != curly.german_opener)
        or is_inside_word(text, at)
    }
}

// It's a » or › with ink directly after it, and before the next one comes a « or ‹ that's attached.
spec fn may_open_german(text: Str, at: Size) -> Bool {
  char_at(text, at) is some('»' | '›')
    and not is_white(Int(char_after(text, at)))
    and any later in at + 1..text.size {
      char_at(text, later) == partner_at(text, at)
        and is_attached(text, later)
        and every between in at + 1..later { char_at(text, between) != char_at(text, at) }
    }
}

pub spec fn Quotes.are_found_in(self, text: Str) -> Bool {
  opaque

  every at in 0..text.size {
    is_judged_rightly(text, at, @straight_and_german_closers.has(at))
      and (if is_curly_closer(text, at) { @curly_closers.has(at) })
  }
}

// The package's own judgment of a mark that's joined to the text before it.
pub spec fn Quotes.takes_to_close(self, text: Str, at: Int) -> Bool {
  c = char_at(text, at) else return false
  unicode.category(c) is :close_punctuation | :final_punctuation
    or (marks.is_quote(c) and @straight_and_german_closers.has(at))
}

// A quote that plainly closes is taken to, and one before a number only if it may.
spec fn is_judged_rightly(text: Str, at: Size, is_closer: Bool) -> Bool {
  opaque

  if not is_closer { return not is_closing_quote(text, at) }
  not numbers.hangs_on_pairing(text, at) or may_end_quotation(text, at)
}

// A straight or German quote that any reader would take for a closing one. It either has ink before
// it and a space after, or it's the partner of an opening quote and doesn't begin a word.
spec fn is_closing_quote(text: Str, at: Size) -> Bool {
  opaque

  char_at(text, at) is some(quote)
    and can_open_too(quote)
    and not is_inside_word(text, at)
    and (ends_word(text, at) or (has_partner(text, at) and not begins_word(text, at)))
}

// A straight or German quote that's attached, and comes after a quote that it could close.
pub spec fn may_end_quotation(text: Str, at: Int) -> Bool {
  opaque

  char_at(text, at) is some(quote)
    and is_attached(text, at)
    and any opener in 0..at { partner_at(text, opener) == quote }
}

spec fn can_open_too(closer: Char) -> Bool {
  closer is '"' | '\'' | '\u{ff02}' | '＇' | '“' | '‘' | '«' | '‹'
}

spec fn has_partner(text: Str, at: Size) -> Bool {
  any opener in 0..at {
    opens_until(text, opener, at)
      and char_at(text, at) == partner_at(text, opener)
      and has_no_blank_line(text, opener, at)
  }
}

// The quote that closes the one at this position, if that one can open a quotation.
spec fn partner_at(text: Str, at: Size) -> Char? {
  match try char_at(text, at) {
    '"' => '"'
    '\'' => '\''
    '\u{ff02}' => '\u{ff02}'
    '＇' => '＇'
    '„' => '“'
    '‚' => '‘'
    '»' => '«'
    '›' => '‹'
    else => none
  }
}

// A quotation plainly opens at `opener`, and no other quote of its style comes before `end`.
spec fn opens_until(text: Str, opener: Size, end: Size) -> Bool {
  plainly_opens(text, opener) and every at in opener + 1..end {
    not is_of_style(text, at, opener) or is_inside_word(text, at)
  }
}

// A low quote, or another that stands free before a letter or a digit.
spec fn plainly_opens(text: Str, at: Size) -> Bool {
  char_at(text, at) is some('„' | '‚')
    or (partner_at(text, at) is not none
      and not is_attached(text, at)
      and marks.is_letter_or_digit(char_after(text, at)))
}

spec fn is_of_style(text: Str, at: Size, opener: Size) -> Bool {
  c = char_at(text, at) else return false
  c == char_at(text, opener)
    or c == partner_at(text, opener)
    or (char_at(text, opener), c) is (some('„'), '”') | (some('‚'), '’')
}

// An apostrophe between two letters of a script that has apostrophes.
pub spec fn is_inside_word(text: Str, at: Size) -> Bool {
  char_at(text, at) is some('\'' | '’' | '＇')
    and marks.takes_apostrophe(char_before(text, at) else ' ')
    and marks.takes_apostrophe(char_after(text, at))
}

spec fn ends_word(text: Str, at: Size) -> Bool {
  is_attached(text, at) and is_white(Int(char_after(text, at)))
}

// It isn't attached to what's before it, and a letter or a digit comes before the next space.
spec fn begins_word(text: Str, at: Size) -> Bool {
  (char_before(text, at) is some(c) and marks.is_opening_bracket(c))
    or (not is_attached(text, at) and leads_to_word(text, at))
}

spec fn leads_to_word(text: Str, from: Size) -> Bool {
  any at in from..text.size {
    marks.is_letter_or_digit(char_at(text, at) else ' ') and every between in from..at {
      not (char_at(text, between) is some(c) and is_white(Int(c)))
        and smileys.end_of(text, between) is none
    }
  }
}

// Ink comes directly before it, and that isn't an opening bracket.
spec fn is_attached(text: Str, at: Size) -> Bool {
  char_before(text, at) is some(c) and not is_white(Int(c)) and not marks.is_opening_bracket(c)
}

// The end of the text counts as a space.
spec fn char_after(text: Str, at: Size) -> Char {
  char_at(text, at + (char_at(text, at) else ' ').utf8_size()) else ' '
}
