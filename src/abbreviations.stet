// Recognizes abbreviations and initials.
import unicode
import ./chars { last_char }
import ./english
import ./marks
import ./profiles { OwnWords }
import ./spacing
import ./words

// What an abbreviation allows after it. english.stet describes each kind.
pub type Kind = leading | trailing | plain | numbered | initials

// Says what kind of abbreviation a text ends with, if any, given that a period comes next.
pub fn kind_at_end(text: Str, own: OwnWords) -> Kind? {
  (before, word) = words.split_last_word(text)
  if ends_with_own_compound(text, word, own.abbreviations) { return :plain }
  if ends_with_own_compound(text, word, own.titles) { return :plain }
  if word.is_empty() { return none }
  if words.is_capital_letter(word) {
    // The letter isn't an initial in 20°C, AT&T or I/O.
    return if last_char(before) is some('°' | '&' | '/') { none } else { :initials }
  }

  lowercase = unicode.lower(word)
  if lowercase == "dr" and not ends_with_name(before) { return :leading }
  if is_listed(english.leading_abbreviations, word, lowercase) { return :leading }
  if is_listed(english.trailing_abbreviations, word, lowercase) { return :trailing }
  if is_listed(english.plain_abbreviations, word, lowercase) { return :plain }
  if is_own(word, own.abbreviations) or is_own(word, own.titles) { return :plain }
  if is_listed(english.numbered_abbreviations, word, lowercase) { return :numbered }
  if is_dotted(word) { :initials } else { none }
}

// Says whether a name is likely to come next, given that the text ends with an abbreviation or
// initials. It is after "Gov" or "Eric A", but not after "U.S" or "vitamin D".
pub fn leads_to_name(text: Str, own: OwnWords) -> Bool {
  (before, word) = words.split_last_word(text)
  ends_with_title(text, own) or (words.is_capital_letter(word) and leads_to_initial(before, own))
}

fn ends_with_title(text: Str, own: OwnWords) -> Bool {
  (_, word) = words.split_last_word(text)
  is_listed(english.titles, word, unicode.lower(word))
    or is_own(word, own.titles)
    or ends_with_own_compound(text, word, own.titles)
}

// Says whether a text ends with what goes before an initial in a name, as "Eric ", "J. " and "Mr. "
// do.
fn leads_to_initial(text: Str, own: OwnWords) -> Bool {
  (ink, _) = unicode.split_suffix_where(text, spacing.is_space)
  shortened = ink.strip_suffix(".") else return words.case_of(words.last_word(ink)) == :capital
  (_, word) = words.split_last_word(shortened)
  is_leading = is_listed(english.leading_abbreviations, word, unicode.lower(word))
  ends_with_title(shortened, own)
    or words.is_capital_letter(word)
    or (words.case_of(word) == :capital and (is_leading or is_dotted(word)))
}

fn is_listed(list: Set<Text>, word: Str, lowercase: Str) -> Bool {
  list.has(word) or list.has(lowercase)
}

// A caller's abbreviation is listed with or without its last period.
fn is_own(written: Str, own: Set<Text>) -> Bool {
  if own.is_empty() { return false }

  lowercase = unicode.lower(written)
  is_listed(own, written, lowercase) or is_listed(own, "{written}.", "{lowercase}.")
}

// A caller's abbreviation may take in more than the last word, as "Dipl.-Ing" and "w/o" do.
fn ends_with_own_compound(text: Str, last_word: Str, own: Set<Text>) -> Bool {
  if own.is_empty() { return false }

  (_, ink) =
    unicode.split_suffix_where(text.last_bytes(longest_compound), c => not spacing.is_space(c))
  var rest = ink, previous = last_char(text.first_bytes(text.size - ink.size))
  while rest.size > last_word.size {
    decreases rest.size

    if not marks.is_word_part(previous else ' ') and is_own(rest, own) { return true }
    previous = rest.next_char() else break
  }

  false
}

const longest_compound = 64  // In bytes. Each of its endings is looked up, so it needs a limit.

// "Dr." is a title, as in "Dr. Who", unless it follows a street's name, as in "Elm Dr.".
fn ends_with_name(text: Str) -> Bool {
  (_, word) = words.split_last_word(unicode.split_suffix_where(text, spacing.is_space).0)
  words.case_of(word) is :capital | :digit
}

// True of U.S, Ph.D and a.m, but not of 3.5, example.com or app.js.
fn is_dotted(word: Str) -> Bool {
  parts = word.split('.').list()
  parts.size > 1
    and parts.any(part => part.char_count() == 1)
    and parts.all(
      part => part.char_count() <= 3 and last_char(part) is some(c) and unicode.is_letter(c)
    )
}
