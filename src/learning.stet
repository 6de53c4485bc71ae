// Learns a collection's abbreviations from its own text, in which nothing has to be marked.
import ./english
import ./marks
import ./scanning
import ./spacing
import ./words

// How a word was seen. `mid_sentence` counts the periods after which its sentence seemed to go on.
data Tally { with_period: Size = 0, without_period: Size = 0, mid_sentence: Size = 0 }

// Counts words over any number of samples. Words are told apart by case, as "Mass." is from "mass".
pub type Learner { tallies: Map<Text, Tally> }

pub fn Learner.new() -> Learner { Learner { tallies: Map() } }

// Counts the words of a sample. Pass whole documents or paragraphs, since a word is judged by what
// follows it.
pub fn Learner.read(edit self, sample: Str) {
  var from: Size = 0
  while scanning.find_word(sample, from) is some((start, end)) {
    invariant from <= sample.size and scanning.is_between_words(sample, from)
    decreases sample.size - from

    (word, after) = (sample[start..end], sample[end..])
    from = end
    if is_numeral(word) { continue }

    edit tally = @tallies.get_or_insert(word, Tally {})
    if after.strip_prefix(".") is some(after_period) and not after_period.starts_with(".") {
      tally.with_period += 1
      if seems_to_go_on(word, after_period) { tally.mid_sentence += 1 }
    } else {
      tally.without_period += 1
    }
  }
}

// Returns the abbreviations among the words that have been read, each with its period.
pub fn Learner.abbreviations(self) -> Set<Text> {
  claim every word, tally in @tallies {
    if is_abbreviation(tally) { result.has(word + ".") }
  }

  // Nothing is learned from a word that's rare, or that often goes without a period.
  claim every learned in result {
    any word, tally in @tallies {
      learned == word + "."
        and tally.with_period >= 3
        and 10 * tally.with_period >= 9 * (tally.with_period + tally.without_period)
    }
  }

  var learned = Set<Text>()
  for word, tally in @tallies {
    if is_abbreviation(tally) { learned.add(word + ".") }
  }

  learned
}

// A heading's number, such as "4." or "IV.", may always carry a period too.
fn is_numeral(word: Str) -> Bool { words.case_of(word) == :digit or words.is_roman_number(word) }

// Carrying a period isn't enough by itself, since some words only ever come last in a sentence.
// "Amen" does, and so do most Korean verbs. Learning one would hide every ending that it makes.
fn is_abbreviation(tally: Tally) -> Bool {
  tally.with_period >= 3
    and tally.with_period >= 9 * tally.without_period
    and 3 * tally.mid_sentence >= tally.with_period
}

fn seems_to_go_on(word: Str, after_period: Str) -> Bool {
  if words.first_char(after_period) is some(c) and marks.is_pause(c) { return true }

  next = words.next_word(spacing.after_gap(after_period) else return false)
  match next.case {
    :capital if is_shouted_starter(next.text) => false
    :lowercase | :digit => true
    // What goes before a name is a title with a capital, or else is very short, like "ул.".
    :capital =>
      not next.is_starter() and (words.case_of(word) == :capital or word.char_count() <= 3)
    :caseless | :symbol => false
  }
}

// True of "THE", in text that's all capitals.
fn is_shouted_starter(word: Str) -> Bool {
  word.size > 1
    and english.sentence_starters.has(
      word.first_bytes(1) + word.last_bytes(word.size - 1).lower_ascii()
    )
    and word == word.upper_ascii()
}
