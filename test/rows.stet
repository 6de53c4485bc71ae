// Repeats every pattern of three marks, to find any whose row is read over and over.
import error
import sentences { Profile }

const marks = ".|…|。|!| |\n|\"|'|“|„|»|«|(|)|—|*|a|A|1|[1]|😀|\u{200e}"

const listed = Set<Text>.of(["A"])
const titles = Set<Text>.of(["Insp."])

fn time_for_row(unit: Str, count: Size) -> Duration {
  text = "Go. {unit.repeat(count)} End."
  began = Clock.monotonic()

  // A set that's empty isn't searched, so each of the others is given a word.
  abbreviations = sentences.learn_profile(text).abbreviations
  profile = Profile { abbreviations, starters: listed, titles, ordinal_words: listed }
  _ = sentences.one_per_line_with(text, profile)
  Clock.monotonic() - began
}

fn main() {
  for first in marks.split('|') {
    for second in marks.split('|') {
      for third in marks.split('|') {
        // A short row picks out the suspects, so a busy machine only causes a second look.
        unit = "{first}{second}{third}"
        if time_for_row(unit, 2_000) > 8ms and time_for_row(unit, 100_000) > 10s {
          fail error.other("a row of {unit} took too long")
        }
      }
    }
  }
}
