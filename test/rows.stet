// Repeats every pattern of three marks, to find any whose row is read over and over.
import error
import sentences

const marks = ".|…|。|!| |\n|\"|'|“|„|»|«|(|)|—|*|a|A|1|[1]|😀|\u{200e}"

fn time_for_row(unit: Str, count: Size) -> Duration {
  text = "Go. {unit.repeat(count)} End."
  began = Clock.monotonic()
  _ = sentences.one_per_line(text, sentences.learn(text))
  Clock.monotonic() - began
}

fn main() {
  for first in marks.split('|') {
    for second in marks.split('|') {
      for third in marks.split('|') {
        // A short row picks out the suspects, so a busy machine only causes a second look.
        unit = "{first}{second}{third}"
        if time_for_row(unit, 2_000) > 8ms and time_for_row(unit, 100_000) > 10s {
          fail error.other("a row of {unit} took too long")
        }
      }
    }
  }
}
