// A program that uses the package. It prints standard input with one sentence per line, and the
// reason for each break. It first learns abbreviations from any files that are named.
import error
import io
import sentences { Learner }

fn main() {
  var learner = Learner.new()
  for sample in Env.args() { learner.read(io.read_text("{sample}")) }

  abbreviations = learner.abbreviations()
  if not abbreviations.is_empty() {
    io.print_error("Learned: {abbreviations.keys().sorted().join(" ")}")
  }

  text = io.read_stdin().into_text() else fail error.other("the input isn't UTF-8")
  io.write_stdout(sentences.one_per_line(text, abbreviations, with_reasons: true))
}
