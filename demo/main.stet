// A program that uses the package. It prints standard input with one sentence per line, and the
// reason for each break. It first learns a profile from any files that are named.
import error
import io
import sentences { Learner }

fn main() {
  var learner = Learner.new()
  for sample in Env.args() { learner.read(io.read_text("{sample}")) }

  profile = learner.profile()
  report("abbreviations", profile.abbreviations)
  report("starters", profile.starters)
  report("titles", profile.titles)
  report("ordinal words", profile.ordinal_words)

  text = io.read_stdin().into_text() else fail error.other("the input isn't UTF-8")
  io.write_stdout(sentences.one_per_line_with(text, profile, with_reasons: true))
}

fn report(kind: Str, learned: Set<Text>) {
  if not learned.is_empty() {
    io.print_error("Learned {kind}: {learned.keys().sorted().join(" ")}")
  }
}
