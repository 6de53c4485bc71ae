// Puts each sentence on one line.
import ../sentences { Sentence }
import ./spacing { is_space, is_white }

// Writes each sentence on a line, perhaps with a tab and its reason after it.
pub fn one_each(found: [Sentence], with_reasons: Bool) -> Text {
  claim has_lines_for(result, found, with_reasons)

  var output = ""
  for i, sentence in found {
    // Each sentence so far has its line.
    invariant has_lines_for(output, found[..i], with_reasons)

    var line = sentence.on_one_line()
    proof has_no_line_feed(line, sentence.text)
    if with_reasons { line.add("\t{sentence.reason.name}") }
    proof adds_one_line(output, line)
    output.add(line)
    output.push('\n')
  }

  output
}

// Replaces each run of space that holds a line break or a tab with one space.
pub fn unwrap(text: Str) -> Text {
  claim is_unwrapped(result, text)

  var line = "", run = "", is_wrapped = false
  spec var done = List<Int>()
  for c in text.chars {
    invariant done + utf8_chars(_rest) == utf8_chars(text)
    invariant every code in utf8_chars(line) { not breaks_line(code) }
    invariant every code in utf8_chars(run) {
      is_white(code) and (is_wrapped or not breaks_line(code))
    }

    invariant squeezed(done)
      == squeezed(utf8_chars(line) + if run.is_empty() { [] } else { [0x20] })

    spec done = done + [Int(c)]
    if is_space(c) {
      run.push_char(c)
      if c is '\t'..='\r' | '\u{85}' | '\u{2028}' | '\u{2029}' { is_wrapped = true }
    } else {
      add_run(edit line, run, is_wrapped)
      proof utf8_push(line, Int(c))
      line.push_char(c)
      run.clear()
      is_wrapped = false
    }
  }

  add_run(edit line, run, is_wrapped)
  line
}

fn add_run(edit line: Text, run: Str, is_wrapped: Bool) {
  proved require every code in utf8_chars(run) {
    is_white(code) and (is_wrapped or not breaks_line(code))
  }

  proved require not is_wrapped or not run.is_empty()

  claim if every code in utf8_chars(old line) { not breaks_line(code) } {
    every code in utf8_chars(line) { not breaks_line(code) }
  }

  claim squeezed(utf8_chars(line))
    == squeezed(utf8_chars(old line) + if run.is_empty() { [] } else { [0x20] })

  proof utf8_chars_join(line, if is_wrapped { " " } else { run })
  proof run_is_one_space(utf8_chars(line), utf8_chars(run))
  line.add(if is_wrapped { " " } else { run })
}

// The claims about lines are written in these terms.

// The output is a line for each sentence, in order, and each line ends with LF.
pub spec fn has_lines_for(output: [u8], found: [Sentence], with_reasons: Bool) -> Bool {
  rows = output.parts('\n')
  (output.size == 0 or output.last() == '\n')
    and rows.size == found.size + 1
    and every i, sentence in found { is_line_for(rows[i], sentence, with_reasons) }
}

spec fn is_line_for(line: [u8], sentence: Sentence, with_reasons: Bool) -> Bool {
  opaque

  if not with_reasons { return is_unwrapped(line, sentence.text) }
  label = "\t".bytes + sentence.reason.name.bytes
  line.ends_with(label) and is_unwrapped(line[..line.size - label.size], sentence.text)
}

// The line has no line break or tab. It has the text's ink, with space in the same places.
pub spec fn is_unwrapped(line: [u8], text: [u8]) -> Bool {
  is_utf8(line)
    and (every code in utf8_chars(line) { not breaks_line(code) })
    and squeezed(utf8_chars(line)) == squeezed(utf8_chars(text))
}

// Whatever some program takes for the end of a line, and the tab that comes before a reason.
spec fn breaks_line(code: Int) -> Bool { code is 0x9..=0xd | 0x85 | 0x2028 | 0x2029 }

// The characters, with one plain space in place of each run of white space.
spec fn squeezed(codes: [Int]) -> [Int] {
  last = codes.last() else return []
  before = squeezed(codes[..codes.size - 1])
  if not is_white(last) {
    before + [last]
  } else if before.last() == 0x20 {
    before
  } else {
    before + [0x20]
  }
}

proof fn run_is_one_space(before: [Int], run: [Int]) {
  require every code in run { is_white(code) }

  claim run.size == 0 or squeezed(before + run) == squeezed(before + [0x20])
}

// Writing a line and an LF adds that line to the output's lines, and changes no other.
proof fn adds_one_line(output: [u8], line: [u8]) {
  require output.size == 0 or output.last() == '\n'
  require not line.has('\n')

  spec before = output.parts('\n')
  claim (output + line + "\n").parts('\n') == before[..before.size - 1] + [line, []]
}

proof fn has_no_line_feed(line: [u8], text: [u8]) {
  require is_unwrapped(line, text)

  claim not line.has('\n')
}
