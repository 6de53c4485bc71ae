// Writes passages in which quotations and brackets nest, open in mid-sentence and run over several
// sentences. The writer knows which sentence each mark belongs to, so it knows the right split.
import ../sentences

// Two styles of one `family` share a mark, so a writer doesn't put one inside the other.
table Style     | opener: Str | closer: Str | family: Str {
  double        | `"`         | `"`         | "double"
  single        | "'"         | "'"         | "single"
  wide_double   | "\u{ff02}"  | "\u{ff02}"  | "wide double"
  wide_single   | "＇"        | "＇"        | "wide single"
  curly         | "“"         | "”"         | "curly"
  german        | "„"         | "“"         | "curly"
  polish        | "„"         | "”"         | "curly"
  curly_single  | "‘"         | "’"         | "curly single"
  low_single    | "‚"         | "‘"         | "curly single"
  corner        | "「"        | "」"        | "corner"
  round         | "("         | ")"         | "round"
  square        | "["         | "]"         | "square"
  french        | "« "        | " »"        | "angle"
  inward        | "»"         | "«"         | "angle"
  inward_single | "›"         | "‹"         | "angle single"
}

table Stop    | narrow: Str | wide: Str {
  period      | "."         | "。"
  question    | "?"         | "？"
  exclamation | "!"         | "！"
}

table Clause | text: Str {
  plain      | "It rained"
  dotted     | "Dr. J. Lee's dog ate 2.5 buns"
  curly      | "We’re late (very late) again"
  number     | "1999 was wet"
  quoting    | "Émile hummed ⟨it⟩ twice"
}

table Space | text: Str {
  joined    | ""
  space     | " "
  no_break  | "\u{a0}"
  new_line  | "\r\n"
}

// What may come between a stop and a closing mark, or between two closing marks.
table Tail | text: Str {
  nothing  | ""
  dash     | "——"
  emoji    | "👍🏽"
  joined   | "❤\u{fe0f}\u{200d}🔥"
  notes    | "～♪"
  emphasis | "**"
  vowel    | "ーー"
}

data Close { tail: Tail, space: Space }

// One sentence. It opens some marks, before or after its speaker, and each of `closes` closes the
// innermost mark that's open, after that tail and space.
data Plan { opens: List<Style>, has_speaker: Bool, clause: Clause, stop: Stop, closes: List<Close> }

// Opens those of the styles that can be opened here, and returns their marks.
fn open_all(edit open: List<Style>, styles: [Style]) -> Text {
  var written = ""
  for i, style in styles {
    // These two only open a quotation when they're directly between a space and a word.
    if style is :inward | :inward_single and (i > 0 or styles.size > 1) { continue }
    if open.any(outer => outer.family == style.family) { continue }
    open.push(style)
    written.add(style.opener)
  }

  written
}

// `word_space` is what the language puts between words, and so before a tail.
fn close_all(edit open: List<Style>, closes: [Close], word_space: Str) -> Text {
  var written = ""
  for close in closes {
    style = open.pop() else break
    if close.tail != :nothing { written.add("{word_space}{close.tail.text}") }
    written.add("{close.space.text}{style.closer}")
  }

  written
}

test "nested and long quotations come apart at their sentences" (plans: List<Plan>) {
  var open = List<Style>(), made = List<Text>()
  for plan in plans {
    // A bracket that opens in mid-sentence is an aside, which holds its sentences together.
    has_speaker = plan.has_speaker and not plan.opens.any(style => style is :round | :square)
    speaker = if has_speaker { "He said, " } else { "" }
    openers = open_all(edit open, plan.opens)
    closers = close_all(edit open, plan.closes, " ")
    made.push("{speaker}{openers}{plan.clause.text}{plan.stop.narrow}{closers}")
  }

  text = made.join(each(" ", "\n"))
  expect sentences.split(text).map(sentence => "{sentence.text}") == made
}

// With no spaces, a quote may have a letter on each side of it.
test "so do those in a text with no spaces" (plans: List<Plan>) {
  lead_in = each("他说：", "他说", "彼は", "Tom's狗说")
  var open = List<Style>(), made = List<Text>()
  for plan in plans {
    has_speaker = plan.has_speaker and not plan.opens.any(style => style is :round | :square)
    speaker = if has_speaker { lead_in } else { "" }
    openers = open_all(edit open, plan.opens.filter(style => not style.family.starts_with("angle")))
    closers = close_all(edit open, plan.closes.map(close => Close { ..close, space: :joined }), "")
    made.push("{speaker}{openers}下雨了{plan.stop.wide}{closers}")
  }

  text = made.join("")
  expect sentences.split(text).map(sentence => "{sentence.text}") == made
}

// German opens with the mark that French closes with, and either may have other marks joined to it.
table Opening | text: Str {
  word        | "Geh"
  inner       | "›Geh‹ doch"
  low         | "„Geh“ doch"
  straight    | "'Geh' doch"
  bracket     | "(Geh) doch"
  omission    | "[…] Geh"
  edited      | "[G]eh"
  emphasis    | "*Geh*"
  dash        | "– Geh"
  ellipsis    | "…Geh"
  periods     | "...Geh"
}

table Footnote | text: Str {
  nothing      | ""
  number       | "[1]"
  raised       | "²"
}

type Quotation = german(Opening, Stop) | french(Stop, Footnote) | elided

test "German and French quotations come apart, whatever is joined to their marks" (
  quotations: List<Quotation>,
) {
  made = quotations.map(quotation => match quotation {
    :german(opening, stop) => "»{opening.text}{stop.narrow}«"
    :french(stop, footnote) => "« Viens{stop.narrow} »{footnote.text}"
    :elided => "Il parle d’« amour »."
  })

  text = "Er ging. {made.join(" ")}"
  expect sentences.split(text).map(sentence => "{sentence.text}") == ["Er ging."] + made
}

test "no sentence ends among the marks that end a word" {
  ending = each("好。", "好！？", "“好。”", "好。[1]", "« Viens. »", "( Go. )", "« Viens ! »²")
  word_end = "{ending}{each(Tail.all).text}{each(Tail.all).text}"

  // A spaced » before any letter opens a German quotation.
  if word_end.contains("»ー") { return }
  found = sentences.split("{word_end}{each("", " Next.", "\n\nNext.")}")
  expect found[0].end >= word_end.size
}
