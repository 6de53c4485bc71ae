// Tries the rules on texts that are made of the things that the package looks for.
import unicode
import ../sentences { Profile, Reason, Sentence }

const spaces = " | | | |\n|\r\n|\n\n|\t|\u{a0}|\r|\u{c}|\u{85}|\u{2028}|\u{2029}"

const punctuation =
  `.|. |. |? |!|...|…|。|．|！|？|,|:|- |"|'|“|”|’|«|»|(|)|[|]|「|」|„|‚|‘|[1]|²|*`

const items = "\n- |:\n1. "
const words = "The|Ann|rain|said|I|J|Mr|etc|No|U.S|é|雨|と|1|3.14|３|😀"

const fragments: List<Text> =
  [spaces, punctuation, items, words].join("|").split('|').map(it => "{it}")

fn text_of(picks: [u8]) -> Text { picks.map(pick => fragments[pick % fragments.size]).join("") }

fn without_space(text: Str) -> Text { unicode.words(text).join("") }

test "the sentences and the gaps join to make the input" (picks: List<u8>) {
  text = text_of(picks)
  var joined = ""
  for sentence in sentences.split(text) {
    gap = text[joined.size..sentence.start]
    expect without_space(gap) == "" and sentence.text == unicode.trim(sentence.text)
    joined += gap + sentence.text
  }

  expect text.starts_with(joined) and without_space(text[joined.size..]) == ""
}

test "each line is one whole sentence, and only white space changes" (picks: List<u8>) {
  text = text_of(picks)
  found = sentences.split(text)
  plain = sentences.one_per_line(text)
  explained = sentences.one_per_line(text, with_reasons: true)
  expect plain.lines().map(unicode.words) == found.map(sentence => unicode.words(sentence.text))
  expect explained.lines().size == found.size
  for i, line in explained.lines() {
    expect line.split('\t').list() == [plain.lines()[i], found[i].reason.name]
  }
}

test "a profile with only abbreviations splits as they do" (picks: List<u8>, chosen: List<u8>) {
  (text, abbreviations) = (text_of(picks), Set.of(chosen.map(pick => text_of([pick]))))
  profile = Profile { abbreviations }
  expect sentences.split_with(text, profile) == sentences.split(text, abbreviations)
  expect sentences.one_per_line_with(text, profile) == sentences.one_per_line(text, abbreviations)
}

test "a paragraph is split the same way whatever is around it" (first: List<u8>, second: List<u8>) {
  (a, b) = (text_of(first), text_of(second))
  expect sentences.one_per_line("{a}\n\n{b}")
    == sentences.one_per_line(a) + sentences.one_per_line(b)
}

test "a number stays whole wherever it stands" (before: List<u8>, after: List<u8>) {
  number = each("3.14", "３．１４", "٣.١٤", "10.0.0.1")
  (start, text) = (text_of(before).size, "{text_of(before)}{number}{text_of(after)}")
  expect sentences.split(text)
    .any(found => found.start <= start and start + number.size <= found.end)
}

// Expects the same sentences with `other` as with `usual` between `head` and `rest`.
fn expect_same_breaks(head: Str, usual: Str, other: Str, rest: Str) {
  (found, expected) =
    (sentences.split("{head}{other}{rest}"), sentences.split("{head}{usual}{rest}"))
  expect found.map(sentence => sentence.reason) == expected.map(sentence => sentence.reason)
  for i, sentence in expected {
    growth = if sentence.end >= head.size { other.size - usual.size } else { 0 }
    expect found[i].end == sentence.end + growth
  }
}

// The note has no quote or list's marker in it, since those are also read for the sake of the text
// around them.
test "a note changes no break and no reason from those of [1]" (
  before: List<u8>,
  inside: List<u8>,
  after: List<u8>,
) {
  parts = ["a", "The", "雨", "2", " ", ". ", "?", "!", "…", ",", "²", "😀", "\nBo"]
  note = "[n{inside.first_items(13).map(pick => parts[pick % parts.size]).join("")}]"
  head = "{text_of(before)} rain{each(".", "?", "。", ".”", "！」", ". )")}"
  expect_same_breaks(head, "[1]", note, text_of(after).trim_start_chars("("))
}

// The round brackets keep the symbol out of any note, to whose length it would add.
test "a symbol after a stop changes no break and no reason" (before: List<u8>, after: List<u8>) {
  head = "{text_of(before)} (a) rain{each(".", "?", "。", ".”")}"
  rest = "{each(" The", " and", ") Ann")}{text_of(after)}"
  expect_same_breaks(head, "", each("😀", "—"), rest)
}

test "nor do smileys, whatever brackets are open around them" (before: List<u8>, after: List<u8>) {
  head = "{text_of(before)} (a) rain{each(".", "?", "。", ".”", ". )[1]")}"
  expect_same_breaks(head, "", each(" :)", ";(", "\n:-D :P"), " {text_of(after)}")
}

test "a wide full stop ends a sentence before a digit as it does before a letter" (
  before: List<u8>,
  after: List<u8>,
) {
  head =
    "{text_of(before)}{each("雨", "である", "ユーザー", "（山田）", "[1]", "「雨」", "“雨”")}．"
  expect_same_breaks("", "{head}去年", "{head}３年", text_of(after))
}

fn lettered_label(pick: u8) -> Text {
  labels = "a b c d e f g h i j k l m n o p q r s t u v w x y z ii iv vii ix xiv xxx".words().list()
  labels[pick % labels.size]
}

// Expects the same sentences with this label as with a number, in place of each ^ in `start`.
fn expect_breaks_of_a_number(label: Str, start: Str, rest: Str) {
  expect_same_breaks(
    "",
    start.replace("^", "1".repeat(label.size)),
    start.replace("^", label),
    rest,
  )
}

// The label isn't first on its line, where its kind would decide which other lines are items.
test "a clause is split the same way whether its label is a letter or a number" (
  pick: u8,
  after: List<u8>,
) {
  start = "好。{each("^) ", "(^) ", "“(^)", "——————————(^) ", "^. ", "**^.\u{a0}", "“^.\n")}"
  expect_breaks_of_a_number(lettered_label(pick), start, "pay the max. amount{text_of(after)}")
}

test "so is any ending before a label with a bracket" (
  before: List<u8>,
  pick: u8,
  after: List<u8>,
) {
  ending = each("rain.", "rain?", "rain!”", "rain…", "雨！", "rain.[1] :)", "etc.", "No.", "J.")
  start = "{text_of(before)} {ending}{each(" ^)", "\n(^)", "\u{a0}“ *(^)")}"
  expect_breaks_of_a_number(lettered_label(pick), start, " The{text_of(after)}")
}

test "a row of clauses comes apart at their stops, and nowhere else" (picks: List<(u8, u8, u8)>) {
  form = each("(^) ", "^) ", "^. ", "**^.\u{a0}", "— (^)")
  bodies = ["The buyer pays", "the buyer pays the max. amount", "See para. (b) of it", "雨"]
  stops = [".", "?", "!", ".[1]", ". :)"]
  clauses = picks.map(((label, body, stop)) => {
    form.replace("^", lettered_label(label)) + bodies[body % bodies.size] + stops[stop % stops.size]
  })

  expect sentences.split(clauses.join(" ")).map(sentence => copy sentence.text) == clauses
}

type Enclosure = bare | double | single | curly | round | square | french
type Stop = period | question | exclamation

test "sentences that are put together come apart again" (
  shapes: List<(Stop, Enclosure, Enclosure)>,
) {
  made = shapes.map(((stop, inner, outer)) => {
    mark = match stop {
      :period => "."
      :question => "?"
      :exclamation => "!"
    }

    enclosed(
      enclosed("Dr. J. Lee's dog ate 2.5 buns{mark}", inner),
      if outer == inner { :bare } else { outer },
    )
  })

  text = made.join(" ")
  expect sentences.split(text).map(sentence => "{sentence.text}") == made
}

fn enclosed(text: Str, enclosure: Enclosure) -> Text {
  match enclosure {
    :bare => "{text}"
    :double => "\"{text}\""
    :single => "'{text}'"
    :curly => "“{text}”"
    :round => "({text})"
    :square => "[{text}]"
    :french => "« {text} »"
  }
}

// The marks that each reason can stand for. A spaced or doubled period is an ellipsis.
fn marks_for(reason: Reason) -> Str {
  match reason {
    :full_stop => ".。．"
    :question => "?？"
    :exclamation => "!！"
    :ellipsis => ".…"
    :abbreviation | :initials => "."
    :list_item | :blank_line | :end_of_text | :too_long => ""
  }
}

// Says whether a text has no stop and no letter, except inside a pair of square brackets.
fn is_only_marks_and_notes(text: Str) -> Bool {
  var outside = ""
  for i, part in text.split('[').list() {
    outside.add(if i == 0 { part } else { part.cut(']').1 else part })
  }

  not outside.char_list().any(c => unicode.is_letter(c) or ".。．?？!！…".contains("{c}"))
}

test "a reason names the sentence's last stop, or the item on the next line" (picks: List<u8>) {
  text = text_of(picks)
  found = sentences.split(text)
  for i, sentence in found {
    match sentence.reason {
      :blank_line | :end_of_text => {}
      :list_item => {
        gap = text[sentence.end..found[i + 1].start]
        expect gap.char_list().any(c => c is '\n' | '\r' | '\u{85}' | '\u{2028}')
        expect found[i + 1].text.char_list()[0] is '-' | '*' | '0'..='9' | '３'
      }
      else => {
        expect unicode.char_indices(sentence.text).any(((at, c)) => {
          marks_for(sentence.reason).contains("{c}")
            and is_only_marks_and_notes(sentence.text[at + c.utf8_size()..])
        })
      }
    }
  }
}

test "joining the pieces gives back the sentences, and none that fits was cut" (picks: List<u8>) {
  (text, max_length) = (text_of(picks), each(1, 4, 15))
  var joined = List<Sentence>(), first: Size? = none
  for piece in sentences.split(text, max_length: max_length) {
    expect piece.text == unicode.trim(piece.text)
    start = first else piece.start
    if piece.reason == :too_long {
      first = start
    } else {
      expect first is none or text[start..piece.end].char_count() > max_length
      joined.push(Sentence { ..piece, text: text[start..piece.end], start })
      first = none
    }
  }

  expect joined == sentences.split(text)
}
