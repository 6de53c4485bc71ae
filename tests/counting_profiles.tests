// Compares a learned profile with a plain count, on documents that are written from a list of
// words.
import ../sentences { Learner, Profile }

table Word | text: Str | is_capital: Bool | is_lowercase: Bool {
  terms    | "terms"   | false            | true
  capital  | "Terms"   | true             | false
  shouted  | "TERMS"   | true             | false
  built_in | "The"     | true             | false
  title    | "Insp"    | true             | false
  ordinal  | "12"      | false            | false
  year     | "1999"    | false            | false
}

// What comes between a word and the next.
table Link   | text: Str | is_mid_sentence: Bool {
  space      | " "       | true
  comma      | ",\n"     | true
  blank_line | "\n\n"    | false
  period     | ". "      | false
  quote      | ". “"     | false
}

data Token { word: Word, link: Link }

// Phrases are repeated, or few words would reach three uses of a kind.
type Repeats = Int where 1 <= it <= 10
data Phrase { tokens: (Token, Token, Token), repeats: Repeats }

// A word, with the two before it and the one after it in its document.
data Use { earlier: Token?, last: Token?, token: Token, next: Token? }

fn tokens_of(phrases: [Phrase]) -> List<Token> {
  phrases.flat_map(phrase => {
    (a, b, c) = phrase.tokens
    List.filled_by(3 * phrase.repeats, i => [a, b, c][i % 3])
  })
}

fn text_of(tokens: [Token]) -> Text { tokens.map(it => "{it.word.text}{it.link.text}").join("") }

fn uses_in(tokens: [Token]) -> List<Use> {
  List.filled_by(tokens.size, i => Use {
    earlier: tokens.get(i - 2),
    last: tokens.get(i - 1),
    token: tokens[i],
    next: tokens.get(i + 1),
  })
}

fn Use.is_mid_sentence(self) -> Bool { @last?.link.is_mid_sentence else false }

fn Use.is_before_name(self) -> Bool {
  @token.link == :period and @next is some(next) and next.word.is_capital and next.word != :built_in
}

fn Use.is_after_ordinal(self) -> Bool {
  @last == Token { word: :ordinal, link: :period }
    and @earlier is some(earlier)
    and earlier.word.is_lowercase
    and earlier.link == :space
}

// counting.tests checks the abbreviations, so here they're taken as given.
fn expected_from(uses: [Use], abbreviations: Set<Text>) -> Profile {
  var profile = Profile { abbreviations }
  lowercase = uses.count(use => use.token.word == :terms and use.is_mid_sentence())
  both = uses.count(use => use.token.word is :terms | :capital and use.is_mid_sentence())
  if uses.any(use => use.token.word == :capital) and lowercase >= 3 and 10 * lowercase >= 9 * both {
    profile.starters.add("Terms")
  }

  for word in Word.all.filter(word => word.is_capital) {
    own = uses.filter(use => use.token.word == word)
    names = own.count(use => use.is_before_name())
    if abbreviations.has("{word.text}.") and names >= 3 and 10 * names >= 9 * own.size {
      profile.titles.add("{word.text}.")
    }

    ordinals = own.count(use => use.is_after_ordinal())
    is_starter = word == :built_in or profile.starters.has(word.text)
    if not is_starter and ordinals >= 3 and 3 * ordinals >= own.size {
      profile.ordinal_words.add(word.text)
    }
  }

  profile
}

test "a profile agrees with a plain count, whichever way the documents are read" (
  documents: List<List<Phrase>>,
) {
  var forward = Learner.new(), backward = Learner.new()
  for document in documents { forward.read(text_of(tokens_of(document))) }
  for document in reverse documents { backward.read(text_of(tokens_of(document))) }

  uses = documents.flat_map(document => uses_in(tokens_of(document)))
  expected = expected_from(uses, forward.abbreviations())
  expect forward.profile() == expected and backward.profile() == expected
}

test "each word is counted after each two words" {
  earlier = Token { word: each(:terms, :built_in), link: each(Link.all) }
  last = Token { word: each(:terms, :title, :ordinal, :year), link: each(Link.all) }
  token = Token { word: each(:capital, :built_in, :title), link: :period }
  tokens = tokens_of([Phrase { tokens: (earlier, last, token), repeats: 3 }])
  text = text_of(tokens)
  expect sentences.learn_profile(text) == expected_from(uses_in(tokens), sentences.learn(text))
}
