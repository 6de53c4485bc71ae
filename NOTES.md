# Notes

## Open questions
None.

## Rules that must always hold
1. I get all of my text back: the sentences and the gaps between them join to make the input, and
   a gap is only ever white space.
2. No sentence runs across a blank line.
3. No number is cut at its period, wide or narrow.
4. A closing quote or bracket stays with the sentence that it closes, even after a line end.
5. A word is only learned as an abbreviation if it nearly always carries a period in my sample.
6. With one sentence per line, each line is one whole sentence, and only white space changes.
7. A note that's joined to a stop stays whole, in that stop's sentence.
8. The time taken to learn or to split stays in proportion to the text's length, whatever marks it
   has.
9. A word is only learned as a starter if, in mid-sentence, my sample nearly always has it in
   lowercase.
10. A piece is longer than my limit only if it can't be cut.
11. A limit only adds breaks. Each break that's there without it stays, with its reason, and a
    sentence that fits comes back as it was.
12. A program that adds the package can be released, with nothing copied by hand.

The rules about splitting hold with any profile and any limit. A piece counts as a sentence.

## Other rules
- White space is Unicode's, and the byte order mark. A line ends at LF, CR LF, CR, U+0085 or U+2028.
  U+2029 counts as a blank line, and a form feed ends no line.
- The last sentence's reason is always `end_of_text`, and `blank_line` wins over any other.
- A blank line wins over a closing mark after it, which then begins the next sentence.
- A quotation of several sentences is several. Its closing quote stays with the last of them.
- A period with no space after it ends nothing, so "example.com" is whole, and so is "ended.Then".
- `．` is never an abbreviation's period. Outside a number or a label it's a full stop. Directly
  after a Chinese or Japanese letter, or a closing quote or bracket, it's no number's, and ends a
  sentence before a digit as it does before a letter.
- Invisible marks, such as U+200F and U+200B, are passed over after a stop and before the next word.
  They aren't white space.
- A lowercase word can begin a sentence if the one before began in lowercase too, if it has a
  capital inside it, as "iPhone" does, or if it follows a period and is in quotes or italics.
- A sentence that begins with a lettered label, after any opening marks, never counts as having
  begun in lowercase. That's one letter from a to z, or a Roman numeral of i, v and x, and then `)`,
  or a period and white space.
- If such a label comes next after a stop and white space, perhaps behind opening marks, that ending
  is judged as if the label were the number 1. One with a period only counts if the stop's own
  sentence began with a lettered label and a period. The text's end isn't white space here.
- An ellipsis ends a sentence only before a capital other than "I", or a word that has no case.
- "etc." and units such as "lbs." end a sentence before any capital, and so does any abbreviation
  that's followed by a closing quote.
- After an abbreviation or initials, these are numbers as `IV` is:
  - `V` or `X`, unless a hyphen, an apostrophe or a period joins it to a letter, as in `X-rays`.
  - `I` with `,`, `;`, `:` or `)` directly after it, and one capital with a hyphen and a digit, as
    in `A-1`. Neither is a starter there, even if a profile lists its letter.
- There too, a number with one currency sign, `+` or `#` joined to its front counts as the bare one.
- "Dr." can only end a sentence after a word with a capital or a digit, as in "Elm Dr.".
- After an abbreviation or initials, a `(` or `[` that closes in its paragraph begins a sentence
  only if its first word could, and a stop comes last in it. Closing marks may follow that stop, and
  so may the notes and symbols that are joined to it, as in `(See below.[1])`.
- A short phrase such as "At 5 p.m." isn't ended by an "I" after it.
- A quoted question, exclamation or ellipsis stays with its speaker, as in `"Why?" Ann asked`, and a
  Japanese quotation stays with a と or って after it.
- Quotes and brackets are Unicode's. The full-width `＂` and `＇` count as straight quotes.
- Only quotes and brackets count as closing marks.
- The mark in `boys'` or `5"` is taken to close a quotation.
- A straight quote, or one of German's closing `“ ‘ « ‹`, closes the last quotation of its style if
  that's still open in its paragraph, unless it begins a word. It begins one if it has a space
  before it, and a letter or a digit before the next space. A smiley's letter doesn't count.
- A `”` whose `“` is still open in its paragraph is a closing quote, whatever follows it. So is a
  `’` whose `‘` is still open, if a Chinese, Japanese or Korean letter follows it. These quotations
  can nest. A `“` or `‘` that closes a German one opens none, and the `’` of `’Tis` closes none.
- A Chinese or Japanese letter is a Han, Bopomofo or kana one, or `ー`, `ｰ`, `ﾞ`, `ﾟ` or `〆`.
- A `'` between two letters is an apostrophe, unless one of them is Chinese, Japanese or Korean.
- After a space, `»` and `›` open a German quotation if a letter or a digit comes next. Before
  another mark, as in `»›Geh‹ …«`, they open one if its `«` or `‹` comes later in the paragraph,
  directly after the quoted text. Anywhere else they're taken for French closing quotes. Swedish's
  opening `”` is only known directly before a letter or a digit.
- A note is `[` and `]` around 1 to 40 characters, or around a number of any length, with no
  bracket, blank line, or Chinese or Japanese stop among them. Quotes such as `「` aren't brackets
  here. It's a link instead if `(` is joined to it, and a `)` comes on that line before any `](`.
- Raised digits are a note too, with any commas or dashes between them, as in `¹,²` or `¹⁻³`.
- A row of notes stays with the stop that it's joined to, or with the closing marks after a stop.
  The ending is that stop's, whatever stops or quotes the notes have in them. A quote in a note is
  still paired with those outside it.
- Full-width brackets aren't round or square ones. So `［注］` and `【注】` are no notes, and
  `（The Firm）` can begin a sentence after an abbreviation.
- `(!)` and `[...]` end nothing by themselves. `<!--` ends nothing, even if it comes last in a
  bracket.
- Emoji, daggers and dashes that are joined to a stop, or to its closing marks or notes, stay with
  it if they lead up to white space or a closing mark. The ending is judged as if they weren't
  there. An emoji is whatever Unicode calls one, so `©` and `1️⃣` are, and `♪` isn't. Other marks, as
  in `./` or `.</p>`, end nothing.
- A smiley is `:` or `;`, perhaps `-`, and then `)`, `(`, `D` or `P`, with white space or the text's
  end after it. Smileys that follow a stop, or its closing marks or notes, stay in its sentence,
  with or without white space before them, unless that has a blank line. The ending and its reason
  are judged as if they weren't there, so their `(` or `)` pairs with no bracket.
- After a stop's emoji, dagger or dash, a smiley needs white space before it.
- A symbol before a note hides the ending, so `It froze.†[1] We left.` is one sentence. `.[1]†` ends
  one.
- After a stop, a row of `ー` or the half-width `ｰ` counts as dashes.
- The `*` and `_` of Markdown's emphasis are passed over among a stop's notes and symbols, as in
  `**Go!🎉**`.
- Dashes and symbols between a stop and a closing mark stay with them both, as in `“好！——”` and
  `(It rained. 😀)`. So do those that are joined to a sentence's end and have white space after them,
  as in `*« Oui. »*`. Any others begin the next sentence.
- Up to 64 bytes of opening quotes, dashes and the like can lead into a sentence. The word after
  them is its first word, and a bracket after them isn't in mid-sentence.
- A bracket that isn't closed in its paragraph holds nothing together. Any closing bracket matches
  any opening one.
- A label such as "1.", "IV.", "ii." or "１．" stays with what follows it, if only opening marks or a
  bullet come before it in its sentence.
- A bullet or a label at the start of a line begins a sentence if it follows a colon. Otherwise it
  needs another such line in its paragraph. For a bullet, "1", "a" or "i", any will do. Any other
  number needs a different number, and any other letter a different letter.
- A caller's abbreviation may be written without its last period. One that's in lowercase matches in
  any case, and any other only as it's written. One with a mark in it, as "Dipl.-Ing." has, can be
  up to 64 bytes long.
- A sample can teach an ordinary word, if that word nearly always has its period there.
- Learning tells words apart by case, and never learns a number as an abbreviation. Its result may
  include words that are built in. In a script with no capitals, only a digit or a comma shows that
  a sentence goes on.
- `one_per_line` ends every line with LF. It replaces white space that holds a line break or a tab
  with one space, and keeps the rest.

## Rules for profiles
Here "follows" means that nothing but white space comes between, with no blank line, in one
document. So a quote, a note, an emoji or an invisible mark between two words parts them. A
stop's smiley does in learning, but not in splitting.
- A word may have apostrophes and lone periods inside it, so `Don't` is learned whole.
- A starter is a word of the sample with two or more letters, whose first character is its only
  capital. Of the uses of it and its lowercase form that follow a word or a comma, at least three,
  and nine in ten, are in lowercase. The commas are `,`, `，`, `、` and `،`.
- A title is a learned abbreviation that begins with a capital. In at least three of its uses, and
  nine in ten, its period is followed by a word that begins with a capital and is no built-in
  starter. Its uses include those with no period. As in splitting, `It's` is a built-in starter and
  the initial `A.` isn't.
- An ordinal is a whole word of one to three digits, of any script, and its `.`.
- An ordinal word begins with a capital and is no starter, learned or built in. In at least three of
  its uses, and a third, it follows an ordinal that follows a lowercase word.
- Starters and ordinal words match as they're written: either a whole word, or its part before the
  first apostrophe or period, as `Company` does in `Company's`. A letter with a period after it is
  an initial, and no starter.
- A title is matched as an abbreviation is, and counts as one, even in a speaker's name.
- After an abbreviation or initials, a profile's starter counts as a built-in one does, even if it
  has no capital. It plays no part in finding a quotation's speaker.
- A profile's starter doesn't count after a profile's title, or after `Dr.`, `Mt.`, `Gen.`, `Gov.`,
  `Sen.`, `Rep.`, `Col.`, `Maj.`, `Capt.`, `Lt.`, `Lieut.`, `Sgt.`, `Cpl.`, `Adm.`, `Cmdr.`, `Supt.`
  or `Det.`. Nor does it after a single initial that follows a word with a capital first, a title or
  other initials. Any capital still ends a sentence after a closing quote.
- A title's period is part of it, so the initial in `Dr. J. Young` or `Mr. J. Young` follows a
  title. That goes for no other abbreviation, so `Fig. A. Controls` can be cut.
- An ordinal ends no sentence if an ordinal word follows it.

## Rules for a length limit
The rules in the two sections above say where sentences end. Only these keep a limit from cutting.
- A combining mark is any of Unicode's marks (Mn, Mc or Me). One that follows white space is on no
  letter or sign, so that white space can be cut.
- A number's period has a digit after it and no letter before it, and isn't a `．` after a closing
  quote or bracket. It isn't cut from a digit on either side. A number can be cut anywhere else.
- There's no cut before a closing quote or bracket, even at white space or in mid-sentence. An
  apostrophe between two letters is no quote.
- There's no cut from a stop to the end of its last note, whatever closing marks come between them.
