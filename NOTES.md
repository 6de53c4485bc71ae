# Notes

## Open questions
None.

## Rules that must always hold
1. I get all of my text back: the sentences and the gaps between them join to make the input, and
   a gap is only ever white space.
2. No sentence runs across a blank line.
3. No number is cut at its period, wide or narrow.
4. A closing quote or bracket stays with the sentence that it closes, even after a line end.
5. A word is only learned as an abbreviation if it nearly always carries a period in my sample.
6. With one sentence per line, each line is one whole sentence, and only white space changes.
7. A note that's joined to a stop stays whole, in that stop's sentence.
8. The time taken to learn or to split stays in proportion to the text's length, whatever marks it
   has.
9. A word is only learned as a starter if, in mid-sentence, my sample nearly always has it in
   lowercase.
10. A piece is longer than my limit only if it can't be cut.
11. A limit only adds breaks. Each break that's there without it stays, with its reason, and a
    sentence that fits comes back as it was.
12. A program that adds the package can be released, with nothing copied by hand.

The rules about splitting hold with any profile and any limit. A piece counts as a sentence.

## Other rules
These add to SPEC.md and README.md.

### White space and words
- White space is Unicode's, and the byte order mark. A line ends at LF, CR LF, CR, U+0085 or U+2028.
  U+2029 counts as a blank line, and a form feed ends no line.
- Invisible marks, such as U+200F and U+200B, are passed over after a stop and before the next word.
  They aren't white space.
- Up to 64 bytes of opening quotes, dashes and the like can lead into a sentence. The word after
  them is its first word, and a bracket after them isn't in mid-sentence.
- A Chinese or Japanese letter is a Han, Bopomofo or kana one, or `ー`, `ｰ`, `ﾞ`, `ﾟ` or `〆`.
- `one_per_line` replaces white space that holds a line break or a tab with one space, and keeps the
  rest.

### Stops and abbreviations
- A period with no space after it ends nothing, so "example.com" is whole, and so is "ended.Then".
- `．` is a full stop, except in a label or before a digit. Even before a digit it's one if it comes
  directly after a Chinese or Japanese letter, or a closing quote or bracket.
- A lowercase word can begin a sentence if the one before began in lowercase too, if it has a
  capital inside it, as "iPhone" does, or if it follows a period and is in quotes or italics.
- An ellipsis ends a sentence only before a capital other than "I", or a word that has no case.
- `(!)` and `[...]` end nothing by themselves. `<!--` ends nothing, even if it comes last in a
  bracket.
- "etc." and units such as "lbs." end a sentence before any capital, and so does any abbreviation
  that's followed by a closing quote.
- "Dr." can only end a sentence after a word with a capital or a digit, as in "Elm Dr.".
- A short phrase such as "At 5 p.m." isn't ended by an "I" after it.
- After an abbreviation or initials, these are numbers as `IV` is:
  - `V` or `X`, unless a hyphen, an apostrophe or a period joins it to a letter, as in `X-rays`.
  - `I` with `,`, `;`, `:` or `)` directly after it, and one capital with a hyphen and a digit, as
    in `A-1`. Neither is a starter there, even if a profile lists its letter.
  - A number with one currency sign, `+` or `#` joined to its front, which counts as the bare one.
- A caller's abbreviation may be written without its last period. One that's in lowercase matches in
  any case, and any other only as it's written. One with a mark in it, as "Dipl.-Ing." has, can be
  up to 64 bytes long.

### Labels and lists
- A label such as "1.", "IV.", "ii." or "１．" stays with what follows it, if only opening marks or a
  bullet come before it in its sentence.
- A lettered label is one letter from a to z, or a Roman numeral of i, v and x, and then `)`, or a
  period and white space. The text's end isn't white space here. Opening marks may come before it.
  It counts as the number 1, both for the ending before it and in whether its own sentence began in
  lowercase. For that ending, it has to come after white space.
- A bullet or a label at the start of a line begins a sentence if it follows a colon. Otherwise it
  needs another such line in its paragraph. For a bullet, "1", "a" or "i", any will do. Any other
  number needs a different number, and any other letter a different letter.

### Quotes and brackets
- Quotes and brackets are Unicode's, and the full-width `＂` and `＇` count as straight quotes. A `'`
  between two letters is an apostrophe and no quote, unless one is Chinese, Japanese or Korean.
- Quotes are paired within a paragraph, and a quotation is open until one of these closes it:
  - A straight quote, or one of German's closing `“ ‘ « ‹`, closes the last of its style, unless it
    begins a word. It begins one if it has a space before it, and a letter or a digit before the
    next space. A smiley's letter doesn't count.
  - A `”` closes an open `“`, whatever follows it. So does a `’` with `‘`, if a Chinese, Japanese or
    Korean letter follows it. These can nest. A `“` or `‘` that closes a German quotation opens
    none, and the `’` of `’Tis` closes none.
- After a space, `»` and `›` open a German quotation if a letter or a digit comes next. Before
  another mark, as in `»›Geh‹ …«`, they open one if its `«` or `‹` comes later in the paragraph,
  directly after the quoted text. Anywhere else they're taken for French closing quotes. Swedish's
  opening `”` is only known directly before a letter or a digit.
- A quotation of several sentences is several, and its closing quote stays with the last of them. A
  quoted question, exclamation or ellipsis stays with its speaker, as in `"Why?" Ann asked`, and a
  Japanese quotation stays with a と or って after it.
- Any closing bracket matches any opening one. A bracket that isn't closed in its paragraph holds
  nothing together, and needs no stop in it to begin a sentence after an abbreviation.
- A stop comes last in a bracket even if closing marks or smileys follow it, or notes and symbols
  that are joined to it, as in `(See below.[1])`.

### What stays with a stop
A stop's notes, symbols and smileys may also follow its closing marks. The ending and its reason are
judged as if they weren't there, whatever stops or quotes a note has in it.
- A note is `[` and `]` around 1 to 40 characters, or around a number of any length, with no
  bracket, blank line, or Chinese or Japanese stop among them. Quotes such as `「` aren't brackets
  here. It's a link instead if `(` is joined to it, and a `)` comes on that line before any `](`.
  Raised digits are a note too, with any commas or dashes between them. Notes can stand in a row.
- A stop's symbols are the emoji, daggers and dashes that are joined to it or its notes, and lead up
  to white space or a closing mark. An emoji is whatever Unicode calls one, so `©` and `1️⃣` are, and
  `♪` isn't. A row of `ー` or `ｰ` counts as dashes, and Markdown's `*` and `_` are passed over, as in
  `**Go!🎉**`. Other marks, as in `./` or `.</p>`, hide the ending.
- Dashes and symbols of any kind stay in a sentence if they come between its stop and a closing
  mark, as in `(It rained. 😀)`, or if they're joined to its end and have white space after them, as
  in `*« Oui. »*`. Any others begin the next sentence.
- A smiley is `:` or `;`, perhaps `-`, and then `)`, `(`, `D` or `P`, with white space or the text's
  end after it. It may follow the stop's notes, and may have white space before it, but no blank
  line. After a stop's symbol, it needs that white space. Its `(` or `)` pairs with no bracket.

### Learning and profiles
Here "follows" means that nothing but white space comes between, with no blank line, in one
document. So a quote, a note, an emoji or an invisible mark between two words parts them. A stop's
smiley does in learning, but not in splitting.
- Learning tells words apart by case. A word may have apostrophes and lone periods inside it, so
  `Don't` is learned whole.
- The abbreviations that are learned may include words that are built in. In a script with no
  capitals, only a digit or a comma shows that a sentence goes on.
- A starter's uses are counted where they follow a word or one of the commas `,`, `，`, `、` and `،`.
  It has two or more letters, and its first character is its only capital.
- A title goes before a name if its period is followed by a word that begins with a capital and is
  no built-in starter. Its uses include those with no period. As in splitting, `It's` is a built-in
  starter and the initial `A.` isn't.
- An ordinal is a whole word of one to three digits, of any script, and its `.`. In learning, it
  only counts if it follows a lowercase word, and a built-in starter is never an ordinal word.
- Starters and ordinal words match either a whole word, or its part before the first apostrophe or
  period, as `Company` does in `Company's`. A letter with a period after it is an initial, and no
  starter.
- A profile's starter counts even if it has no capital. It plays no part in finding a quotation's
  speaker, but a profile's title does, as any abbreviation would.
- A profile's starter doesn't count after a profile's title, or after `Dr.`, `Mt.`, `Gen.`, `Gov.`,
  `Sen.`, `Rep.`, `Col.`, `Maj.`, `Capt.`, `Lt.`, `Lieut.`, `Sgt.`, `Cpl.`, `Adm.`, `Cmdr.`, `Supt.`
  or `Det.`. Nor does it after a single initial that follows a word with a capital first, a title or
  other initials. Only a title's period is part of it here, so the initial in `Mr. J. Young` follows
  a title, and `Fig. A. Controls` can be cut.

### Cutting to a length
Only what README.md lists keeps a limit from cutting. Its words mean this:
- A combining mark is any of Unicode's marks (Mn, Mc or Me). One that follows white space is on no
  letter or sign, so that white space can be cut.
- A number's period has a digit after it and no letter before it, and isn't a full stop. It isn't
  cut from a digit on either side. A number can be cut anywhere else.
- A closing quote or bracket has no cut before it even at white space, or in mid-sentence.
- A stop is held to the end of its last note, whatever closing marks come between them.
