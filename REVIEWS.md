# Reviews

## 2027-01-06, at d39cbe2
A `|` marks a break. Each call is with no profile and no limit, unless one is given.

### What I tried
- About 200 hand-written texts in several languages, with quotes, notes, Markdown, lists and limits.
- 30,000 texts built with known cuts, with nested quotes, brackets, numbers and notes, at limits of
  1 to 25. All matched, apart from 23 where a line began with `a)`, which is a list item by NOTES.md.
- 200,000 random rows of marks. No piece began or ended with white space.
- 17 licenses at limits of 20, 40 and 200. No piece was too long. Their profile was the same in
  either order. Repeated to 12 MB, they took 0.8 s with no limit, and 2 s with a limit of 1.
- Long rows of every pair of 44 awkward units, learned from and then cut. None took over 0.7 s.
- README.md's three programs, from a project that added the package. They print what it says.

I found no bug in the length limit, and no lost text, panic or slow input.

### Bugs, worst first
1. **A French opening quote is put in the sentence before it, if emphasis or a dash is joined to it.**
   - Input: `Il partit. *« Viens. »* Elle vint.`
   - Right: `Il partit.|*« Viens. »*|Elle vint.` An opening quote goes with the sentence after it
     (README.md), and NOTES.md itself uses `*« Oui. »*`. It's right without the `*`.
   - Got: `Il partit. *«|Viens. »*|Elle vint.` The same happens with `_« Viens »_`,
     `**« Le Monde »**` and `—« Viens »`, and with `*«` or `>«` at the start of the next line.
2. **`．` ends no sentence if the next one begins with a digit.** Japanese papers use `．` as their
   full stop, with no space after it, and often begin a sentence with a year.
   - Input: `本研究は重要である．2020年に調査を行った．結果を示す．`
   - Right: three sentences, as with `。`. NOTES.md says that outside a number or a label, `．` is a
     full stop, and this one follows a letter.
   - Got: `本研究は重要である．2020年に調査を行った．|結果を示す．` The same happens with `２０２０`,
     and in Chinese. README.md's proved rule that no sentence ends between a period and a digit
     requires this answer, so that rule asks more than SPEC.md's "inside a number".
3. **A smiley that begins with `:` or `;` hides the ending before it.**
   - Input: `It was great! :) We left.`
   - Right: two sentences, with the smiley in either. By README.md, a stop with white space after it
     ends a sentence unless the next word is in lowercase. With `=)` or `😀` there are two.
   - Got: one sentence. The same happens with `;-)`, `:-(`, `:D` and `:smile:`, and after a period.
4. **`LLC.` is never learned.**
   - Input: learn a profile from
     `Acme LLC. and Foo LLC. and Bar LLC. and Baz PLC. and Qux PLC. and Zed PLC. and so on.`
   - Right: the abbreviations `LLC.` and `PLC.` Both meet README.md's rule, and `LLC` is no number.
   - Got: only `PLC.`, so that profile gives `Acme LLC.|Holdings won.|Acme PLC. Holdings won.`

### For the owner to decide
These follow the ticket, README.md or NOTES.md, but could hurt a user.
- **A piece can pass the limit with no combining mark in it** (NOTES.md's open question), and a
  speech service would refuse it. With 15, `It rained.[citation needed]` has a piece of 18. With
  200, it took a long row of notes: `[1]` to `[60]` after one stop gave 232.
- **A piece can be only punctuation.** With 200, a sentence of 200 `雨` and `。` ends with the piece
  `。`. With 16, `Il vient demain ?` gives `Il vient demain|?`.
- **A cut can change how a number is read aloud.** With 10, `会议在12：30开始然后结束` is cut after
  `12：`. With 14, `It costs 1 000 000 euros`, with no-break spaces in the number, is cut after `1 000`.
- **A cut can fall inside what a reader sees as one character.** With 3, `👍🏽👍🏽` gives `👍🏽👍|🏽`, and
  `ｶﾞｷﾞｸﾞ` gives `ｶﾞｷ|ﾞｸﾞ`. Thai's `ำ` and decomposed Hangul are cut too. None of these is a combining
  mark to Unicode.
- **Repeated text teaches wrong words.** Three copies or versions of the GFDL teach the abbreviations
  `JPG.` and `NAME.`, and the ordinal word `Replacing`. Each then hides a real ending in that license.
- **Any Japanese word that begins with `と` joins a quotation before it.** `「寒い。」とても寒かった。` and
  `「寒い。」ところが彼は来た。` are each one sentence.
