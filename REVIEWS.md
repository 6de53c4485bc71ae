# Reviews
Of the bugs below, the first review's 1 and 4 and the second's 4, 5 and 6 are still open. The others
are fixed, apart from straight quotes and `:smile:`, which are among README.md's limits.

## 2027-01-06, at d39cbe2
A `|` marks a break. Each call is with no profile and no limit, unless one is given.

### What I tried
- About 200 hand-written texts in several languages, with quotes, notes, Markdown, lists and limits.
- 30,000 texts built with known cuts, with nested quotes, brackets, numbers and notes, at limits of
  1 to 25. All matched, apart from 23 where a line began with `a)`, which is a list item by NOTES.md.
- 200,000 random rows of marks. No piece began or ended with white space.
- 17 licenses at limits of 20, 40 and 200. No piece was too long. Their profile was the same in
  either order. Repeated to 12 MB, they took 0.8 s with no limit, and 2 s with a limit of 1.
- Long rows of every pair of 44 awkward units, learned from and then cut. None took over 0.7 s.
- README.md's three programs, from a project that added the package. They print what it says.

I found no bug in the length limit, and no lost text, panic or slow input.

### Bugs, worst first
1. **A French opening quote is put in the sentence before it, if emphasis or a dash is joined to it.**
   - Input: `Il partit. *« Viens. »* Elle vint.`
   - Right: `Il partit.|*« Viens. »*|Elle vint.` An opening quote goes with the sentence after it
     (README.md), and NOTES.md itself uses `*« Oui. »*`. It's right without the `*`.
   - Got: `Il partit. *«|Viens. »*|Elle vint.` The same happens with `_« Viens »_`,
     `**« Le Monde »**` and `—« Viens »`, and with `*«` or `>«` at the start of the next line.
2. **`．` ends no sentence if the next one begins with a digit.** Japanese papers use `．` as their
   full stop, with no space after it, and often begin a sentence with a year.
   - Input: `本研究は重要である．2020年に調査を行った．結果を示す．`
   - Right: three sentences, as with `。`. NOTES.md says that outside a number or a label, `．` is a
     full stop, and this one follows a letter.
   - Got: `本研究は重要である．2020年に調査を行った．|結果を示す．` The same happens with `２０２０`,
     and in Chinese. README.md's proved rule that no sentence ends between a period and a digit
     requires this answer, so that rule asks more than SPEC.md's "inside a number".
3. **A smiley that begins with `:` or `;` hides the ending before it.**
   - Input: `It was great! :) We left.`
   - Right: two sentences, with the smiley in either. By README.md, a stop with white space after it
     ends a sentence unless the next word is in lowercase. With `=)` or `😀` there are two.
   - Got: one sentence. The same happens with `;-)`, `:-(`, `:D` and `:smile:`, and after a period.
4. **`LLC.` is never learned.**
   - Input: learn a profile from
     `Acme LLC. and Foo LLC. and Bar LLC. and Baz PLC. and Qux PLC. and Zed PLC. and so on.`
   - Right: the abbreviations `LLC.` and `PLC.` Both meet README.md's rule, and `LLC` is no number.
   - Got: only `PLC.`, so that profile gives `Acme LLC.|Holdings won.|Acme PLC. Holdings won.`

### For the owner to decide
These follow the ticket, README.md or NOTES.md, but could hurt a user.
- **A piece can pass the limit with no combining mark in it** (NOTES.md's open question), and a
  speech service would refuse it. With 15, `It rained.[citation needed]` has a piece of 18. With
  200, it took a long row of notes: `[1]` to `[60]` after one stop gave 232.
- **A piece can be only punctuation.** With 200, a sentence of 200 `雨` and `。` ends with the piece
  `。`. With 16, `Il vient demain ?` gives `Il vient demain|?`.
- **A cut can change how a number is read aloud.** With 10, `会议在12：30开始然后结束` is cut after
  `12：`. With 14, `It costs 1 000 000 euros`, with no-break spaces in the number, is cut after `1 000`.
- **A cut can fall inside what a reader sees as one character.** With 3, `👍🏽👍🏽` gives `👍🏽👍|🏽`, and
  `ｶﾞｷﾞｸﾞ` gives `ｶﾞｷ|ﾞｸﾞ`. Thai's `ำ` and decomposed Hangul are cut too. None of these is a combining
  mark to Unicode.
- **Repeated text teaches wrong words.** Three copies or versions of the GFDL teach the abbreviations
  `JPG.` and `NAME.`, and the ordinal word `Replacing`. Each then hides a real ending in that license.
- **Any Japanese word that begins with `と` joins a quotation before it.** `「寒い。」とても寒かった。` and
  `「寒い。」ところが彼は来た。` are each one sentence.

## 2027-01-06, at 34cbc49
A second review of the same code, so the four bugs above are still open. A `|` marks a break, and `⏎`
a line feed. Each call is with no profile and no limit, unless one is given.

### What I tried
- About 360 hand-written texts, mostly on what the first review passed over: the built-in word
  lists, references, labels, asides, ellipses, wrapped Chinese, and learning in other languages.
- 96 real documents (Python's help topics and licenses, 6,131 sentences). Each gave the same
  sentences with CR LF, CR, U+0085 or U+2028 for its line ends, with a byte order mark, and when
  given twice. Each taught the same profile with CR LF.
- 12,000 texts of up to five different long rows of marks, one after another, learned from and then
  split at limits of 0, 7, 200 and 20,000. None panicked, and the slowest took 0.2 s.

### Bugs, worst first
1. **In Chinese, a closing quote goes to the next sentence if a line end or a space comes before
   it.** Text that's wrapped at a fixed width has such line ends.
   - Input: `他说：“我们走吧。⏎”她没有回答。`
   - Right: `他说：“我们走吧。⏎”|她没有回答。` By SPEC.md, a closing quote stays with the sentence that
     it closes, and this one has its `“`. It's right with `「` and `」`.
   - Got: `他说：“我们走吧。|”她没有回答。` The same happens with a space, and with straight quotes. The
     proof allows it, since it leaves out a quote that "begins a word".
2. **A clause with a letter for its label is cut before lowercase words.**
   - Input: `(a) The buyer pays the max. amount by Jan. of each year.`
   - Right: one sentence, as it is with `(1)`. By README.md, no sentence ends before a lowercase
     word. NOTES.md's exception is for one that began in lowercase, and this one's first word is `The`.
   - Got: `(a) The buyer pays the max.|amount by Jan.|of each year.` Likewise
     `a) Der Käufer zahlt ggf.|die Kosten bzw.|die Gebühr.`, which is whole with `1)`.
3. **An abbreviation is cut from some of the numbers that can follow it.**
   - Input: `See Art. V of the Constitution.`
   - Right: one sentence, as it is with `Art. IV`. `V` is a number, and no word that begins a sentence.
   - Got: `See Art.|V of the Constitution.` The same happens with `Art. X`, `Sec. V`, `Vol. I, p. 3`
     and `Fig. A-1`, though `Vol. II` and `Fig. B-1` are whole. It also happens before a sign, as in
     `c. £500`, `max. $50` and `Tel. +44 20`, though `c. 500` is whole.
4. **An ellipsis that begins a sentence can hide the ending before it.**
   - Input: `他走了。……“你好。”`
   - Right: two sentences, since by README.md `。` needs no space after it. There are two without the
     quotes, and with `——` in place of `……`.
   - Got: one sentence. So are `“你去吗？”……“我去。”……“好。”` and `Why? ... I don't know.`
5. **A sad smiley and a later happy one join all the sentences between them.**
   - Input: `I lost my keys :(. I looked all day. Ann found them :) at last.`
   - Right: three sentences, as there are with `:( again.` A smiley is no bracket.
   - Got: one sentence. The same happens with `:'( again.` and `:(( again.`
6. **A `v` that comes last in a unit or a flag hides the ending, even before "The".**
   - Input: `The solution was 5% w/v. The cells were washed.`
   - Right: two sentences, as with `w/w.` This isn't the `v.` of "Roe v. Wade".
   - Got: one sentence. The same happens with `v/v.`, `Ctrl+v.` and `the flag -v.`

### For the owner to decide
These follow README.md or NOTES.md, or look deliberate, but could hurt a user.
- **A title or an aside that ends with a stop cuts its sentence**, unless a lowercase word follows.
  Chinese and Japanese have no such words: `我读了《谁动了我的奶酪？》|这本书。` and
  `映画『君の名は。』|を見た。` In English, there's `When I was young (in the U.S.)|I played ball.`
- **Some words that always carry a period aren't learned**, since their sentences don't "seem to go
  on". `Byli tam prof. Nowak, prof. Kowalski i prof. Lis.` teaches nothing, so `prof.|Nowak` is cut.
  The same goes for `проф.` and `dott.`, though `sig.` is learned, and for `gem.` before `§`. Neither
  README.md nor NOTES.md gives these limits.
- **Learning `No.` hides real endings.** With the profile of `See No. 1, No. 2 and No. 3.`,
  `Did it work? No. Ann tried again.` has no break after `No.`
- **Capitals match the built-in lowercase abbreviations.** `He was born in CA. Ann was not.`,
  `The meeting is at 5 PM EST. Bring a pen.` and `He has CF. The doctors know.` are each one
  sentence, and a caller can't take a built-in word out.
- **A sentence's first word makes `Dr.` a street**, as in `When Dr.|He arrived, we began.`
- **Turkish's `İ` keeps a starter from being learned.** `Çok iyi, çok iyi, çok iyi. İyi olur.` doesn't
  teach `İyi`, though the same sample with `güzel` teaches `Güzel`.
