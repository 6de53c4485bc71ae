# Notes

## Open questions
- **A blank line comes before a closing quote or bracket. Which rule wins?** The blank line does,
  since the spec says "always". The mark then begins the next sentence.
- **Is a quotation of several sentences one sentence or several?** Several, since a speech can run
  for a page. Its closing quote stays with the last of them.

## Rules that must always hold
1. I get all of my text back: the sentences and the gaps between them join to make the input, and
   a gap is only ever white space.
2. No sentence runs across a blank line.
3. No number is cut at its period.
4. A closing quote or bracket stays with the sentence that it closes.
5. A word is only learned as an abbreviation if it nearly always carries a period in my sample.
6. With one sentence per line, each line is one whole sentence, and only white space changes.
