// Finds the tails: dashes and symbols that belong with what's before them, and so can't begin a
// sentence. A tail either leads up to a closing mark, as in “好！——”, or ends a word, as in 好！😀.
import ./marks
import ./quotes { Quotes }
import ./spacing
import ./trailers

// Returns the position of each symbol that's in a tail. A list's bullet never is.
pub fn find(text: Str, quotes: Quotes, item_starts: Set<Size>) -> Set<Size> {
  proved require quotes.are_found_in(text)

  // `is_joined` says that no space has come since the last ink that wasn't one of `symbols`.
  var found = Set<Size>(), symbols = List<Size>(), is_joined = true
  spacing.each_char(text, (at, c, is_new_paragraph) => {
    if is_new_paragraph { symbols.clear() }

    if spacing.is_space(c) {
      if is_joined { found.extend(symbols) }
      is_joined = false
    } else if (marks.is_symbol(c) or trailers.is_keycap_at(text, at)) and not item_starts.has(at) {
      symbols.push(at)
    } else {
      if not symbols.is_empty() and quotes.closes_at(text, at, is_joined) { found.extend(symbols) }
      symbols.clear()
      is_joined = true
    }
  })

  if is_joined { found.extend(symbols) }
  found
}
