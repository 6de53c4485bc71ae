// Finds the asides: brackets that open in the middle of a sentence. A stop inside one doesn't end
// the sentence around it.
import ./marks
import ./spacing { char_at }

// From just after `at`, the innermost bracket is the one that opened at `opener`.
data Change { at: Size, opener: Size? }

// `closed` holds the positions of the brackets that are closed within their paragraph.
pub type Asides { changes: List<Change>, closed: Set<Size> }

// Any closing bracket matches any opening one, as it has to in the interval [0, 1).
pub fn Asides.find(text: Str) -> Asides {
  var changes = List<Change>(), closed = Set<Size>(), open = List<Size>()
  spacing.each_char(text, (at, c, is_new_paragraph) => {
    if is_new_paragraph { open.clear() }

    if not marks.is_bracket(c) { return }

    if marks.is_opening_bracket(c) {
      if is_frown(text, at) { return }
      open.push(at)
      changes.push(Change { at, opener: at })
    } else if open.pop() is some(opener) {
      closed.add(opener)
      changes.push(Change { at, opener: open.last() })
    }
  })

  Asides { changes, closed }
}

// True of :( and :-( at the end of a word.
fn is_frown(text: Str, at: Size) -> Bool {
  char_at(text, at - 1) is some(':' | '-') and spacing.is_space_at(text, at + 1)
}

// Says whether a position is inside an aside of the sentence that began at `start`. A bracket
// that's never closed isn't one, or a single slip would swallow the rest of the paragraph.
pub fn Asides.covers(self, text: Str, at: Size, start: Size) -> Bool {
  count = @changes.partition_point(change => change.at < at)
  opener = @changes.get(count - 1)?.opener else return false
  @closed.has(opener) and is_mid_sentence(text, start, opener)
}

// The marks that lead into a sentence, such as an opening quote, don't count as its beginning.
fn is_mid_sentence(text: Str, start: Size, at: Size) -> Bool {
  if at - start > marks.longest_lead_in { return true }
  for earlier in start..at {
    if char_at(text, earlier) is some(c) and not marks.is_lead_in(c) { return true }
  }

  false
}
