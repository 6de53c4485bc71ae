// Finds the asides: brackets that open in the middle of a sentence. A stop inside one doesn't end
// the sentence around it.
import ./chars { char_at, char_end }
import ./followers { Reach }
import ./marks
import ./quotes { Quotes }
import ./smileys
import ./spacing
import ./tokens

// From just after `at`, the innermost bracket is the one that opened at `opener`.
data Change { at: Size, opener: Size? }

// `closed` holds the positions of the brackets that are closed within their paragraph, and
// `stopped` those of them in which a stop comes last.
pub type Asides { changes: List<Change>, closed: Set<Size>, stopped: Set<Size> }

// Any closing bracket matches any opening one, as it has to in the interval [0, 1). The mouth of a
// stop's smiley is no bracket.
pub fn Asides.find(text: Str, quotes: Quotes, tails: Set<Size>) -> Asides {
  proved require quotes.are_found_in(text)

  var changes = List<Change>(), closed = Set<Size>(), stopped = Set<Size>(), open = List<Size>()

  // This is read forward from each stop, since reading back from each of many brackets is slow.
  var reach = Reach { first_tail: 0, end: 0 }
  may_have_smileys = smileys.may_be_among_brackets(text)
  spacing.each_char(text, (at, c, is_new_paragraph) => {
    if is_new_paragraph { open.clear() }
    if (may_have_smileys or not open.is_empty()) and at >= reach.end and marks.is_stop(c) {
      reach = followers.reach_of(text, char_end(text, at), quotes, tails)
    }

    if not marks.is_bracket(c) or (at < reach.end and smileys.is_mouth_at(text, at)) { return }

    if marks.is_opening_bracket(c) {
      if smileys.looks_like_frown(text, at) { return }
      open.push(at)
      changes.push(Change { at, opener: at })
    } else if open.pop() is some(opener) {
      closed.add(opener)
      if at < reach.first_tail { stopped.add(opener) }
      changes.push(Change { at, opener: open.last() })
    }
  })

  Asides { changes, closed, stopped }
}

// Says whether a position is inside an aside of the sentence that began at `start`. A bracket
// that's never closed isn't one, or a single slip would swallow the rest of the paragraph.
pub fn Asides.covers(self, text: Str, at: Size, start: Size) -> Bool {
  count = @changes.partition_point(change => change.at < at)
  opener = @changes.get(count - 1)?.opener else return false
  @closed.has(opener) and is_mid_sentence(text, start, opener)
}

// Says whether a round or square bracket opens here that closes with no stop last in it.
pub fn Asides.opens_phrase(self, text: Str, at: Size) -> Bool {
  char_at(text, at) is some('(' | '[') and @closed.has(at) and not @stopped.has(at)
}

// The marks that lead into a sentence, such as an opening quote, don't count as its beginning.
fn is_mid_sentence(text: Str, start: Size, at: Size) -> Bool {
  if at - start > marks.longest_lead_in { return true }
  for earlier in start..at {
    if char_at(text, earlier) is some(c) and not marks.is_lead_in(c) { return true }
  }

  false
}
