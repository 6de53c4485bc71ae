// Finds the asides: brackets that open in the middle of a sentence. A stop inside one doesn't end
// the sentence around it.
import ./chars { char_at, char_end }
import ./marks
import ./quotes { Quotes }
import ./smileys
import ./spacing
import ./tokens
import ./trailers

// From just after `at`, the innermost bracket is the one that opened at `opener`.
data Change { at: Size, opener: Size? }

// `closed` holds the positions of the brackets that are closed within their paragraph, and
// `stopped` those of them in which a stop comes last.
pub type Asides { changes: List<Change>, closed: Set<Size>, stopped: Set<Size> }

// Any closing bracket matches any opening one, as it has to in the interval [0, 1). The mouth of a
// stop's smiley is no bracket.
pub fn Asides.find(text: Str, quotes: Quotes, tails: Set<Size>) -> Asides {
  proved require quotes.are_found_in(text)

  var changes = List<Change>(), closed = Set<Size>(), stopped = Set<Size>(), open = List<Size>()

  // These are read forward from each stop, since reading back from each of many brackets is slow.
  // What stays with the stop runs to `ending_end`, and has no tail before `tail_start`.
  var ending_end: Size = 0, tail_start: Size = 0
  may_have_smileys = smileys.may_be_among_brackets(text)
  spacing.each_char(text, (at, c, is_new_paragraph) => {
    if is_new_paragraph { open.clear() }
    if (may_have_smileys or not open.is_empty()) and at >= ending_end and marks.is_stop(c) {
      ending_end = past_closers(text, trailers.past_row(text, char_end(text, at)), quotes)
      tail_start = ending_end
    } else if at > 0 and at == ending_end and tails.has(at) {
      ending_end = past_closers(text, char_end(text, at), quotes)
    }

    if not marks.is_bracket(c) or (at < ending_end and smileys.is_mouth_at(text, at)) { return }

    if marks.is_opening_bracket(c) {
      if is_frown(text, at) { return }
      open.push(at)
      changes.push(Change { at, opener: at })
    } else if open.pop() is some(opener) {
      closed.add(opener)
      if at < tail_start { stopped.add(opener) }
      changes.push(Change { at, opener: open.last() })
    }
  })

  Asides { changes, closed, stopped }
}

// Passes over closing marks with their trailers, smileys, and white space that has no blank line.
fn past_closers(text: Str, from: Size, quotes: Quotes) -> Size {
  proved require quotes.are_found_in(text)

  var end = from
  while end < text.size {
    decreases text.size - end

    next = spacing.skip_space(text, end)
    if spacing.has_blank_line(text, end, next) { break }
    if quotes.closes_at(text, next, is_joined: next == end) {
      end = trailers.past_row(text, char_end(text, next))
    } else {
      end = smileys.end_of(text, next) else return next
    }
  }

  end
}

// True of :( and :-( at the end of a word.
fn is_frown(text: Str, at: Size) -> Bool {
  char_at(text, at - 1) is some(':' | '-') and spacing.is_space_at(text, at + 1)
}

// Says whether a position is inside an aside of the sentence that began at `start`. A bracket
// that's never closed isn't one, or a single slip would swallow the rest of the paragraph.
pub fn Asides.covers(self, text: Str, at: Size, start: Size) -> Bool {
  count = @changes.partition_point(change => change.at < at)
  opener = @changes.get(count - 1)?.opener else return false
  @closed.has(opener) and is_mid_sentence(text, start, opener)
}

// Says whether a round or square bracket opens here that closes with no stop last in it.
pub fn Asides.opens_phrase(self, text: Str, at: Size) -> Bool {
  char_at(text, at) is some('(' | '[') and @closed.has(at) and not @stopped.has(at)
}

// The marks that lead into a sentence, such as an opening quote, don't count as its beginning.
fn is_mid_sentence(text: Str, start: Size, at: Size) -> Bool {
  if at - start > marks.longest_lead_in { return true }
  for earlier in start..at {
    if char_at(text, earlier) is some(c) and not marks.is_lead_in(c) { return true }
  }

  false
}
