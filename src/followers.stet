// Reads what may follow a stop and stay in its sentence. These are the words for it:
//
// - A closing mark is a quote or a bracket that closes, as quotes.stet judges. It may be spaced.
// - A smiley, such as :), may be spaced too. A note, such as [1], is always joined.
// - A symbol is a dash, an emoji, a * or nearly any other sign. It's a tail, and stays, if it leads
//   up to a closing mark or ends a word. So the 😀 of (Go. 😀) is one. See tails.stet.
// - An ornament is a symbol of the few kinds that are seldom code: a dash, a dagger or an emoji.
// - A follower is a closing mark, a smiley or a symbol.
// - The trailers are the row that's joined to a stop and doesn't hide it. They can be notes,
//   smileys, ornaments, emphasis, closing brackets and quotes of either end. See trailers.stet.
//
// So the † of Go.† is a symbol, an ornament, a tail and a trailer. The ♪ of Go.♪ is only a symbol
// and a tail, and hides that stop.
//
// Three jobs read on from a stop, each by `follower_at`. They're meant to differ in these ways:
//
//                     | Splitting      | Asides                  | Cutting
//   wants to know     | where each gap | if the stop comes last  | where the stop's last note
//                     | is             | in a bracket            | ends
//   after . ? or !    | trailers       | trailers                | notes and `marks.is_trailer`
//   after 。？ or ！   | notes          | trailers                | notes
//   after a closing   | notes          | trailers                | as after the stop
//   mark              |                |                         |
//   takes as symbols  | tails          | tails, but the stop is  | any, but then no note until a
//                     |                | then no longer last     | closing mark
//
// Splitting takes only notes wherever the next sentence could be joined on, as in 「はい。」「え」,
// since an opening quote is a trailer too. Asides look only for a bracket, so that's no harm to
// them. Cutting needn't find the tails, since it keeps nothing that comes after the last note.
import ./chars { char_at, char_before, char_end }
import ./marks
import ./notes { cuts_note, is_inside_note }
import ./quotes { Quotes }
import ./smileys
import ./spacing { has_ink_at }
import ./tokens
import ./trailers

type Kind = closing_mark | smiley | symbol

data Follower { kind: Kind, end: Size }

// Reads the follower that begins at `at`, if one does. `is_joined` means that no space comes before
// it. This is asked after every token, so it's inlined.
inline fn follower_at(text: Str, at: Size, is_joined: Bool, found: Quotes) -> Follower? {
  proved require found.are_found_in(text)

  claim if quotes.is_closing_mark(text, at, is_joined) { result?.kind == :closing_mark }
  claim if result is some(follower) {
    at < follower.end and text.is_boundary(follower.end) and text.is_boundary(at)
  }

  claim if result is some(follower) {
    every inside in at..follower.end { not marks.is_stop(char_at(text, inside) else ' ') }
  }

  claim if result is some(follower) and has_ink_at(text, at) {
    tokens.is_token(text, at, follower.end)
  }

  if smileys.end_of(text, at) is some(end) { return Follower { kind: :smiley, end } }

  c = try char_at(text, at)
  if found.closes_at(text, at, is_joined) {
    return Follower { kind: :closing_mark, end: char_end(text, at) }
  }

  if marks.is_symbol(c) { return Follower { kind: :symbol, end: char_end(text, at) } }

  // A keycap's digit takes the next character along, so that no token ends inside a number.
  if not trailers.is_keycap_at(text, at) { return none }
  Follower { kind: :symbol, end: char_end(text, at + 1) }
}

// For splitting. If what begins at `at` stays with the word that ends at `word_end`, returns its
// end. Closing marks and tails stay with any word, but smileys and notes only with a stop.
pub fn end_of_next(
  text: Str,
  at: Size,
  is_joined: Bool,
  word_end: Size,
  found: Quotes,
  found_tails: Set<Size>,
) -> Size? {
  proved require found.are_found_in(text)

  claim if quotes.is_closing_mark(text, at, is_joined) { result is not none }
  claim if result is some(end) and has_ink_at(text, at) { tokens.is_token(text, at, end) }
  claim if result is some(end) { cuts_note(text, at) or not cuts_note(text, end) }

  Follower { kind, end } = try follower_at(text, at, is_joined, found)
  if kind == :symbol and not found_tails.has(at) { return none }

  // A follower has no stop in it, so no stop's note begins inside it.
  proof notes.no_stop_no_note(text, at, end)
  is_after_stop = char_before(text, word_end) is some(c) and marks.is_stop(c)
  if is_after_stop { notes.past_row(text, end) } else if kind == :smiley { none } else { end }
}

// What stays with a stop runs to `end`. The stop comes last in any bracket that closes before
// `first_tail`, which is `end` if there's no tail.
pub data Reach { first_tail: Size, end: Size }

// For asides. Reads all that stays with the stop that ends at `stop_end`.
pub fn reach_of(text: Str, stop_end: Size, found: Quotes, found_tails: Set<Size>) -> Reach {
  proved require found.are_found_in(text)
  proved require text.is_boundary(stop_end)

  var end = trailers.past_row(text, stop_end), first_tail: Size? = none
  while end < text.size {
    decreases text.size - end

    next = spacing.skip_space(text, end)
    if spacing.has_blank_line(text, end, next) { break }

    follower = follower_at(text, next, is_joined: next == end, found) else break
    if follower.kind == :symbol {
      if not found_tails.has(next) { break }
      first_tail = first_tail else next
    }

    end = if follower.kind == :closing_mark {
      trailers.past_row(text, follower.end)
    } else {
      follower.end
    }
  }

  Reach { first_tail: first_tail else end, end }
}

// For cutting. Returns the end of the last note of the stop that ends at `stop_end`, or else
// `stop_end`.
pub fn last_note_end(text: Str, stop_end: Size, stop: Char, found: Quotes) -> Size {
  proved require found.are_found_in(text)
  proved require text.is_boundary(stop_end)

  claim stop_end <= result and text.is_boundary(result)
  claim is_inside_note(text, stop_end) or not cuts_note(text, result)

  var end = stop_end, at = stop_end, takes_note = true
  while char_at(text, at) is some(c) {
    invariant end <= at and text.is_boundary(at) and (at > end or takes_note)
    invariant if not is_inside_note(text, stop_end) {
      not is_inside_note(text, at)
        and (at == end or not (cuts_note(text, end) or cuts_note(text, at)))
    }

    decreases text.size - at

    if takes_note and notes.end_of(text, at) is some(note_end) {
      if not spacing.is_one_paragraph(text, end, at) { break }
      end = note_end
      at = note_end
      continue
    }

    is_joined = not spacing.is_space(char_before(text, at) else ' ')
    follower = follower_at(text, at, is_joined, found)
    takes_note = match follower?.kind {
      some(:closing_mark) => true
      // Emphasis and the like are passed over, as in **Go.**[1].
      _ if takes_note and not marks.is_wide_stop(stop) and marks.is_trailer(c) => true
      none if not spacing.is_space(c) => break
      else => false
    }

    next = follower?.end else char_end(text, at)
    proof notes.no_stop_no_note(text, at, next)
    at = next
  }

  end
}
