// Finds where a text's sentences end, however long they are.
import ../sentences { Sentence }
import ./asides { Asides }
import ./chars { char_at }
import ./endings
import ./followers
import ./lists
import ./notes
import ./numbers
import ./profiles { OwnWords }
import ./promises {
  end_of_first, fits_gap, has_no_cuts, is_gap, is_part_of, keeps_closing_mark, keeps_the_rules,
  keeps_wide_numbers,
}
import ./quotes { Quotes }
import ./reasons { Reason }
import ./spacing { has_ink_at, has_no_blank_line, holds_blank_line }
import ./tails
import ./tokens { Token }

// Reads a token at a time, and asks of the gap after each whether a sentence ends there.
pub fn split(text: Str, own: OwnWords) -> List<Sentence> {
  from text

  claim terminates
  claim never panics
  claim keeps_the_rules(text, result) and has_no_cuts(result)
  claim keeps_wide_numbers(text, result, Quotes.find(text))

  survey = Survey.of(text)
  var found = List<Sentence>(), start = spacing.skip_space(text, 0), at = start, word_end = start
  var follower_end: Size? = none
  while at < text.size {
    invariant start <= word_end <= at <= text.size and text.is_boundary(word_end)
    invariant at == text.size or has_ink_at(text, at)
    invariant at < text.size or start == at
    invariant if follower_end is some(end) {
      tokens.is_token(text, at, end) and not notes.cuts_note(text, end)
    }

    invariant every i, sentence in found {
      is_part_of(text, sentence) and is_gap(text, end_of_first(found, i), sentence.start)
    }

    invariant is_gap(text, end_of_first(found, found.size), start)
    invariant every sentence in found { has_no_blank_line(text, sentence.start, sentence.end) }
    invariant has_no_blank_line(text, start, at)

    invariant has_no_cuts(found)

    // No break so far cuts a number.
    invariant every sentence in found { not numbers.forbids_ending(text, sentence.end) }
    invariant keeps_wide_numbers(text, found, survey.quotes)

    // Nor a note, and no token begins in one.
    invariant every sentence in found { not notes.cuts_note(text, sentence.end) }
    invariant not notes.cuts_note(text, at)

    // Nor does one come before a closing mark, whether or not the next sentence has been found yet.
    invariant every i in 1..found.size {
      keeps_closing_mark(text, found[i - 1].end, found[i].start)
    }

    invariant found.is_empty() or keeps_closing_mark(text, end_of_first(found, found.size), start)
    invariant every i, sentence in found {
      (sentence.reason == :end_of_text) == (i == found.size - 1 and start == text.size)
    }

    // Each reason so far fits the gap after its sentence.
    invariant every i in 1..found.size {
      fits_gap(found[i - 1].reason, text, found[i - 1].end, found[i].start)
    }

    invariant if start < text.size and found.last() is some(last) {
      fits_gap(last.reason, text, last.end, start)
    }

    // A follower is a token by itself, since the next sentence may be joined to it.
    token = if follower_end is some(end) {
      Token { word_end, end }
    } else {
      tokens.token_at(text, at)
    }

    word_end = token.word_end
    end = token.end
    at = spacing.skip_space(text, end)
    follower_end =
      followers.end_of_next(text, at, is_joined: at == end, word_end, survey.quotes, survey.tails)

    gap = Gap { start, word_end, end, next: at, is_before_follower: follower_end is not none }
    if reason_to_end(text, gap, survey, own) is some(reason) {
      found.push(Sentence { text: text[start..end], start, end, reason })
      start = at
      word_end = at
      follower_end = none
    }
  }

  found
}

// What has to be found in the text as a whole, since the words around a gap don't show it.
data Survey { quotes: Quotes, asides: Asides, item_starts: Set<Size>, tails: Set<Size> }

fn Survey.of(text: Str) -> Survey {
  claim result.quotes.are_found_in(text)
  claim identical(result.quotes, Quotes.find(text))

  (found, item_starts) = (Quotes.find(text), lists.item_starts(text))
  found_tails = tails.find(text, found, item_starts)
  Survey {
    asides: Asides.find(text, found, found_tails),
    tails: found_tails,
    quotes: found,
    item_starts,
  }
}

// The space from `end` to `next`, which may be empty, in a sentence that began at `start`. Only
// trailers and followers come between `word_end` and `end`, and `is_before_follower` says that
// another follower stays with them at `next`.
data Gap { start: Size, word_end: Size, end: Size, next: Size, is_before_follower: Bool }
  where start <= word_end <= end <= next

// Decides whether a sentence ends at a gap. The firm rules come first, and the guesswork after.
fn reason_to_end(text: Str, gap: Gap, survey: Survey, own: OwnWords) -> Reason? {
  proved require survey.quotes.are_found_in(text)
  require text.is_boundary(gap.start), text.is_boundary(gap.word_end)
  require text.is_boundary(gap.end), text.is_boundary(gap.next)

  claim result != :too_long
  claim (result == :end_of_text) == (gap.next == text.size)
  claim if result is some(reason) and gap.next < text.size {
    fits_gap(reason, text, gap.end, gap.next)
  }

  claim if result is none {
    gap.next < text.size and not holds_blank_line(text, gap.end, gap.next)
  }

  claim if result is not none and is_gap(text, gap.end, gap.next) {
    not numbers.is_after_inner_period(text, gap.end)
      and not numbers.pairing_forbids_break(text, gap.end, survey.quotes)
  }

  claim if result is not none and gap.is_before_follower {
    gap.next == text.size or holds_blank_line(text, gap.end, gap.next)
  }

  Gap { start, word_end, end, next, is_before_follower } = gap
  proof numbers.digits_are_ink(char_at(text, end) else ' ')
  if next == text.size { return :end_of_text }
  if spacing.has_blank_line(text, end, next) { return :blank_line }
  if is_before_follower or not numbers.allows_ending(text, end, survey.quotes) { return none }
  if survey.item_starts.has(next) { return :list_item }

  (sentence, after_stop, rest) = (text[start..word_end], text[word_end..end], text[next..])
  reason = try endings.weigh(sentence, after_stop, is_spaced: end < next, rest, own)
  if reason is :abbreviation | :initials and survey.asides.opens_phrase(text, next) { return none }
  if survey.asides.covers(text, end, start) { none } else { reason }
}
