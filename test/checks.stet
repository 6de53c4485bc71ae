// The checks that the scripts share.
import error
import sentences { Sentence }

// Fails if the work is as slow as it would be if it read its text over and over.
pub fn expect_quick(what: Str, work: fn() fails error.Error) {
  began = Clock.monotonic()
  work()
  if Clock.monotonic() - began > 30s { fail error.other("{what} took too long") }
}

pub fn expect_count(what: Str, count: Size, expected: Size) {
  if count != expected {
    fail error.other("{what} has {count} sentences, and not {expected}")
  }
}

pub fn expect_end_kept(unit: Str, text: Str, found: [Sentence]) {
  if found.last()?.end != text.size { fail error.other("the end was lost after {unit}") }
}
