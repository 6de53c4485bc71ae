// Lemmas that say how a word's count grows as more of a sample is read.
part of learning

proof fn counts_one_word(sample: Str, from: Size, start: Size, end: Size) {
  require scanning.is_only_word(sample, from, start, end)

  claim every word: Text {
    every has_period: Bool {
      times(sample, word, has_period, end)
        == times(sample, word, has_period, from)
          + if word == sample.bytes[start..end] and has_period == has_period_at(sample, end) {
            1
          } else {
            0
          }
    }
  } by {
    counts_only_at(sample, word, true, from, start, end)
    counts_only_at(sample, word, false, from, start, end)
  }
}

proof fn counts_only_at(
  sample: Str,
  word: [u8],
  has_period: Bool,
  from: Size,
  start: Size,
  end: Size,
) {
  require from <= start < end
  require every at in from..end { at == start or not is_use(sample, word, has_period, at) }

  claim times(sample, word, has_period, end)
    == times(sample, word, has_period, from)
      + if is_use(sample, word, has_period, start) { 1 } else { 0 }

  prove every at in from..start + 1 {
    times(sample, word, has_period, at) == times(sample, word, has_period, from)
  }

  prove every at in start + 1..end + 1 {
    times(sample, word, has_period, at) == times(sample, word, has_period, start + 1)
  }
}

proof fn counts_no_more(sample: Str, from: Size) {
  require from <= sample.size
  require every at in from..sample.size { not scanning.is_word_part_at(sample, at) }

  claim every word: Text {
    every has_period: Bool {
      times(sample, word, has_period, sample.size) == times(sample, word, has_period, from)
    }
  }
}
