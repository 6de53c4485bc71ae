// Lemmas that say how a word's count grows as more of a sample is read.
part of learning

proof fn counts_one_word(sample: Str, from: Size, start: Size, end: Size) {
  require sample.size <= Size.max_items(), scanning.is_only_word(sample, from, start, end)

  claim every word: Text {
    every setting: Setting {
      times(sample, word, setting, end)
        == times(sample, word, setting, from)
          + if word == sample.bytes[start..end] and is_in_setting(sample, start, end, setting) {
            1
          } else {
            0
          }
    }
  } by {
    counts_only_at(sample, word, :with_period, from, start, end)
    counts_only_at(sample, word, :without_period, from, start, end)
    counts_only_at(sample, word, :after_word, from, start, end)
  }
}

proof fn counts_only_at(
  sample: Str,
  word: [u8],
  setting: Setting,
  from: Size,
  start: Size,
  end: Size,
) {
  require sample.size <= Size.max_items(), from <= start < end
  require every at in from..end { at == start or not is_use(sample, word, setting, at) }

  claim times(sample, word, setting, end)
    == times(sample, word, setting, from) + if is_use(sample, word, setting, start) { 1 } else { 0 }

  counts_none(sample, word, setting, from, start)
  counts_next(sample, word, setting, start)
  counts_none(sample, word, setting, start + 1, end)
}

proof fn counts_next(sample: Str, word: [u8], setting: Setting, at: Int) {
  require sample.size <= Size.max_items(), 0 <= at

  claim times(sample, word, setting, at + 1)
    == times(sample, word, setting, at) + if is_use(sample, word, setting, at) { 1 } else { 0 }
}

proof fn counts_none(sample: Str, word: [u8], setting: Setting, from: Int, end: Int) {
  require sample.size <= Size.max_items(), 0 <= from <= end
  require every at in from..end { not is_use(sample, word, setting, at) }
  decreases end - from

  claim times(sample, word, setting, end) == times(sample, word, setting, from)

  if from < end {
    counts_next(sample, word, setting, from)
    counts_none(sample, word, setting, from + 1, end)
  }
}

proof fn counts_no_more(sample: Str, from: Size) {
  require from <= sample.size <= Size.max_items()
  require every at in from..sample.size { not scanning.is_word_part_at(sample, at) }

  claim every word: Text {
    every setting: Setting {
      times(sample, word, setting, sample.size) == times(sample, word, setting, from)
    }
  } by {
    counts_none(sample, word, :with_period, from, sample.size)
    counts_none(sample, word, :without_period, from, sample.size)
    counts_none(sample, word, :after_word, from, sample.size)
  }
}
