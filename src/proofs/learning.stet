// Lemmas that say how a word's count grows as more of a sample is read.
part of learning

proof fn counts_one_word(sample: Str, from: Size, start: Size, end: Size) {
  require scanning.is_only_word(sample, from, start, end)

  claim every word: Text {
    every setting: Setting {
      times(sample, word, setting, end)
        == times(sample, word, setting, from)
          + if word == sample.bytes[start..end] and is_in_setting(sample, start, end, setting) {
            1
          } else {
            0
          }
    }
  } by {
    counts_only_at(sample, word, :with_period, from, start, end)
    counts_only_at(sample, word, :without_period, from, start, end)
    counts_only_at(sample, word, :after_word, from, start, end)
  }
}

proof fn counts_only_at(
  sample: Str,
  word: [u8],
  setting: Setting,
  from: Size,
  start: Size,
  end: Size,
) {
  require from <= start < end
  require every at in from..end { at == start or not is_use(sample, word, setting, at) }

  claim times(sample, word, setting, end)
    == times(sample, word, setting, from) + if is_use(sample, word, setting, start) { 1 } else { 0 }

  prove every at in from..start + 1 {
    times(sample, word, setting, at) == times(sample, word, setting, from)
  }

  prove every at in start + 1..end + 1 {
    times(sample, word, setting, at) == times(sample, word, setting, start + 1)
  }
}

proof fn counts_no_more(sample: Str, from: Size) {
  require from <= sample.size
  require every at in from..sample.size { not scanning.is_word_part_at(sample, at) }

  claim every word: Text {
    every setting: Setting {
      times(sample, word, setting, sample.size) == times(sample, word, setting, from)
    }
  }
}
