// The words that a caller adds to the English ones that are built in.

// Abbreviations and titles may be written with or without their last period, and with no space in
// them. One that's in lowercase matches in any case. Every other word matches as it's written.
pub data Profile {
  abbreviations: Set<Text> = Set(),
  // Words that begin a sentence when they follow an abbreviation, such as "Terms".
  starters: Set<Text> = Set(),
  // Abbreviations that go before a name, such as "Insp.".
  titles: Set<Text> = Set(),
  // Words that go on with the sentence after an ordinal, as "Oktober" does in "am 3. Oktober".
  ordinal_words: Set<Text> = Set(),
}

// A profile's sets, borrowed. Making a Profile of a caller's abbreviations would copy them all for
// each text, however short.
pub data OwnWords {
  abbreviations: read Set<Text>,
  starters: read Set<Text> = no_words,
  titles: read Set<Text> = no_words,
  ordinal_words: read Set<Text> = no_words,
}

const no_words = Set<Text>()

pub fn OwnWords.of(profile: Profile) -> OwnWords {
  OwnWords {
    abbreviations: profile.abbreviations,
    starters: profile.starters,
    titles: profile.titles,
    ordinal_words: profile.ordinal_words,
  }
}
