// The words that a caller adds to the English ones that are built in.

// Abbreviations and titles may be written with or without their last period, and with no space in
// them. One that's in lowercase matches in any case, and any other only as it's written.
pub data Profile {
  abbreviations: Set<Text> = Set(),
  // Abbreviations that go before a name, such as "Insp.".
  titles: Set<Text> = Set(),
}

// A profile's sets, borrowed. Making a Profile of a caller's abbreviations would copy them all for
// each text, however short.
pub data OwnWords { abbreviations: read Set<Text>, titles: read Set<Text> = no_words }

const no_words = Set<Text>()

pub fn OwnWords.of(profile: Profile) -> OwnWords {
  OwnWords { abbreviations: profile.abbreviations, titles: profile.titles }
}
