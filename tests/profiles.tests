import json { Json }
import ../sentences { Profile }
import ./helpers { expect_split_with, set_of }

test "a title is matched as an abbreviation is, and counts as one" {
  own = set_of(each("Insp.", "Insp", "insp.", "Det.-Insp.", "INSP."))
  text = each(
    "Ask Insp. Morse or the Insp. He knows.",
    "Ask Det.-Insp. Morse or INSP. Lewis.",
    "“Why?” Insp. Morse asked.",
  )

  expected = sentences.split(text, own)
  expect sentences.split_with(text, Profile { titles: own }) == expected
  expect sentences.split_with(text, Profile { abbreviations: own }) == expected
}

test "a built-in starter ends a sentence after a title" {
  profile = Profile { titles: set_of("Insp.") }
  expect_split_with(profile, "“Why?” Insp. Morse asked.|Ask Insp. Lewis.")
  expect sentences.one_per_line_with("Ask the Insp. He knows.", profile, with_reasons: true)
    == "Ask the Insp.\tabbreviation\nHe knows.\tend_of_text\n"
}

data Saved is Json { profile: Profile }

test "a profile can be saved, read back and corrected" {
  learned = sentences.learn_profile("Patent law: a patent, the patent and his patent.")
  expect_split_with(learned, "Ask the U.S.|Patent Office.")

  var profile = json.decode<Saved>(json.encode(Saved { profile: learned })).profile
  expect profile == learned
  _ = profile.starters.swap_remove("Patent")
  expect_split_with(profile, "Ask the U.S. Patent Office.")
}
