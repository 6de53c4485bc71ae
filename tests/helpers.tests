import ../sentences

// Returns the text's sentences, with a | between each and the next.
pub fn marked(text: Str) -> Text {
  sentences.split(text).map(sentence => sentence.text).join("|")
}

// Returns the names of the reasons that end the text's sentences.
pub fn reasons(text: Str) -> Text {
  sentences.split(text).map(sentence => sentence.reason.name).join(" ")
}
