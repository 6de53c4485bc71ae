import ./helpers { expect_split, marked, reasons }

test "a citation doesn't hide the ending before it" {
  example = "Risk rose.[1,2]|Smoking mattered.[3–5][a]|Diet didn't.¹,²|"
    + "It's old.[citation needed]|We left."
  expect_split(example)
  expect reasons(example.replace("|", " ")) == "full_stop full_stop full_stop full_stop end_of_text"
}

test "the stop before a note decides, and not one inside it" {
  example = "Lee et al.[1, 2] found it.|“Why?”[note 3]|Nobody knew.[who?]|We left."
  expect_split(example)
  expect reasons(example.replace("|", " ")) == "full_stop question full_stop end_of_text"
}

test "a note stays after a wide stop, and a link doesn't" {
  expect marked("好。[来源请求]他说。") == "好。[来源请求]|他说。"
  expect reasons("好。[来源请求]他说。") == "full_stop end_of_text"
  expect marked("好。[链接](a.html)他说。") == "好。|[链接](a.html)他说。"
}

test "a note may be wrapped, but has no blank line in it" {
  expect_split("It rained.[citation\nneeded]|We left.")
  expect reasons("It rained.[citation\nneeded] We left.") == "full_stop end_of_text"
  expect marked("It rained.[citation\n\nneeded] We left.") == "It rained.[citation|needed] We left."
  expect reasons("It rained.[citation\n\nneeded] We left.") == "blank_line end_of_text"
}

test "code and bare citations end nothing" {
  expect_split(
    each("Call rows.[i].Name or run ls ./ Then wait.", "It rose with age.12 Smoking too.")
  )
}
