// Some of the wrong guesses that README.md lists. If you mend one, take it out of both places.
import ../sentences
import ./helpers { expect_split, expect_split_with, expect_unspaced_split, marked, set_of }

test "some endings are missed" {
  expect_split(
    each(
      `"I thought—" She broke off.`,
      "It rose.[1],[2] We left.",
      "It rose. [citation needed] We left.",
      "他走了。……“你好。”",
      "Why? ... I don't know.",
      "It was 5% w/v. The cells grew.",
      "He was born in CA. Ann was not.",
      "「寒い。」とても寒かった。",
    )
  )
}

test "some breaks are false or misplaced" {
  expect_split(
    each(
      "Thanks!|😀 See you.",
      "a. Der Käufer zahlt ggf.|u. a. die Kosten.",
      "Il partit. *«|Viens. »*",
      "When I was young (in the U.S.)|I played ball.",
      "When Dr.|He arrived, we began.",
    )
  )

  expect_unspaced_split(each(`5"と"．|５"だ。`, "映画『君の名は。』|を見た。"))
}

test "a sad smiley can be taken for a bracket, and a bracket for a sad smiley" {
  expect_split("I lost it {each(";(", ":'(", ":((")} again. Ann found it :) at last.")
  expect_split("I lost it :(. Ann found it :) at last.")
  expect_split("Note:( it rained.|We left) so.")
}

test "a cut can fall badly" {
  expect marked("It rained.[citation needed]", 15) == "It|rained|.[citation needed]"
  expect marked("Il vient demain ?", 16) == "Il vient demain|?"
  expect marked("会议在12：30开始然后结束", 10) == "会议在12：|30开始然后结束"
  expect marked("It costs 1\u{a0}000\u{a0}000", 14) == "It costs 1\u{a0}000|000"
  expect marked("👍🏽👍🏽", 3) == "👍🏽👍|🏽"
  expect marked("ｶﾞｷﾞｸﾞ", 3) == "ｶﾞｷ|ﾞｸﾞ"
}

test "some words aren't learned" {
  expect sentences.learn("Acme LLC. and Foo PLC. and ".repeat(3)) == set_of("PLC.")
  expect sentences.learn("Byli tam prof. Nowak, prof. Kowalski i prof. Lis.").is_empty()
  expect sentences.learn_profile("Çok iyi, çok iyi, çok iyi. İyi olur.").starters.is_empty()
}

test "a learned word can hide a real ending" {
  profile = sentences.learn_profile("See No. 1, No. 2 and No. 3.")
  expect_split_with(profile, "Did it work?|No. Ann tried again.")
}
