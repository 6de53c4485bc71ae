#!/bin/sh
# Adds the package to a new project as a user would, and releases programs that use it. That takes
# some minutes, so the gate doesn't run it. Run it after any change to the package's code or claims.
#
# `stet prove` passing here isn't enough. A user's copy comes without proofs/found/ or our cache,
# and each of their programs proves the package's claims again, by stricter rules.
set -eu
package=$(cd "$(dirname "$0")/.." && pwd)
work=$(mktemp -d)
trap 'rm -rf "$work"' EXIT
export STET_CACHE="$work/cache"

fail() {
  echo "FAILED: $1" >&2
  exit 1
}

# Releases the program in the first file, and expects it to print exactly what's in the second.
expect_release() {
  cp "$1" src/main.stet
  rm -rf proofs
  stet release --fresh || fail "$(basename "$1") can't be released"
  out/main >"$work/printed"
  diff "$2" "$work/printed" || fail "$(basename "$1") printed something else"
}

cd "$work"
stet new app tool
cd app
rm -rf src/* test/*

stet add "$package" prose/sentences >"$work/added" 2>&1 || fail "$(cat "$work/added")"
if grep "NOT PROVED" "$work/added"; then fail "the package was added, but isn't proved"; fi
stet prove deps --fresh || fail "the added package's claims aren't proved"

# README.md's code blocks come in pairs, of a program and what it prints.
awk -v work="$work" '
  /^```stet$/ { file = work "/example" ++count ".stet"; next }
  /^```$/ { file = file ? "" : work "/example" count ".txt"; next }
  file { print > file }
' "$package/README.md"

for example in "$work"/example*.stet; do
  expect_release "$example" "${example%.stet}.txt"
done

cat >"$work/claims.stet" <<'END'
import prose/sentences

fn count_sentences(text: Str) -> Size {
  claim never panics
  claim terminates

  sentences.split(text).size
}

fn main() { Console.print("{count_sentences("It rained. We left.")}") }
END
echo 2 >"$work/claims.txt"
expect_release "$work/claims.stet" "$work/claims.txt"

# A release only proves the claims of the code that it reaches, so this reaches all of it.
cat >"$work/every_call.stet" <<'END'
import prose/sentences { Learner }

fn count_with_all(text: Str, max_length: Size) -> List<Size> {
  claim never panics
  claim terminates

  (abbreviations, profile) = (sentences.learn(text), sentences.learn_profile(text))
  [
    sentences.split(text, abbreviations, max_length).size,
    sentences.split_with(text, profile, max_length).size,
    sentences.one_per_line(text, abbreviations, true, max_length).count("\n"),
    sentences.one_per_line_with(text, profile, true, max_length).count("\n"),
  ]
}

fn main() {
  text = "Insp. Morse met\nInsp. Lewis and Insp. Frost."
  var learner = Learner.new()
  learner.read(text)
  Console.print("{learner.abbreviations().size} {learner.profile().titles.size}")
  Console.print("{count_with_all(text, 30)}")
  for sentence in sentences.split(text, learner.abbreviations()) {
    Console.print("{sentence.on_one_line()} {sentence.reason.name}")
  }
}
END
cat >"$work/every_call.txt" <<'END'
1 1
[2, 2, 2, 2]
Insp. Morse met Insp. Lewis and Insp. Frost. end_of_text
END
expect_release "$work/every_call.stet" "$work/every_call.txt"

echo "passed"
