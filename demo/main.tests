import server/scenarios { CommandResult, run_command, write_file }

test "the demo learns from its files, and splits its input" with scenarios {
  scenarios.run(main, autostart: false, scene: () => {
    write_file("sample.txt", "Insp. Morse met Insp. Lewis and Insp. Frost.")
    expect run_command("sample.txt", input: "Ask Insp. Japp. He knows.") == CommandResult {
      stdout: "Ask Insp. Japp.\tfull_stop\nHe knows.\tend_of_text\n",
      stderr: "Learned abbreviations: Insp.\nLearned titles: Insp.\n",
    }
  })
}

test "the demo uses the starters and ordinal words of all its files" with scenarios {
  scenarios.run(main, autostart: false, scene: () => {
    write_file("a.txt", "Terms: our terms, the terms and terms.")
    write_file("b.txt", "am 3. Mai, am 4. Mai, am 5. Mai")
    expect run_command("a.txt b.txt", input: "Am 1. Mai kam Acme Inc. Terms apply.")
      == CommandResult {
        stdout: "Am 1. Mai kam Acme Inc.\tabbreviation\nTerms apply.\tend_of_text\n",
        stderr: "Learned starters: Terms\nLearned ordinal words: Mai\n",
      }
  })
}
