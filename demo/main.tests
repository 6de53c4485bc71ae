import server/scenarios { CommandResult, run_command, write_file }

test "the demo learns from its files, and splits its input" with scenarios {
  scenarios.run(main, autostart: false, scene: () => {
    write_file("sample.txt", "Insp. Morse met Insp. Lewis and Insp. Frost.")
    expect run_command("sample.txt", input: "Ask Insp. Japp. He knows.") == CommandResult {
      stdout: "Ask Insp. Japp.\tfull_stop\nHe knows.\tend_of_text\n",
      stderr: "Learned: Insp.\n",
    }
  })
}
