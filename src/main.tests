// These tests run the real main on a simulated machine.
import server/scenarios { run_command }

test "a call opens with the plan and her report, and the end of the input hangs up" with scenarios {
  scenarios.run(main, autostart: false, () => {
    played = run_command("--cistern 3", input: "help\nturn round, then go 2 paces\nretrace\n")
    expect played.exit_code == 0 and played.stderr == ""
    for words in [" NORTH ", "I can see:", "WALKING", "I've turned round.", "You hung up"] {
      expect played.stdout.contains(words)
    }
  })
}

test "a cistern's number is checked" with scenarios {
  scenarios.run(main, autostart: false, () => {
    expect run_command("--cistern {each("-1", "4294967296", "x")}").exit_code == 2
  })
}
