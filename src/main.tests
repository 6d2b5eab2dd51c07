// These tests run the real main on a simulated machine.
import server/scenarios { run_command }

test "answers each line until the player quits" with scenarios {
  scenarios.run(main, autostart: false, () => {
    ran = run_command("", input: "chart\nquit\nhelp\n")
    expect ran.exit_code == 0 and ran.stderr == ""
    expect ran.stdout.contains("@ Aldermouth")
    expect ran.stdout.ends_with("You lock the counting house and walk away.\n")
  })
}

test "the end of the input ends the game" with scenarios {
  scenarios.run(main, autostart: false, () => {
    ran = run_command("", input: "nonsense")
    expect ran.exit_code == 0 and ran.stdout.contains("That isn't a command.")
  })
}
