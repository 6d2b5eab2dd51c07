// These tests run the real main on a simulated machine.
import server/scenarios { run_command }

test "answers each line until the player quits" with scenarios {
  scenarios.run(main, autostart: false, () => {
    ran = run_command("", input: "chart\nquit\nhelp\n")
    expect ran.exit_code == 0 and ran.stderr == ""
    expect ran.stdout.contains("@ Aldermouth")
    expect ran.stdout.ends_with("You lock the counting house and walk away.\n")
  })
}

test "the end of the input ends the game" with scenarios {
  scenarios.run(main, autostart: false, () => {
    ran = run_command("", input: "nonsense")
    expect ran.exit_code == 0 and ran.stdout.contains("That isn't a command.")
  })
}

test "a seed repeats a game, and another seed gives another" with scenarios {
  scenarios.run(main, autostart: false, () => {
    input = "wait 20\nprices\n"
    first = run_command("--seed 7", input: input)
    expect first.stdout.contains("-- Aldermouth, 21 Mar.")
    expect run_command("--seed 7", input: input) == first
    expect run_command("--seed 8", input: input) != first
  })
}

test "the voyage that the welcome suggests can be typed as it's written" with scenarios {
  suggested = guide.welcome(1).lines().filter(line => line.starts_with("  ")).join("\n")
  scenarios.run(main, autostart: false, () => {
    ran = run_command("--seed 1", input: "{suggested}\nwait 30\n")
    expect ran.stdout.contains("expect him on 12 Mar.")
    expect ran.stdout.contains("Captain Sable's account of the Wren's voyage:")
  })
}

test "a blank line only brings the prompt back" with scenarios {
  prompt = "\n-- Aldermouth, 1 Mar. Strongbox: 9,000 crowns. --\n"
  scenarios.run(main, autostart: false, () => {
    expect run_command("--seed 3", input: "\n").stdout == "{guide.welcome(3)}\n{prompt}{prompt}"
  })
}

test "a seed that isn't a number is refused, and no game begins" with scenarios {
  scenarios.run(main, autostart: false, () => {
    ran = run_command("--seed x")
    expect ran.exit_code == 2 and ran.stdout == "" and ran.stderr.contains("--seed")
  })
}
