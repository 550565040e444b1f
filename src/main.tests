// These tests run the real main on a simulated machine.
import server/scenarios { becomes_true, run_command, start_command }

test "each line is answered as it arrives, until the player quits" with scenarios {
  scenarios.run(main, autostart: false, () => {
    process = start_command("")
    expect becomes_true(1s, () => process.stdout().contains("The Winding Shed"))
    process.type_text("floor 2\n")
    expect becomes_true(1s, () => process.stdout().contains("The Carding Room"))
    process.type_text("quit\n")
    expect process.wait_for_exit(1s) == 0
  })
}

test "exit ends the game as quit does, and nothing after it is answered" with scenarios {
  scenarios.run(main, autostart: false, () => {
    ran = run_command("", input: "EXIT\nhelp\n")
    expect ran.exit_code == 0 and ran.stdout.ends_with("\n\nThe mill falls quiet.\n\n")
  })
}

test "bytes that aren't text are survived, and the end of the input ends the game" with scenarios {
  scenarios.run(main, autostart: false, () => {
    ran = run_command("", input: concat([[0xff, 0, 0x1b], "\r\nfloor 3"]))
    expect ran.exit_code == 0 and ran.stderr == ""
    expect ran.stdout.contains("I didn't follow that") and ran.stdout.contains("The Roving Gallery")
  })
}

test "a seed repeats the breaks, and a bad option is refused" with scenarios {
  input = "1 A\n2 AB\n3 B\n4 BC\n5 C\n" + "check\nfloor 2\nfloor 1\n".repeat(20)
  scenarios.run(main, autostart: false, () => {
    first = run_command("--seed 7", input).stdout
    expect run_command("--seed 7", input).stdout == first
    expect run_command("--seed 8", input).stdout != first
    expect run_command("--seed soon").exit_code == 2
  })
}
