// These tests run the real main on a simulated machine.
import server/scenarios { becomes_true, run_command, start_command }

fn with_game(scene: fn()) { scenarios.run(main, autostart: false, scene) }

test "each line is answered before the next is read" with scenarios {
  with_game(() => {
    process = start_command("--seed 0", has_terminal: true)
    expect becomes_true(1s, () => process.terminal_output().contains("THE HEARTH"))
    process.type_text("east\n")
    expect becomes_true(1s, () => process.terminal_output().contains("THE CRADLE"))
    process.type_text("quit\n")
    expect process.wait_for_exit(1s) == 0
  })
}

test "the game ends quietly with its input, and prints whole lines that fit a terminal"
    with scenarios {
  with_game(() => {
    run = run_command("", input: "help\r\ne\n\nlook")
    expect run.exit_code == 0 and run.stderr == ""
    expect run.stdout.ends_with("still\nflying.\n\n")
    expect run.stdout.lines().all(line => line.size <= 76)
  })
}

test "a bad seed is refused" with scenarios {
  with_game(() => { expect run_command("--seed lava").exit_code == 2 })
}
