// These tests run the real main on a simulated machine.
import server/scenarios { becomes_true, run_command, start_command }
import ./players { Sitting }

fn with_game(scene: fn()) { scenarios.run(main, autostart: false, scene) }

test "each line is answered before the next is read" with scenarios {
  with_game(() => {
    process = start_command("--seed 0", has_terminal: true)
    expect becomes_true(1s, () => process.terminal_output().contains("THE HEARTH"))
    process.type_text("east\n")
    expect becomes_true(1s, () => process.terminal_output().contains("THE CRADLE"))
    process.type_text("quit\n")
    expect process.wait_for_exit(1s) == 0
  })
}

test "the game ends quietly with its input, and prints whole lines that fit a terminal"
    with scenarios {
  with_game(() => {
    run = run_command("", input: "help\r\ne\n\nlook")
    expect run.exit_code == 0 and run.stderr == ""
    expect run.stdout.ends_with("still\nflying.\n\n")
    expect run.stdout.lines().all(line => line.size <= 76)
  })
}

test "every word of a whole game is printed, down to the last room of the closing passage"
    with scenarios {
  var sitting = Sitting.new(3), story = sitting.game.opening()
  is_careful = each(true, false)
  while not sitting.game.is_over() {
    if is_careful { sitting.take_care() } else { sitting.type_line("crack") }
  }

  story.extend(sitting.turns.map(turn => turn.reply))
  typed = sitting.turns.map(turn => turn.line).join("\n")
  with_game(() => {
    run = run_command("--seed 3", input: "{typed}\nlook\n")  // Nothing is answered after the end.
    expect run.exit_code == 0 and run.stdout.ends_with("THE END\n\n")
    expect run.stdout.words().list() == story.join(" ").words().list()
  })
}

test "the map is printed as it's drawn" with scenarios {
  var game = Game.new(0)
  drawing = game.answer("map")[0]
  with_game(() => {
    expect run_command("--seed 0", input: "map").stdout.contains(drawing)
  })
}

test "a bad seed is refused" with scenarios {
  with_game(() => { expect run_command("--seed lava").exit_code == 2 })
}
