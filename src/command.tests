// What the game makes of the words that you type.
import ./game { Game }
import ./players { Move, Sitting, play }
import ./tangles { tangles }
import ./world { World }

test "HELP lists the commands, other words do as well, and QUIT ends the game" {
  var sitting = Sitting.new(0)
  expect sitting.say("help").starts_with("A room cools once you leave it, and then closes forever.")
  expect sitting.say("swell north").contains("northward.\nTHE CRADLE\n")
  expect sitting.say("examine hearth").starts_with("THE HEARTH\n")
  expect sitting.say("bud east").contains("eastward.\nTHE LOAF\n")
  expect sitting.say("return").starts_with("You flow into the Cradle.\n")
  expect sitting.say("seal east").starts_with("You take your heat out of the Loaf.")
  expect sitting.say("news").contains("In one moon the cold will come from the west.")
  expect sitting.say("rooms").starts_with("Your passage:\n- the Cradle, where you are\n")
  expect sitting.say("m").starts_with("  From above, north at the top")
  expect sitting.say("crack open")
    == "Nothing in the sea has that name yet. HELP tells what you can do."
  expect sitting.say("") == ""
  expect sitting.say("quit")
    == "You sink back under the floor of the sea. You are patient, and she is still flying."
  expect sitting.game.is_over()
}

test "you can go back to the vent in the very words of the warning" {
  var sitting = Sitting.new(0)
  expect sitting.say("e, e, z, z, z, z, z, z, z, z, z, z").ends_with("Go back to the VENT.]")
  expect sitting.say("Go back to the VENT.")
    .starts_with("You flow through the Cradle, warming the way, and come to the Hearth.")
  expect sitting.say("back to the vent") == "You are there already."
  expect sitting.say("back to the Cradle").starts_with("You flow into the Cradle.")
  expect sitting.say("go back to the top").starts_with("You flow into the Hearth.")
  for line in ["go back to the moon", "back north"] {
    expect sitting.say(line) == "Nothing in the sea has that name yet. HELP tells what you can do."
  }

  expect sitting.say("go back") == "This is the vent. There is no further back."
}

// What would come of typing the line.
fn Game.outcome(self, line: Str) -> (List<Text>, World) {
  var game = copy self
  (game.answer(line), game.world)
}

test "going back to a place is just like naming it, and nothing else is a place" (seed: u32) {
  games = tangles(seed)
  for at in 0..games.size by 40 {
    game = games[at]
    for back in ["back", "Go back to", "b", "flow back to"] {
      for place in game.chronicle.rooms.map(room => room.name) + ["the VENT", "v", "top", "t"] {
        expect game.outcome("{back} {place}") == game.outcome(place)
      }

      for other in ["north", "up", "here", "worms", "crack", "wait", "back", "the moon"] {
        expect game.outcome("{back} {other}") == game.outcome("xyzzy")
      }
    }
  }
}

// The commands that an answer urges on you, in its own words.
fn advice(reply: Str) -> List<Text> {
  var commands = List<Text>()
  for sentence in reply.split_in(ascii_set(".\n")) {
    ends_in_capitals = sentence.bytes.last() is some('A'..='Z')
    if sentence.starts_with(" Go ") and ends_in_capitals { commands.push(sentence) }
    for (opening, closing) in [("Type ", " "), ("You may ", " once"), ("WAIT, or ", ".")] {
      if sentence.cut_text(opening).1 is some(rest) { commands.push(rest.cut_text(closing).0) }
    }
  }

  commands
}

test "whatever you're told to type is understood" (seed: u32, moves: List<Move>) {
  for turn in play(seed, moves).turns {
    expect advice(turn.reply).filter(line => parse(line) is :go(:named(_))) == []
  }
}

test "any line at all gets an answer" (line: Text) {
  var game = Game.new(0)
  _ = game.answer(line)
}
