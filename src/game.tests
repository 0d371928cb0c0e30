// How long each command takes, and the plain refusals.
import ./players { Move, Sitting, Turn, play }

test "looking, asking and being refused take no time" {
  var sitting = Sitting.new(0)
  _ = sitting.say("e")
  before = sitting.game.world
  _ = sitting.say(
    each("look", "l n", "l w", "p", "wishes", "help", "", "xyzzy", "u", "d", "a w", "a n", "cradle")
  )
  expect sitting.game.world == before
}

test "what can't be done or seen at the start gets a plain answer" {
  var sitting = Sitting.new(0)
  for (line, reply) in [
    ("listen", "You listen. There is only the sea, and it has nothing to tell you."),
    ("down", "Below is only where you came from. Nothing there needs an island."),
    ("abandon", "The vent will not go cold while you draw on it."),
    ("bury east", "No one lives in your way there."),
    ("bury crab", "Nothing like that lives in your way. Name a direction."),
    ("abandon east", "You have made no room there."),
    ("look up", "The whole weight of the sea."),
    ("look east", "Bare mud."),
  ] {
    expect sitting.say(line) == reply
  }

  expect sitting.say("up")
    == "You would only slump. To rise, you need cold stone on one side, and have it on none. Bud to one side, and ABANDON what you have made, until cold stone stands level with you."
}

test "a crack takes a year, a journey a moon for every two rooms, and other moves one" (
  seed: u32,
  moves: List<Move>,
) {
  var entered = 0
  for Turn { line, before, after, chronicle, .. } in play(seed, moves).turns {
    steps = chronicle.rooms.sum(room => room.returns) - entered
    entered += steps
    moons = if after.mountain.is_island() or after == before {
      0
    } else if line == "crack" {
      12
    } else {
      max(1, (steps + 1) / 2)
    }

    expect after.moon == before.moon + moons
  }
}
