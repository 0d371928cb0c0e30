// Whole games, played by typing: careful ones, and generated ones that mix care with folly.
import ./command
import ./game { Game }
import ./life { Kind }
import ./listener { check_currents, check_rock }
import ./players { Move, Sitting, Turn, play }
import ./tangles { tangles, touches }
import ./view
import ./world { World }

test "a careful player raises the island in seven years, with no crack and no burial" (seed: u32) {
  var sitting = Sitting.new(seed)
  while not sitting.game.is_over() {
    expect sitting.game.world.moon < 7 * 12
    sitting.take_care()
  }

  expect sitting.turns.all(turn => turn.line != "crack")
  expect Kind.all.all(kind => not sitting.game.world.life.creatures[kind].is_buried)
  for room in sitting.game.chronicle.rooms {
    expect sitting.last_reply().contains("{room.name[1..]}, {room.character.elegy}.")
  }
}

// Whether fire can get from the vent to you, worked out without the game's search.
fn is_fed_by_flooding(world: World) -> Bool {
  open = world.heat.warmth.keys()
  var wet = Set.of([world.heat.vent])
  for _ in open {
    for a in open {
      if open.any(b => wet.has(b) and touches(world, a, b)) { _ = wet.add(a) }
    }
  }

  wet.has(world.heat.here)
}

pub fn check_turn(turn: Turn) {
  Turn { line, before, after, chronicle, .. } = turn
  expect after.is_fed() == is_fed_by_flooding(after)
  expect chronicle.rooms.size == after.mountain.pillows.size
  if line == "crack" {
    expect after.is_fed() and after.heat.here >= before.mountain.pillows.size
    expect after.mountain.pillows[after.heat.vent].column == before.mountain.crack_site()
  }

  if not after.mountain.is_island() and after.moon == before.moon { expect after == before }

  if before.is_fed() and not after.is_fed() and after.moon == before.moon + 1 {
    status = view.bearings(before, chronicle).join(" ")
    expect status.contains("NARROWING") or status.contains("too soon")
  }
}

test "whatever is typed, the rules hold, the news is true and cracks can still finish the island" (
  seed: u32,
  moves: List<Move>,
) {
  set_time_limit(120s)
  sitting = play(seed, moves)
  for turn in sitting.turns { check_turn(turn) }
  check_rock(sitting.turns)
  check_currents(sitting.turns)
  expect sitting.game.world.mountain.is_island()
}

test "a crack takes a year, a journey a moon for every two rooms, and other moves one" (
  seed: u32,
  moves: List<Move>,
) {
  set_time_limit(120s)
  var entered = 0
  for Turn { line, before, after, chronicle, .. } in play(seed, moves).turns {
    steps = chronicle.rooms.sum(room => room.returns) - entered
    entered += steps
    moons = if after.mountain.is_island() or after == before {
      0
    } else if line == "crack" {
      12
    } else {
      max(1, (steps + 1) / 2)
    }

    expect after.moon == before.moon + moons
  }
}

test "each room answers to its own name, and remembers the slides that it had a part in" {
  var sitting = Sitting.new(each(0, 1, 2))
  for _ in 0..25 { sitting.type_line("east") }
  while sitting.game.world.mountain.pillows.all(pillow => pillow.level < 5) {
    sitting.type_line("crack")
  }

  chronicle = sitting.game.chronicle
  expect chronicle.rooms.any(room => room.name.starts_with("the Third"))
  expect chronicle.rooms.any(room => room.origin is :fallen_from(_))
  for id, room in chronicle.rooms {
    sitting.type_line("look at {room.name}")
    told = sitting.last_reply()
    expect told.starts_with("{room.name.upper_ascii()}\n")
    expect told.count("Its side fell away")
      == chronicle.rooms.count(heap => heap.origin == :fallen_from(id))
    if room.origin is :fallen_from(above) {
      expect told.contains("It fell from {chronicle.name(above)} in")
    }
  }
}

// What would come of typing the line.
fn Game.outcome(self, line: Str) -> (List<Text>, World) {
  var game = copy self
  (game.answer(line), game.world)
}

// The commands that an answer urges on you, in its own words.
fn advice(reply: Str) -> List<Text> {
  var commands = List<Text>()
  for sentence in reply.split_in(ascii_set(".\n")) {
    ends_in_capitals = sentence.bytes.last() is some('A'..='Z')
    if sentence.starts_with(" Go ") and ends_in_capitals { commands.push(sentence) }
    for (opening, closing) in [("Type ", " "), ("You may ", " once"), ("WAIT, or ", ".")] {
      if sentence.cut_text(opening).1 is some(rest) { commands.push(rest.cut_text(closing).0) }
    }
  }

  commands
}

test "whatever you're told to type is understood" (seed: u32, moves: List<Move>) {
  set_time_limit(120s)
  for turn in play(seed, moves).turns {
    expect advice(turn.reply).filter(line => command.parse(line) is :go(:named(_))) == []
  }
}

test "going back to a place is just like naming it, and nothing else is a place" (seed: u32) {
  set_time_limit(120s)
  games = tangles(seed)
  for at in 0..games.size by 40 {
    game = games[at]
    for back in ["back", "Go back to", "b", "flow back to"] {
      for place in game.chronicle.rooms.map(room => room.name) + ["the VENT", "v", "top", "t"] {
        expect game.outcome("{back} {place}") == game.outcome(place)
      }

      for other in ["north", "up", "here", "worms", "crack", "wait", "back", "the moon"] {
        expect game.outcome("{back} {other}") == game.outcome("xyzzy")
      }
    }
  }
}

test "any line at all gets an answer" (line: Text) {
  var game = Game.new(0)
  _ = game.answer(line)
}
