// Whole games, played by typing: careful ones, and generated ones that mix care with folly.
import ./life { Kind }
import ./players { Move, Sitting, Turn, play }
import ./tangles { touches }
import ./view
import ./world { World }

test "a careful player raises the island in seven years, with no crack and no burial" (seed: u32) {
  var sitting = Sitting.new(seed)
  while not sitting.game.is_over() {
    expect sitting.game.world.moon < 7 * 12
    sitting.take_care()
  }

  expect sitting.turns.all(turn => turn.line != "crack")
  expect Kind.all.all(kind => not sitting.game.world.life.creatures[kind].is_buried)
  for room in sitting.game.chronicle.rooms {
    expect sitting.last_reply().contains("{room.name[1..]}, {room.character.elegy}.")
  }
}

// Whether fire can get from the vent to you, worked out without the game's search.
fn is_fed_by_flooding(world: World) -> Bool {
  open = world.heat.warmth.keys()
  var wet = Set.of([world.heat.vent])
  for _ in open {
    for a in open {
      if open.any(b => wet.has(b) and touches(world, a, b)) { _ = wet.add(a) }
    }
  }

  wet.has(world.heat.here)
}

pub fn check_turn(turn: Turn) {
  Turn { line, before, after, chronicle, .. } = turn
  expect after.is_fed() == is_fed_by_flooding(after)
  expect chronicle.rooms.size == after.mountain.pillows.size
  if line == "crack" {
    expect after.is_fed() and after.heat.here >= before.mountain.pillows.size
    expect after.mountain.pillows[after.heat.vent].column == before.mountain.crack_site()
  }

  if not after.mountain.is_island() and after.moon == before.moon { expect after == before }

  if before.is_fed() and not after.is_fed() and after.moon == before.moon + 1 {
    status = view.bearings(before, chronicle).join(" ")
    expect status.contains("NARROWING") or status.contains("too soon")
  }
}

test "whatever is typed, the rules hold and cracks can still finish the island" (
  seed: u32,
  moves: List<Move>,
) {
  sitting = play(seed, moves)
  for turn in sitting.turns { check_turn(turn) }
  expect sitting.game.world.mountain.is_island()
}
