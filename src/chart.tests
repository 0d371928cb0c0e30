// Reads the drawing from above as a player does, and holds each cell against the world.
import ./game { Game }
import ./players { Move, play }
import ./tangles { tangles }

// Each cell of the drawing, by the column that it stands for. You're in the middle of seven rows.
fn cells_from_above(world: World) -> Map<Column, Text> {
  middle = world.mountain.pillows[world.heat.here].column
  drawing = draw(world)[0]
  var cells = Map<Column, Text>()
  for down, row in drawing.lines()[1..] {
    for across, cell in row.first_bytes(30).words().list() {
      cells[Column { east: middle.east - 3 + across, north: middle.north + 3 - down }] = "{cell}"
    }
  }

  cells
}

fn check_map(world: World) {
  cells = cells_from_above(world)
  expect cells.size == 49
  yours = world.mountain.pillows[world.heat.here].column
  vents = world.mountain.pillows[world.heat.vent].column
  for column, cell in cells {
    expect cell.contains("^") == (column == vents and column != yours)

    stack = world.mountain.pillows.count(pillow => pillow.column == column)
    is_open = world.heat.warmth.any((room, _) => world.mountain.pillows[room].column == column)
    marks = [("@", column == yours), ("^", column == vents), ("*", is_open)]
    height = if stack == 0 { "." } else { "{stack}" }
    mark = marks.first_where(((_, applies)) => applies)?.0 else ""
    letter = if world.resident(column) is some(kind) { initial(kind) } else { "" }
    expect cell == "{height}{mark}{letter}"
  }
}

test "from above, each column shows its height, its hottest thing and who lives on it" (
  seed: u32,
  moves: List<Move>,
) {
  set_time_limit(120s)
  for turn in play(seed, moves).turns {
    if not turn.after.mountain.is_island() { check_map(turn.after) }
  }
}

test "the map from above is true wherever you wander" (seed: u32) {
  set_time_limit(120s)
  for Game { world, .. } in tangles(seed) { check_map(world) }
}
