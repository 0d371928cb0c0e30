// The map, in plain cases and then cell by cell against the world.
import ./game { Game }
import ./players { Move, Sitting, play }
import ./tangles { tangles }

test "the map shows heights, open rooms and creatures" {
  var sitting = Sitting.new(0)
  rows = sitting.say("e, a, u, e, a, n, a, n, a, u, e, b, map").lines()
  expect rows[3..8] == [
    "  .   .   .c  2   .   .   .",
    "  .   .   .w  3@  3*  .   .",
    "  .   .   .l  .   .   .   .                    (@@)(**)",
    "  .   .   .   .   .   .   .                    (**)(##)",
    "  .   .   .   .   .   .   .        ________ w  (^^)(##)________",
  ]
}

test "the map marks the vent's column from above" {
  var sitting = Sitting.new(0)
  expect sitting.say("north, north, map").lines()[4..] == [
    "  .   .   .   1@  .   .   .",
    "  .   .   .   1*  .   .   .",
    "  .   .   .w  1^  .   .   .",
    "  .   .   .   .   .   .   .        ____________(@@)____________",
    "Numbers are heights. @ you, ^ the vent, * open, # cold, w tubeworms.",
  ]
}

test "on the map you hide the vent, a creature follows it and an old vent is bare" {
  var sitting = Sitting.new(1)
  expect sitting.say("wait, wait, crack, map").lines()[4..8] == [
    "  .   .   .   1@w .   .   .",
    "  .   .   .   1   .   .   .",
    "  .   .   .   .   .l  .   .                     w",
    "  .   .   .   .   .   .   .        ____________(@@)____________",
  ]
  expect sitting.say("north, map").lines()[4..8] == [
    "  .   .   .   1@  .   .   .",
    "  .   .   .   1^w .   .   .",
    "  .   .   .   1   .   .   .",
    "  .   .   .   .   .l  .   .        ____________(@@)____________",
  ]
}

// Each cell of the drawing, by the column that it stands for. You're in the middle of seven rows.
fn cells_from_above(world: World) -> Map<Column, Text> {
  middle = world.mountain.pillows[world.heat.here].column
  drawing = draw(world)[0]
  var cells = Map<Column, Text>()
  for down, row in drawing.lines()[1..] {
    for across, cell in row.first_bytes(30).words().list() {
      cells[Column { east: middle.east - 3 + across, north: middle.north + 3 - down }] = "{cell}"
    }
  }

  cells
}

fn check_map(world: World) {
  cells = cells_from_above(world)
  expect cells.size == 49
  yours = world.mountain.pillows[world.heat.here].column
  vents = world.mountain.pillows[world.heat.vent].column
  for column, cell in cells {
    expect cell.contains("^") == (column == vents and column != yours)

    stack = world.mountain.pillows.count(pillow => pillow.column == column)
    is_open = world.heat.warmth.any((room, _) => world.mountain.pillows[room].column == column)
    marks = [("@", column == yours), ("^", column == vents), ("*", is_open)]
    height = if stack == 0 { "." } else { "{stack}" }
    mark = marks.first_where(((_, applies)) => applies)?.0 else ""
    letter = if world.resident(column) is some(kind) { initial(kind) } else { "" }
    expect cell == "{height}{mark}{letter}"
  }
}

test "from above, each column shows its height, its hottest thing and who lives on it" (
  seed: u32,
  moves: List<Move>,
) {
  for turn in play(seed, moves).turns {
    if not turn.after.mountain.is_island() { check_map(turn.after) }
  }
}

test "the map from above is true wherever you wander" (seed: u32) {
  for Game { world, .. } in tangles(seed) { check_map(world) }
}
