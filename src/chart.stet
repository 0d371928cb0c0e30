// Draws the mountain around you, from above and in section.
import ./life { Kind }
import ./mountain { RoomId }
import ./place { Column, air_level }
import ./world { World }

// How many columns are drawn on each side of yours.
const reach = 3

table initial(kind: Kind) -> Str {
  :tubeworms   => "w"
  :lanternfish => "l"
  :crab        => "c"
  :octopus     => "o"
  :sponge      => "s"
  :turtle      => "t"
}

// The two drawings, side by side, and then their key. Each row is indented.
pub fn draw(world: World) -> List<Text> {
  middle = world.mountain.pillows[world.heat.here].column
  var rows: List<Text> = ["  From above, north at the top     Cut through you, west to east"]
  for row in 0..=2 * reach {
    plan = line(middle, north: reach - row, column => from_above(world, column))
    section = line(middle, north: 0, column => in_section(world, column, air_level - row))
    rows.push("  {plan}     {section}".trim_end())
  }

  [rows.join("\n"), key(world)]
}

fn line(middle: Column, north: Int, cell: fn(Column) -> Text) -> Text {
  var text = ""
  for east in -reach..=reach {
    text.add(cell(Column { east: middle.east + east, north: middle.north + north }).pad_end(4))
  }

  text
}

// The column's height, then the hottest thing in it, and then who lives on it.
fn from_above(world: World, column: Column) -> Text {
  height = world.mountain.height(column)
  var cell = if height == 0 { "." } else { "{height}" }
  if world.mountain.pillows[world.heat.here].column == column {
    cell.add("@")
  } else if world.mountain.pillows[world.heat.vent].column == column {
    cell.add("^")
  } else if world.heat.open_rooms().any(room => world.mountain.pillows[room].column == column) {
    cell.add("*")
  }

  if world.resident(column) is some(kind) { cell.add(initial(kind)) }
  cell
}

fn in_section(world: World, column: Column, level: Int) -> Text {
  if level == air_level { return "~~~~" }
  if world.mountain.room_at(column, level) is some(room) { return pillow(world, room) }
  if level == world.mountain.height(column) and world.resident(column) is some(kind) {
    return " {initial(kind)}"
  }

  if level == 0 { "____" } else { "" }
}

fn pillow(world: World, room: RoomId) -> Str {
  if room == world.heat.here { return "(@@)" }
  if room == world.heat.vent { return "(^^)" }
  if world.heat.is_open(room) { "(**)" } else { "(##)" }
}

fn key(world: World) -> Text {
  var text = "Numbers are heights. @ you, ^ the vent, * open, # cold"
  for kind in Kind.all {
    if world.life.is_at_home(kind, world.moon) { text.add(", {initial(kind)} {kind.name}") }
  }

  "{text}."
}
