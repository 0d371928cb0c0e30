// Whole games, played by typing: careful ones, and generated ones that mix care with folly.
import ./game { Game }
import ./life { Kind }
import ./mountain { Pillow }
import ./place { Side }
import ./view
import ./world { World }

// Somebody who heeds the warnings, builds on the nearest flank and spares everyone.
fn careful_move(world: World, last_reply: Str) -> Text {
  here = world.heat.here
  if not world.is_fed() { return "crack" }
  if last_reply.contains("NARROWING") { return "vent" }
  if here != world.highest_open_room() {
    return if is_new(world, last_reply) { "abandon" } else { "top" }
  }

  if world.way(:up) is :room(_) { return "crack" }
  if world.can_bear_another(here) {
    return if world.neighbor(:up) is none { "up" } else { "wait" }
  }

  column = world.mountain.pillows[here].column
  free_sides = Side.all.filter(
    side => world.way(:toward(side)) is :water(_) and world.neighbor(:toward(side)) is none
  )
  side = free_sides.max_by(side => world.mountain.height(column.beside(side))) else return "wait"
  side.name
}

fn is_new(world: World, last_reply: Str) -> Bool {
  world.heat.here != world.heat.vent and last_reply.contains("\nTHE ")
}

test "a careful player raises the island in seven years, with no crack and no burial" (seed: u32) {
  var game = Game.new(seed), reply = ""
  while not game.is_over() {
    line = careful_move(game.world, reply)
    expect line != "crack" and game.world.moon < 7 * 12
    reply = game.answer(line).join("\n")
  }

  expect Kind.all.all(kind => game.world.life.creatures[kind].doom is none)
  for room in game.chronicle.rooms {
    expect reply.contains("{room.name[1..]}, {room.character.elegy}.")
  }
}

table Verb | text: Str {
  go       | "go"
  abandon  | "abandon"
  bury     | "bury"
  look     | "look"
}

table Object | text: Str {
  nothing    | ""
  north      | "north"
  east       | "east"
  south      | "south"
  west       | "west"
  up         | "up"
  down       | "down"
  vent       | "vent"
  top        | "top"
  hearth     | "hearth"
  anvil      | "anvil"
  scree      | "scree"
  worms      | "worms"
  octopus    | "octopus"
}

type Word = back | wait | crack | listen | map | passage | help
type Stretch = Int where 1 <= it <= 20
type Move = phrase(Verb, Object) | word(Word) | take_care(Stretch) | idle(Stretch)

// Whether fire can get from the vent to you, worked out without the game's search.
fn is_fed_by_flooding(world: World) -> Bool {
  open = world.heat.warmth.keys()
  var wet = Set.of([world.heat.vent])
  for _ in open {
    for a in open {
      if open.any(b => wet.has(b) and touches(world, a, b)) { _ = wet.add(a) }
    }
  }

  wet.has(world.heat.here)
}

fn touches(world: World, a: Size, b: Size) -> Bool {
  one = world.mountain.pillows[a]
  other = world.mountain.pillows[b]
  gaps = [
    one.column.east - other.column.east,
    one.column.north - other.column.north,
    one.level - other.level,
  ]
  gaps.sum(gap => gap * gap) == 1
    or one.origin == :budded_from(b)
    or other.origin == :budded_from(a)
}

// A game, and what the creatures have foretold in it.
type Watched { game: Game, reply: Text = "", currents: Map<Int, Side> = Map() }

fn Watched.type_line(edit self, line: Str) {
  if @game.is_over() { return }
  before = @game.world
  @reply = @game.answer(line).join("\n")
  after = @game.world
  expect after.is_fed() == is_fed_by_flooding(after)
  expect @game.chronicle.rooms.size == after.mountain.pillows.size
  if line == "crack" {
    expect after.is_fed() and after.heat.here >= before.mountain.pillows.size
  }

  if after.moon == before.moon and not @game.is_over() { expect after == before }
  if not after.mountain.is_island() { check_slide(before, after, @reply) }
  @check_currents(after)
  if before.is_fed() and not after.is_fed() and after.moon == before.moon + 1 {
    status = view.bearings(before, @game.chronicle).join(" ")
    expect status.contains("NARROWING") or status.contains("too soon")
  }
}

// A face slides only as foretold, and only stone at its foot keeps it from doing so.
fn check_slide(before: World, after: World, reply: Str) {
  if after.moon - before.moon > 1 { return }  // A fault may have come and gone within the command.
  fallen = after.mountain.pillows[before.mountain.pillows.size..].filter(
    pillow => pillow.origin is :fallen_from(_)
  )
  told = before.news_of(:weak_rock) else return
  :rock_is_weak(fault) = told.tidings else {
    expect fallen.is_empty()
    return
  }

  if fault.due != after.moon or after.moon == before.moon {
    expect fallen.is_empty()
    return
  }

  face = after.mountain.pillows[fault.room]
  foot = Pillow {
    column: face.column.beside(fault.side),
    level: face.level - 1,
    origin: :fallen_from(fault.room),
  }

  if reply.contains("lets go, and slides") {
    expect fallen == [foot]
  } else {
    expect fallen.is_empty() and after.mountain.room_at(foot.column, foot.level) is not none
  }
}

fn Watched.check_currents(edit self, world: World) {
  if @currents.get(world.moon) is some(side) {
    expect world.sea.current(world.moon) == side and world.sea.current(world.moon - 1) != side
  }

  if world.news_of(:currents)?.tidings is some(:current_will_turn(side, due)) {
    @currents[due] = side
  }
}

test "whatever is typed, the rules hold, the news is true and cracks can still finish the island" (
  seed: u32,
  moves: List<Move>,
) {
  set_time_limit(120s)
  var watched = Watched { game: Game.new(seed) }
  for move in moves {
    match move {
      :phrase(verb, object) => watched.type_line("{verb.text} {object.text}")
      :word(word) => watched.type_line(word.name)
      :take_care(count) => for _ in 0..count {
        watched.type_line(careful_move(watched.game.world, watched.reply))
      }
      :idle(count) => for _ in 0..count { watched.type_line("wait") }
    }
  }

  for _ in 0..50 { watched.type_line("crack") }
  expect watched.game.world.mountain.is_island()
}

test "any line at all gets an answer" (line: Text) {
  var game = Game.new(0)
  _ = game.answer(line)
}

// The generated test found this: giving up the chute left only a tower that closed in that moon.
test "a fallen room can't be abandoned when the tower behind it is about to close" {
  var watched = Watched { game: Game.new(10) }
  for _ in 0..19 {
    watched.type_line(careful_move(watched.game.world, watched.reply))
  }

  watched.type_line("bury west")
  watched.type_line("abandon")
  expect watched.reply.contains("Leave it open for now.") and watched.game.world.is_fed()
}
