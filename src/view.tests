// What you're told of your rooms, in plain cases and then against a model of how they cool.
import ./game { Game }
import ./players { Move, Sitting, Turn, play }
import ./tangles { can_reach_vent, moons_until_parted, tangles }

test "you're warned in time to save the passage" {
  var sitting = Sitting.new(0)
  var reply = sitting.say("e, e, e, e")
  while not reply.contains("NARROWING") { reply = sitting.say("wait") }
  expect sitting.say("vent").contains("come to the Hearth")
}

test "the forecast names the first room of your passage to close" {
  var sitting = Sitting.new(3)
  expect sitting.say("w, w, w, n, n, w").contains("closes at the Toothbed in eight moons.")
  expect not sitting.say("z, z, z, z, z, z, z").contains("cut off")
  expect sitting.say("z").contains("cut off")
}

test "you aren't told that it's too late while a longer way is sound" {
  var sitting = Sitting.new(1)
  reply = sitting.say("s, w, n, w, s, w, w, s, z")
  expect not reply.contains("too soon") and not reply.contains("NARROWING")
  expect sitting.say("vent").contains("come to the Hearth")
}

test "when you're below your highest room, you're told how long it has" {
  var sitting = Sitting.new(0)
  expect sitting.say("e, a, u, d").contains("The way to the TOP closes in seven moons.")
  expect not sitting.say("top").contains("TOP")
}

test "the way to the top is counted down to the moon in which the last one closes" {
  var sitting = Sitting.new(28)
  expect sitting.say("w, a, u, w, s, e, w").contains("The way to the TOP closes in eight moons.")
  expect sitting.say("z, z, z, z, z, z, z").contains("The way to the TOP closes in one moon.")
}

test "when cold stone roofs you in, you're told of the crack" {
  var sitting = Sitting.new(0)
  expect sitting.say("e, a, u, a")
    .contains("Stone roofs you here. Work your way round it, or CRACK")
}

test "you aren't told that you could rise when you're cut off" {
  var sitting = Sitting.new(4)
  reply = sitting.say("s, s, s, w, w, z, w, w, w, vent")
  expect reply.contains("You are cut off.") and not reply.contains("you could rise")
}

test "you aren't told that you could rise when someone lives on your roof" {
  var sitting = Sitting.new(7)
  reply = sitting.say("n, a, u, n, b, a, crack")
  expect reply.contains("Above, the tubeworms.") and not reply.contains("you could rise")
}

const compass: List<(Text, Int, Int)> = [
  ("north", 0, 1),
  ("east", 1, 0),
  ("south", 0, -1),
  ("west", -1, 0),
]

// The room at this offset from another, among the first `laid` pillows.
fn World.room_off(self, room: RoomId, east: Int, north: Int, up: Int, laid: Size) -> RoomId? {
  own = @mountain.pillows[room]
  @mountain.pillows[..laid].find_where(
    other => other.level == own.level + up
      and other.column.east == own.column.east + east
      and other.column.north == own.column.north + north
  )
}

// Whether the room's history gives it a lining when the sea cools it in that moon.
fn is_lined(chronicle: Chronicle, room: RoomId, moon: Size) -> Bool {
  var has_lining = false
  for memory in chronicle.rooms[room].memories {
    if memory.deed is :received(:tubeworms | :sponge) { has_lining = true }
    if memory.deed == :sheared and memory.moon < moon { has_lining = false }
  }

  has_lining
}

fn World.modeled_loss(self, chronicle: Chronicle, room: RoomId, moon: Size, laid: Size) -> Int {
  if is_lined(chronicle, room, moon) { return 2 }
  var loss = 2
  for (side, east, north) in compass {
    if @room_off(room, east, north, 0, laid) is none {
      loss += if @sea.current(moon).name == side { 3 } else { 1 }
    }
  }

  loss
}

fn World.modeled_closing(self, chronicle: Chronicle, room: RoomId) -> Text {
  var lost = 0, moons = 0
  while lost < @heat.warmth[room] {
    moons += 1
    lost += @modeled_loss(chronicle, room, @moon + moons, @mountain.pillows.size)
  }

  counted(moons, "moon")
}

// Follows each room through a turn of one moon. The sea cools it before any face slides.
fn check_cooling(turn: Turn) {
  Turn { reply, before, after, chronicle, .. } = turn
  newest = after.mountain.pillows.size - 1
  has_slid = reply.contains("lets go, and slides")
  laid = if has_slid { newest } else { newest + 1 }
  for room, was in before.heat.warmth {
    name = chronicle.name(room)
    start = if reply.contains("flow through {name},") or room == before.heat.here {
      60
    } else {
      was
    }

    var left = start - after.modeled_loss(chronicle, room, after.moon, laid)
    if has_slid and after.mountain.pillows[newest].origin == :fallen_from(room) {
      left = min(left, 30)
    }

    if room == after.heat.here or room == after.heat.vent { left = 60 }
    if reply.contains("your heat out of {name}.") { left = 0 }
    expect (after.heat.warmth.get(room) else 0) == max(left, 0)
  }
}

test "rooms cool by the rule, and you're told when one closes" (seed: u32, moves: List<Move>) {
  for turn in play(seed, moves).turns {
    Turn { line, reply, before, after, chronicle, .. } = turn
    if after.moon == before.moon + 1 { check_cooling(turn) }
    expect reply.contains("Your passage has closed.") == (before.is_fed() and not after.is_fed())
    for room in before.heat.open_rooms().filter(room => not after.heat.is_open(room)) {
      name = chronicle.name(room)
      if line == "crack" or reply.contains("your heat out of {name}.") {
        expect chronicle.history(room).contains("You gave it up")
      } else {
        expect reply.contains("\n{capitalized(name)} ")
        expect chronicle.history(room).contains("It went cold")
      }
    }
  }
}

// Whether UP really buds a room, which is found out by trying it.
fn World.does_rise(self) -> Bool {
  var tried = copy self
  tried.go(:up) catch _ { return false }
  tried.heat.here == @mountain.pillows.size
}

fn check_exits(world: World, chronicle: Chronicle, told: Str) {
  here = world.heat.here
  laid = world.mountain.pillows.size
  ways = compass.map(((side, east, north)) => (side, world.room_off(here, east, north, 0, laid)))
    + [
      ("above", world.room_off(here, 0, 0, 1, laid)),
      ("below", world.room_off(here, 0, 0, -1, laid)),
    ]
  for (way, neighbor) in ways {
    room = neighbor else continue
    state = if world.heat.warmth.has(room) { "open" } else { "cold" }
    label = if room == world.heat.vent { "the vent" } else { state }
    expect told.contains("{capitalized(way)}, {chronicle.name(room)} ({label}).")
  }

  cold = ways[..4].count(((_, neighbor)) => neighbor is some(room) and not world.heat.is_open(room))
  braces = chronicle.history(here).count("It was braced")
  needed = [1, 2, 2, 3, 3, 3][world.mountain.pillows[here].level] - braces
  if told.contains("you could rise") { expect cold >= needed }
  if is_at_top(world) { expect told.contains("you could rise") == world.does_rise() }
  if told.contains("To rise") {
    had = if cold == 0 { "none" } else { words.number(cold) }
    expect cold < needed and told.contains("on {counted(needed, "side")}, and have it on {had}.")
  }
}

// Every forecast is the model's, and the status names a room that's on your passage.
fn check_forecasts(world: World, chronicle: Chronicle, told: Str) {
  cooling = world.heat.open_rooms().filter(room => not world.heat.is_burning(room))
  listing = "{passage(world, chronicle).join("\n")}\n"
  for room in cooling {
    closing = world.modeled_closing(chronicle, room)
    expect listing.contains("- {chronicle.name(room)}, which closes in {closing}\n")
  }

  route = world.passage() else {
    expect told.contains("You are cut off.")
    return
  }

  expect told.contains("The vent is at hand.") == (route.size <= 2)
  expect route.size <= 2
    or route.any(
      room => cooling.has(room)
        and told.contains(
          "closes at {chronicle.name(room)} in {world.modeled_closing(chronicle, room)}"
        )
    )
}

// The status counts down to the moon in which the last way closes, and warns by whether any way
// would still get you back.
fn check_countdowns(world: World, told: Str) {
  if world.is_fed() and moons_until_parted(world, world.heat.vent) is some(moons) {
    (_, some(forecast)) = told.cut_text("closes at ") else panic("there's a forecast")
    expect forecast.cut_text(" in ").1 is some(time) and time.starts_with(counted(moons, "moon"))
  }

  expect told.contains("NARROWING") == (can_reach_vent(world) and not can_reach_vent(world, 3))
  expect told.contains("too soon") == (world.is_fed() and not can_reach_vent(world))

  top = world.highest_open_room()
  is_below = world.mountain.pillows[world.heat.here].level < world.mountain.pillows[top].level
  if is_below and moons_until_parted(world, top) is some(moons) {
    expect told.contains("The way to the TOP closes in {counted(moons, "moon")}.")
  } else {
    expect not told.contains("TOP")
  }
}

test "each move ends with the true date, exits, footing and forecast" (
  seed: u32,
  moves: List<Move>,
) {
  for Turn { reply, before, after, chronicle, .. } in play(seed, moves).turns {
    if after.moon == before.moon { continue }
    told = reply.lines().last_items(2).join("\n")
    expect told.contains("[Year {after.moon / 12 + 1}, moon {after.moon % 12 + 1}, ")
    check_exits(after, chronicle, told)
    check_forecasts(after, chronicle, told)
    check_countdowns(after, told)
  }
}

test "the exits, footing and forecast are true however many ways there are" (seed: u32) {
  for Game { world, chronicle, .. } in tangles(seed) {
    told = bearings(world, chronicle).join("\n")
    check_exits(world, chronicle, told)
    check_forecasts(world, chronicle, told)
    check_countdowns(world, told)
  }
}

test "cooling, footing and forecasts stay true in games that are full of gifts" (seed: u32) {
  for turn in play(seed, players.courtship(seed)).turns {
    Turn { reply, before, after, chronicle, .. } = turn
    if after.moon == before.moon { continue }
    if after.moon == before.moon + 1 { check_cooling(turn) }
    told = reply.lines().last_items(2).join("\n")
    check_exits(after, chronicle, told)
    check_forecasts(after, chronicle, told)
    check_countdowns(after, told)
  }
}
