// Games in which rooms are joined in several ways at once, and a plain model of where you can
// still get to. The careful player of players.tests seldom has more than one passage.
import random
import ./game { Game }
import ./heat { Heat }
import ./mountain { RoomId }
import ./place { center }
import ./world { World }

const wanderings: List<Text> = [
  "n", "e", "s", "w", "n", "e", "s", "w", "u", "b", "a", "z", "call worms",
]

// Wanders close to the vent, heeding no warning, and returns the game as it stood after each move.
pub fn tangles(seed: u32) -> List<Game> {
  var dice = random.new(seed), games = List<Game>()
  for _ in 0..24 {
    var game = Game.new(seed)
    while game.world.is_fed() and game.world.moon < 30 and not game.is_over() {
      var next = copy game
      _ = next.answer(wanderings[dice.below(wanderings.size)])
      column = next.world.mountain.pillows[next.world.heat.here].column
      if next.world.moon == game.world.moon or column.distance(center) > 3 { continue }
      game = next
      games.push(copy game)
    }
  }

  games
}

pub fn touches(world: World, a: RoomId, b: RoomId) -> Bool {
  one = world.mountain.pillows[a]
  other = world.mountain.pillows[b]
  gaps = [
    one.column.east - other.column.east,
    one.column.north - other.column.north,
    one.level - other.level,
  ]
  gaps.sum(gap => gap * gap) == 1
    or one.origin == :budded_from(b)
    or other.origin == :budded_from(a)
}

// The fewest steps through `rooms` that get you to the goal in time, at two rooms a moon, if you
// set out after `delay` moons. It spreads one step at a time, and shares nothing with the game's
// search.
fn steps_to(world: World, rooms: [RoomId], start: RoomId, goal: RoomId, delay: Int) -> Int? {
  var reached = Set<RoomId>()
  for step in 0..rooms.size {
    moons = delay + (step + 1) / 2
    reached.extend(
      rooms.filter(
        room => (room == start or reached.any(near => touches(world, near, room)))
          and (world.moons_left(room) else moons) >= moons
      )
    )
    if reached.has(goal) { return step }
  }

  none
}

pub fn can_reach(world: World, rooms: [RoomId], start: RoomId, goal: RoomId, delay: Int) -> Bool {
  steps_to(world, rooms, start, goal, delay) is not none
}

pub fn can_reach_vent(world: World, delay: Int = 0) -> Bool {
  can_reach(world, world.heat.open_rooms(), world.heat.here, world.heat.vent, delay)
}

// How long you could lie still before no open rooms joined you to the goal, or none if for ever.
pub fn moons_until_parted(world: World, goal: RoomId) -> Int? {
  var rooms = world.heat.open_rooms(), moons = 0
  while rooms.any(room => not world.heat.is_burning(room)) {
    moons += 1
    rooms.retain(room => world.moons_left(room) != moons)
    var reached = Set.of([world.heat.here])
    for _ in rooms {
      reached.extend(rooms.filter(room => reached.any(near => touches(world, near, room))))
    }

    if not reached.has(goal) { return moons }
  }

  none
}

// A slide changes how fast rooms close, and nobody reckons with that until it has happened.
fn has_slid(before: World, after: World) -> Bool {
  after.mountain.pillows.size > before.mountain.pillows.size
}

test "a journey arrives if any way would get you there in time" (seed: u32) {
  set_time_limit(120s)
  for Game { world, .. } in tangles(seed) {
    open = world.heat.open_rooms()
    for goal in open.filter(room => room != world.heat.here) {
      var after = copy world
      after.travel(goal) catch :out_of_reach(_) {}
      if has_slid(world, after) { continue }
      expect (after.heat.here == goal) == can_reach(world, open, world.heat.here, goal, delay: 0)
    }
  }
}

// Where you should be once you've abandoned the room, or none if that should be refused.
fn due_refuge(world: World, room: RoomId) -> RoomId? {
  Heat { here, vent, .. } = world.heat
  rest = world.heat.open_rooms().filter(other => other != room)
  if room != here {
    return if can_reach(world, rest, here, vent, delay: 1) { here } else { none }
  }

  usual = try world.way_back()
  if can_reach(world, rest, usual, vent, delay: 1) { return usual }

  var best: RoomId? = none, fewest = rest.size
  for other, pillow in world.mountain.pillows {
    if rest.has(other)
        and touches(world, here, other)
        and pillow.level >= world.mountain.pillows[usual].level
        and steps_to(world, rest, other, vent, delay: 1) is some(steps)
        and steps < fewest {
      best = other
      fewest = steps
    }
  }

  best
}

test "abandoning never costs a passage that you could keep, and is refused only if it must" (
  seed: u32,
) {
  set_time_limit(120s)
  for Game { world, .. } in tangles(seed) {
    if not can_reach_vent(world) { continue }
    for room in world.heat.open_rooms().filter(room => room != world.heat.vent) {
      var after = copy world
      after.abandon(room) catch _ {}
      refuge: RoomId? = if after.heat.is_open(room) { none } else { after.heat.here }
      expect refuge == due_refuge(world, room)
      expect can_reach_vent(after) or has_slid(world, after)
    }
  }
}

test "tangles have linings that outlast the rooms around them" {
  expect tangles(0).any(
    game => game.world.heat.open_rooms().any(
      room => game.world.gifts.holds(room, :lining) and game.world.moons_left(room) is some(25..=29)
    )
  )
}
