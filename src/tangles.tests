// Games in which rooms are joined in several ways at once, and a plain model of where you can
// still get to. The careful player of players.tests seldom has more than one passage.
import random
import ./game { Game }
import ./mountain { RoomId }
import ./place { center }
import ./world { World }

const wanderings: List<Text> = [
  "n", "e", "s", "w", "n", "e", "s", "w", "u", "b", "a", "z", "call worms",
]

// Wanders close to the vent, heeding no warning, and returns the game as it stood after each move.
pub fn tangles(seed: u32) -> List<Game> {
  var dice = random.new(seed), games = List<Game>()
  for _ in 0..24 {
    var game = Game.new(seed)
    while game.world.is_fed() and game.world.moon < 30 and not game.is_over() {
      var next = copy game
      _ = next.answer(wanderings[dice.below(wanderings.size)])
      column = next.world.mountain.pillows[next.world.heat.here].column
      if next.world.moon == game.world.moon or column.distance(center) > 3 { continue }
      game = next
      games.push(copy game)
    }
  }

  games
}

pub fn touches(world: World, a: RoomId, b: RoomId) -> Bool {
  one = world.mountain.pillows[a]
  other = world.mountain.pillows[b]
  gaps = [
    one.column.east - other.column.east,
    one.column.north - other.column.north,
    one.level - other.level,
  ]
  gaps.sum(gap => gap * gap) == 1
    or one.origin == :budded_from(b)
    or other.origin == :budded_from(a)
}

// The fewest steps through `rooms` that get you to the goal in time, at two rooms a moon, if you
// set out after `delay` moons. It spreads one step at a time, and shares nothing with the game's
// search.
pub fn steps_to(world: World, rooms: [RoomId], start: RoomId, goal: RoomId, delay: Int) -> Int? {
  var reached = Set<RoomId>()
  for step in 0..rooms.size {
    moons = delay + (step + 1) / 2
    reached.extend(
      rooms.filter(
        room => (room == start or reached.any(near => touches(world, near, room)))
          and (world.moons_left(room) else moons) >= moons
      )
    )
    if reached.has(goal) { return step }
  }

  none
}

pub fn can_reach(world: World, rooms: [RoomId], start: RoomId, goal: RoomId, delay: Int) -> Bool {
  steps_to(world, rooms, start, goal, delay) is not none
}

pub fn can_reach_vent(world: World, delay: Int = 0) -> Bool {
  can_reach(world, world.heat.open_rooms(), world.heat.here, world.heat.vent, delay)
}

// How long you could lie still before no open rooms joined you to the goal, or none if for ever.
pub fn moons_until_parted(world: World, goal: RoomId) -> Int? {
  var rooms = world.heat.open_rooms(), moons = 0
  while rooms.any(room => not world.heat.is_burning(room)) {
    moons += 1
    rooms.retain(room => world.moons_left(room) != moons)
    var reached = Set.of([world.heat.here])
    for _ in rooms {
      reached.extend(rooms.filter(room => reached.any(near => touches(world, near, room))))
    }

    if not reached.has(goal) { return moons }
  }

  none
}

// A slide changes how fast rooms close, and nobody reckons with that until it has happened.
pub fn has_slid(before: World, after: World) -> Bool {
  after.mountain.pillows.size > before.mountain.pillows.size
}

test "tangles have linings that outlast the rooms around them" {
  expect tangles(0).any(
    game => game.world.heat.open_rooms().any(
      room => game.world.gifts.holds(room, :lining) and game.world.moons_left(room) is some(25..=29)
    )
  )
}
