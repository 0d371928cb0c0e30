import ./chronicle { Chronicle }
import ./place { center }
import ./view

const north: Direction = :toward(:north)
const east: Direction = :toward(:east)
const south: Direction = :toward(:south)
const west: Direction = :toward(:west)

fn World.walk(edit self, directions: [Direction]) {
  for direction in directions { @go(direction) }
}

fn World.wait(edit self, moons: Int) {
  for _ in 0..moons { @pass_moon() }
}

fn World.events(edit self) -> List<Event> { @take_events().map(entry => entry.event) }

test "a direction buds a room the first time, and enters it after that" {
  var world = World.new(0)
  world.walk([east, west, east])
  expect world.events() == [
    :budded(1, east),
    :entered(0),
    :settled(:tubeworms, 0),
    :entered(1),
    :heard(News { teller: :tubeworms, tidings: :current_will_turn(:west, 5) }),
  ]
  expect world.moon == 3 and world.passage() == [1, 0]
  expect world.go(:down) fails :seafloor
}

test "a room closes when it was forecast to, and can't be entered again" (seed: u32) {
  var world = World.new(seed)
  world.walk([east, west])
  moons = world.moons_left(1) else panic("the room is cooling")
  world.wait(moons - 1)
  expect world.heat.is_open(1)
  world.wait(1)
  expect world.go(east) fails :cold_stone(1)
}

test "going back warms a room, and stone beside it slows its cooling" {
  var world = World.new(0)
  world.walk([east, west])
  expect world.moons_left(1) == 10  // It loses 7 a moon until the current turns, and then 5.
  world.wait(5)
  world.walk([east, east])
  expect world.moons_left(1) == 12  // Now it loses 4 until the current turns back, and then 6.
}

test "you can't bud once the passage has closed" {
  var world = World.new(0)
  world.walk([east, east])
  world.wait(20)
  expect world.events().count(event => event == :cut_off) == 1
  expect world.go(north) fails :no_passage
}

test "a second passage keeps you fed when the first closes" {
  var world = World.new(0)
  world.walk([east, north, west])
  for _ in 0..10 { world.walk([east, west]) }
  world.go(east)
  expect not world.heat.is_open(1) and world.passage() == [2, 3, 0]
}

test "only cold stone is a shoulder to rise on" {
  var world = World.new(0)
  world.walk([east, west])
  expect world.go(:up) fails :unshouldered
  world.wait(11)
  world.go(:up)
  expect world.mountain.height(center) == 2
}

// You're in the vent, at the top of a tower that has others as tall on some of its sides.
fn shouldered_tower(level: Size, sides: [Side], seed: u32 = 0) -> World {
  var mountain = Mountain.new(), top: RoomId = 0
  for _ in 0..level { top = mountain.lay(center, :crack) }
  for side in sides {
    for _ in 0..=level { _ = mountain.lay(center.beside(side), :crack) }
  }

  World { sea: Sea { seed }, mountain, heat: Heat.new(top) }
}

test "rising takes one cold side at the seafloor, two at the next two levels, and then three" {
  level = each(0..6)
  needed = [1, 2, 2, 3, 3, 3][level]
  sides = Side.all.filter(_ => each(true, false))
  var world = shouldered_tower(level, sides)
  if sides.size < needed {
    expect world.go(:up) fails :unshouldered
  } else {
    world.go(:up)
    expect world.mountain.pillows[world.heat.here].level == level + 1
  }
}

test "lava that goes over an edge falls until it rests on something" {
  var world = World.new(0)
  world.walk([east, west])
  world.wait(11)
  world.walk([:up, south])
  expect world.mountain.pillows[world.heat.here].level == 0
  world.walk([north, :up, east])
  expect world.mountain.pillows[world.heat.here].level == 1
}

test "a crack feeds you again, costs a year and leaves the old rooms cold" {
  var world = World.new(0)
  world.walk([east, east])
  world.wait(20)
  world.crack()
  expect world.is_fed() and world.heat.open_rooms() == [3] and world.moon == 34
}

test "cracks alone raise an island" {
  var world = World.new(0), cracks = 0
  while not world.mountain.is_island() {
    world.crack()
    cracks += 1
  }

  expect cracks == 30
}

// Builds straight up until you stand at this level. It works on the flanks that are nearest to
// done, and goes around whoever lives there.
fn World.climb_to(edit self, level: Size) {
  while @mountain.pillows[@heat.here].level < level {
    if @can_bear_another(@heat.here) {
      @go(:up)
      continue
    }

    free_sides =
      Side.all.filter(side => @way(:toward(side)) is :water(_) and @neighbor(:toward(side)) is none)
    side =
      free_sides.max_by(side => @mountain.height(center.beside(side))) else panic("a side is free")
    @go(:toward(side))
    @abandon(@heat.here)
  }
}

test "a room that's bare to the current cools faster" (seed: u32) {
  var world = World.new(seed)
  side = each(Side.north, Side.south)
  world.go(:toward(side))
  expect world.loss_in(1, 1) == if world.sea.current(1) == side { 7 } else { 5 }
}

// The moons in which the creature's life moves on.
fn World.milestones(edit self, kind: Kind) -> List<Moon> {
  @take_events()
    .filter(entry => entry.event is :settled(who, _) | :aged(who, _) and who == kind)
    .map(entry => entry.moon)
}

test "the lanternfish live the same life, whether you keep by them or go far away" (seed: u32) {
  var world = World.new(seed)
  if each(true, false) {
    for _ in 0..12 { world.go(east) }
  }

  world.wait(50 - world.moon)
  expect world.milestones(:lanternfish) == [7, 18, 29, 40]
}

test "the octopus takes the ledge that you need, and gives it back when her eggs hatch" (
  seed: u32,
) {
  var world = World.new(seed)
  world.climb_to(3)
  side = Side.all.first_where(side => world.neighbor(:toward(side)) == :octopus)
    else panic("she has come")
  expect world.mountain.height(center.beside(side)) == 3
  expect world.go(:toward(side)) fails :inhabited(:octopus, _)
  expect world.life.moons_to_stay(:octopus, world.moon) == 21
  world.wait(20)
  expect world.neighbor(:toward(side)) == :octopus
  world.wait(1)
  expect world.resident(center.beside(side)) is none
}

test "a burial takes the creature in your way, and leaves all the others" (seed: u32) {
  var world = shouldered_tower(5, [], seed)
  world.wait(31)
  expect world.life.creatures.size == 6
  side = Side.all.first_where(side => world.neighbor(:toward(side)) == :tubeworms)
    else panic("they live on a flank")
  world.bury(:toward(side))
  expect Kind.all.filter(kind => world.life.creatures[kind].is_buried) == [:tubeworms]
}

test "a wish can be met until the moon before its creature leaves, and no later" {
  var world = World.new(0)
  moon = each(46, 47)  // The tubeworms come to the west of the vent in moon 2, and stay for 45.
  world.wait(moon - 2)
  world.walk([north, west])
  expect world.moon == moon and world.wishes.is_met(:tubeworms) == (moon == 46)
}

test "a creature on top of a tower that's as tall as the sea is said to be in the air" {
  var world = shouldered_tower(5, Side.all), chronicle = Chronicle.new(0)
  for room in 1..world.mountain.pillows.size {
    chronicle.record(world.mountain, Entry { moon: 0, event: :cracked(room) })
  }

  world.wait(1)
  expect view.wishes(world, chronicle).last() is some(turtle)
    and turtle.contains("is the place, up in the air, and only")
}

test "a brace stands in for exactly one cold side, at any level above the seafloor" {
  level = each(1..6)
  sides = Side.all.filter(_ => each(true, false))
  var world = shouldered_tower(level, sides)
  world.gifts.give(each(Kind.crab, Kind.octopus), world.heat.here)
  if sides.size < [1, 1, 2, 2, 2][level - 1] {
    expect world.go(:up) fails :unshouldered
  } else {
    world.go(:up)
  }
}

test "a room can't be lined twice, until a slide has taken its lining" {
  var world = World.new(0)
  world.walk([north, west])
  world.abandon(2)
  world.abandon(1)
  world.go(:up)
  world.gifts.give(:sponge, 3)
  expect world.call(:tubeworms) fails :wasted_on(3)
  world.wait(11)
  expect world.events().any(event => event is :slid(slide) and slide.took_lining)
  world.call(:tubeworms)
  expect world.loss_in(world.moon, 3) == 2
}
