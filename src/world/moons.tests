// Creatures and wishes, in worlds that are built by hand. The tests that play by typing are in
// src/life.tests and src/wishes.tests.
import /src/chronicle { Chronicle }
import /src/place { center }
import /src/view

// The moons in which the creature's life moves on.
fn World.milestones(edit self, kind: Kind) -> List<Moon> {
  @take_events()
    .filter(entry => entry.event is :settled(who, _) | :aged(who, _) and who == kind)
    .map(entry => entry.moon)
}

test "the lanternfish live the same life, whether you keep by them or go far away" (seed: u32) {
  var world = World.new(seed)
  if each(true, false) {
    for _ in 0..12 { world.go(east) }
  }

  world.wait(50 - world.moon)
  expect world.milestones(:lanternfish) == [7, 18, 29, 40]
}

test "the octopus takes the ledge that you need, and gives it back when her eggs hatch" (
  seed: u32,
) {
  var world = World.new(seed)
  world.climb_to(3)
  side = Side.all.first_where(side => world.neighbor(:toward(side)) == :octopus)
    else panic("she has come")
  expect world.mountain.height(center.beside(side)) == 3
  expect world.go(:toward(side)) fails :inhabited(:octopus, _)
  expect world.life.moons_to_stay(:octopus, world.moon) == 21
  world.wait(20)
  expect world.neighbor(:toward(side)) == :octopus
  world.wait(1)
  expect world.resident(center.beside(side)) is none
}

test "a burial takes the creature in your way, and leaves all the others" (seed: u32) {
  var world = shouldered_tower(5, [], seed)
  world.wait(31)
  expect world.life.creatures.size == 6
  side = Side.all.first_where(side => world.neighbor(:toward(side)) == :tubeworms)
    else panic("they live on a flank")
  world.bury(:toward(side))
  expect Kind.all.filter(kind => world.life.creatures[kind].is_buried) == [:tubeworms]
}

test "a wish can be met until the moon before its creature leaves, and no later" {
  var world = World.new(0)
  moon = each(46, 47)  // The tubeworms come to the west of the vent in moon 2, and stay for 45.
  world.wait(moon - 2)
  world.walk([north, west])
  expect world.moon == moon and world.wishes.is_met(:tubeworms) == (moon == 46)
}

test "a creature on top of a tower that's as tall as the sea is said to be in the air" {
  var world = shouldered_tower(5, Side.all), chronicle = Chronicle.new(0)
  for room in 1..world.mountain.pillows.size {
    chronicle.record(world.mountain, Entry { moon: 0, event: :cracked(room) })
  }

  world.wait(1)
  expect view.wishes(world, chronicle).last() is some(turtle)
    and turtle.contains("is the place, up in the air, and only")
}
