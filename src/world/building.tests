// Budding, rising and cracks.
import /src/place { center }
import /src/players { Sitting }

test "a direction buds a room the first time, and enters it after that" {
  var world = World.new(0)
  world.walk([east, west, east])
  expect world.events() == [
    :budded(1, east),
    :entered(0),
    :settled(:tubeworms, 0),
    :entered(1),
    :heard(News { teller: :tubeworms, tidings: :current_will_turn(:west, 5) }),
  ]
  expect world.moon == 3 and world.passage() == [1, 0]
  expect world.go(:down) fails :seafloor
}

test "a direction makes a room with a name, and says what's around it" {
  var sitting = Sitting.new(0)
  reply = sitting.say("east")
  expect reply.contains("eastward.\nTHE CRADLE\nThe mud has waited")
  expect reply.contains("North, east and south, bare mud. West, the Hearth (the vent).")
}

test "lava that goes over an edge falls until it rests on something" {
  var world = World.new(0)
  world.walk([east, west])
  world.wait(11)
  world.walk([:up, south])
  expect world.mountain.pillows[world.heat.here].level == 0
  world.walk([north, :up, east])
  expect world.mountain.pillows[world.heat.here].level == 1
}

test "only cold stone is a shoulder to rise on" {
  var world = World.new(0)
  world.walk([east, west])
  expect world.go(:up) fails :unshouldered
  world.wait(11)
  world.go(:up)
  expect world.mountain.height(center) == 2
}

test "rising takes one cold side at the seafloor, two at the next two levels, and then three" {
  level = each(0..6)
  needed = [1, 2, 2, 3, 3, 3][level]
  sides = Side.all.filter(_ => each(true, false))
  var world = shouldered_tower(level, sides)
  if sides.size < needed {
    expect world.go(:up) fails :unshouldered
  } else {
    world.go(:up)
    expect world.mountain.pillows[world.heat.here].level == level + 1
  }
}

test "a brace stands in for exactly one cold side, at any level above the seafloor" {
  level = each(1..6)
  sides = Side.all.filter(_ => each(true, false))
  var world = shouldered_tower(level, sides)
  world.gifts.give(each(Kind.crab, Kind.octopus), world.heat.here)
  if sides.size < [1, 1, 2, 2, 2][level - 1] {
    expect world.go(:up) fails :unshouldered
  } else {
    world.go(:up)
  }
}

test "a crack feeds you again, costs a year and leaves the old rooms cold" {
  var world = World.new(0)
  world.walk([east, east])
  world.wait(20)
  world.crack()
  expect world.is_fed() and world.heat.open_rooms() == [3] and world.moon == 34
}

test "cracks alone raise an island" {
  var world = World.new(0), cracks = 0
  while not world.mountain.is_island() {
    world.crack()
    cracks += 1
  }

  expect cracks == 30
}
