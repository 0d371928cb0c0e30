// Journeys, TOP and BACK.
import /src/game { Game }
import /src/place { center }
import /src/players { Sitting }
import /src/tangles { can_reach, has_slid, tangles }

test "a journey takes a moon for every two rooms, and warms them all" {
  var world = World.new(0)
  world.walk([east, east, east])
  _ = world.events()
  world.travel(0)
  expect world.events() == [:entered(2), :entered(1), :entered(0), :current_turned(:west)]
    and world.moon == 5
  expect world.travel(0) fails :already_there
}

test "a journey stops if the way closes ahead of you" {
  var world = World.new(0)
  world.walk([east, east, east, east])
  world.wait((world.moons_left(1) else panic("the room is cooling")) - 1)
  world.travel(0)
  expect world.heat.here == 2
  expect world.travel(0) fails :out_of_reach(0)
  expect world.travel(1) fails :cold_stone(1)
  expect world.abandon(2) fails :no_way_back
}

test "rooms can be visited and remembered by name" {
  var sitting = Sitting.new(0)
  expect sitting.say("e, e, e, go to the cradle")
    .contains("through the Loaf, warming the way, and come to the Cradle")
  expect sitting.say("look loaf")
    .contains("budded from the Cradle in the first year. You came back to it once.")
}

test "VENT takes a longer way when the shortest would close before you got through" {
  var sitting = Sitting.new(3)
  _ = sitting.say("w, e, n, n, w, w, s, s, b, b, w, z")
  expect sitting.say("vent")
    .contains("the Root and the First Word, warming the way, and come to the Hearth")
}

test "a journey arrives if any way would get you there in time" (seed: u32) {
  for Game { world, .. } in tangles(seed) {
    open = world.heat.open_rooms()
    for goal in open.filter(room => room != world.heat.here) {
      var after = copy world
      after.travel(goal) catch :out_of_reach(_) {}
      if has_slid(world, after) { continue }
      expect (after.heat.here == goal) == can_reach(world, open, world.heat.here, goal, delay: 0)
    }
  }
}

test "of equally high rooms, TOP is the oldest" {
  var sitting = Sitting.new(3)
  expect sitting.say("west, abandon, up, west, west, up, east, west, east, top")
    .starts_with("You flow into the Ear.\n")
  expect sitting.say("passage").lines() == [
    "Your passage:",
    "- the Ear, where you are",
    "- the Hearth, which holds the vent",
    "Open, but off the passage:",
    "- the Ember, which closes in twelve moons",
    "- the First Word, which closes in seven moons",
    "- the Knot, which closes in nine moons",
    "You have left one room as foundation.",
  ]
}

test "the way back isn't to a parent that's only fed through you" {
  var world = World.new(0)
  world.walk([east, north, west])
  world.abandon(1)
  expect world.heat.here == 3 and world.way_back() == 0
}

test "you go back up a chute, even when it's the top's shortest way to the vent" (seed: u32) {
  var world = World.new(seed)
  world.climb_to(3)
  top = world.heat.here
  free_sides = Side.all.filter(side => world.neighbor(:toward(side)) is none)
  side = free_sides.min_by(side => world.mountain.height(center.beside(side)))
    else panic("a side is free")
  world.go(:toward(side))
  world.go_back()
  expect world.heat.here == top
}

test "a room can be given up once there's a way round it, and BACK then takes that way" {
  var sitting = Sitting.new(0)
  expect sitting.say("north, east, abandon cradle")
    == "All your fire comes through the Cradle. You cannot give it up from here."
  expect sitting.say("south, abandon cradle").starts_with("You take your heat out of the Cradle.")
  expect sitting.say("back").starts_with("You flow into the Hearth.\n")
  expect sitting.say("cradle") == "The Cradle has gone cold, and what is cold stays cold."
  expect sitting.say("look cradle")
    .ends_with("It was budded from the Hearth in the first year. You gave it up in the first year.")
}
