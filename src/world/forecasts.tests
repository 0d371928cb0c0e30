// How rooms cool. What you're told of it is tested in src/view.tests.

test "a room closes when it was forecast to, and can't be entered again" (seed: u32) {
  var world = World.new(seed)
  world.walk([east, west])
  moons = world.moons_left(1) else panic("the room is cooling")
  world.wait(moons - 1)
  expect world.heat.is_open(1)
  world.wait(1)
  expect world.go(east) fails :cold_stone(1)
}

test "going back warms a room, and stone beside it slows its cooling" {
  var world = World.new(0)
  world.walk([east, west])
  expect world.moons_left(1) == 10  // It loses 7 a moon until the current turns, and then 5.
  world.wait(5)
  world.walk([east, east])
  expect world.moons_left(1) == 12  // Now it loses 4 until the current turns back, and then 6.
}

test "a room that's bare to the current cools faster" (seed: u32) {
  var world = World.new(seed)
  side = each(Side.north, Side.south)
  world.go(:toward(side))
  expect world.loss_in(1, 1) == if world.sea.current(1) == side { 7 } else { 5 }
}
