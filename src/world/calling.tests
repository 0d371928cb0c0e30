// CALL, in a world that is set up by hand. The tests that play by typing are in src/gifts.tests.

test "a room can't be lined twice, until a slide has taken its lining" {
  var world = World.new(0)
  world.walk([north, west])
  world.abandon(2)
  world.abandon(1)
  world.go(:up)
  world.gifts.give(:sponge, 3)
  expect world.call(:tubeworms) fails :wasted_on(3)
  world.wait(11)
  expect world.events().any(event => event is :slid(slide) and slide.took_lining)
  world.call(:tubeworms)
  expect world.loss_in(world.moon, 3) == 2
}
