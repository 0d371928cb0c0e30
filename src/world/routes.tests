// Being fed, and being cut off.
import /src/players { Sitting }

test "a second passage keeps you fed when the first closes" {
  var world = World.new(0)
  world.walk([east, north, west])
  for _ in 0..10 { world.walk([east, west]) }
  world.go(east)
  expect not world.heat.is_open(1) and world.passage() == [2, 3, 0]
}

test "you can't bud once the passage has closed" {
  var world = World.new(0)
  world.walk([east, east])
  world.wait(20)
  expect world.events().count(event => event == :cut_off) == 1
  expect world.go(north) fails :no_passage
}

test "when you're cut off, you're told of the crack" {
  var sitting = Sitting.new(0)
  _ = sitting.say("e, e")
  while sitting.game.world.is_fed() { _ = sitting.say("wait") }
  expect sitting.say(each("n", "back", "abandon", "look")).contains("CRACK")
  expect sitting.say("crack").contains("The vent is at hand.")
}

test "while you're cut off, you can't bud or go back until you crack" {
  var sitting = Sitting.new(2)
  _ = sitting.say("n, a, s, e, a, hearth, u, w, a, s, s, w, a, n, a, u, w, w, n, a")
  expect sitting.say("z, z, z, z, z, z").contains("Your passage has closed.")
  expect sitting.say("wait, listen").contains("The north face of the Ember means to go in seven")
  expect sitting.say(each("prop", "south"))
    == "You press, and nothing comes. No open passage joins you to the vent. Type CRACK to find another way up."
  expect sitting.say(each("back", "abandon"))
    == "There is no open way back to the vent. Type CRACK to find another way up."
  expect sitting.say("vent") == "Cold stone lies between you and the Hearth."
  expect sitting.say("passage").lines() == [
    "Open, but off the passage:",
    "- the Hearth, which holds the vent",
    "- the Anvil, which closes in four moons",
    "- the Sleeper, where you are",
    "You have left eleven rooms as foundation.",
  ]
  expect sitting.say("crack")
    .ends_with("[Year 4, moon 4, seven hundred fathoms down. The vent is at hand.]")
  expect sitting.say("prop") == "You know of no face that needs a prop."
}
