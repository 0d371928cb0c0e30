// ABANDON, in plain cases and then against a model that tries every room to draw back into.
import /src/game { Game }
import /src/listener { check_currents, check_rock }
import /src/players { Sitting }
import /src/playthrough { check_turn }
import /src/tangles { can_reach, can_reach_vent, has_slid, steps_to, tangles, touches }

test "abandoning your room takes you back to where it was budded" {
  var world = World.new(0)
  world.go(east)
  world.abandon(1)
  world.walk([:up, south])
  world.abandon(3)
  expect world.heat.here == 2 and not world.heat.is_open(3)
}

test "the vent and your only passage can't be abandoned, but a spare passage can" {
  var world = World.new(0)
  world.walk([east, north])
  expect world.abandon(0) fails :is_vent
  expect world.abandon(1) fails :is_passage(1)
  world.walk([west, east])
  world.abandon(1)
  expect world.passage() == [2, 3, 0]
}

test "you can abandon a room when only a longer way will last" {
  var sitting = Sitting.new(3)
  expect sitting.say("s, b, z, n, z, a, w, s, w, abandon")
    .contains("your heat out of the Slow Bell")
  expect sitting.say("vent").contains("come to the Hearth")
}

test "you can't abandon a room in the last moon in which a longer way would get you back" {
  var sitting = Sitting.new(2)
  expect sitting.say("n, n, w, w, w, a, e, s, n, w, n, abandon").contains("Leave it open for now.")
  expect sitting.say("vent").contains("come to the Hearth")
}

test "a failing passage leaves no moon to abandon a room in, and then no time to get back" {
  var sitting = Sitting.new(2263)
  expect sitting.say("west, north, north, north, north, south, east, north, abandon west")
    == "If you gave up the Slow Bell now, the rest of your passage would close before you could warm it. Leave it open for now."
  expect sitting.say("passage").contains(
    "- the Whale's Rest, which closes in three moons\n- the Hearth, which holds the vent\nOpen, but off the passage:\n- the Sleeper,"
  )
  expect sitting.say("wait").ends_with(
    "Your passage closes at the Whale's Rest in two moons, too soon for you to flow back to the vent.]"
  )
  reply = sitting.say("vent")
  expect reply.starts_with(
    "You flow through the Slow Bell, the Toothbed and the Root, warming the way, and come to the First Word.\n"
  )
  expect reply.ends_with("You are cut off. Only a CRACK will feed you now.]")
  expect sitting.say("passage").starts_with("Open, but off the passage:\n- the Hearth,")
}

// The generated test found this: giving up the chute left only a tower that closed in that moon.
test "a fallen room can't be abandoned when the tower behind it is about to close" {
  var sitting = Sitting.new(10)
  for _ in 0..19 { sitting.take_care() }
  sitting.type_line("bury west")
  sitting.type_line("abandon")
  for turn in sitting.turns { check_turn(turn) }
  check_rock(sitting.turns)
  check_currents(sitting.turns)
  expect sitting.last_reply().contains("Leave it open for now.") and sitting.game.world.is_fed()
}

test "ABANDON draws back into the vent beside you, when the usual room would cut you off" {
  var sitting = Sitting.new(0)
  expect sitting.say("n, e, s, z, z, z, z, z, z, z, z, abandon")
    .starts_with("You flow into the Hearth.\nYou take your heat out of the Heel.")
  expect sitting.say("passage").starts_with("Your passage:\n- the Hearth, where you are\n")
}

test "when no other room will do, ABANDON's refusal names the usual one" {
  var sitting = Sitting.new(2)
  expect sitting.say("n, n, w, w, w, a, e, s, n, w, n, abandon")
    == "If you gave up the Sleeper now, you would draw back into the Root, and be cut off there. Leave it open for now."
}

test "ABANDON doesn't draw back into a room that's lower than the usual one" {
  var sitting = Sitting.new(541)
  expect sitting.say("n, a, u, n, a, e, a, e, a, u, n, a, e, a, u, n, e, loom, w, abandon")
    == "If you gave up the Whale's Rest now, you would draw back into the Loom, and be cut off there. Leave it open for now."
}

test "of several rooms to draw back into, ABANDON takes the shortest way, and then the oldest" {
  // The Cradle is older, but it's two steps further from the vent.
  var sitting = Sitting.new(18)
  expect sitting.say("e, n, n, s, w, w, z, n, e, s, b, e, z, b, n, w, abandon")
    .starts_with("You flow into the Loaf.")

  // The Loaf is as near, but it's newer.
  sitting = Sitting.new(47)
  expect sitting.say("n, n, w, z, s, b, s, s, s, a, n, abandon")
    .starts_with("You flow into the Slow Bell.")
}

// Where you should be once you've abandoned the room, or none if that should be refused.
fn due_refuge(world: World, room: RoomId) -> RoomId? {
  Heat { here, vent, .. } = world.heat
  rest = world.heat.open_rooms().filter(other => other != room)
  if room != here {
    return if can_reach(world, rest, here, vent, delay: 1) { here } else { none }
  }

  usual = try world.way_back()
  if can_reach(world, rest, usual, vent, delay: 1) { return usual }

  var best: RoomId? = none, fewest = rest.size
  for other, pillow in world.mountain.pillows {
    if rest.has(other)
        and touches(world, here, other)
        and pillow.level >= world.mountain.pillows[usual].level
        and steps_to(world, rest, other, vent, delay: 1) is some(steps)
        and steps < fewest {
      best = other
      fewest = steps
    }
  }

  best
}

test "abandoning never costs a passage that you could keep, and is refused only if it must" (
  seed: u32,
) {
  for Game { world, .. } in tangles(seed) {
    if not can_reach_vent(world) { continue }
    for room in world.heat.open_rooms().filter(room => room != world.heat.vent) {
      var after = copy world
      after.abandon(room) catch _ {}
      refuge: RoomId? = if after.heat.is_open(room) { none } else { after.heat.here }
      expect refuge == due_refuge(world, room)
      expect can_reach_vent(after) or has_slid(world, after)
    }
  }
}
