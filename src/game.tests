import ./players { Sitting }

test "looking, asking and being refused take no time" {
  var sitting = Sitting.new(0)
  _ = sitting.say("e")
  before = sitting.game.world
  _ = sitting.say(
    each("look", "l n", "l w", "p", "wishes", "help", "", "xyzzy", "u", "d", "a w", "a n", "cradle")
  )
  expect sitting.game.world == before
}

test "when you reach the air she lands, and each room is told of once" {
  var sitting = Sitting.new(0)
  var reply = sitting.say("e, e, n, a")
  while not sitting.game.is_over() { reply = sitting.say("crack") }
  expect reply.contains("She lets down her feet") and reply.ends_with("THE END")
  for room in sitting.game.chronicle.rooms {
    expect reply.count("\n{words.capitalized(room.name)}, {room.character.elegy}.") == 1
  }

  expect sitting.game.chronicle.rooms.size == sitting.game.world.mountain.pillows.size
}

test "the closing passage tells of the tubeworms as spared, though a crack left them cold" {
  var sitting = Sitting.new(0)
  _ = sitting.say("e, a cradle, crack, u, s, a black mirror, n, a heel, n, a anvil, u")
  _ = sitting.say("n, a bowl, s, snowfield, e, a ear, e, a rib, u, e, loaf, lantern court")
  _ = sitting.say(
    "s, a loom, w, a whale's rest, w, a ember, w, a rust garden, w, a halfway house, u"
  )
  _ = sitting.say("e, a shadow's birth, s, a honeycomb, w, blue room, n, a ink well, n, a morning")
  expect sitting.say("loaf, blue room, u, n, a green door, e, a net of light, s, a rain's floor, u")
    .contains(
      "Thirty-four rooms, and she stands on them all.\nThe tubeworms' children ring the island's root."
    )
}

test "you can go back to the vent in the very words of the warning" {
  var sitting = Sitting.new(0)
  expect sitting.say("e, e, z, z, z, z, z, z, z, z, z, z").ends_with("Go back to the VENT.]")
  expect sitting.say("Go back to the VENT.")
    .starts_with("You flow through the Cradle, warming the way, and come to the Hearth.")
  expect sitting.say("back to the vent") == "You are there already."
  expect sitting.say("back to the Cradle").starts_with("You flow into the Cradle.")
  expect sitting.say("go back to the top").starts_with("You flow into the Hearth.")
  for line in ["go back to the moon", "back north"] {
    expect sitting.say(line) == "Nothing in the sea has that name yet. HELP tells what you can do."
  }

  expect sitting.say("go back") == "This is the vent. There is no further back."
}

test "what can't be done or seen at the start gets a plain answer" {
  var sitting = Sitting.new(0)
  for (line, reply) in [
    ("listen", "You listen. There is only the sea, and it has nothing to tell you."),
    ("down", "Below is only where you came from. Nothing there needs an island."),
    ("abandon", "The vent will not go cold while you draw on it."),
    ("bury east", "No one lives in your way there."),
    ("bury crab", "Nothing like that lives in your way. Name a direction."),
    ("abandon east", "You have made no room there."),
    ("look up", "The whole weight of the sea."),
    ("look east", "Bare mud."),
  ] {
    expect sitting.say(line) == reply
  }

  expect sitting.say("up")
    == "You would only slump. To rise, you need cold stone on one side, and have it on none. Bud to one side, and ABANDON what you have made, until cold stone stands level with you."
}
