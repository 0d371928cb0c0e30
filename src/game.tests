import ./players { Sitting, worms_wish }

test "looking, asking and being refused take no time" {
  var sitting = Sitting.new(0)
  _ = sitting.say("e")
  before = sitting.game.world
  _ = sitting.say(
    each("look", "l n", "l w", "p", "wishes", "help", "", "xyzzy", "u", "d", "a w", "a n", "cradle")
  )
  expect sitting.game.world == before
}

test "you're warned in time to save the passage" {
  var sitting = Sitting.new(0)
  var reply = sitting.say("e, e, e, e")
  while not reply.contains("NARROWING") { reply = sitting.say("wait") }
  expect sitting.say("vent").contains("come to the Hearth")
}

test "when you reach the air she lands, and each room is told of once" {
  var sitting = Sitting.new(0)
  var reply = sitting.say("e, e, n, a")
  while not sitting.game.is_over() { reply = sitting.say("crack") }
  expect reply.contains("She lets down her feet") and reply.ends_with("THE END")
  for room in sitting.game.chronicle.rooms {
    expect reply.count("\n{words.capitalized(room.name)}, {room.character.elegy}.") == 1
  }

  expect sitting.game.chronicle.rooms.size == sitting.game.world.mountain.pillows.size
}

test "a creature is buried only when you say so, and it's remembered to the end" {
  var sitting = Sitting.new(0)
  _ = sitting.say("z, z")
  way = place.directions.first_where(way => sitting.game.world.neighbor(way) is not none)
    else panic("they have come")
  expect sitting.say(way.word())
    .contains("free in forty-five moons. You can build elsewhere, or WAIT, or BURY")
  expect sitting.say("look {way.word()}").contains("of the Hearth is the home of the tubeworms.")
  expect sitting.say("bury up") == "No one lives in your way there."
  expect sitting.say("bury {each(way.word(), "the worms")}").contains("It is very quick.")
  expect sitting.say("look").contains("It is the tomb of the tubeworms.")
  var reply = ""
  while not sitting.game.is_over() { reply = sitting.say("crack") }
  expect reply.contains("the island hums") and reply.contains("The lanternfish rise at dusk")
}

test "when you're below your highest room, you're told how long it has" {
  var sitting = Sitting.new(0)
  expect sitting.say("e, a, u, d").contains("The way to the TOP closes in seven moons.")
  expect not sitting.say("top").contains("TOP")
}

test "the map shows heights, open rooms and creatures" {
  var sitting = Sitting.new(0)
  rows = sitting.say("e, a, u, e, a, n, a, n, a, u, e, b, map").lines()
  expect rows[3..8] == [
    "  .   .   .c  2   .   .   .",
    "  .   .   .w  3@  3*  .   .",
    "  .   .   .l  .   .   .   .                    (@@)(**)",
    "  .   .   .   .   .   .   .                    (**)(##)",
    "  .   .   .   .   .   .   .        ________ w  (^^)(##)________",
  ]
}

test "when cold stone roofs you in, you're told of the crack" {
  var sitting = Sitting.new(0)
  expect sitting.say("e, a, u, a")
    .contains("Stone roofs you here. Work your way round it, or CRACK")
}

test "the forecast names the first room of your passage to close" {
  var sitting = Sitting.new(3)
  expect sitting.say("w, w, w, n, n, w").contains("closes at the Toothbed in eight moons.")
  expect not sitting.say("z, z, z, z, z, z, z").contains("cut off")
  expect sitting.say("z").contains("cut off")
}

test "you aren't told that it's too late while a longer way is sound" {
  var sitting = Sitting.new(1)
  reply = sitting.say("s, w, n, w, s, w, w, s, z")
  expect not reply.contains("too soon") and not reply.contains("NARROWING")
  expect sitting.say("vent").contains("come to the Hearth")
}

test "the way to the top is counted down to the moon in which the last one closes" {
  var sitting = Sitting.new(28)
  expect sitting.say("w, a, u, w, s, e, w").contains("The way to the TOP closes in eight moons.")
  expect sitting.say("z, z, z, z, z, z, z").contains("The way to the TOP closes in one moon.")
}

test "you aren't told that you could rise when you're cut off" {
  var sitting = Sitting.new(4)
  reply = sitting.say("s, s, s, w, w, z, w, w, w, vent")
  expect reply.contains("You are cut off.") and not reply.contains("you could rise")
}

test "you aren't told that you could rise when someone lives on your roof" {
  var sitting = Sitting.new(7)
  reply = sitting.say("n, a, u, n, b, a, crack")
  expect reply.contains("Above, the tubeworms.") and not reply.contains("you could rise")
}

test "the tubeworms live through a crack, and bring news of the current" {
  var sitting = Sitting.new(77)
  expect sitting.say("south, crack").contains(
    "live on you alone.\n{worms_wish} Type WISHES to see how it stands.\nThe tubeworms, who feel the water before it comes, all speak"
  )
  expect sitting.say("listen").starts_with(
    "The tubeworms, who feel the water before it comes, all speak at once. \"In four moons the cold will come from the north."
  )
  expect sitting.say("look worms")
    .starts_with("Southeast of the Sleeper is the home of the tubeworms.")
}

test "the tubeworms live out their lives far from your warmth, and leave their children" {
  var sitting = Sitting.new(0)
  expect sitting.say("east, abandon cradle").contains("live on you alone.")
  expect sitting.say("crack").contains("and fill.\nThe tubeworms, who feel")
  for moon in 15..=47 {
    reply = sitting.say("wait")
    expect reply.contains("The tubeworms have built themselves white towers") == (moon == 17)
    expect reply.contains("The tubeworms spawn") == (moon == 32)
    expect reply.contains("The tubeworms have finished.") == (moon == 47)
  }

  expect sitting.say("look worms")
    == "Only the kin of the tubeworms are left, and they live all over you."
  expect sitting.say("z, listen").contains("The tubeworms' children remember that you let them be.")
}

test "after a crack the tubeworms still keep their home, until you bury them" {
  var sitting = Sitting.new(77)
  expect sitting.say("south, crack, east, south")
    .ends_with("free in thirty-three moons. You can build elsewhere, or WAIT, or BURY SOUTH.")
  expect sitting.say("bury south").contains("The tubeworms open to you as they always have.")
  expect sitting.say("look worms") == "You laid stone on the tubeworms, and it is there still."
}

test "the closing passage tells of the tubeworms as spared, though a crack left them cold" {
  var sitting = Sitting.new(0)
  _ = sitting.say("e, a cradle, crack, u, s, a black mirror, n, a heel, n, a anvil, u")
  _ = sitting.say("n, a bowl, s, snowfield, e, a ear, e, a rib, u, e, loaf, lantern court")
  _ = sitting.say(
    "s, a loom, w, a whale's rest, w, a ember, w, a rust garden, w, a halfway house, u"
  )
  _ = sitting.say("e, a shadow's birth, s, a honeycomb, w, blue room, n, a ink well, n, a morning")
  expect sitting.say("loaf, blue room, u, n, a green door, e, a net of light, s, a rain's floor, u")
    .contains(
      "Thirty-four rooms, and she stands on them all.\nThe tubeworms' children ring the island's root."
    )
}

test "the map marks the vent's column from above" {
  var sitting = Sitting.new(0)
  expect sitting.say("north, north, map").lines()[4..] == [
    "  .   .   .   1@  .   .   .",
    "  .   .   .   1*  .   .   .",
    "  .   .   .w  1^  .   .   .",
    "  .   .   .   .   .   .   .        ____________(@@)____________",
    "Numbers are heights. @ you, ^ the vent, * open, # cold, w tubeworms.",
  ]
}

test "on the map you hide the vent, a creature follows it and an old vent is bare" {
  var sitting = Sitting.new(1)
  expect sitting.say("wait, wait, crack, map").lines()[4..8] == [
    "  .   .   .   1@w .   .   .",
    "  .   .   .   1   .   .   .",
    "  .   .   .   .   .l  .   .                     w",
    "  .   .   .   .   .   .   .        ____________(@@)____________",
  ]
  expect sitting.say("north, map").lines()[4..8] == [
    "  .   .   .   1@  .   .   .",
    "  .   .   .   1^w .   .   .",
    "  .   .   .   1   .   .   .",
    "  .   .   .   .   .l  .   .        ____________(@@)____________",
  ]
}

test "you can go back to the vent in the very words of the warning" {
  var sitting = Sitting.new(0)
  expect sitting.say("e, e, z, z, z, z, z, z, z, z, z, z").ends_with("Go back to the VENT.]")
  expect sitting.say("Go back to the VENT.")
    .starts_with("You flow through the Cradle, warming the way, and come to the Hearth.")
  expect sitting.say("back to the vent") == "You are there already."
  expect sitting.say("back to the Cradle").starts_with("You flow into the Cradle.")
  expect sitting.say("go back to the top").starts_with("You flow into the Hearth.")
  for line in ["go back to the moon", "back north"] {
    expect sitting.say(line) == "Nothing in the sea has that name yet. HELP tells what you can do."
  }

  expect sitting.say("go back") == "This is the vent. There is no further back."
}

test "once the turtle has woken she's waiting nearby, and answers a CALL herself" {
  var sitting = Sitting.new(391)
  _ = sitting.say(
    "n, a, u, n, a, s, a, s, a, u, n, a, s, z, a, prop, u, s, a, vent, vigil, a, crack"
  )
  _ = sitting.say(
    "w, a, w, a, n, a, n, rumor, n, z, rib, a, n, a, u, n, a, s, a, w, a, u, n, a, w, a"
  )
  expect sitting.say("z, z, z, z, z, z, z, z, look turtle")
    == "The turtle has moved off a little way, and is waiting."
  expect sitting.say("call turtle")
    .starts_with("You call the turtle. The name of the Green Door goes")
  expect sitting.say("look tubeworms")
    == "Only the kin of the tubeworms are left, and they live all over you."
}

test "what can't be done or seen at the start gets a plain answer" {
  var sitting = Sitting.new(0)
  for (line, reply) in [
    ("listen", "You listen. There is only the sea, and it has nothing to tell you."),
    ("down", "Below is only where you came from. Nothing there needs an island."),
    ("abandon", "The vent will not go cold while you draw on it."),
    ("bury east", "No one lives in your way there."),
    ("bury crab", "Nothing like that lives in your way. Name a direction."),
    ("abandon east", "You have made no room there."),
    ("look up", "The whole weight of the sea."),
    ("look east", "Bare mud."),
  ] {
    expect sitting.say(line) == reply
  }

  expect sitting.say("up")
    == "You would only slump. To rise, you need cold stone on one side, and have it on none. Bud to one side, and ABANDON what you have made, until cold stone stands level with you."
}
