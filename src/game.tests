import ./players { Sitting }

const worms_wish = "The tubeworms have a wish. They would have open rooms beside them on two sides, and be warm. For that they will line a room against the cold."

test "looking, asking and being refused take no time" {
  var sitting = Sitting.new(0)
  _ = sitting.say("e")
  before = sitting.game.world
  _ = sitting.say(
    each("look", "l n", "l w", "p", "wishes", "help", "", "xyzzy", "u", "d", "a w", "a n", "cradle")
  )
  expect sitting.game.world == before
}

test "you're warned in time to save the passage" {
  var sitting = Sitting.new(0)
  var reply = sitting.say("e, e, e, e")
  while not reply.contains("NARROWING") { reply = sitting.say("wait") }
  expect sitting.say("vent").contains("come to the Hearth")
}

test "when you reach the air she lands, and each room is told of once" {
  var sitting = Sitting.new(0)
  var reply = sitting.say("e, e, n, a")
  while not sitting.game.is_over() { reply = sitting.say("crack") }
  expect reply.contains("She lets down her feet") and reply.ends_with("THE END")
  for room in sitting.game.chronicle.rooms {
    expect reply.count("\n{words.capitalized(room.name)}, {room.character.elegy}.") == 1
  }

  expect sitting.game.chronicle.rooms.size == sitting.game.world.mountain.pillows.size
}

test "a creature is buried only when you say so, and it's remembered to the end" {
  var sitting = Sitting.new(0)
  _ = sitting.say("z, z")
  way = place.directions.first_where(way => sitting.game.world.neighbor(way) is not none)
    else panic("they have come")
  expect sitting.say(way.word())
    .contains("free in forty-five moons. You can build elsewhere, or WAIT, or BURY")
  expect sitting.say("look {way.word()}").contains("of the Hearth is the home of the tubeworms.")
  expect sitting.say("bury up") == "No one lives in your way there."
  expect sitting.say("bury {each(way.word(), "the worms")}").contains("It is very quick.")
  expect sitting.say("look").contains("It is the tomb of the tubeworms.")
  var reply = ""
  while not sitting.game.is_over() { reply = sitting.say("crack") }
  expect reply.contains("the island hums") and reply.contains("The lanternfish rise at dusk")
}

test "when you're below your highest room, you're told how long it has" {
  var sitting = Sitting.new(0)
  expect sitting.say("e, a, u, d").contains("The way to the TOP closes in seven moons.")
  expect not sitting.say("top").contains("TOP")
}

test "the map shows heights, open rooms and creatures" {
  var sitting = Sitting.new(0)
  rows = sitting.say("e, a, u, e, a, n, a, n, a, u, e, b, map").lines()
  expect rows[3..8] == [
    "  .   .   .c  2   .   .   .",
    "  .   .   .w  3@  3*  .   .",
    "  .   .   .l  .   .   .   .                    (@@)(**)",
    "  .   .   .   .   .   .   .                    (**)(##)",
    "  .   .   .   .   .   .   .        ________ w  (^^)(##)________",
  ]
}

test "when cold stone roofs you in, you're told of the crack" {
  var sitting = Sitting.new(0)
  expect sitting.say("e, a, u, a")
    .contains("Stone roofs you here. Work your way round it, or CRACK")
}

test "the forecast names the first room of your passage to close" {
  var sitting = Sitting.new(3)
  expect sitting.say("w, w, w, n, n, w").contains("closes at the Toothbed in eight moons.")
  expect not sitting.say("z, z, z, z, z, z, z").contains("cut off")
  expect sitting.say("z").contains("cut off")
}

test "you aren't told that it's too late while a longer way is sound" {
  var sitting = Sitting.new(1)
  reply = sitting.say("s, w, n, w, s, w, w, s, z")
  expect not reply.contains("too soon") and not reply.contains("NARROWING")
  expect sitting.say("vent").contains("come to the Hearth")
}

test "the way to the top is counted down to the moon in which the last one closes" {
  var sitting = Sitting.new(28)
  expect sitting.say("w, a, u, w, s, e, w").contains("The way to the TOP closes in eight moons.")
  expect sitting.say("z, z, z, z, z, z, z").contains("The way to the TOP closes in one moon.")
}

test "you aren't told that you could rise when you're cut off" {
  var sitting = Sitting.new(4)
  reply = sitting.say("s, s, s, w, w, z, w, w, w, vent")
  expect reply.contains("You are cut off.") and not reply.contains("you could rise")
}

test "you aren't told that you could rise when someone lives on your roof" {
  var sitting = Sitting.new(7)
  reply = sitting.say("n, a, u, n, b, a, crack")
  expect reply.contains("Above, the tubeworms.") and not reply.contains("you could rise")
}

test "the tubeworms live through a crack, and bring news of the current" {
  var sitting = Sitting.new(77)
  expect sitting.say("south, crack").contains(
    "live on you alone.\n{worms_wish} Type WISHES to see how it stands.\nThe tubeworms, who feel the water before it comes, all speak"
  )
  expect sitting.say("listen").starts_with(
    "The tubeworms, who feel the water before it comes, all speak at once. \"In four moons the cold will come from the north."
  )
  expect sitting.say("look worms")
    .starts_with("Southeast of the Sleeper is the home of the tubeworms.")
}

test "the tubeworms live out their lives far from your warmth, and leave their children" {
  var sitting = Sitting.new(0)
  expect sitting.say("east, abandon cradle").contains("live on you alone.")
  expect sitting.say("crack").contains("and fill.\nThe tubeworms, who feel")
  for moon in 15..=47 {
    reply = sitting.say("wait")
    expect reply.contains("The tubeworms have built themselves white towers") == (moon == 17)
    expect reply.contains("The tubeworms spawn") == (moon == 32)
    expect reply.contains("The tubeworms have finished.") == (moon == 47)
  }

  expect sitting.say("look worms")
    == "Only the kin of the tubeworms are left, and they live all over you."
  expect sitting.say("z, listen").contains("The tubeworms' children remember that you let them be.")
}

test "after a crack the tubeworms still keep their home, until you bury them" {
  var sitting = Sitting.new(77)
  expect sitting.say("south, crack, east, south")
    .ends_with("free in thirty-three moons. You can build elsewhere, or WAIT, or BURY SOUTH.")
  expect sitting.say("bury south").contains("The tubeworms open to you as they always have.")
  expect sitting.say("look worms") == "You laid stone on the tubeworms, and it is there still."
}

test "the closing passage tells of the tubeworms as spared, though a crack left them cold" {
  var sitting = Sitting.new(0)
  _ = sitting.say("e, a cradle, crack, u, s, a black mirror, n, a heel, n, a anvil, u")
  _ = sitting.say("n, a bowl, s, snowfield, e, a ear, e, a rib, u, e, loaf, lantern court")
  _ = sitting.say(
    "s, a loom, w, a whale's rest, w, a ember, w, a rust garden, w, a halfway house, u"
  )
  _ = sitting.say("e, a shadow's birth, s, a honeycomb, w, blue room, n, a ink well, n, a morning")
  expect sitting.say("loaf, blue room, u, n, a green door, e, a net of light, s, a rain's floor, u")
    .contains(
      "Thirty-four rooms, and she stands on them all.\nThe tubeworms' children ring the island's root."
    )
}

test "the map marks the vent's column from above" {
  var sitting = Sitting.new(0)
  expect sitting.say("north, north, map").lines()[4..] == [
    "  .   .   .   1@  .   .   .",
    "  .   .   .   1*  .   .   .",
    "  .   .   .w  1^  .   .   .",
    "  .   .   .   .   .   .   .        ____________(@@)____________",
    "Numbers are heights. @ you, ^ the vent, * open, # cold, w tubeworms.",
  ]
}

test "on the map you hide the vent, a creature follows it and an old vent is bare" {
  var sitting = Sitting.new(1)
  expect sitting.say("wait, wait, crack, map").lines()[4..8] == [
    "  .   .   .   1@w .   .   .",
    "  .   .   .   1   .   .   .",
    "  .   .   .   .   .l  .   .                     w",
    "  .   .   .   .   .   .   .        ____________(@@)____________",
  ]
  expect sitting.say("north, map").lines()[4..8] == [
    "  .   .   .   1@  .   .   .",
    "  .   .   .   1^w .   .   .",
    "  .   .   .   1   .   .   .",
    "  .   .   .   .   .l  .   .        ____________(@@)____________",
  ]
}

test "each creature tells its wish straight after it arrives" {
  var sitting = Sitting.new(0), story = ""
  while not sitting.game.is_over() { story.add(sitting.say("crack")) }
  for told in [
    "live on you alone.\n{worms_wish} Type WISHES to see how it stands.\n",
    "each dawn they return.\nThe lanternfish have a wish. They would have cold stone beside them on three sides, and sleep in still water. For that they will carry a room's name to the bird.\n",
    "and moves in.\nThe crab has a wish. He would have cold stone beside him on three sides, and only one door to guard. For that he will brace a room, so that you can rise from it sooner.\n",
    "not eat again.\nThe octopus has a wish. She would have you lie beside her for three moons together, for it is long, and no one comes. For that she will brace a room, so that you can rise from it sooner.\n",
    "go in to look.\nThe sponge has a wish. It would have open rooms beside it on two sides, so that the shrimp can see the glass shine. For that it will line a room against the cold.\n",
    "nowhere to put.\nThe turtle has a wish. She would have you lie beside her for three moons together, and dream that you are sand. For that she will carry a room's name to the bird.\n",
  ] {
    expect story.count(told) == 1
  }
}

test "WISHES tells where a wish is to be met, how it stands and when it lapses" {
  var sitting = Sitting.new(0)
  expect sitting.say("wishes") == "No one has asked you for anything yet."
  expect sitting.say("north, north, wishes")
    == "{worms_wish} Southwest of the Loaf is the place, a thousand fathoms down, and only rooms at that depth count. You have one of the two, and the wish lapses in forty-five moons."
  expect sitting.say("back, west").contains(
    "everything.\nThe tubeworms are warm on two sides at once, and can think of nothing else to want. You may CALL the tubeworms once, to line the room that you are in.\n"
  )
}

test "a wish can be met as its creature arrives, and stays met while others lapse" {
  var sitting = Sitting.new(0)
  expect sitting.say("north, west").contains("how it stands.\nThe tubeworms are warm on two sides")
  [worms, fish, crab] =
    sitting.say("crack, crack, crack, crack, wishes").lines() else panic("three have come")
  expect worms == "You may CALL the tubeworms once, to line the room that you are in."
  expect fish == "The wish of the lanternfish was never met."
  expect crab.ends_with(
    "rise from it sooner. Southeast of the Knee is the place, a thousand fathoms down, and only rooms at that depth count. You have two of the three, and the wish lapses in twenty-eight moons."
  )
}

// With seed 0, this brings you to the Lantern Court in the moon that the octopus comes.
const to_the_octopus = "e, a, u, e, a, n, a, n, a, u, e, a, n, a, u"

test "the octopus counts only moons that you spend beside her one after another" {
  var sitting = Sitting.new(0)
  expect sitting.say("{to_the_octopus}, wait, wishes").ends_with(
    "North of the Lantern Court is the place, two hundred fathoms down, and only rooms at that depth count. You have two of the three, and the wish lapses in twenty moons."
  )
  expect sitting.say("east, wishes")
    .ends_with("none of the three, and the wish lapses in nineteen moons.")
  expect not sitting.say("abandon, vent, top, wait").contains("CALL")
  expect sitting.say("wait").contains(
    "The octopus lays the tip of one arm on your crust, and leaves it there as long as she can bear. You may CALL the octopus once, to brace the room that you are in."
  )
}

test "CALL is refused until a gift is owed and would be of use, and spends it once" {
  var sitting = Sitting.new(0)
  for line in ["call crab", "call", "call north", "call hearth"] {
    expect sitting.say(line) == "Call whom? WISHES tells who owes you a gift."
  }

  standing = sitting.say("north, north, wishes")
  expect sitting.say("call worms") == standing
  expect sitting.say("back, west, vent, call worms")
    == "That gift would be wasted on the Hearth. Keep it for another room."
  expect sitting.say("north, call the tubeworms").starts_with(
    "You call the tubeworms. A white lining creeps over the Cradle. The sea can hardly get at it now, unless a face should slide.\nSouthwest of the Hearth, a shoal"
  )
  expect sitting.say("call worms") == "You have had the gift of the tubeworms."
  expect sitting.say("vent, look cradle").ends_with(
    "You came back to it three times. It was lined in the first year, as a gift from the tubeworms."
  )
}

test "burial forfeits a gift that's owed, and undoes none that was given" {
  var sitting = Sitting.new(0)
  has_called = each(true, false)
  _ = sitting.say(if has_called { "north, west, call worms" } else { "north, west" })
  expect sitting.say("bury south, call worms")
    == "You laid stone on the tubeworms, and it is there still."
  expect sitting.say("wishes") == "You laid stone on the tubeworms, and it is there still."
  expect sitting.game.world.gifts.holds(2, :lining) == has_called
}

test "an owed gift outlasts cracks, and kin honor it" {
  var sitting = Sitting.new(0)
  expect sitting.say("north, west, crack, crack, crack, crack, call lanternfish")
    == "The wish of the lanternfish was never met."
  expect sitting.say("west, call worms")
    .starts_with("You call the kin of the tubeworms. A white lining creeps over the Black Mirror.")
  expect sitting.say("look")
    .contains("It was lined in the fifth year, as a gift from the tubeworms.")
}

test "HELP tells of wishes and gifts" {
  var sitting = Sitting.new(0)
  help = sitting.say("help")
  expect help.contains("- WISHES: ") and help.contains("- CALL CRAB")
}

test "a lined room cools slowly, and every forecast says so" {
  var sitting = Sitting.new(0)
  expect sitting.say("north, north, back, west, vent, north, call worms, vent, passage").contains(
    "- the Cradle, which closes in twenty-nine moons\n- the Loaf, which closes in four moons\n"
  )
  for _ in 0..28 { _ = sitting.say("wait") }
  expect sitting.say("passage").contains("- the Cradle, which closes in one moon")
  expect sitting.say("wait").contains("The Cradle lets go of its last red")
}

// With seed 0, this lines the Knee, whose west face slides ten moons later.
const line_the_knee = "north, west, abandon, abandon, up, call worms"

test "a slide takes a lining, and the forecast is put right" {
  var sitting = Sitting.new(0)
  expect sitting.say("{line_the_knee}, vent").contains("TOP closes in twenty-nine moons.")
  expect sitting.say("z, z, z, z, z, z, z, z, passage").contains("closes in twenty-one moons")
  reply = sitting.say("wait")
  expect reply.contains("is drinking its heat. The lining has gone down with the face.\n")
  expect reply.contains("TOP closes in four moons.")
  expect sitting.say("look knee").contains(
    "It was lined in the first year, as a gift from the tubeworms. In the first year, the lanternfish"
  )
}

test "a slide takes a lining even with you in the room, but you aren't told of a cold one" {
  var sitting = Sitting.new(0)
  is_open = each(true, false)
  _ = sitting.say("{line_the_knee}, {if is_open { "wait" } else { "abandon" }}")
  reply = sitting.say("z, z, z, z, z, z, z, z, z")
  expect reply.contains("face of the Knee lets go") and not reply.contains("The sea has got into")
  expect reply.contains("never warm. The lining has gone down with the face.") == is_open
  if is_open {
    // Bare on all four sides, it loses 8 a moon again.
    expect sitting.say("down").contains("TOP closes in seven moons.")
  }
}

test "a brace lets you rise with a side fewer, from that room alone" {
  var sitting = Sitting.new(0)
  expect sitting.say("{to_the_octopus}, z, e, a, vent, top, z, z, down, call octopus")
    == "That gift would be wasted on the Snowfield. Keep it for another room."
  expect sitting.say("up").contains("on three sides, and have it on one.")
  reply = sitting.say("call octopus")
  expect reply.starts_with(
    "You call the octopus. Small stones are brought, one by one, and wedged about the Lantern Court. It will need less to lean on.\n"
  )
  expect reply.contains("on two sides, and have it on one.")
  expect sitting.say("up")
    .contains("You would only slump. To rise, you need cold stone on two sides")
  expect sitting.say("s, a, s, a, vent, top, s").contains("on three sides, and have it on none.")
  expect sitting.say("abandon").contains("Cold stone shoulders you, and you could rise.")
  expect sitting.say("up").contains("THE BLUE ROOM")
}

// With seed 2, this meets the wishes of the tubeworms, the lanternfish and the crab, by moon 20.
const to_the_sleeper = "n, a, s, e, a, hearth, u, w, a, s, s, w, a, n, a, u, w, w, n, a"

test "a word can be sent while you're cut off, and reaches the bird at her next crossing" {
  var sitting = Sitting.new(2)
  expect sitting.say(to_the_sleeper).contains(
    "The crab walks round his walls, and knocks on each, and has no complaint. It unsettles him. You may CALL the crab once, to brace the room that you are in."
  )
  expect sitting.say("call crab")
    == "That gift would be wasted on the Sleeper. Keep it for another room."
  expect sitting.say("z, z, z, z, z, z, z, z, z, z").contains("You are cut off.")
  expect sitting.say("call fish").starts_with(
    "You call the lanternfish. The name of the Sleeper goes up through the water, to wait for the bird.\n"
  )
  expect sitting.say("z, z, z").contains(
    "and do not stop.\nShe has been told of the Sleeper. She says it over as she flies.\nThe lanternfish come down"
  )
  expect sitting.say("wishes").lines() == [
    "You may CALL the tubeworms once, to line the room that you are in.",
    "You have had the gift of the lanternfish.",
    "You may CALL the crab once, to brace the room that you are in.",
  ]
}

test "a word reaches the bird in the very moon that it's sent, and only once" {
  var sitting = Sitting.new(2)
  expect sitting.say("{to_the_sleeper}, wait, call fish")
    .contains("She has been told of the Sleeper.")
  expect not sitting.say("crack").contains("She has been told")
}

// With seed 2, this meets every wish, and spends every gift but the turtle's.
const to_the_turtle: List<Text> = [
  "n, a, s, e, a, hearth, u, call tubeworms, w, a, s, s, w, a, n, a, u, w, w, n, a, anvil",
  "call lanternfish, n, a, u, n, a, s, a, u, call crab, w, a, n, n, e, e, s, hearth, loom",
  "call sponge, z, call octopus, w, a, e, a, e, loom, u, call octopus, n, a, e, a, u, z, z",
]

test "the closing passage tells of every gift, and of the names that she knows" {
  var sitting = Sitting.new(2)
  _ = sitting.say(to_the_turtle.join(","))
  story = sitting.story()
  for told in [
    "The water goes still around the lanternfish, and they put out their lights, one by one, and sleep. You may CALL the lanternfish once, to send the bird the name of the room that you are in.",
    "Your light goes into the sponge from two sides, and does not come out. The shrimp hold still. You may CALL the sponge once, to line the room that you are in.",
    "The turtle sighs, and digs a little, and is for a moment on a beach. You may CALL the turtle once, to send the bird the name of the room that you are in.",
    "That gift would be wasted on the Loom. Keep it for another room.",
    "You call the kin of the octopus. Small stones are brought, one by one, and wedged about the Honeycomb.",
  ] {
    expect story.count(told) == 1
  }

  ending = sitting.say("call turtle, n, a, s, a, hearth, net of light, e, a, s, a, u")
  for told in [
    "five times. Its name was sent to the bird in the sixth year, as a gift from the turtle. It knew the turtle.",
    "four times. It was braced in the fifth year, as a gift from the octopus. It bears a scar.",
    "eight times. It was braced in the third year, as a gift from the crab. It was lined in the fourth year, as a gift from the sponge. It knew",
    "It was lined in the first year, as a gift from the tubeworms. It bears a scar. Its name was sent to the bird in the second year, as a gift from the lanternfish.",
    "\nShe knows none of their names but what you sent her: the Anvil and the Net of Light. She knows that it does not move,",
  ] {
    expect ending.count(told) == 1
  }
}

test "she knows a name that was sent after her last crossing" {
  var sitting = Sitting.new(2)
  _ = sitting.say("{to_the_turtle.join(",")}, n, a, s, a, hearth, net of light, e, a, s, a")
  expect not sitting.say("call turtle").contains("She has been told")
  expect sitting.say("up").contains("what you sent her: the Anvil and the Net of Light.")
}

test "a name isn't sent twice, and two that wait together are told in the order sent" {
  var sitting = Sitting.new(2)
  _ = sitting.say(to_the_turtle.join(",").replace("call lanternfish", "wait"))
  expect sitting.say("call turtle, call fish")
    == "That gift would be wasted on the Net of Light. Keep it for another room."
  expect sitting.say("north, call fish, crack").contains(
    "\nShe has been told of the Net of Light. She says it over as she flies.\nShe has been told of the Rain's Floor. She says it over as she flies.\n"
  )
}

test "you can go back to the vent in the very words of the warning" {
  var sitting = Sitting.new(0)
  expect sitting.say("e, e, z, z, z, z, z, z, z, z, z, z").ends_with("Go back to the VENT.]")
  expect sitting.say("Go back to the VENT.")
    .starts_with("You flow through the Cradle, warming the way, and come to the Hearth.")
  expect sitting.say("back to the vent") == "You are there already."
  expect sitting.say("back to the Cradle").starts_with("You flow into the Cradle.")
  expect sitting.say("go back to the top").starts_with("You flow into the Hearth.")
  for line in ["go back to the moon", "back north"] {
    expect sitting.say(line) == "Nothing in the sea has that name yet. HELP tells what you can do."
  }

  expect sitting.say("go back") == "This is the vent. There is no further back."
}

test "once the turtle has woken she's waiting nearby, and answers a CALL herself" {
  var sitting = Sitting.new(391)
  _ = sitting.say(
    "n, a, u, n, a, s, a, s, a, u, n, a, s, z, a, prop, u, s, a, vent, vigil, a, crack"
  )
  _ = sitting.say(
    "w, a, w, a, n, a, n, rumor, n, z, rib, a, n, a, u, n, a, s, a, w, a, u, n, a, w, a"
  )
  expect sitting.say("z, z, z, z, z, z, z, z, look turtle")
    == "The turtle has moved off a little way, and is waiting."
  expect sitting.say("call turtle")
    .starts_with("You call the turtle. The name of the Green Door goes")
  expect sitting.say("look tubeworms")
    == "Only the kin of the tubeworms are left, and they live all over you."
}

test "what can't be done or seen at the start gets a plain answer" {
  var sitting = Sitting.new(0)
  for (line, reply) in [
    ("listen", "You listen. There is only the sea, and it has nothing to tell you."),
    ("down", "Below is only where you came from. Nothing there needs an island."),
    ("abandon", "The vent will not go cold while you draw on it."),
    ("bury east", "No one lives in your way there."),
    ("bury crab", "Nothing like that lives in your way. Name a direction."),
    ("abandon east", "You have made no room there."),
    ("look up", "The whole weight of the sea."),
    ("look east", "Bare mud."),
  ] {
    expect sitting.say(line) == reply
  }

  expect sitting.say("up")
    == "You would only slump. To rise, you need cold stone on one side, and have it on none. Bud to one side, and ABANDON what you have made, until cold stone stands level with you."
}
