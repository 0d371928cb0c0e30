// PROP, in plain cases and then in generated games.
import random
import /src/listener { Warning, asked_warnings, check_rock }
import /src/place { center }
import /src/players { Move, Sitting, Turn, play }
import /src/words

const no_face = "You know of no face that needs a prop."

// With seed 3, the south face of the Ear weakens in the next moon, above the tubeworms.
const to_the_knot = "north, abandon, up, north, abandon, east, abandon, east"

const propping_the_ear = """
  You send a thread of yourself down the south face of the Ear, and bud at its foot, and let it go cold.
  THE ROOT
  It sinks a little as it spreads, feeling for the bedrock, and finds it, and takes hold.
  The stone heaves among the tubeworms. They lengthen their towers, and come out on top of it.
  """

const ear_holds = "The Ear groans, and leans on the stone at its foot, and holds."

test "PROP lays one cold pillow under whoever lives at the foot, and the face holds in its moon" {
  var sitting = Sitting.new(3)
  expect sitting.say("prop") == no_face
  expect sitting.say("{to_the_knot}, prop") == no_face
  reply = sitting.say("abandon, prop")
  expect reply.starts_with("{propping_the_ear}\nFar overhead, the bird crosses.")
  expect reply.ends_with("[Year 1, moon 11, seven hundred fathoms down. The vent is at hand.]")
  expect sitting.say("prop") == no_face
  expect sitting.say("listen").contains("It will all stand, for now.")
  expect sitting.say("map").lines()[5] == "  .   .   .   1w  .c  .   ."
  expect sitting.say("hearth").contains("South, the Root (cold).")
  expect sitting.say("z, z, z, z, z").contains(ear_holds)
}

test "PROP is in time with one moon left, whatever words follow it" {
  var sitting = Sitting.new(3)
  expect sitting.say("{to_the_knot}, abandon, hearth, z, z, z, z, z, listen")
    .contains("In one moon it will slide")
  reply = sitting.say("prop {each("the face", "north", "hearth", "crack")}")
  expect reply.starts_with("{propping_the_ear}\n{ear_holds}\n")
  expect reply.ends_with("The way to the TOP closes in eight moons.]")
}

test "a cold face can be propped from afar, and the new room remembers why it was made" {
  var sitting = Sitting.new(127)
  expect sitting.say("n, a, u, n, a, a, crack, prop").starts_with(
    "You send a thread of yourself down the north face of the Knee, and bud at its foot, and let it go cold.\nTHE THRESHOLD\n"
  )
  expect sitting.say("map").lines()[2] == "  .   .   1   .   .   .   ."
  expect sitting.say("look threshold").ends_with(
    "the step. It was budded from the Sleeper in the second year. It was made to prop the Knee."
  )
  expect sitting.say("threshold") == "The Threshold has gone cold, and what is cold stays cold."
}

test "PROP can't bud while you're cut off" {
  var sitting = Sitting.new(3)
  _ = sitting.say(to_the_knot)
  while sitting.game.world.is_fed() { _ = sitting.say("wait") }
  while sitting.say("listen").contains("face of") { _ = sitting.say("wait") }
  expect sitting.say("prop") == no_face
  while not sitting.say("listen").contains("face of") { _ = sitting.say("wait") }
  before = sitting.game.world
  expect sitting.say("prop").starts_with("You press, and nothing comes. No open passage")
  expect sitting.game.world == before
}

test "PROP knows of no face when there's nobody to tell of it" {
  var sitting = Sitting.new(3)
  expect sitting.say("{to_the_knot}, wait, bury crab, prop") == no_face
  expect sitting.say("z, z, z, z, z, z").contains("lets go, and slides")
}

test "HELP and the warning about an open face tell of PROP" {
  var sitting = Sitting.new(3)
  expect sitting.say("help").contains("- PROP: ")
  expect sitting.say("{to_the_knot}, abandon").contains(
    "The south face of the Ear is rotten. In seven moons it will slide, unless you PROP it with a pillow at its foot. If it finds"
  )
}

test "a prop lifts one creature's wish, and is cold stone for its neighbors'" {
  var sitting = Sitting.new(167)
  [worms, fish, crab] =
    sitting.say("n, a, u, a, crack, n, back, prop, wishes").lines() else panic("three have come")
  expect worms.contains("is the place, seven hundred fathoms down,")
  expect fish.contains("You have one of the three") and crab.contains("You have two of the three")
}

test "a prop is cold stone, which shelters the room beside it and can be risen on" {
  var world = shouldered_tower(1, [])
  vent = world.mountain.lay(center.beside(:east).beside(:east), :crack)
  world.heat = Heat.new(vent)
  world.wait(9)  // The crab has come to tell of it.
  world.fault = Fault { room: 1, side: :east, due: 16 }
  loss = world.loss_in(10, vent)
  expect world.go(:up) fails :unshouldered
  world.prop()
  expect world.loss_in(10, vent) == loss - 3  // The current is from the west.
  world.go(:up)
}

test "the closing passage tells what each prop was made for" {
  var sitting = Sitting.new(0)
  _ = sitting.say("n, a, u, n, a, e, a, e, a, u, n, a, e, a, u, e, hearth, lantern court, prop")
  _ = sitting.say("s, a, s, a, s, a, z, z, z, z, z, hearth, lantern court, prop")
  ending = sitting.say("n, a, u, n, a, e, a, s, a, u, e, a, s, hearth, drum, prop, w, a, n, a, u")
  for told in [
    "The Ember, which was the only lamp. It was made to prop the Snowfield.",
    "The Heel, on which you first stood. It was made to prop the Knee.",
    "The Whale's Rest, which keeps the old bones. It was made to prop the Knee.",
    "Thirty-one rooms, and she stands on them all.",
  ] {
    expect ending.lines().has(told)
  }
}

// PROP props just the face that LISTEN told of, if you're fed. Returns the warning that it heeded.
fn check_prop(told: Turn, turn: Turn) -> Warning? {
  Turn { reply, before, after, chronicle, .. } = turn
  [warning] = asked_warnings(told) else {
    expect reply == "You know of no face that needs a prop." and after == before
    return none
  }

  if not before.is_fed() {
    expect reply.starts_with("You press, and nothing comes.") and after == before
    return none
  }

  room = before.mountain.pillows.size
  name = chronicle.name(warning.face.room)
  expect reply.contains("down the {warning.face.side.name} face of {name}, and bud")
  expect after.mountain.pillows.size == room + 1 and warning.face.drop_after(turn) == 0
  expect after.moon == before.moon + 1 and after.heat.here == before.heat.here
  expect after.heat.warmth.all((open, warmth) => warmth <= (before.heat.warmth.get(open) else 0))
  expect chronicle.history(room)
    == "It was budded from {chronicle.name(before.heat.here)} in {words.year(before.moon)}. It was made to prop {name}."
  warning
}

// Returns how many moons each face had left when it was propped. None of them ever slides.
fn check_props(turns: [Turn]) -> List<Int> {
  var margins = List<Int>()
  for at, turn in turns {
    if turn.line != "prop" or at == 0 { continue }
    warning = check_prop(turns[at - 1], turn) else continue
    face = "{warning.face.side.name} face of {turn.chronicle.name(warning.face.room)}"
    expect not turns[at..].any(later => later.reply.contains("{face} lets go"))
    margins.push(warning.moons)
  }

  margins
}

test "PROP props just the face that you were told of, whatever else you do" (
  seed: u32,
  moves: List<Move>,
) {
  _ = check_props(play(seed, moves).turns)
}

test "a face holds however late it's propped, and PROP is refused just when it should be" {
  var margins = Set<Int>(), replies = List<Text>()
  for seed in 0..20 {
    var dice = random.new(u32(seed)), moves = List<Move>()
    for _ in 0..15 {
      moves.extend([:take_care(1 + dice.below(6)), :idle(1 + dice.below(6)), :word(:prop)])
    }

    turns = play(u32(seed), moves).turns
    check_rock(turns)
    margins.extend(check_props(turns))
    replies.extend(turns.filter(turn => turn.line == "prop").map(turn => turn.reply))
  }

  expect margins.keys().sorted() == [1, 2, 3, 4, 5, 6, 7]
  for refusal in ["You know of no face", "You press"] {
    expect replies.any(reply => reply.starts_with(refusal))
  }
}
