// Weak faces: the warnings of them, and their slides.
import random
import /src/listener { RockWatch, between, check_rock }
import /src/players { Move, Sitting, play }

fn tower(seed: u32) -> World {
  var world = World.new(seed)
  world.climb_to(2)
  world
}

// Waits for a fault in the room beneath you, and keeps that room warm meanwhile.
fn World.await_open_fault(edit self) -> Fault {
  loop {
    if @fault is some(fault) and @heat.is_open(fault.room) { return fault }
    @walk([:down, :up])
  }
}

test "a steep face slides when it's due, leaving cold rubble and letting the sea in" (seed: u32) {
  var world = tower(seed)
  fault = world.await_open_fault()
  while world.moon < fault.due - 2 { world.walk([:down, :up]) }
  world.wait(fault.due - world.moon)
  rubble = world.mountain.pillows.size - 1
  expect world.events().has(:slid(Slide {
    room: fault.room,
    side: fault.side,
    rubble,
    is_breach: true,
    took_lining: false,
  }))

  expect not world.heat.is_open(rubble) and world.heat.warmth[fault.room] <= 30
}

test "a face that's propped in time holds" (seed: u32) {
  var world = tower(seed)
  fault = world.await_open_fault()
  way: Direction = :toward(fault.side)
  if world.neighbor(way) is none { world.go(way) } else { world.bury(way) }
  _ = world.events()
  world.wait(fault.due - world.moon)
  expect world.fault is none and not world.events().any(event => event is :slid(_))
}

test "a face slides or holds where and when you were told, and never without a warning" (
  seed: u32,
  moves: List<Move>,
) {
  check_rock(play(seed, moves).turns)
}

test "the octopus warns of a weak face as she arrives, if the crab was buried" {
  var sitting = Sitting.new(0)
  _ = sitting.say("z, z, crack, u, s, a, n, a, n, a, u, n, bury crab, z, z, z, z, z, vent, top")
  expect sitting.say("n, a, e, a, s, a, u").contains(
    "surprised at you.\"\nThe octopus can taste stone. She speaks without lifting from her eggs. \"The west face of the Knee is rotten. In four moons it will slide,"
  )
  for _ in 0..3 { expect not sitting.say("wait").contains("face of the Knee") }
  expect sitting.say("wait").contains("the west face of the Knee lets go")
}

test "the octopus's arrival adds no warning, if the crab was spared" {
  var sitting = Sitting.new(0)
  reply = sitting.say("n, a, u, n, a, e, a, e, a, u, n, a, e, a, u")
  expect reply.contains("She hangs her eggs") and not reply.contains(" face of ")
  expect sitting.say("listen").contains(" face of ")
}

test "with the crab buried, the octopus warns once, however near the slide is when she comes" {
  is_careful = each(true, false)
  var margins = Set<Int>()
  for delay in 0..18 {
    var sitting = Sitting.new(0)
    _ = sitting.say("z, z, crack, u, s, a, n, a, n, a, u, n, bury crab, crack")
    for _ in 0..delay { sitting.type_line("wait") }
    while not sitting.game.world.life.creatures.has(:octopus) {
      if is_careful { sitting.take_care() } else { sitting.type_line("crack") }
    }

    for _ in 0..7 { sitting.type_line("wait") }
    check_rock(sitting.turns)
    story = sitting.story()
    margin = 7 - sitting.game.world.life.creatures[:octopus].arrived % 9
    if margin > 0 and between(story, "hangs her eggs", "With a groan") is some(meanwhile) {
      expect meanwhile.count(" face of ") == 1
      margins.add(margin)
    }
  }

  expect margins.keys().sorted() == [1, 2, 3, 4, 5, 6, 7]
}

test "the crab doesn't call a room cold when it closes only later in the journey" {
  var sitting = Sitting.new(4294967295)
  expect sitting.say("e, n, a, u, call tubeworms, e, n, a, a, e, w, n, n, w, z, e, w, vent")
    .contains(
      "The east face of the Knee is rotten. In five moons it will slide, unless you PROP it with a pillow at its foot. If it finds the room open, and you elsewhere, it will let the sea in.\"\nThe Knee ticks, and darkens, and is stone."
    )
  expect sitting.say("listen")
    .contains("The east face of the Knee means to go in five moons. It is cold already")
}

test "a warning calls a room open or cold as it was then, whenever in a journey it closes" {
  var overtaken = 0
  for seed in 0..100 {
    var dice = random.new(u32(seed)), sitting = Sitting.new(u32(seed))

    // You build a little, stray from the vent, and set out for it just before a face weakens.
    for _ in 0..3 + dice.below(12) { sitting.take_care() }
    sitting.type_line("vent")
    for _ in 0..8 {
      if sitting.game.world.moon % 9 == 8 { break }
      sitting.type_line(["north", "west"][dice.below(2)])
    }

    sitting.type_line("vent")
    var watch = RockWatch {}
    for turn in sitting.turns { watch.read(turn) }
    overtaken += watch.overtaken
  }

  expect overtaken > 0
}

test "you aren't promised that the sea will get into a room that keeps it out" {
  // The room has closed by the time of the first slide, and you're in it for the second.
  (seed, lines) = each((u32(33), "n,a,z,u,n,w,v,s"), (u32(26), "e,n,e,e,z,t,a e,u"))
  var sitting = Sitting.new(seed)
  _ = sitting.say(lines)
  while not sitting.last_reply().contains("lets go, and slides") { sitting.type_line("wait") }
  expect not sitting.last_reply().contains("The sea has got into")
  expect sitting.turns.any(turn => turn.reply.contains("is rotten"))
  expect not sitting.turns.any(turn => turn.reply.contains("will slide, and let the sea in"))
}

// The generated tests found these: it said "seven moons" when only four were left.
test "a warning that comes during a crack is counted from the end of it" {
  var sitting = Sitting.new(0)
  for _ in 0..7 { sitting.type_line("crack") }
  expect sitting.last_reply()
    .contains("The west face of the Black Mirror means to go in four moons.")
  for _ in 0..4 { sitting.type_line("wait") }
  expect sitting.last_reply().contains("the west face of the Black Mirror lets go")
}
