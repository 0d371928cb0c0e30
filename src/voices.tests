// The news that the creatures bring.
import random
import ./listener { RockWatch, Warning, asked_warnings, between, check_currents, check_rock }
import ./players { Move, Sitting, Turn, bird_passings, play }

// PROP props just the face that LISTEN told of, if you're fed. Returns the warning that it heeded.
fn check_prop(told: Turn, turn: Turn) -> Warning? {
  Turn { reply, before, after, chronicle, .. } = turn
  [warning] = asked_warnings(told) else {
    expect reply == "You know of no face that needs a prop." and after == before
    return none
  }

  if not before.is_fed() {
    expect reply.starts_with("You press, and nothing comes.") and after == before
    return none
  }

  room = before.mountain.pillows.size
  name = chronicle.name(warning.face.room)
  expect reply.contains("down the {warning.face.side.name} face of {name}, and bud")
  expect after.mountain.pillows.size == room + 1 and warning.face.drop_after(turn) == 0
  expect after.moon == before.moon + 1 and after.heat.here == before.heat.here
  expect after.heat.warmth.all((open, warmth) => warmth <= (before.heat.warmth.get(open) else 0))
  expect chronicle.history(room)
    == "It was budded from {chronicle.name(before.heat.here)} in {words.year(before.moon)}. It was made to prop {name}."
  warning
}

// Returns how many moons each face had left when it was propped. None of them ever slides.
fn check_props(turns: [Turn]) -> List<Int> {
  var margins = List<Int>()
  for at, turn in turns {
    if turn.line != "prop" or at == 0 { continue }
    warning = check_prop(turns[at - 1], turn) else continue
    face = "{warning.face.side.name} face of {turn.chronicle.name(warning.face.room)}"
    expect not turns[at..].any(later => later.reply.contains("{face} lets go"))
    margins.push(warning.moons)
  }

  margins
}

// The bird crosses in the eleventh moon of each year.
fn crossings_by(moon: Moon) -> Int { (moon + 2) / 12 }

fn tale_of(crossing: Int) -> Text {
  if crossing == 0 { return "We will watch for it." }
  if crossing <= 10 { sightings[crossing - 1] } else { late_sightings[(crossing - 1) % 3] }
}

fn check_bird(turn: Turn) {
  crossed = crossings_by(turn.after.moon)
  has_crossed = crossed > crossings_by(turn.before.moon)
  expect bird_passings.sum(words => turn.reply.count(words)) == if has_crossed { 1 } else { 0 }
  tellers = [Kind.lanternfish, :turtle]
  if has_crossed {
    expect turn.reply.contains(tale_of(crossed)) == turn.has_teller(tellers, crossed * 12 - 2)
  }

  if not turn.after.mountain.is_island() {
    expect turn.news.contains(tale_of(crossed)) == turn.has_teller(tellers, turn.after.moon)
  }
}

// A creature has one voice while it's at home, and another after that.
fn check_speakers(turn: Turn) {
  for line in turn.news.lines() {
    (speaker, some(_)) = line.cut_text(" \"") else continue
    [kind] = Kind.all.filter(kind => speaker.contains(kind.name)) else panic("one creature speaks")
    expect turn.has_teller([kind], turn.after.moon)
    is_home = turn.after.life.is_at_home(kind, turn.after.moon)
    expect speaker == if is_home { voice(kind) } else { later_voice(kind) }
  }
}

test "the bird crosses each year, and those who were spared tell of it" (
  seed: u32,
  moves: List<Move>,
) {
  set_time_limit(120s)
  for turn in play(seed, moves).turns {
    check_bird(turn)
    check_speakers(turn)
  }
}

test "a face slides or holds where and when you were told, and never without a warning" (
  seed: u32,
  moves: List<Move>,
) {
  set_time_limit(120s)
  turns = play(seed, moves).turns
  check_rock(turns)
  _ = check_props(turns)
}

test "with the crab buried, the octopus warns once, however near the slide is when she comes" {
  set_time_limit(120s)
  is_careful = each(true, false)
  var margins = Set<Int>()
  for delay in 0..18 {
    var sitting = Sitting.new(0)
    _ = sitting.say("z, z, crack, u, s, a, n, a, n, a, u, n, bury crab, crack")
    for _ in 0..delay { sitting.type_line("wait") }
    while not sitting.game.world.life.creatures.has(:octopus) {
      if is_careful { sitting.take_care() } else { sitting.type_line("crack") }
    }

    for _ in 0..7 { sitting.type_line("wait") }
    check_rock(sitting.turns)
    story = sitting.story()
    margin = 7 - sitting.game.world.life.creatures[:octopus].arrived % 9
    if margin > 0 and between(story, "hangs her eggs", "With a groan") is some(meanwhile) {
      expect meanwhile.count(" face of ") == 1
      margins.add(margin)
    }
  }

  expect margins.keys().sorted() == [1, 2, 3, 4, 5, 6, 7]
}

test "a warning calls a room open or cold as it was then, whenever in a journey it closes" {
  set_time_limit(120s)
  var overtaken = 0
  for seed in 0..100 {
    var dice = random.new(u32(seed)), sitting = Sitting.new(u32(seed))

    // You build a little, stray from the vent, and set out for it just before a face weakens.
    for _ in 0..3 + dice.below(12) { sitting.take_care() }
    sitting.type_line("vent")
    for _ in 0..8 {
      if sitting.game.world.moon % 9 == 8 { break }
      sitting.type_line(["north", "west"][dice.below(2)])
    }

    sitting.type_line("vent")
    var watch = RockWatch {}
    for turn in sitting.turns { watch.read(turn) }
    overtaken += watch.overtaken
  }

  expect overtaken > 0
}

test "a face holds however late it's propped, and PROP is refused just when it should be" {
  set_time_limit(120s)
  var margins = Set<Int>(), replies = List<Text>()
  for seed in 0..20 {
    var dice = random.new(u32(seed)), moves = List<Move>()
    for _ in 0..15 {
      moves.extend([:take_care(1 + dice.below(6)), :idle(1 + dice.below(6)), :word(:prop)])
    }

    turns = play(u32(seed), moves).turns
    check_rock(turns)
    margins.extend(check_props(turns))
    replies.extend(turns.filter(turn => turn.line == "prop").map(turn => turn.reply))
  }

  expect margins.keys().sorted() == [1, 2, 3, 4, 5, 6, 7]
  for refusal in ["You know of no face", "You press"] {
    expect replies.any(reply => reply.starts_with(refusal))
  }
}

test "the current turns where and when you were told" (seed: u32, moves: List<Move>) {
  set_time_limit(120s)
  check_currents(play(seed, moves).turns)
}

// The generated tests found these: it said "seven moons" when only four were left.
test "a warning that comes during a crack is counted from the end of it" {
  var sitting = Sitting.new(0)
  for _ in 0..7 { sitting.type_line("crack") }
  expect sitting.last_reply()
    .contains("The west face of the Black Mirror means to go in four moons.")
  for _ in 0..4 { sitting.type_line("wait") }
  expect sitting.last_reply().contains("the west face of the Black Mirror lets go")
}

test "news that comes during a journey is counted from the end of it" {
  var turns = List<Turn>()
  for seed in 0..10 {
    var sitting = Sitting.new(u32(seed))
    while not sitting.game.is_over() { sitting.take_care() }
    check_rock(sitting.turns)
    check_currents(sitting.turns)
    turns.extend(sitting.turns.filter(turn => turn.line is "vent" | "top"))
  }

  expect turns.any(turn => turn.reply.contains("In six moons it will slide"))
  expect turns.any(turn => turn.reply.contains("In one moon the cold will come"))
}

test "you aren't promised that the sea will get into a room that keeps it out" {
  // The room has closed by the time of the first slide, and you're in it for the second.
  (seed, lines) = each((u32(33), "n,a,z,u,n,w,v,s"), (u32(26), "e,n,e,e,z,t,a e,u"))
  var sitting = Sitting.new(seed)
  _ = sitting.say(lines)
  while not sitting.last_reply().contains("lets go, and slides") { sitting.type_line("wait") }
  expect not sitting.last_reply().contains("The sea has got into")
  expect sitting.turns.any(turn => turn.reply.contains("is rotten"))
  expect not sitting.turns.any(turn => turn.reply.contains("will slide, and let the sea in"))
}
