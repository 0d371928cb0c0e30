// The news of currents and of the bird, and who tells it. Weak rock is in world/slides.tests.
import ./life { Kind }
import ./listener { check_currents, check_rock }
import ./players { Move, Sitting, Turn, bird_passings, play }

// The bird crosses in the eleventh moon of each year.
fn crossings_by(moon: Moon) -> Int { (moon + 2) / 12 }

fn tale_of(crossing: Int) -> Text {
  if crossing == 0 { return "We will watch for it." }
  if crossing <= 10 { sightings[crossing - 1] } else { late_sightings[(crossing - 1) % 3] }
}

fn check_bird(turn: Turn) {
  crossed = crossings_by(turn.after.moon)
  has_crossed = crossed > crossings_by(turn.before.moon)
  expect bird_passings.sum(words => turn.reply.count(words)) == if has_crossed { 1 } else { 0 }
  tellers = [Kind.lanternfish, :turtle]
  if has_crossed {
    expect turn.reply.contains(tale_of(crossed)) == turn.has_teller(tellers, crossed * 12 - 2)
  }

  if not turn.after.mountain.is_island() {
    expect turn.news.contains(tale_of(crossed)) == turn.has_teller(tellers, turn.after.moon)
  }
}

// A creature has one voice while it's at home, and another after that.
fn check_speakers(turn: Turn) {
  for line in turn.news.lines() {
    (speaker, some(_)) = line.cut_text(" \"") else continue
    [kind] = Kind.all.filter(kind => speaker.contains(kind.name)) else panic("one creature speaks")
    expect turn.has_teller([kind], turn.after.moon)
    is_home = turn.after.life.is_at_home(kind, turn.after.moon)
    expect speaker == if is_home { lore(kind).voice } else { lore(kind).remnant.voice }
  }
}

test "spared creatures bring news, their kin keep it up, and buried ones are silent" {
  var sitting = Sitting.new(0)
  expect sitting.say("listen").contains("only the sea")
  expect sitting.say("z, z, z").contains("In two moons the cold will come from the west.")
  expect sitting.say("z, z").contains("The cold current turns, and comes from the west.")
  expect sitting.say("z, z, z, z, z").contains("a place to stop")
  expect sitting.say("listen").contains("The tubeworms, who feel")
  expect not sitting.say("bury worms, listen").contains("tubeworms")
  while sitting.game.world.moon < 40 { _ = sitting.say("z") }
  expect sitting.say("listen").contains("The young lanternfish")
}

test "the bird crosses once a year" {
  var sitting = Sitting.new(0)
  _ = sitting.say("z, z, z, z, z, z, z, z, z")
  expect sitting.say("z").contains("the bird crosses")
  expect sitting.say("crack").count("the bird's season") == 1
}

test "the bird crosses each year, and those who were spared tell of it" (
  seed: u32,
  moves: List<Move>,
) {
  for turn in play(seed, moves).turns {
    check_bird(turn)
    check_speakers(turn)
  }
}

test "the current turns where and when you were told" (seed: u32, moves: List<Move>) {
  check_currents(play(seed, moves).turns)
}

test "news that comes during a journey is counted from the end of it" {
  var turns = List<Turn>()
  for seed in 0..10 {
    var sitting = Sitting.new(u32(seed))
    while not sitting.game.is_over() { sitting.take_care() }
    check_rock(sitting.turns)
    check_currents(sitting.turns)
    turns.extend(sitting.turns.filter(turn => turn.line is "vent" | "top"))
  }

  expect turns.any(turn => turn.reply.contains("In six moons it will slide"))
  expect turns.any(turn => turn.reply.contains("In one moon the cold will come"))
}
