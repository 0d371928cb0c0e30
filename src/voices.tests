// Reads the news as a player does, from its words alone, and holds it against what happens next.
import random
import ./mountain { RoomId }
import ./place { Side }
import ./players { Move, Sitting, Turn, bird_passings, play }
import ./world { World }

fn between(text: Str, opening: Str, closing: Str) -> Str? {
  (inside, rest) = (try text.cut_text(opening).1).cut_text(closing)
  if rest is none { none } else { inside }
}

// Reads "one moon" or "three moons".
fn moons_in(phrase: Str) -> Int {
  if phrase == "one moon" { return 1 }
  counts = "two three four five six seven eight nine ten eleven twelve".words().list()
  2 + (counts.find_where(count => phrase == "{count} moons") else panic("a wait is within a year"))
}

fn side_named(name: Str) -> Side {
  Side.from_name(name) else panic("it's one of the four sides")
}

data Face { room: RoomId, side: Side }

// Reads "east face of the Knee".
fn Turn.face(self, phrase: Str) -> Face {
  (side, some(name)) = phrase.cut_text(" face of ") else panic("it names a face")
  Face { room: @room_named(name), side: side_named(side) }
}

// How far the stone at the foot of the face is below it, after the turn.
fn Turn.drop_from(self, face: Face) -> Int {
  pillow = @after.mountain.pillows[face.room]
  pillow.level - @after.mountain.height(pillow.column.beside(face.side))
}

// Whether one of these creatures had come by that moon, and is still spared after the turn.
fn Turn.has_teller(self, kinds: [Kind], moon: Int) -> Bool {
  kinds.any(
    kind => @after.life.creatures.get(kind) is some(creature)
      and creature.arrived <= moon
      and not creature.is_buried
  )
}

// The first moon in which somebody could have told of a face that slides when it's `due`.
fn Turn.first_chance_to_warn(self, due: Moon) -> Int {
  for moon in due - 7..due {
    if @has_teller([:crab, :octopus], moon) { return moon }
  }

  panic("somebody warned of it")
}

// A player counts `moons` from the date at the end of the answer, which is `read_at`.
data Warning { face: Face, moons: Int, read_at: Moon, says_open: Bool, was_asked: Bool, line: Text }

// Whether its words say that the sea gets in, when the slide finds the world like this.
fn Warning.foretells_sea(self, world: World) -> Bool {
  @line.contains("let the sea in")
    and (world.heat.is_open(@face.room) or not @line.contains("the room open"))
    and (world.heat.here != @face.room or not @line.contains("you elsewhere"))
}

fn Turn.warning(self, line: Str, was_asked: Bool) -> Warning? {
  says_open = line.contains("let the sea in")
  (face, moons) = if says_open {
    (try between(line, "\"The ", " is rotten."), try between(line, "In ", " it will slide"))
  } else {
    (try between(line, "\"The ", " means to go"), try between(line, "to go in ", ". It is cold"))
  }

  Warning {
    face: @face(face),
    moons: moons_in(moons),
    read_at: @after.moon,
    says_open,
    was_asked,
    line,
  }
}

// Whether these lines tell of the room's closing.
fn Turn.tells_of_closing(self, lines: [Str], room: RoomId) -> Bool {
  name = words.capitalized(@chronicle.name(room))
  ["ticks, and darkens", "lets go of its last red", "has gone cold, and will not"].any(
    closing => lines.any(line => line.starts_with("{name} {closing}"))
  )
}

// What has been said of the rock, and hasn't come to pass yet.
type RockWatch {
  warnings: List<Warning> = [],
  stands_through: Moon = 0,
  overtaken: Size = 0,  // How many warnings were of a room that closed later in the same answer.
}

fn RockWatch.read(edit self, turn: Turn) {
  lines = turn.reply.lines()
  for at, line in lines {
    if turn.warning(line, was_asked: turn.line == "listen") is some(warning) {
      closes_later = turn.tells_of_closing(lines[at..], warning.face.room)
      expect warning.says_open == (closes_later or turn.after.heat.is_open(warning.face.room))
      if closes_later { @overtaken += 1 }
      @warnings.push(warning)
    } else if between(line, "With a groan, the ", " lets go") is some(face) {
      heap = between(line, "is called ", ".") else panic("the heap has a name")
      @see_slide(turn, turn.face(face), turn.room_named(heap))
    } else if line.contains(" groans, and leans") {
      @see_hold(turn, turn.room_named("t{line.cut_text(" groans").0[1..]}"))
    }
  }

  fallen = turn.after.mountain.pillows[turn.before.mountain.pillows.size..].count(
    pillow => pillow.origin is :fallen_from(_)
  )
  expect turn.reply.count("lets go, and slides") == fallen

  asked = turn.news.lines().filter_map(line => turn.warning(line, was_asked: true))
  is_sound = turn.news.contains("It will all stand")
  if is_sound { @stands_through = turn.after.moon + 6 }
  if turn.after.mountain.is_island() { return }
  expect (asked.size + if is_sound { 1 } else { 0 })
    == if turn.has_teller([:crab, :octopus], turn.after.moon) { 1 } else { 0 }
  expect asked.all(warning => warning.says_open == turn.after.heat.is_open(warning.face.room))
  @warnings.extend(asked)
  for warning in @warnings {
    expect warning.read_at + warning.moons > turn.after.moon
    if warning.read_at == turn.after.moon {
      expect turn.drop_from(warning.face) == 1  // So one pillow would prop it.
    }
  }
}

fn RockWatch.see_slide(edit self, turn: Turn, face: Face, heap: RoomId) {
  moon = turn.chronicle.rooms[heap].born
  above = turn.after.mountain.pillows[face.room]
  rubble = turn.after.mountain.pillows[heap]
  expect rubble.column == above.column.beside(face.side) and rubble.level == above.level - 1
  expect rubble.origin == :fallen_from(face.room) and not turn.after.heat.is_open(heap)
  expect turn.before.moon < moon <= turn.after.moon and moon > @stands_through
  expect moon % 9 == 7  // It weakened in a ninth moon, and had seven to go.
  if turn.has_teller([:crab, :octopus], moon - 1) {
    expect @warnings.any(warning => not warning.was_asked)
  }

  for warning in replace(edit @warnings, []) {
    // One answer may tell of both the warning and the slide.
    counted_from = if warning.read_at == turn.after.moon {
      turn.first_chance_to_warn(moon)
    } else {
      warning.read_at
    }

    expect warning.face == face and counted_from + warning.moons == moon
    if moon == turn.after.moon {
      has_let_sea_in = turn.reply.contains("The sea has got into {turn.chronicle.name(face.room)},")
      expect warning.foretells_sea(turn.after) == has_let_sea_in
    }
  }
}

fn RockWatch.see_hold(edit self, turn: Turn, room: RoomId) {
  for warning in replace(edit @warnings, []) {
    expect warning.face.room == room and turn.drop_from(warning.face) <= 0
    expect turn.before.moon < warning.read_at + warning.moons <= turn.after.moon
  }
}

fn check_rock(turns: [Turn]) {
  var watch = RockWatch {}
  for turn in turns { watch.read(turn) }
}

// PROP props just the face that LISTEN told of, if you're fed. Returns the warning that it heeded.
fn check_prop(told: Turn, turn: Turn) -> Warning? {
  Turn { reply, before, after, chronicle, .. } = turn
  [warning] = told.news.lines().filter_map(line => told.warning(line, was_asked: true)) else {
    expect reply == "You know of no face that needs a prop." and after == before
    return none
  }

  if not before.is_fed() {
    expect reply.starts_with("You press, and nothing comes.") and after == before
    return none
  }

  room = before.mountain.pillows.size
  name = chronicle.name(warning.face.room)
  expect reply.contains("down the {warning.face.side.name} face of {name}, and bud")
  expect after.mountain.pillows.size == room + 1 and turn.drop_from(warning.face) == 0
  expect after.moon == before.moon + 1 and after.heat.here == before.heat.here
  expect after.heat.warmth.all((open, warmth) => warmth <= (before.heat.warmth.get(open) else 0))
  expect chronicle.history(room)
    == "It was budded from {chronicle.name(before.heat.here)} in {words.year(before.moon)}. It was made to prop {name}."
  warning
}

// Returns how many moons each face had left when it was propped. None of them ever slides.
fn check_props(turns: [Turn]) -> List<Int> {
  var margins = List<Int>()
  for at, turn in turns {
    if turn.line != "prop" or at == 0 { continue }
    warning = check_prop(turns[at - 1], turn) else continue
    face = "{warning.face.side.name} face of {turn.chronicle.name(warning.face.room)}"
    expect not turns[at..].any(later => later.reply.contains("{face} lets go"))
    margins.push(warning.moons)
  }

  margins
}

data Forecast { side: Side, moons: Int, read_at: Moon }

fn Turn.forecast(self, line: Str) -> Forecast? {
  moons = moons_in(try between(line, "\"In ", " the cold will come"))
  Forecast {
    side: side_named(try between(line, "come from the ", ".")),
    moons,
    read_at: @after.moon,
  }
}

// The current turns in the sixth moon of each year, as it was foretold to.
fn check_currents(turns: [Turn]) {
  var forecasts = List<Forecast>(), turning = 5
  for turn in turns {
    for line in turn.reply.lines() {
      if turn.forecast(line) is some(forecast) { forecasts.push(forecast) }
      side = (between(line, "turns, and comes from the ", ".")
          else between(line, "cold comes round to the ", "."))
        else continue
      expect turn.before.moon < turning <= turn.after.moon
      expect turn.after.sea.current(turning) == side_named(side)
      if turn.has_teller([:tubeworms, :sponge], turning - 2) { expect not forecasts.is_empty() }
      for forecast in replace(edit forecasts, []) {
        // One answer may tell of both the forecast and the turn, two moons apart.
        counted_from = if forecast.read_at == turn.after.moon {
          turning - 2
        } else {
          forecast.read_at
        }

        expect forecast.side.name == side and counted_from + forecast.moons == turning
      }

      turning += 12
    }

    expect turning > turn.after.moon
    asked = turn.news.lines().filter_map(line => turn.forecast(line))
    if not turn.after.mountain.is_island() {
      expect asked.size
        == if turn.has_teller([:tubeworms, :sponge], turn.after.moon) { 1 } else { 0 }
    }

    for forecast in asked {
      expect forecast.read_at + forecast.moons == turning
      expect forecast.side == turn.after.sea.current(turning)
    }
  }
}

// The bird crosses in the eleventh moon of each year.
fn crossings_by(moon: Moon) -> Int { (moon + 2) / 12 }

fn tale_of(crossing: Int) -> Text {
  if crossing == 0 { return "We will watch for it." }
  if crossing <= 10 { sightings[crossing - 1] } else { late_sightings[(crossing - 1) % 3] }
}

fn check_bird(turn: Turn) {
  crossed = crossings_by(turn.after.moon)
  has_crossed = crossed > crossings_by(turn.before.moon)
  expect bird_passings.sum(words => turn.reply.count(words)) == if has_crossed { 1 } else { 0 }
  tellers = [Kind.lanternfish, :turtle]
  if has_crossed {
    expect turn.reply.contains(tale_of(crossed)) == turn.has_teller(tellers, crossed * 12 - 2)
  }

  if not turn.after.mountain.is_island() {
    expect turn.news.contains(tale_of(crossed)) == turn.has_teller(tellers, turn.after.moon)
  }
}

// A creature has one voice while it's at home, and another after that.
fn check_speakers(turn: Turn) {
  for line in turn.news.lines() {
    (speaker, some(_)) = line.cut_text(" \"") else continue
    [kind] = Kind.all.filter(kind => speaker.contains(kind.name)) else panic("one creature speaks")
    expect turn.has_teller([kind], turn.after.moon)
    is_home = turn.after.life.is_at_home(kind, turn.after.moon)
    expect speaker == if is_home { voice(kind) } else { later_voice(kind) }
  }
}

test "the bird crosses each year, and those who were spared tell of it" (
  seed: u32,
  moves: List<Move>,
) {
  set_time_limit(120s)
  for turn in play(seed, moves).turns {
    check_bird(turn)
    check_speakers(turn)
  }
}

test "a face slides or holds where and when you were told, and never without a warning" (
  seed: u32,
  moves: List<Move>,
) {
  set_time_limit(120s)
  turns = play(seed, moves).turns
  check_rock(turns)
  _ = check_props(turns)
}

test "with the crab buried, the octopus warns once, however near the slide is when she comes" {
  set_time_limit(120s)
  is_careful = each(true, false)
  var margins = Set<Int>()
  for delay in 0..18 {
    var sitting = Sitting.new(0)
    _ = sitting.say("z, z, crack, u, s, a, n, a, n, a, u, n, bury crab, crack")
    for _ in 0..delay { sitting.type_line("wait") }
    while not sitting.game.world.life.creatures.has(:octopus) {
      if is_careful { sitting.take_care() } else { sitting.type_line("crack") }
    }

    for _ in 0..7 { sitting.type_line("wait") }
    check_rock(sitting.turns)
    story = sitting.story()
    margin = 7 - sitting.game.world.life.creatures[:octopus].arrived % 9
    if margin > 0 and between(story, "hangs her eggs", "With a groan") is some(meanwhile) {
      expect meanwhile.count(" face of ") == 1
      margins.add(margin)
    }
  }

  expect margins.keys().sorted() == [1, 2, 3, 4, 5, 6, 7]
}

test "a warning calls a room open or cold as it was then, whenever in a journey it closes" {
  set_time_limit(120s)
  var overtaken = 0
  for seed in 0..100 {
    var dice = random.new(u32(seed)), sitting = Sitting.new(u32(seed))

    // You build a little, stray from the vent, and set out for it just before a face weakens.
    for _ in 0..3 + dice.below(12) { sitting.take_care() }
    sitting.type_line("vent")
    for _ in 0..8 {
      if sitting.game.world.moon % 9 == 8 { break }
      sitting.type_line(["north", "west"][dice.below(2)])
    }

    sitting.type_line("vent")
    var watch = RockWatch {}
    for turn in sitting.turns { watch.read(turn) }
    overtaken += watch.overtaken
  }

  expect overtaken > 0
}

test "a face holds however late it's propped, and PROP is refused just when it should be" {
  set_time_limit(120s)
  var margins = Set<Int>(), replies = List<Text>()
  for seed in 0..20 {
    var dice = random.new(u32(seed)), moves = List<Move>()
    for _ in 0..15 {
      moves.extend([:take_care(1 + dice.below(6)), :idle(1 + dice.below(6)), :word(:prop)])
    }

    turns = play(u32(seed), moves).turns
    check_rock(turns)
    margins.extend(check_props(turns))
    replies.extend(turns.filter(turn => turn.line == "prop").map(turn => turn.reply))
  }

  expect margins.keys().sorted() == [1, 2, 3, 4, 5, 6, 7]
  for refusal in ["You know of no face", "You press"] {
    expect replies.any(reply => reply.starts_with(refusal))
  }
}

test "the current turns where and when you were told" (seed: u32, moves: List<Move>) {
  set_time_limit(120s)
  check_currents(play(seed, moves).turns)
}

// The generated tests found these: it said "seven moons" when only four were left.
test "a warning that comes during a crack is counted from the end of it" {
  var sitting = Sitting.new(0)
  for _ in 0..7 { sitting.type_line("crack") }
  expect sitting.last_reply()
    .contains("The west face of the Black Mirror means to go in four moons.")
  for _ in 0..4 { sitting.type_line("wait") }
  expect sitting.last_reply().contains("the west face of the Black Mirror lets go")
}

test "news that comes during a journey is counted from the end of it" {
  var turns = List<Turn>()
  for seed in 0..10 {
    var sitting = Sitting.new(u32(seed))
    while not sitting.game.is_over() { sitting.take_care() }
    check_rock(sitting.turns)
    check_currents(sitting.turns)
    turns.extend(sitting.turns.filter(turn => turn.line is "vent" | "top"))
  }

  expect turns.any(turn => turn.reply.contains("In six moons it will slide"))
  expect turns.any(turn => turn.reply.contains("In one moon the cold will come"))
}

test "you aren't promised that the sea will get into a room that keeps it out" {
  // The room has closed by the time of the first slide, and you're in it for the second.
  (seed, lines) = each((u32(33), "n,a,z,u,n,w,v,s"), (u32(26), "e,n,e,e,z,t,a e,u"))
  var sitting = Sitting.new(seed)
  _ = sitting.say(lines)
  while not sitting.last_reply().contains("lets go, and slides") { sitting.type_line("wait") }
  expect not sitting.last_reply().contains("The sea has got into")
  expect sitting.turns.any(turn => turn.reply.contains("is rotten"))
  expect not sitting.turns.any(turn => turn.reply.contains("will slide, and let the sea in"))
}
