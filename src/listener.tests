// Reads the news as a player does, from its words alone, and holds it against what happens next.
import ./event { Moon }
import ./mountain { RoomId }
import ./place { Side }
import ./players { Turn }
import ./words
import ./world { World }

pub fn between(text: Str, opening: Str, closing: Str) -> Str? {
  (inside, rest) = (try text.cut_text(opening).1).cut_text(closing)
  if rest is none { none } else { inside }
}

// Reads "one moon" or "three moons".
fn moons_in(phrase: Str) -> Int {
  if phrase == "one moon" { return 1 }
  counts = "two three four five six seven eight nine ten eleven twelve".words().list()
  2 + (counts.find_where(count => phrase == "{count} moons") else panic("a wait is within a year"))
}

fn side_named(name: Str) -> Side {
  Side.from_name(name) else panic("it's one of the four sides")
}

pub data Face { room: RoomId, side: Side }

// Reads "east face of the Knee".
fn Turn.face(self, phrase: Str) -> Face {
  (side, some(name)) = phrase.cut_text(" face of ") else panic("it names a face")
  Face { room: @room_named(name), side: side_named(side) }
}

// How far the stone at the foot of the face is below it, after the turn.
pub fn Face.drop_after(self, turn: Turn) -> Int {
  pillow = turn.after.mountain.pillows[@room]
  pillow.level - turn.after.mountain.height(pillow.column.beside(@side))
}

// The first moon in which somebody could have told of a face that slides when it's `due`.
fn Turn.first_chance_to_warn(self, due: Moon) -> Int {
  for moon in due - 7..due {
    if @has_teller([:crab, :octopus], moon) { return moon }
  }

  panic("somebody warned of it")
}

// A player counts `moons` from the date at the end of the answer, which is `read_at`.
pub data Warning {
  face: Face,
  moons: Int,
  read_at: Moon,
  says_open: Bool,
  was_asked: Bool,
  line: Text,
}

// Whether its words say that the sea gets in, when the slide finds the world like this.
fn Warning.foretells_sea(self, world: World) -> Bool {
  @line.contains("let the sea in")
    and (world.heat.is_open(@face.room) or not @line.contains("the room open"))
    and (world.heat.here != @face.room or not @line.contains("you elsewhere"))
}

fn Turn.warning(self, line: Str, was_asked: Bool) -> Warning? {
  says_open = line.contains("let the sea in")
  (face, moons) = if says_open {
    (try between(line, "\"The ", " is rotten."), try between(line, "In ", " it will slide"))
  } else {
    (try between(line, "\"The ", " means to go"), try between(line, "to go in ", ". It is cold"))
  }

  Warning {
    face: @face(face),
    moons: moons_in(moons),
    read_at: @after.moon,
    says_open,
    was_asked,
    line,
  }
}

// The warnings that you'd hear if you listened after the turn.
pub fn asked_warnings(turn: Turn) -> List<Warning> {
  turn.news.lines().filter_map(line => turn.warning(line, was_asked: true))
}

// Whether these lines tell of the room's closing.
fn Turn.tells_of_closing(self, lines: [Str], room: RoomId) -> Bool {
  name = words.capitalized(@chronicle.name(room))
  ["ticks, and darkens", "lets go of its last red", "has gone cold, and will not"].any(
    closing => lines.any(line => line.starts_with("{name} {closing}"))
  )
}

// What has been said of the rock, and hasn't come to pass yet.
pub data RockWatch {
  warnings: List<Warning> = [],
  stands_through: Moon = 0,
  overtaken: Size = 0,  // How many warnings were of a room that closed later in the same answer.
}

pub fn RockWatch.read(edit self, turn: Turn) {
  lines = turn.reply.lines()
  for at, line in lines {
    if turn.warning(line, was_asked: turn.line == "listen") is some(warning) {
      closes_later = turn.tells_of_closing(lines[at..], warning.face.room)
      expect warning.says_open == (closes_later or turn.after.heat.is_open(warning.face.room))
      if closes_later { @overtaken += 1 }
      @warnings.push(warning)
    } else if between(line, "With a groan, the ", " lets go") is some(face) {
      heap = between(line, "is called ", ".") else panic("the heap has a name")
      @see_slide(turn, turn.face(face), turn.room_named(heap))
    } else if line.contains(" groans, and leans") {
      @see_hold(turn, turn.room_named("t{line.cut_text(" groans").0[1..]}"))
    }
  }

  fallen = turn.after.mountain.pillows[turn.before.mountain.pillows.size..].count(
    pillow => pillow.origin is :fallen_from(_)
  )
  expect turn.reply.count("lets go, and slides") == fallen

  asked = asked_warnings(turn)
  is_sound = turn.news.contains("It will all stand")
  if is_sound { @stands_through = turn.after.moon + 6 }
  if turn.after.mountain.is_island() { return }
  expect (asked.size + if is_sound { 1 } else { 0 })
    == if turn.has_teller([:crab, :octopus], turn.after.moon) { 1 } else { 0 }
  expect asked.all(warning => warning.says_open == turn.after.heat.is_open(warning.face.room))
  @warnings.extend(asked)
  for warning in @warnings {
    expect warning.read_at + warning.moons > turn.after.moon
    if warning.read_at == turn.after.moon {
      expect warning.face.drop_after(turn) == 1  // So one pillow would prop it.
    }
  }
}

fn RockWatch.see_slide(edit self, turn: Turn, face: Face, heap: RoomId) {
  moon = turn.chronicle.rooms[heap].born
  above = turn.after.mountain.pillows[face.room]
  rubble = turn.after.mountain.pillows[heap]
  expect rubble.column == above.column.beside(face.side) and rubble.level == above.level - 1
  expect rubble.origin == :fallen_from(face.room) and not turn.after.heat.is_open(heap)
  expect turn.before.moon < moon <= turn.after.moon and moon > @stands_through
  expect moon % 9 == 7  // It weakened in a ninth moon, and had seven to go.
  if turn.has_teller([:crab, :octopus], moon - 1) {
    expect @warnings.any(warning => not warning.was_asked)
  }

  for warning in replace(edit @warnings, []) {
    // One answer may tell of both the warning and the slide.
    counted_from = if warning.read_at == turn.after.moon {
      turn.first_chance_to_warn(moon)
    } else {
      warning.read_at
    }

    expect warning.face == face and counted_from + warning.moons == moon
    if moon == turn.after.moon {
      has_let_sea_in = turn.reply.contains("The sea has got into {turn.chronicle.name(face.room)},")
      expect warning.foretells_sea(turn.after) == has_let_sea_in
    }
  }
}

fn RockWatch.see_hold(edit self, turn: Turn, room: RoomId) {
  for warning in replace(edit @warnings, []) {
    expect warning.face.room == room and warning.face.drop_after(turn) <= 0
    expect turn.before.moon < warning.read_at + warning.moons <= turn.after.moon
  }
}

pub fn check_rock(turns: [Turn]) {
  var watch = RockWatch {}
  for turn in turns { watch.read(turn) }
}

data Forecast { side: Side, moons: Int, read_at: Moon }

fn Turn.forecast(self, line: Str) -> Forecast? {
  moons = moons_in(try between(line, "\"In ", " the cold will come"))
  Forecast {
    side: side_named(try between(line, "come from the ", ".")),
    moons,
    read_at: @after.moon,
  }
}

// The current turns in the sixth moon of each year, as it was foretold to.
pub fn check_currents(turns: [Turn]) {
  var forecasts = List<Forecast>(), turning = 5
  for turn in turns {
    for line in turn.reply.lines() {
      if turn.forecast(line) is some(forecast) { forecasts.push(forecast) }
      side = (between(line, "turns, and comes from the ", ".")
          else between(line, "cold comes round to the ", "."))
        else continue
      expect turn.before.moon < turning <= turn.after.moon
      expect turn.after.sea.current(turning) == side_named(side)
      expect turn.after.sea.current(turning - 1) != side_named(side)
      if turn.has_teller([:tubeworms, :sponge], turning - 2) { expect not forecasts.is_empty() }
      for forecast in replace(edit forecasts, []) {
        // One answer may tell of both the forecast and the turn, two moons apart.
        counted_from = if forecast.read_at == turn.after.moon {
          turning - 2
        } else {
          forecast.read_at
        }

        expect forecast.side.name == side and counted_from + forecast.moons == turning
      }

      turning += 12
    }

    expect turning > turn.after.moon
    asked = turn.news.lines().filter_map(line => turn.forecast(line))
    if not turn.after.mountain.is_island() {
      expect asked.size
        == if turn.has_teller([:tubeworms, :sponge], turn.after.moon) { 1 } else { 0 }
    }

    for forecast in asked {
      expect forecast.read_at + forecast.moons == turning
      expect forecast.side == turn.after.sea.current(turning)
    }
  }
}
