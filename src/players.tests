// Plays whole games by typing, and keeps each turn for other tests to look over.
import random
import ./chronicle { Chronicle }
import ./game { Game }
import ./life { Kind }
import ./mountain { RoomId }
import ./place { Side }
import ./world { World }

pub data Turn {
  line: Text,
  reply: Text,
  news: Text,  // What you'd be told if you listened next.
  before: World,
  after: World,
  chronicle: Chronicle,  // As it stands after the turn.
}

pub fn Turn.room_named(self, name: Str) -> RoomId {
  @chronicle.rooms.find_where(room => room.name == name) else panic("a room has that name")
}

// Whether one of these creatures had come by that moon, and is still spared after the turn.
pub fn Turn.has_teller(self, kinds: [Kind], moon: Int) -> Bool {
  kinds.any(
    kind => @after.life.creatures.get(kind) is some(creature)
      and creature.arrived <= moon
      and not creature.is_buried
  )
}

// Each year's crossing is told with one of these.
pub const bird_passings: List<Text> = [
  "the bird crosses",
  "the bird's season",
  "two wings go over",
  "round the world again",
]

pub const worms_wish = "The tubeworms have a wish. They would have open rooms beside them on two sides, and be warm. For that they will line a room against the cold."

// With seed 0, this brings you to the Lantern Court in the moon that the octopus comes.
pub const to_the_octopus = "e, a, u, e, a, n, a, n, a, u, e, a, n, a, u"

pub data Sitting { game: Game, turns: List<Turn> = [] }

pub fn Sitting.new(seed: u32) -> Sitting { Sitting { game: Game.new(seed) } }

pub fn Sitting.type_line(edit self, line: Str) {
  if @game.is_over() { return }
  before = @game.world
  reply = @game.answer(line).join("\n")
  news = if @game.is_over() { "" } else { @game.answer("listen").join("\n") }
  @turns.push(Turn { line, reply, news, before, after: @game.world, chronicle: @game.chronicle })
}

// Types the commands, which are separated by commas, and returns the answer to the last.
pub fn Sitting.say(edit self, commands: Str) -> Text {
  for line in commands.split(',') {
    expect not @game.is_over()
    @type_line(line.trim())
  }

  @last_reply()
}

pub fn Sitting.last_reply(self) -> Text { @turns.last()?.reply else "" }

// All the answers so far.
pub fn Sitting.story(self) -> Text { @turns.map(turn => turn.reply).join("\n") }

pub fn Sitting.take_care(edit self) { @type_line(careful_move(@game.world, @last_reply())) }

// Somebody who heeds the warnings, builds on the nearest flank and spares everyone.
fn careful_move(world: World, last_reply: Str) -> Text {
  here = world.heat.here
  if not world.is_fed() { return "crack" }
  if last_reply.contains("NARROWING") { return "vent" }
  if here != world.highest_open_room() {
    return if is_new(world, last_reply) { "abandon" } else { "top" }
  }

  if world.way(:up) is :room(_) { return "crack" }
  if world.can_bear_another(here) {
    return if world.neighbor(:up) is none { "up" } else { "wait" }
  }

  column = world.mountain.pillows[here].column
  free_sides = Side.all.filter(
    side => world.way(:toward(side)) is :water(_) and world.neighbor(:toward(side)) is none
  )
  side = free_sides.max_by(side => world.mountain.height(column.beside(side))) else return "wait"
  side.name
}

pub fn Sitting.court(edit self, kind: Kind) {
  if courting_move(@game.world, kind) is some(line) { @type_line(line) } else { @take_care() }
}

// Somebody who heeds no warning, but lies beside or builds around a creature that has a wish.
fn courting_move(world: World, kind: Kind) -> Text? {
  if not world.is_fed() { return none }
  if not world.life.is_at_home(kind, world.moon) or world.wishes.is_met(kind) { return none }
  if kind is :octopus | :turtle {
    return if world.wishes.tally(kind) > 0 { "wait" } else { none }
  }

  home = world.life.creatures[kind].home
  column = world.mountain.pillows[world.heat.here].column
  gaps = Side.all
    .map(side => home.beside(side))
    .filter(gap => world.mountain.height(gap) <= world.mountain.height(home))
  gap = try gaps.min_by(gap => gap.distance(column))
  sides = Side.all.filter(side => match world.way(:toward(side)) {
    :room(room) => world.heat.is_open(room)
    else => world.neighbor(:toward(side)) is none
  })

  // Of two ways that are as short, new stone is likelier to get round an obstacle.
  side = try sides.min_by(
    side => (column.beside(side).distance(gap), world.way(:toward(side)) is :room(_))
  )
  side.name
}

fn is_new(world: World, last_reply: Str) -> Bool {
  world.heat.here != world.heat.vent and last_reply.contains("\nTHE ")
}

pub table Verb | text: Str {
  go           | "go"
  abandon      | "abandon"
  bury         | "bury"
  look         | "look"
  call         | "call"
}

pub table Object | text: Str {
  nothing        | ""
  north          | "north"
  east           | "east"
  south          | "south"
  west           | "west"
  up             | "up"
  down           | "down"
  vent           | "vent"
  top            | "top"
  hearth         | "hearth"
  anvil          | "anvil"
  scree          | "scree"
  worms          | "worms"
  octopus        | "octopus"
}

pub type Word = back | wait | prop | crack | listen | map | passage | wishes | help
pub type Stretch = Int where 1 <= it <= 20

pub type Move =
  | phrase(Verb, Object)
  | word(Word)
  | take_care(Stretch)
  | idle(Stretch)
  | court(Kind, Stretch)
  | call_everyone
  | prop_as_you_build(Stretch)

// A long game that mixes building, courting and journeys, so that even the hard wishes are met.
pub fn courtship(seed: Int) -> List<Move> {
  var dice = random.new(u32(seed)), moves = List<Move>()
  for _ in 0..12 {
    for kind in Kind.all { moves.push(:court(kind, 1 + dice.below(6))) }
    moves.push(:call_everyone)
    moves.push(:phrase(:go, if dice.below(2) == 0 { :vent } else { :top }))
    moves.push(:take_care(1 + dice.below(8)))
    moves.push(:call_everyone)
  }

  moves
}

// Makes the moves, and then finishes with up to fifty cracks.
pub fn play(seed: u32, moves: [Move]) -> Sitting {
  var sitting = Sitting.new(seed)
  for move in moves {
    match move {
      :phrase(verb, object) => sitting.type_line("{verb.text} {object.text}")
      :word(word) => sitting.type_line(word.name)
      :take_care(count) => for _ in 0..count { sitting.take_care() }
      :court(kind, count) => for _ in 0..count { sitting.court(kind) }
      :call_everyone => for kind in Kind.all { sitting.type_line("call {kind.name}") }
      :prop_as_you_build(count) => for _ in 0..count {
        sitting.take_care()
        if sitting.turns.last() is some(turn) and turn.news.contains(" face of ") {
          sitting.type_line("prop")
        }
      }
      :idle(count) => for _ in 0..count { sitting.type_line("wait") }
    }
  }

  for _ in 0..50 { sitting.type_line("crack") }
  sitting
}
