// Wishes, in plain cases and then against a model that follows a game moon by moon from its
// chronicle.
import ./bestiary { lore }
import ./chronicle { Room }
import ./event { Moon }
import ./mountain { RoomId }
import ./players { Move, Sitting, Turn, play, to_the_octopus, worms_wish }
import ./view
import ./words

test "each creature tells its wish straight after it arrives" {
  var sitting = Sitting.new(0), story = ""
  while not sitting.game.is_over() { story.add(sitting.say("crack")) }
  for told in [
    "live on you alone.\n{worms_wish} Type WISHES to see how it stands.\n",
    "each dawn they return.\nThe lanternfish have a wish. They would have cold stone beside them on three sides, and sleep in still water. For that they will carry a room's name to the bird.\n",
    "and moves in.\nThe crab has a wish. He would have cold stone beside him on three sides, and only one door to guard. For that he will brace a room, so that you can rise from it sooner.\n",
    "not eat again.\nThe octopus has a wish. She would have you lie beside her for three moons together, for it is long, and no one comes. For that she will brace a room, so that you can rise from it sooner.\n",
    "go in to look.\nThe sponge has a wish. It would have open rooms beside it on two sides, so that the shrimp can see the glass shine. For that it will line a room against the cold.\n",
    "nowhere to put.\nThe turtle has a wish. She would have you lie beside her for three moons together, and dream that you are sand. For that she will carry a room's name to the bird.\n",
  ] {
    expect story.count(told) == 1
  }
}

test "WISHES tells where a wish is to be met, how it stands and when it lapses" {
  var sitting = Sitting.new(0)
  expect sitting.say("wishes") == "No one has asked you for anything yet."
  expect sitting.say("north, north, wishes")
    == "{worms_wish} Southwest of the Loaf is the place, a thousand fathoms down, and only rooms at that depth count. You have one of the two, and the wish lapses in forty-five moons."
  expect sitting.say("back, west").contains(
    "everything.\nThe tubeworms are warm on two sides at once, and can think of nothing else to want. You may CALL the tubeworms once, to line the room that you are in.\n"
  )
}

test "a wish can be met as its creature arrives, and stays met while others lapse" {
  var sitting = Sitting.new(0)
  expect sitting.say("north, west").contains("how it stands.\nThe tubeworms are warm on two sides")
  [worms, fish, crab] =
    sitting.say("crack, crack, crack, crack, wishes").lines() else panic("three have come")
  expect worms == "You may CALL the tubeworms once, to line the room that you are in."
  expect fish == "The wish of the lanternfish was never met."
  expect crab.ends_with(
    "rise from it sooner. Southeast of the Knee is the place, a thousand fathoms down, and only rooms at that depth count. You have two of the three, and the wish lapses in twenty-eight moons."
  )
}

test "the octopus counts only moons that you spend beside her one after another" {
  var sitting = Sitting.new(0)
  expect sitting.say("{to_the_octopus}, wait, wishes").ends_with(
    "North of the Lantern Court is the place, two hundred fathoms down, and only rooms at that depth count. You have two of the three, and the wish lapses in twenty moons."
  )
  expect sitting.say("east, wishes")
    .ends_with("none of the three, and the wish lapses in nineteen moons.")
  expect not sitting.say("abandon, vent, top, wait").contains("CALL")
  expect sitting.say("wait").contains(
    "The octopus lays the tip of one arm on your crust, and leaves it there as long as she can bear. You may CALL the octopus once, to brace the room that you are in."
  )
}

test "a wish that's met in the moon that the bird crosses is told before her crossing" {
  var sitting = Sitting.new(4647)
  expect sitting.say("north, abandon, up, wait, down, west, wait, back, east, south").contains(
    "You may CALL the tubeworms once, to line the room that you are in.\nFar overhead, the bird crosses. She looks down, and it is water.\nThe lanternfish come down"
  )
  expect sitting.say("wishes").starts_with("You may CALL the tubeworms once,")
}

table thanks(kind: Kind) -> Str {
  :tubeworms   => "The tubeworms are warm on two sides at once"
  :lanternfish => "The water goes still around the lanternfish"
  :crab        => "The crab walks round his walls"
  :octopus     => "The octopus lays the tip of one arm on your crust"
  :sponge      => "Your light goes into the sponge from two sides"
  :turtle      => "The turtle sighs, and digs a little"
}

// What you do is dated before its moon passes, and what the sea does is dated after.
fn Room.stands_in(self, moon: Moon) -> Bool {
  if @origin is :fallen_from(_) { @born <= moon } else { @born < moon }
}

fn Room.is_cold_in(self, moon: Moon) -> Bool {
  @origin is :fallen_from(_)
    or @memories.any(
      memory => memory.deed is :propped(_)
        or (memory.deed == :cooled and memory.moon <= moon)
        or (memory.deed == :abandoned and memory.moon < moon)
    )
}

// Where you were at the end of that moon. A journey names its rooms, and covers two in a moon.
fn Turn.whereabouts(self, moon: Moon) -> RoomId {
  if moon == @after.moon { return @after.heat.here }
  route = @reply.lines()[0].strip_prefix("You flow through ") else return @after.heat.here
  names = route.cut_text(", warming").0.replace(" and ", ", ")
  @room_named(names.split_text(", ").list()[2 * (moon - @before.moon) - 1])
}

fn Turn.rooms_beside(self, home: Column, moon: Moon) -> List<RoomId> {
  pillows = @after.mountain.pillows
  standing = List
    .filled_by(pillows.size, id => RoomId(id))
    .filter(id => @chronicle.rooms[id].stands_in(moon))
  level = standing.count(id => pillows[id].column == home)
  standing.filter(id => pillows[id].level == level and pillows[id].column.distance(home) == 1)
}

// How many sides or moons the creature has, and the moon in which its wish was met.
data Reckoning { count: Int = 0, met_in: Moon? = none }

fn Reckoning.follow(edit self, turn: Turn, kind: Kind) {
  creature = turn.after.life.creatures.get(kind) else return
  for moon in turn.before.moon + 1..=turn.after.moon {
    if creature.is_buried or @met_in is not none { return }
    if not (creature.arrived <= moon < creature.arrived + kind.lifespan) { continue }
    beside = turn.rooms_beside(creature.home, moon)
    cold = beside.count(id => turn.chronicle.rooms[id].is_cold_in(moon))
    (count, needed) = match kind {
      :tubeworms | :sponge => (beside.size - cold, 2)
      :lanternfish | :crab => (cold, 3)
      :octopus | :turtle => (if beside.has(turn.whereabouts(moon)) { @count + 1 } else { 0 }, 3)
    }

    @count = count
    if count >= needed { @met_in = moon }
  }
}

const depths = ["a thousand", "seven hundred", "four hundred", "two hundred", "forty"]

// WISHES has the creature's paragraph in its place, and it says the first thing that applies.
fn check_paragraph(turn: Turn, kind: Kind, model: Reckoning) {
  world = turn.after
  creature = world.life.creatures.get(kind) else return
  arrivals = Kind.all
    .filter(other => world.life.creatures.has(other))
    .sorted_by(other => world.life.creatures[other].arrived)
  paragraphs = view.wishes(world, turn.chronicle)
  expect paragraphs.size == arrivals.size
  told = paragraphs[arrivals.find(kind) else panic("it has come")]
  name = lore(kind).name
  left = creature.arrived + kind.lifespan - world.moon
  if creature.is_buried {
    expect told == "You laid stone on {name}, and it is there still."
  } else if world.gifts.given.has(kind) {
    expect model.met_in is not none and told == "You have had the gift of {name}."
  } else if model.met_in is not none {
    expect told.starts_with("You may CALL {name} once, to ")
  } else if left <= 0 {
    expect told == "The wish of {name} was never met."
  } else {
    level = world.mountain.pillows.count(pillow => pillow.column == creature.home)
    had = ["none", "one", "two"][model.count]
    expect told.starts_with(lore(kind).wish)
    expect level >= depths.size or told.contains("is the place, {depths[level]} fathoms down,")
    expect told.contains("You have {had} of the ")
    expect told.ends_with("lapses in {words.counted(left, "moon")}.")
  }
}

fn check_wish(sitting: Sitting, kind: Kind) {
  var model = Reckoning {}
  for turn in sitting.turns {
    model.follow(turn, kind)
    is_newly_met = model.met_in is some(moon) and moon > turn.before.moon
    expect turn.reply.count(thanks(kind)) == if is_newly_met { 1 } else { 0 }
    expect turn.after.wishes.is_met(kind) == (model.met_in is not none)
    if not turn.after.mountain.is_island() { check_paragraph(turn, kind, model) }
  }
}

test "a wish is met exactly when the table says, you're told once, and WISHES is true" (
  seed: u32,
  moves: List<Move>,
) {
  sitting = play(seed, moves)
  for kind in Kind.all { check_wish(sitting, kind) }
}

test "every wish can be met, and some are met partway through a journey or a crack" {
  var met = Set<Kind>(), lines = Set<Text>()
  for seed in 0..40 {
    sitting = play(u32(seed), players.courtship(seed))
    for kind in Kind.all {
      check_wish(sitting, kind)
      turn = sitting.turns.first_where(turn => turn.reply.contains(thanks(kind))) else continue
      met.add(kind)
      if turn.after.moon > turn.before.moon + 1 { lines.add(turn.line) }
    }
  }

  expect met == Set.of(Kind.all)
  expect lines.has("crack") and (lines.has("vent") or lines.has("top"))
}
