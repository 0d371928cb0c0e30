// Describes where you are. Each function returns paragraphs, or one paragraph.
import ./bestiary { lore }
import ./chronicle { Chronicle }
import ./gifts { Gift }
import ./life { Kind }
import ./mountain { RoomId }
import ./place { Column, Direction, Side }
import ./words { capitalized, counted }
import ./world { World }
import ./event { moons_per_year }

// The passage is in danger when you have no more than this many moons to spare.
const safe_margin = 2

table depth(level: Size) -> Str {
  0    => "a thousand fathoms down"
  1    => "seven hundred fathoms down"
  2    => "four hundred fathoms down"
  3    => "two hundred fathoms down"
  4    => "forty fathoms down"
  5    => "just under the waves"
  else => "up in the air"
}

table purpose(gift: Gift) -> Str {
  :lining => "line"
  :brace  => "brace"
  :word   => "send the bird the name of"
}

pub fn heading(chronicle: Chronicle, room: RoomId) -> Text { chronicle.name(room).upper_ascii() }

// What lies around you, what it would take to rise, and how the passage is holding.
pub fn bearings(world: World, chronicle: Chronicle) -> List<Text> {
  around = exits(world, chronicle)
  [if is_at_top(world) { "{around} {footing(world)}" } else { around }, status(world, chronicle)]
}

// Neighbors that look alike share a sentence, as in "North and south, bare mud."
fn exits(world: World, chronicle: Chronicle) -> Text {
  var labels = Map<Text, List<Text>>()
  for side in Side.all {
    labels.get_or_insert(sight(world, chronicle, :toward(side)), []).push(side.name)
  }

  if world.way(:up) is :room(_) or world.neighbor(:up) is not none {
    labels[sight(world, chronicle, :up)] = ["above"]
  }

  if world.way(:down) is :room(_) { labels[sight(world, chronicle, :down)] = ["below"] }
  labels.map((seen, sides) => "{capitalized(words.listed(sides))}, {seen}.").join(" ")
}

pub fn sight(world: World, chronicle: Chronicle, direction: Direction) -> Text {
  match world.way(direction) {
    :room(room) => "{chronicle.name(room)} ({condition(world, room)})"
    :water(column) if world.resident(column) is some(kind) => lore(kind).name
    :water(_) if direction == :up => "the whole weight of the sea"
    :water(column) => ground(world, column)
    :seafloor => "the floor of the world"
  }
}

fn condition(world: World, room: RoomId) -> Str {
  if room == world.heat.vent {
    "the vent"
  } else if world.heat.is_open(room) {
    "open"
  } else {
    "cold"
  }
}

fn ground(world: World, column: Column) -> Text {
  level = world.mountain.pillows[world.heat.here].level
  drop = level - world.mountain.height(column)
  if drop > 0 { return "a drop of {words.number(drop)}" }
  if level == 0 { "bare mud" } else { "a level ledge" }
}

pub fn footing(world: World) -> Text {
  room = world.heat.here
  if world.way(:up) is :room(_) {
    return "Stone roofs you here. Work your way round it, or CRACK a new way up."
  }

  if world.can_bear_another(room) { return "Cold stone shoulders you, {prospect(world)}." }
  needed = world.footing_needed(room)
  "To rise, you need cold stone on {counted(needed, "side")}, and have it on {how_many(world.shoulders(room))}."
}

// Whether you can rise, given that you have the footing for it.
fn prospect(world: World) -> Text {
  if not world.is_fed() { return "but no fire comes to lift you" }
  kind = world.neighbor(:up) else return "and you could rise"
  "but your roof is the home of {lore(kind).name}"
}

fn status(world: World, chronicle: Chronicle) -> Text {
  date = "Year {world.moon / moons_per_year + 1}, moon {world.moon % moons_per_year + 1}"
  level = world.mountain.pillows[world.heat.here].level
  climb = if climb_report(world) is some(report) { " {report}" } else { "" }
  "[{date}, {depth(level)}. {passage_report(world, chronicle)}{climb}]"
}

fn passage_report(world: World, chronicle: Chronicle) -> Text {
  if not world.is_fed() { return "You are cut off. Only a CRACK will feed you now." }
  parting = world.parting_from(world.heat.vent) else return "The vent is at hand."
  closing = "closes at {chronicle.name(parting.room)} in {counted(parting.moons, "moon")}"
  if world.can_reach_vent(delay: safe_margin + 1) { return "Your passage {closing}." }
  if not world.can_reach_vent(delay: 0) {
    return "Your passage {closing}, too soon for you to flow back to the vent."
  }

  "YOUR PASSAGE IS NARROWING. It {closing}. Go back to the VENT."
}

// Your highest rooms are cooling too, while you're below them.
fn climb_report(world: World) -> Text? {
  if is_at_top(world) { return none }
  parting = try world.parting_from(world.highest_open_room())
  "The way to the TOP closes in {counted(parting.moons, "moon")}."
}

// Whether you're as high as any open room that you could get to.
fn is_at_top(world: World) -> Bool {
  world.mountain.pillows[world.highest_open_room()].level
    == world.mountain.pillows[world.heat.here].level
}

// A room's name, nature and history.
pub fn portrait(chronicle: Chronicle, room: RoomId) -> List<Text> {
  nature = chronicle.rooms[room].character.nature
  ["{heading(chronicle, room)}\n{nature} {chronicle.history(room)}"]
}

// The answer to PASSAGE: each open room, and how long it has.
pub fn passage(world: World, chronicle: Chronicle) -> List<Text> {
  route = world.passage() else []
  others = world.heat.open_rooms().filter(room => not route.has(room))
  var paragraphs = List<Text>()
  if not route.is_empty() {
    paragraphs.push(roster(world, chronicle, "Your passage:", route))
  }

  if not others.is_empty() {
    paragraphs.push(roster(world, chronicle, "Open, but off the passage:", others))
  }

  cold = world.mountain.pillows.size - world.heat.warmth.size
  paragraphs.push("You have left {counted(cold, "room")} as foundation.")
  paragraphs
}

fn roster(world: World, chronicle: Chronicle, title: Str, rooms: [RoomId]) -> Text {
  var text = "{title}"
  for room in rooms {
    state = match world.moons_left(room) {
      some(moons) => "which closes in {counted(moons, "moon")}"
      none if room == world.heat.here => "where you are"
      none => "which holds the vent"
    }

    text.add("\n- {chronicle.name(room)}, {state}")
  }

  text
}

// Says where a creature lives, as seen from a room.
pub fn address(world: World, chronicle: Chronicle, kind: Kind, room: RoomId) -> Text {
  home = world.life.creatures[kind].home
  from = world.mountain.pillows[room].column
  northward = match (home.north - from.north).sign() {
    1 => "north"
    -1 => "south"
    else => ""
  }

  eastward = match (home.east - from.east).sign() {
    1 => "east"
    -1 => "west"
    else => ""
  }

  bearing = if home == from { "on the stone above" } else { "{northward}{eastward} of" }
  "{capitalized(bearing)} {chronicle.name(room)}"
}

// How a creature is faring, or none if it hasn't come yet.
pub fn creature(world: World, chronicle: Chronicle, kind: Kind) -> Text? {
  if not world.life.creatures.has(kind) { return none }
  if world.life.has_gone(kind, world.moon) { return lore(kind).remnant.sight }
  stage = world.life.stage(kind, world.moon) else return grave(kind)
  "{address(world, chronicle, kind, world.heat.here)} is the home of {lore(kind).name}. You think of what last happened there. {lore(kind).of(stage)}"
}

fn grave(kind: Kind) -> Text {
  "You laid stone on {lore(kind).name}, and it is there still."
}

// A paragraph for each creature that has come, in order of arrival.
pub fn wishes(world: World, chronicle: Chronicle) -> List<Text> {
  if world.life.creatures.is_empty() { return ["No one has asked you for anything yet."] }
  world.life.creatures.map((kind, _) => wish(world, chronicle, kind))
}

pub fn wish(world: World, chronicle: Chronicle, kind: Kind) -> Text {
  creature = world.life.creatures[kind]
  if creature.is_buried { return grave(kind) }
  if world.gifts.given.has(kind) { return "You have had the gift of {lore(kind).name}." }
  if world.wishes.is_met(kind) { return offer(kind) }
  if world.life.has_gone(kind, world.moon) { return "The wish of {lore(kind).name} was never met." }

  site = "{address(world, chronicle, kind, world.heat.here)} is the place, {depth(world.mountain.height(creature.home))}, and only rooms at that depth count."
  tally = "{how_many(world.wishes.tally(kind))} of the {words.number(kind.wish.needed)}"
  time = counted(world.life.moons_to_stay(kind, world.moon), "moon")
  "{lore(kind).wish} {site} You have {tally}, and the wish lapses in {time}."
}

pub fn offer(kind: Kind) -> Text {
  "You may CALL {lore(kind).name} once, to {purpose(kind.gift)} the room that you are in."
}

fn how_many(count: Size) -> Text {
  if count == 0 { "none" } else { words.number(count) }
}
