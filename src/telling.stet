// Puts the world's events into words.
import ./bestiary { lore }
import ./chronicle { Chronicle }
import ./event { Entry, Moon, Refusal, Slide, moons_per_year }
import ./life { Kind }
import ./mountain { RoomId }
import ./place { Direction }
import ./sea
import ./view
import ./voices
import ./words { capitalized, in_turn }
import ./world { World }

pub const opening: List<Text> = [
  "SOMEWHERE FOR THE BIRD",
  "In the beginning there was water, and it was everywhere, and it was finished. Nothing stood out of it. Nothing had been left over to stand.",
  "But there was one bird. No one knows how she was overlooked. She had been flying since the first morning, and once in every year she came round the world to the same empty place, and looked down, and went on.",
  "And under that place, under the water and under the floor of the water, there was a heat that could not sleep. That is you. You lean on the dark until it gives.",
]

pub const invitation = "Type a direction, such as NORTH, and you will swell that way. You cannot go UP without cold stone to lean on, so there are rooms that you must make only to ABANDON. HELP tells the rest."

pub const parting =
  "You sink back under the floor of the sea. You are patient, and she is still flying."

pub const help: List<Text> = [
  "A room cools once you leave it, and then closes forever. You can bud only while open rooms join you to the vent, so go back and warm them. But you can rise only where cold stone stands beside you, so let the others go. The air is six rooms above the floor.",
  """
    These take a moon, and a journey takes one for every two rooms:
    - NORTH, EAST, SOUTH, WEST, UP, DOWN (N, E, S, W, U, D): bud, or flow
    - BACK (B): return to the room that this one came from
    - VENT (V), TOP (T), or a room's name: travel there, warming the way
    - ABANDON (A): draw back, and leave this room as cold foundation
    - ABANDON EAST, or a name: let that room go cold
    - BURY EAST: bud there, even though something lives there
    - CALL CRAB, or another creature: spend its gift on this room
    - PROP: bud a cold pillow under the weak face that you were told of
    - WAIT (Z): let a moon go by
    """,
  """
    This takes a year, and every open room, but it never fails:
    - CRACK: find a new vent
    """,
  """
    These take no time:
    - LOOK (L), LOOK EAST, LOOK and a name: see a room or a creature
    - LISTEN: ask the creatures for their news
    - MAP (M): see the shape of what you have made
    - PASSAGE (P): list the open rooms, and how long each has
    - WISHES: see what each creature wants, and who owes you a gift
    - HELP, QUIT
    """,
]

const buddings: List<Text> = [
  "You split your crust and swell",
  "Your skin parts, and you press",
  "A red seam opens, and you pour",
  "You gather yourself and break",
  "You lean until the rind gives, and spill",
]

const closings: List<Text> = [
  "ticks, and darkens, and is stone",
  "lets go of its last red, and closes",
  "has gone cold, and will not open again",
]

const farewells: List<Text> = [
  "It blackens, and takes up its load.",
  "It will never be warm again, and it will never give way.",
  "The sea comes in close, and makes it hard.",
  "It was a room. Now it is ground.",
  "It closes like an eye.",
]

const stillnesses: List<Text> = [
  "You lie still, and glow, and a moon goes by.",
  "You wait. It is what stone is best at, and you are learning.",
  "A moon goes by. The sea moves a little in its sleep.",
]

const crossings: List<Text> = [
  "Far overhead, the bird crosses. She looks down, and it is water.",
  "It is the bird's season. She comes, and looks, and goes on.",
  "Above the sea, two wings go over, and do not stop.",
  "The bird comes round the world again. There is nowhere, and she goes on.",
]

pub fn stillness(world: World) -> Text { in_turn(stillnesses, world.moon) }

// Tells one command's events. `world` and `chronicle` are as they stand after all of them.
pub fn tell(world: World, chronicle: Chronicle, entries: [Entry]) -> List<Text> {
  var paragraphs = journey(chronicle, entries)
  for entry in entries { paragraphs.append(tell_entry(world, chronicle, entry)) }
  paragraphs
}

// All the rooms that you entered share one sentence.
fn journey(chronicle: Chronicle, entries: [Entry]) -> List<Text> {
  var names = List<Text>()
  for entry in entries {
    if entry.event is :entered(room) { names.push(chronicle.name(room)) }
  }

  last = names.pop() else return []
  if names.is_empty() { return ["You flow into {last}."] }
  ["You flow through {words.listed(names)}, warming the way, and come to {last}."]
}

fn tell_entry(world: World, chronicle: Chronicle, entry: Entry) -> List<Text> {
  match entry.event {
    :budded(room, direction) => [budding(world, room, direction), birth(chronicle, room)]
    :entered(_) => []
    :cooled(room) => ["{capitalized(chronicle.name(room))} {in_turn(closings, room)}."]
    :abandoned(room) => [
      "You take your heat out of {chronicle.name(room)}. {in_turn(farewells, room)}",
    ]
    :sank(_) => [
      "You let go of every room, and sink, and feel along the underside of all that you have made. Cold stone will not have you back. But between stone and stone there is always a crack.",
    ]
    :cracked(room) if world.mountain.is_island() => [
      "You find it, and force it, and it goes all the way.",
      birth(chronicle, room),
    ]
    :cracked(room) => [
      "You find it, and force it, and come up into a new vent.",
      birth(chronicle, room),
      "It has taken all you had. For a year you can only lie there, and fill.",
    ]
    :current_turned(side) if entry.moon >= 2 * moons_per_year => [
      "The cold comes round to the {side.name}.",
    ]
    :current_turned(side) => [
      "The cold current turns, and comes from the {side.name}. Rooms that are bare on that side will close the sooner.",
    ]
    :slid(slide) => [landslide(chronicle, slide)]
    :propped(room, fault) => [
      "You send a thread of yourself down the {fault.side.name} face of {chronicle.name(fault.room)}, and bud at its foot, and let it go cold.",
      birth(chronicle, room),
    ]
    :settled(kind, room) => [
      "{view.address(world, chronicle, kind, room)}, {lore(kind).early}",
      asking(world, kind),
    ]
    :aged(kind, stage) => [lore(kind).of(stage)]
    :wish_met(kind) => ["{lore(kind).thanks} {view.offer(kind)}"]
    :gave(kind, room) => [giving(world, kind, chronicle.name(room), entry.moon)]
    :shaken(_) if world.mountain.is_island() => []
    :shaken(kind) => [lore(kind).shaken]
    :buried(kind, _) => [lore(kind).burial]
    :held(room) => [
      "{capitalized(chronicle.name(room))} groans, and leans on the stone at its foot, and holds.",
    ]
    :heard(news) => [voices.speak(world.life, chronicle, news, said: entry.moon, now: world.moon)]
    :bird_crossed => [in_turn(crossings, sea.crossings(entry.moon) - 1)]
    :bird_told(room) => [
      "She has been told of {chronicle.name(room)}. She says it over as she flies.",
    ]
    :cut_off => [
      "The long pulse from below falters, and stops. Your passage has closed. You are a little heat in a stone, a long way from the fire.",
      "But the fire has not gone anywhere. Type CRACK, and find another way up.",
    ]
  }
}

// The first wish that you hear also names the command for wishes.
fn asking(world: World, kind: Kind) -> Text {
  hint = if world.life.first_to_come() == kind { " Type WISHES to see how it stands." } else { "" }
  "{lore(kind).wish}{hint}"
}

fn giving(world: World, kind: Kind, room: Str, moon: Moon) -> Text {
  giver = if world.life.has_gone(kind, moon) { lore(kind).remnant.name } else { lore(kind).name }
  gift = match kind.gift {
    :lining => "A white lining creeps over {room}. The sea can hardly get at it now, unless a face should slide."
    :brace =>
      "Small stones are brought, one by one, and wedged about {room}. It will need less to lean on."
    :word => "The name of {room} goes up through the water, to wait for the bird."
  }

  "You call {giver}. {gift}"
}

fn landslide(chronicle: Chronicle, slide: Slide) -> Text {
  name = chronicle.name(slide.room)
  var told = "With a groan, the {slide.side.name} face of {name} lets go, and slides. The heap where it stops is called {chronicle.name(slide.rubble)}. {chronicle.rooms[slide.rubble].character.nature}"
  if slide.is_breach {
    told.add(" The sea has got into {name}, and is drinking its heat.")
  }

  if slide.took_lining { told.add(" The lining has gone down with the face.") }
  told
}

fn birth(chronicle: Chronicle, room: RoomId) -> Text {
  "{view.heading(chronicle, room)}\n{chronicle.rooms[room].character.nature}"
}

fn budding(world: World, room: RoomId, direction: Direction) -> Text {
  :toward(side) =
    direction else return "You set your back against the cold stone, and split your roof, and rise."
  pillow = world.mountain.pillows[room]
  has_fallen =
    pillow.origin is :budded_from(parent) and world.mountain.pillows[parent].level > pillow.level
  landing = match world.mountain.room_at(pillow.column, pillow.level - 1) {
    some(_) => "the stone below"
    none => "the floor of the sea"
  }

  fall = if has_fallen {
    ", over the edge, and down, until you come to rest on {landing}"
  } else {
    ""
  }

  "{in_turn(buddings, room)} {side.name}ward{fall}."
}

pub fn refusal(world: World, chronicle: Chronicle, reason: Refusal) -> Text {
  match reason {
    :cold_stone(room) =>
      "{capitalized(chronicle.name(room))} has gone cold, and what is cold stays cold."
    :seafloor => "Below is only where you came from. Nothing there needs an island."
    :no_passage => "You press, and nothing comes. No open passage joins you to the vent. Type CRACK to find another way up."
    :unshouldered => "You would only slump. {view.footing(world)} Bud to one side, and ABANDON what you have made, until cold stone stands level with you."
    :inhabited(kind, direction) => {
      wait = words.counted(world.life.moons_to_stay(kind, world.moon), "moon")
      "{lore(kind).plea} The place will be free in {wait}. You can build elsewhere, or WAIT, or BURY {direction.word().upper_ascii()}."
    }
    :nobody_there => "No one lives in your way there."
    :already_there => "You are there already."
    :out_of_reach(room) => "Cold stone lies between you and {chronicle.name(room)}."
    :no_way_back if world.heat.here == world.heat.vent =>
      "This is the vent. There is no further back."
    :no_way_back => "There is no open way back to the vent. Type CRACK to find another way up."
    :passage_is_failing(room) => "If you gave up {chronicle.name(room)} now, the rest of your passage would close before you could warm it. Leave it open for now."
    :no_refuge(usual) => "If you gave up {chronicle.name(world.heat.here)} now, you would draw back into {chronicle.name(usual)}, and be cut off there. Leave it open for now."
    :is_vent => "The vent will not go cold while you draw on it."
    :is_passage(room) =>
      "All your fire comes through {chronicle.name(room)}. You cannot give it up from here."
    :nobody_to_call => "Call whom? WISHES tells who owes you a gift."
    :not_owed(kind) => view.wish(world, chronicle, kind)
    :wasted_on(room) =>
      "That gift would be wasted on {chronicle.name(room)}. Keep it for another room."
    :nothing_to_prop => "You know of no face that needs a prop."
  }
}
