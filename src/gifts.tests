// Gifts, in plain cases and then against a ledger that's kept from the words of each answer alone.
import ./bestiary { lore }
import ./players { Move, Sitting, Turn, bird_passings, play, to_the_octopus }
import ./view
import ./words

test "CALL is refused until a gift is owed and would be of use, and spends it once" {
  var sitting = Sitting.new(0)
  for line in ["call crab", "call", "call north", "call hearth"] {
    expect sitting.say(line) == "Call whom? WISHES tells who owes you a gift."
  }

  standing = sitting.say("north, north, wishes")
  expect sitting.say("call worms") == standing
  expect sitting.say("back, west, vent, call worms")
    == "That gift would be wasted on the Hearth. Keep it for another room."
  expect sitting.say("north, call the tubeworms").starts_with(
    "You call the tubeworms. A white lining creeps over the Cradle. The sea can hardly get at it now, unless a face should slide.\nSouthwest of the Hearth, a shoal"
  )
  expect sitting.say("call worms") == "You have had the gift of the tubeworms."
  expect sitting.say("vent, look cradle").ends_with(
    "You came back to it three times. It was lined in the first year, as a gift from the tubeworms."
  )
}

test "burial forfeits a gift that's owed, and undoes none that was given" {
  var sitting = Sitting.new(0)
  has_called = each(true, false)
  _ = sitting.say(if has_called { "north, west, call worms" } else { "north, west" })
  expect sitting.say("bury south, call worms")
    == "You laid stone on the tubeworms, and it is there still."
  expect sitting.say("wishes") == "You laid stone on the tubeworms, and it is there still."
  expect sitting.game.world.gifts.holds(2, :lining) == has_called
}

test "an owed gift outlasts cracks, and kin honor it" {
  var sitting = Sitting.new(0)
  expect sitting.say("north, west, crack, crack, crack, crack, call lanternfish")
    == "The wish of the lanternfish was never met."
  expect sitting.say("west, call worms")
    .starts_with("You call the kin of the tubeworms. A white lining creeps over the Black Mirror.")
  expect sitting.say("look")
    .contains("It was lined in the fifth year, as a gift from the tubeworms.")
}

test "HELP tells of wishes and gifts" {
  var sitting = Sitting.new(0)
  help = sitting.say("help")
  expect help.contains("- WISHES: ") and help.contains("- CALL CRAB")
}

test "a lined room cools slowly, and every forecast says so" {
  var sitting = Sitting.new(0)
  expect sitting.say("north, north, back, west, vent, north, call worms, vent, passage").contains(
    "- the Cradle, which closes in twenty-nine moons\n- the Loaf, which closes in four moons\n"
  )
  for _ in 0..28 { _ = sitting.say("wait") }
  expect sitting.say("passage").contains("- the Cradle, which closes in one moon")
  expect sitting.say("wait").contains("The Cradle lets go of its last red")
}

// With seed 0, this lines the Knee, whose west face slides ten moons later.
const line_the_knee = "north, west, abandon, abandon, up, call worms"

test "a slide takes a lining, and the forecast is put right" {
  var sitting = Sitting.new(0)
  expect sitting.say("{line_the_knee}, vent").contains("TOP closes in twenty-nine moons.")
  expect sitting.say("z, z, z, z, z, z, z, z, passage").contains("closes in twenty-one moons")
  reply = sitting.say("wait")
  expect reply.contains("is drinking its heat. The lining has gone down with the face.\n")
  expect reply.contains("TOP closes in four moons.")
  expect sitting.say("look knee").contains(
    "It was lined in the first year, as a gift from the tubeworms. In the first year, the lanternfish"
  )
}

test "a slide takes a lining even with you in the room, but you aren't told of a cold one" {
  var sitting = Sitting.new(0)
  is_open = each(true, false)
  _ = sitting.say("{line_the_knee}, {if is_open { "wait" } else { "abandon" }}")
  reply = sitting.say("z, z, z, z, z, z, z, z, z")
  expect reply.contains("face of the Knee lets go") and not reply.contains("The sea has got into")
  expect reply.contains("never warm. The lining has gone down with the face.") == is_open
  if is_open {
    // Bare on all four sides, it loses 8 a moon again.
    expect sitting.say("down").contains("TOP closes in seven moons.")
  }
}

test "a brace lets you rise with a side fewer, from that room alone" {
  var sitting = Sitting.new(0)
  expect sitting.say("{to_the_octopus}, z, e, a, vent, top, z, z, down, call octopus")
    == "That gift would be wasted on the Snowfield. Keep it for another room."
  expect sitting.say("up").contains("on three sides, and have it on one.")
  reply = sitting.say("call octopus")
  expect reply.starts_with(
    "You call the octopus. Small stones are brought, one by one, and wedged about the Lantern Court. It will need less to lean on.\n"
  )
  expect reply.contains("on two sides, and have it on one.")
  expect sitting.say("up")
    .contains("You would only slump. To rise, you need cold stone on two sides")
  expect sitting.say("s, a, s, a, vent, top, s").contains("on three sides, and have it on none.")
  expect sitting.say("abandon").contains("Cold stone shoulders you, and you could rise.")
  expect sitting.say("up").contains("THE BLUE ROOM")
}

// With seed 2, this meets the wishes of the tubeworms, the lanternfish and the crab, by moon 20.
const to_the_sleeper = "n, a, s, e, a, hearth, u, w, a, s, s, w, a, n, a, u, w, w, n, a"

test "a word can be sent while you're cut off, and reaches the bird at her next crossing" {
  var sitting = Sitting.new(2)
  expect sitting.say(to_the_sleeper).contains(
    "The crab walks round his walls, and knocks on each, and has no complaint. It unsettles him. You may CALL the crab once, to brace the room that you are in."
  )
  expect sitting.say("call crab")
    == "That gift would be wasted on the Sleeper. Keep it for another room."
  expect sitting.say("z, z, z, z, z, z, z, z, z, z").contains("You are cut off.")
  expect sitting.say("call fish").starts_with(
    "You call the lanternfish. The name of the Sleeper goes up through the water, to wait for the bird.\n"
  )
  expect sitting.say("z, z, z").contains(
    "and do not stop.\nShe has been told of the Sleeper. She says it over as she flies.\nThe lanternfish come down"
  )
  expect sitting.say("wishes").lines() == [
    "You may CALL the tubeworms once, to line the room that you are in.",
    "You have had the gift of the lanternfish.",
    "You may CALL the crab once, to brace the room that you are in.",
  ]
}

test "a word reaches the bird in the very moon that it's sent, and only once" {
  var sitting = Sitting.new(2)
  expect sitting.say("{to_the_sleeper}, wait, call fish")
    .contains("She has been told of the Sleeper.")
  expect not sitting.say("crack").contains("She has been told")
}

// With seed 2, this meets every wish, and spends every gift but the turtle's.
const to_the_turtle: List<Text> = [
  "n, a, s, e, a, hearth, u, call tubeworms, w, a, s, s, w, a, n, a, u, w, w, n, a, anvil",
  "call lanternfish, n, a, u, n, a, s, a, u, call crab, w, a, n, n, e, e, s, hearth, loom",
  "call sponge, z, call octopus, w, a, e, a, e, loom, u, call octopus, n, a, e, a, u, z, z",
]

test "the closing passage tells of every gift, and of the names that she knows" {
  var sitting = Sitting.new(2)
  _ = sitting.say(to_the_turtle.join(","))
  story = sitting.story()
  for told in [
    "The water goes still around the lanternfish, and they put out their lights, one by one, and sleep. You may CALL the lanternfish once, to send the bird the name of the room that you are in.",
    "Your light goes into the sponge from two sides, and does not come out. The shrimp hold still. You may CALL the sponge once, to line the room that you are in.",
    "The turtle sighs, and digs a little, and is for a moment on a beach. You may CALL the turtle once, to send the bird the name of the room that you are in.",
    "That gift would be wasted on the Loom. Keep it for another room.",
    "You call the kin of the octopus. Small stones are brought, one by one, and wedged about the Honeycomb.",
  ] {
    expect story.count(told) == 1
  }

  ending = sitting.say("call turtle, n, a, s, a, hearth, net of light, e, a, s, a, u")
  for told in [
    "five times. Its name was sent to the bird in the sixth year, as a gift from the turtle. It knew the turtle.",
    "four times. It was braced in the fifth year, as a gift from the octopus. It bears a scar.",
    "eight times. It was braced in the third year, as a gift from the crab. It was lined in the fourth year, as a gift from the sponge. It knew",
    "It was lined in the first year, as a gift from the tubeworms. It bears a scar. Its name was sent to the bird in the second year, as a gift from the lanternfish.",
    "\nShe knows none of their names but what you sent her: the Anvil and the Net of Light. She knows that it does not move,",
  ] {
    expect ending.count(told) == 1
  }
}

test "she knows a name that was sent after her last crossing" {
  var sitting = Sitting.new(2)
  _ = sitting.say("{to_the_turtle.join(",")}, n, a, s, a, hearth, net of light, e, a, s, a")
  expect not sitting.say("call turtle").contains("She has been told")
  expect sitting.say("up").contains("what you sent her: the Anvil and the Net of Light.")
}

test "a name isn't sent twice, and two that wait together are told in the order sent" {
  var sitting = Sitting.new(2)
  _ = sitting.say(to_the_turtle.join(",").replace("call lanternfish", "wait"))
  expect sitting.say("call turtle, call fish")
    == "That gift would be wasted on the Net of Light. Keep it for another room."
  expect sitting.say("north, call fish, crack").contains(
    "\nShe has been told of the Net of Light. She says it over as she flies.\nShe has been told of the Rain's Floor. She says it over as she flies.\n"
  )
}

// What's said when the gift is given, and how its room remembers it.
table Favor | opening: Str                  | closing: Str                 | memory: Str {
  lining    | "A white lining creeps over " | ". The sea can hardly"       | "It was lined"
  brace     | "and wedged about "           | ". It will need less"        | "It was braced"
  word      | "The name of "                | " goes up through the water" | "Its name was sent to the bird"
}

table favor_of(kind: Kind) -> Favor {
  :tubeworms or :sponge   => :lining
  :crab or :octopus       => :brace
  :lanternfish or :turtle => :word
}

data Receipt { kind: Kind, room: RoomId, moon: Size }

type Ledger { owed: Set<Kind> = Set(), receipts: List<Receipt> = [], lined: Set<RoomId> = Set() }

fn Ledger.holds(self, room: RoomId, favor: Favor) -> Bool {
  if favor == :lining { return @lined.has(room) }
  @receipts.any(receipt => receipt.room == room and favor_of(receipt.kind) == favor)
}

fn Ledger.would_waste(self, turn: Turn, favor: Favor) -> Bool {
  room = turn.before.heat.here
  own = turn.before.mountain.pillows[room]
  is_roofed = turn.before.mountain.pillows.any(
    other => other.column == own.column and other.level > own.level
  )
  @holds(room, favor)
    or (favor == :lining and room == turn.before.heat.vent)
    or (favor == :brace and (own.level == 0 or is_roofed))
}

fn Ledger.read_call(edit self, turn: Turn, object: Str) {
  Turn { reply, before, after, chronicle, .. } = turn
  named = Kind.from_name(if object == "worms" { "tubeworms" } else { object })
  if not (named is some(kind) and before.life.creatures.has(kind)) {
    expect reply == "Call whom? WISHES tells who owes you a gift." and after == before
    return
  }

  kind = named else panic("it has come")
  room = before.heat.here
  favor = favor_of(kind)
  if not @owed.has(kind) {
    expect view.wishes(before, chronicle).has(reply) and after == before
    expect reply.contains(lore(kind).name[1..])
  } else if @would_waste(turn, favor) {
    expect reply == "That gift would be wasted on {chronicle.name(room)}. Keep it for another room."
    expect after == before
  } else {
    has_gone = before.moon >= before.life.creatures[kind].arrived + kind.lifespan
    kin = if has_gone and kind != :turtle { "the kin of " } else { "" }
    expect reply.starts_with("You call {kin}{lore(kind).name}. ")
    expect reply.contains("{favor.opening}{chronicle.name(room)}{favor.closing}")
    expect after.moon == before.moon + 1 and after.heat.here == room
    _ = @owed.swap_remove(kind)
    @receipts.push(Receipt { kind, room, moon: before.moon })
    if favor == :lining { @lined.add(room) }
  }
}

// A slide takes the lining of a room that's open, and you're told just then.
fn Ledger.read_slide(edit self, turn: Turn, heap: RoomId) {
  :fallen_from(room) = turn.after.mountain.pillows[heap].origin else return
  told = turn.reply.lines()
      .first_where(line => line.contains("is called {turn.chronicle.name(heap)}."))
    else panic("the slide is told")
  is_open = not turn.chronicle.rooms[room].memories.any(
    memory => memory.deed is :cooled | :abandoned and memory.moon <= turn.chronicle.rooms[heap].born
  )
  is_lost = is_open and @lined.swap_remove(room)
  expect told.ends_with(" The lining has gone down with the face.") == is_lost
}

fn Ledger.read(edit self, turn: Turn) {
  if turn.line.strip_prefix("call ") is some(object) { @read_call(turn, object) }
  for heap in turn.before.mountain.pillows.size..turn.after.mountain.pillows.size {
    @read_slide(turn, heap)
  }

  for kind in Kind.all {
    if turn.reply.contains(lore(kind).thanks) { @owed.add(kind) }
    if turn.reply.contains(lore(kind).burial) { _ = @owed.swap_remove(kind) }
  }

  standing = view.wishes(turn.after, turn.chronicle).join("\n")
  for kind in Kind.all {
    name = lore(kind).name
    gifts = @receipts.count(receipt => receipt.kind == kind)
    expect gifts <= 1 and standing.contains("You may CALL {name} once") == @owed.has(kind)
    expect standing.contains("You have had the gift of {name}.")
      == (gifts == 1 and not standing.contains("You laid stone on {name},"))
  }
}

// Each gift is in the history of its room, and in the closing passage, and there are no others.
fn Ledger.check_histories(self, sitting: Sitting) {
  chronicle = sitting.game.chronicle
  ending = sitting.last_reply()
  expect ending.count("as a gift from") == @receipts.size
  for Receipt { kind, room, moon } in @receipts {
    told = "{favor_of(kind).memory} in {words.year(moon)}, as a gift from {lore(kind).name}."
    opening = "{words.capitalized(chronicle.name(room))}, "
    expect chronicle.history(room).contains(told)
    expect ending.lines().any(line => line.starts_with(opening) and line.contains(told))
  }
}

// The bird crosses in the eleventh moon of each year, and hears each name at her first chance.
fn Ledger.check_words(self, sitting: Sitting) {
  sent = @receipts.filter(receipt => favor_of(receipt.kind) == :word)
  chronicle = sitting.game.chronicle
  for Turn { reply, before, after, .. } in sitting.turns {
    due = sent.filter(receipt => before.moon < (receipt.moon + 2) / 12 * 12 + 10 <= after.moon)
    expect reply.count("She has been told of") == due.size
    if due.is_empty() { continue }
    lines = reply.lines()
    crossing = lines.find_where(line => bird_passings.any(passing => line.contains(passing)))
      else panic("she crosses")
    for index, receipt in due {
      expect lines[crossing + 1 + index]
        == "She has been told of {chronicle.name(receipt.room)}. She says it over as she flies."
    }
  }

  names = sent.map(receipt => chronicle.name(receipt.room)).join(" and ")
  known = if sent.is_empty() { "" } else { " but what you sent her: {names}" }
  expect sitting.last_reply().contains("\nShe knows none of their names{known}. She knows that")
}

fn audit(sitting: Sitting) -> Ledger {
  var ledger = Ledger {}
  for turn in sitting.turns { ledger.read(turn) }
  ledger.check_histories(sitting)
  ledger.check_words(sitting)
  ledger
}

test "a gift is given just when it's owed and wouldn't be wasted, and is remembered" (
  seed: u32,
  moves: List<Move>,
) {
  _ = audit(play(seed, moves))
}

test "every creature's gift is given in some long game" {
  var givers = Set<Kind>()
  for seed in 0..40 {
    ledger = audit(play(u32(seed), players.courtship(seed)))
    givers.extend(ledger.receipts.map(receipt => receipt.kind))
  }

  expect givers == Set.of(Kind.all)
}
