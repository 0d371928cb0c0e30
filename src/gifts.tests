// Keeps a ledger of gifts from the words of each answer alone, and holds the game to it.
import ./bestiary { lore }
import ./players { Move, Sitting, Turn, bird_passings, play }
import ./view
import ./words

// What's said when the gift is given, and how its room remembers it.
table Favor | opening: Str                  | closing: Str                 | memory: Str {
  lining    | "A white lining creeps over " | ". The sea can hardly"       | "It was lined"
  brace     | "and wedged about "           | ". It will need less"        | "It was braced"
  word      | "The name of "                | " goes up through the water" | "Its name was sent to the bird"
}

table favor_of(kind: Kind) -> Favor {
  :tubeworms or :sponge   => :lining
  :crab or :octopus       => :brace
  :lanternfish or :turtle => :word
}

data Receipt { kind: Kind, room: RoomId, moon: Size }

type Ledger { owed: Set<Kind> = Set(), receipts: List<Receipt> = [], lined: Set<RoomId> = Set() }

fn Ledger.holds(self, room: RoomId, favor: Favor) -> Bool {
  if favor == :lining { return @lined.has(room) }
  @receipts.any(receipt => receipt.room == room and favor_of(receipt.kind) == favor)
}

fn Ledger.would_waste(self, turn: Turn, favor: Favor) -> Bool {
  room = turn.before.heat.here
  own = turn.before.mountain.pillows[room]
  is_roofed = turn.before.mountain.pillows.any(
    other => other.column == own.column and other.level > own.level
  )
  @holds(room, favor)
    or (favor == :lining and room == turn.before.heat.vent)
    or (favor == :brace and (own.level == 0 or is_roofed))
}

fn Ledger.read_call(edit self, turn: Turn, object: Str) {
  Turn { reply, before, after, chronicle, .. } = turn
  named = Kind.from_name(if object == "worms" { "tubeworms" } else { object })
  if not (named is some(kind) and before.life.creatures.has(kind)) {
    expect reply == "Call whom? WISHES tells who owes you a gift." and after == before
    return
  }

  kind = named else panic("it has come")
  room = before.heat.here
  favor = favor_of(kind)
  if not @owed.has(kind) {
    expect view.wishes(before, chronicle).has(reply) and after == before
    expect reply.contains(lore(kind).name[1..])
  } else if @would_waste(turn, favor) {
    expect reply == "That gift would be wasted on {chronicle.name(room)}. Keep it for another room."
    expect after == before
  } else {
    has_gone = before.moon >= before.life.creatures[kind].arrived + kind.lifespan
    kin = if has_gone and kind != :turtle { "the kin of " } else { "" }
    expect reply.starts_with("You call {kin}{lore(kind).name}. ")
    expect reply.contains("{favor.opening}{chronicle.name(room)}{favor.closing}")
    expect after.moon == before.moon + 1 and after.heat.here == room
    _ = @owed.swap_remove(kind)
    @receipts.push(Receipt { kind, room, moon: before.moon })
    if favor == :lining { @lined.add(room) }
  }
}

// A slide takes the lining of a room that's open, and you're told just then.
fn Ledger.read_slide(edit self, turn: Turn, heap: RoomId) {
  :fallen_from(room) = turn.after.mountain.pillows[heap].origin else return
  told = turn.reply.lines()
      .first_where(line => line.contains("is called {turn.chronicle.name(heap)}."))
    else panic("the slide is told")
  is_open = not turn.chronicle.rooms[room].memories.any(
    memory => memory.deed is :cooled | :abandoned and memory.moon <= turn.chronicle.rooms[heap].born
  )
  is_lost = is_open and @lined.swap_remove(room)
  expect told.ends_with(" The lining has gone down with the face.") == is_lost
}

fn Ledger.read(edit self, turn: Turn) {
  if turn.line.strip_prefix("call ") is some(object) { @read_call(turn, object) }
  for heap in turn.before.mountain.pillows.size..turn.after.mountain.pillows.size {
    @read_slide(turn, heap)
  }

  for kind in Kind.all {
    if turn.reply.contains(lore(kind).thanks) { @owed.add(kind) }
    if turn.reply.contains(lore(kind).burial) { _ = @owed.swap_remove(kind) }
  }

  standing = view.wishes(turn.after, turn.chronicle).join("\n")
  for kind in Kind.all {
    name = lore(kind).name
    gifts = @receipts.count(receipt => receipt.kind == kind)
    expect gifts <= 1 and standing.contains("You may CALL {name} once") == @owed.has(kind)
    expect standing.contains("You have had the gift of {name}.")
      == (gifts == 1 and not standing.contains("You laid stone on {name},"))
  }
}

// Each gift is in the history of its room, and in the closing passage, and there are no others.
fn Ledger.check_histories(self, sitting: Sitting) {
  chronicle = sitting.game.chronicle
  ending = sitting.last_reply()
  expect ending.count("as a gift from") == @receipts.size
  for Receipt { kind, room, moon } in @receipts {
    told = "{favor_of(kind).memory} in {words.year(moon)}, as a gift from {lore(kind).name}."
    opening = "{words.capitalized(chronicle.name(room))}, "
    expect chronicle.history(room).contains(told)
    expect ending.lines().any(line => line.starts_with(opening) and line.contains(told))
  }
}

// The bird crosses in the eleventh moon of each year, and hears each name at her first chance.
fn Ledger.check_words(self, sitting: Sitting) {
  sent = @receipts.filter(receipt => favor_of(receipt.kind) == :word)
  chronicle = sitting.game.chronicle
  for Turn { reply, before, after, .. } in sitting.turns {
    due = sent.filter(receipt => before.moon < (receipt.moon + 2) / 12 * 12 + 10 <= after.moon)
    expect reply.count("She has been told of") == due.size
    if due.is_empty() { continue }
    lines = reply.lines()
    crossing = lines.find_where(line => bird_passings.any(passing => line.contains(passing)))
      else panic("she crosses")
    for index, receipt in due {
      expect lines[crossing + 1 + index]
        == "She has been told of {chronicle.name(receipt.room)}. She says it over as she flies."
    }
  }

  names = sent.map(receipt => chronicle.name(receipt.room)).join(" and ")
  known = if sent.is_empty() { "" } else { " but what you sent her: {names}" }
  expect sitting.last_reply().contains("\nShe knows none of their names{known}. She knows that")
}

fn audit(sitting: Sitting) -> Ledger {
  var ledger = Ledger {}
  for turn in sitting.turns { ledger.read(turn) }
  ledger.check_histories(sitting)
  ledger.check_words(sitting)
  ledger
}

test "a gift is given just when it's owed and wouldn't be wasted, and is remembered" (
  seed: u32,
  moves: List<Move>,
) {
  set_time_limit(120s)
  _ = audit(play(seed, moves))
}

test "every creature's gift is given in some long game" {
  set_time_limit(120s)
  var givers = Set<Kind>()
  for seed in 0..40 {
    ledger = audit(play(u32(seed), players.courtship(seed)))
    givers.extend(ledger.receipts.map(receipt => receipt.kind))
  }

  expect givers == Set.of(Kind.all)
}
