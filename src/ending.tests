// The closing passage.
import ./bestiary
import ./life { Kind }
import ./players { Move, Sitting, play }

const headings: List<Text> = [
  "And under all, on the floor of the world:",
  "Under that, in the black:",
  "Under that, in the falling snow:",
  "Under that, among the lanterns:",
  "Under that, in the blue:",
  "Under that, where the waves break:",
  "In the air:",
]

table fate(kind: Kind, is_buried: Bool) -> Str {
  :tubeworms   | false => "children ring the island's root"
  :tubeworms   | true  => "the island hums"
  :lanternfish | false => "lie around the shore"
  :lanternfish | true  => "a hole in the stars"
  :crab        | false => "up out of the surf"
  :crab        | true  => "No crab comes"
  :octopus     | false => "In every pool"
  :octopus     | true  => "two hundred small hollows"
  :sponge      | false => "the glass houses"
  :sponge      | true  => "A vein of clear glass"
  :turtle      | false => "beyond the breakers"
  :turtle      | true  => "nothing will come up it"
}

test "when you reach the air she lands, and each room is told of once" {
  var sitting = Sitting.new(0)
  var reply = sitting.say("e, e, n, a")
  while not sitting.game.is_over() { reply = sitting.say("crack") }
  expect reply.contains("She lets down her feet") and reply.ends_with("THE END")
  for room in sitting.game.chronicle.rooms {
    expect reply.count("\n{words.capitalized(room.name)}, {room.character.elegy}.") == 1
  }

  expect sitting.game.chronicle.rooms.size == sitting.game.world.mountain.pillows.size
}

test "the closing passage tells of each room once, at its own depth" (
  seed: u32,
  moves: List<Move>,
) {
  sitting = play(seed, moves)
  expect sitting.turns.count(turn => turn.reply.contains("She lets down her feet")) == 1
  world = sitting.game.world
  rooms = sitting.game.chronicle.rooms
  expect Set.of(rooms.map(room => room.name)).size == rooms.size

  (_, some(passage)) = sitting.last_reply().cut_text("beneath her feet.\n") else panic("she lands")
  var level = 0, told = List<RoomId>()
  for line in passage.lines().first_items(headings.size + rooms.size) {
    if headings.find("{line}") is some(heading) {
      level = heading
      continue
    }

    id = rooms.find_where(room => line.starts_with("{capitalized(room.name)}, "))
      else panic("the paragraph is about a room")
    expect world.mountain.pillows[id].level == level
    expect (rooms[id].name == "Somewhere") == (level == 6)
    expect line.contains("fire in it yet") == (world.heat.is_open(id) and level < 6)
    told.push(id)
  }

  expect told.sorted() == List.filled_by(world.mountain.pillows.size, id => id)
  expect passage.contains("\n{capitalized(words.number(rooms.size))} rooms, and she stands")
  missed = capitalized(counted((world.moon + 2) / 12, "time"))
  expect sitting.last_reply().contains("wait. {missed} since you woke")
}

test "the closing passage tells what became of each creature" {
  var sitting = Sitting.new(0)
  victim = each(Kind.all)
  while not sitting.game.is_over() { sitting.take_care() }
  var life = sitting.game.world.life
  life.bury(victim)
  told = fates(life).join("\n")
  for kind in Kind.all {
    expect told.contains(fate(kind, is_buried: false)) == (kind != victim)
    expect told.contains(fate(kind, is_buried: true)) == (kind == victim)
  }
}

test "the closing passage tells of each creature as spared, unless you saw it buried" (
  seed: u32,
  moves: List<Move>,
) {
  sitting = play(seed, moves)
  for kind in Kind.all {
    is_buried = sitting.turns.any(turn => turn.reply.contains(bestiary.lore(kind).burial))
    expect sitting.last_reply().contains(fate(kind, is_buried))
    expect not sitting.last_reply().contains(fate(kind, not is_buried))
  }
}

test "the closing passage tells of the tubeworms as spared, though a crack left them cold" {
  var sitting = Sitting.new(0)
  _ = sitting.say("e, a cradle, crack, u, s, a black mirror, n, a heel, n, a anvil, u")
  _ = sitting.say("n, a bowl, s, snowfield, e, a ear, e, a rib, u, e, loaf, lantern court")
  _ = sitting.say(
    "s, a loom, w, a whale's rest, w, a ember, w, a rust garden, w, a halfway house, u"
  )
  _ = sitting.say("e, a shadow's birth, s, a honeycomb, w, blue room, n, a ink well, n, a morning")
  expect sitting.say("loaf, blue room, u, n, a green door, e, a net of light, s, a rain's floor, u")
    .contains(
      "Thirty-four rooms, and she stands on them all.\nThe tubeworms' children ring the island's root."
    )
}

test "if you bury everyone, there's no news, and the closing passage tells of each tomb" {
  var sitting = Sitting.new(147)
  _ = sitting.say("n, a slow bell, w, bury west, a sleeper, u, n, a ember, w, a knot, u, n, e")
  _ = sitting.say("bury east, a threshold, rib, w, a doubt, e, s, bury south, a cradle, hearth")
  _ = sitting.say("rib, e, a granary, u, w, bury west, lantern court, n, a loom, e")
  _ = sitting.say("a halfway house, s, w, bury west, a heel, lantern court, u, n, a morning, e")
  _ = sitting.say("a collarbone, w, a blue room, u, w, bury west")
  expect sitting.say("listen")
    == "You listen. There is only the sea, and it has nothing to tell you."
  expect sitting.say("wishes")
    == Kind.all.map(kind => "You laid stone on the {kind.name}, and it is there still.").join("\n")
  ending = sitting.say("crack, crack, crack, crack, crack, crack")
  expect ending.contains("\nForty-one rooms, and she stands on them all.\n")
  for kind in Kind.all {
    expect ending.count("It is the tomb of the {kind.name}.") == 1
    expect ending.contains(fate(kind, is_buried: true))
  }
}

test "after cracks alone she lands in the thirtieth year, on sixty rooms" {
  var sitting = Sitting.new(0)
  for _ in 0..29 { _ = sitting.say("crack") }
  ending = sitting.say("crack")
  expect ending.contains("You find it, and force it, and it goes all the way.\nSOMEWHERE\n")
  expect ending.contains(
    "Twenty-nine times since you woke she has crossed this place and found water. Now, in her season, she comes again, more memory than feather, held up by habit alone."
  )
  expect ending.contains("\nSixty rooms, and she stands on them all.\n")
  expect Kind.all.all(kind => ending.contains(fate(kind, is_buried: false)))
}
