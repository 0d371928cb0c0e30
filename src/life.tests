// The creatures' lives, homes and burials, in plain cases and then in generated games.
import ./bestiary
import ./place
import ./words
import ./players { Move, Sitting, Stretch, Turn, play, worms_wish }
import ./view
import ./world { World }

test "the tubeworms live through a crack, and bring news of the current" {
  var sitting = Sitting.new(77)
  expect sitting.say("south, crack").contains(
    "live on you alone.\n{worms_wish} Type WISHES to see how it stands.\nThe tubeworms, who feel the water before it comes, all speak"
  )
  expect sitting.say("listen").starts_with(
    "The tubeworms, who feel the water before it comes, all speak at once. \"In four moons the cold will come from the north."
  )
  expect sitting.say("look worms")
    .starts_with("Southeast of the Sleeper is the home of the tubeworms.")
}

test "the tubeworms live out their lives far from your warmth, and leave their children" {
  var sitting = Sitting.new(0)
  expect sitting.say("east, abandon cradle").contains("live on you alone.")
  expect sitting.say("crack").contains("and fill.\nThe tubeworms, who feel")
  for moon in 15..=47 {
    reply = sitting.say("wait")
    expect reply.contains("The tubeworms have built themselves white towers") == (moon == 17)
    expect reply.contains("The tubeworms spawn") == (moon == 32)
    expect reply.contains("The tubeworms have finished.") == (moon == 47)
  }

  expect sitting.say("look worms")
    == "Only the kin of the tubeworms are left, and they live all over you."
  expect sitting.say("z, listen").contains("The tubeworms' children remember that you let them be.")
}

test "after a crack the tubeworms still keep their home, until you bury them" {
  var sitting = Sitting.new(77)
  expect sitting.say("south, crack, east, south")
    .ends_with("free in thirty-three moons. You can build elsewhere, or WAIT, or BURY SOUTH.")
  expect sitting.say("bury south").contains("The tubeworms open to you as they always have.")
  expect sitting.say("look worms") == "You laid stone on the tubeworms, and it is there still."
}

test "a creature is buried only when you say so, and it's remembered to the end" {
  var sitting = Sitting.new(0)
  _ = sitting.say("z, z")
  way = place.directions.first_where(way => sitting.game.world.neighbor(way) is not none)
    else panic("they have come")
  expect sitting.say(way.word())
    .contains("free in forty-five moons. You can build elsewhere, or WAIT, or BURY")
  expect sitting.say("look {way.word()}").contains("of the Hearth is the home of the tubeworms.")
  expect sitting.say("bury up") == "No one lives in your way there."
  expect sitting.say("bury {each(way.word(), "the worms")}").contains("It is very quick.")
  expect sitting.say("look").contains("It is the tomb of the tubeworms.")
  var reply = ""
  while not sitting.game.is_over() { reply = sitting.say("crack") }
  expect reply.contains("the island hums") and reply.contains("The lanternfish rise at dusk")
}

test "once the turtle has woken she's waiting nearby, and answers a CALL herself" {
  var sitting = Sitting.new(391)
  _ = sitting.say(
    "n, a, u, n, a, s, a, s, a, u, n, a, s, z, a, prop, u, s, a, vent, vigil, a, crack"
  )
  _ = sitting.say(
    "w, a, w, a, n, a, n, rumor, n, z, rib, a, n, a, u, n, a, s, a, w, a, u, n, a, w, a"
  )
  expect sitting.say("z, z, z, z, z, z, z, z, look turtle")
    == "The turtle has moved off a little way, and is waiting."
  expect sitting.say("call turtle")
    .starts_with("You call the turtle. The name of the Green Door goes")
  expect sitting.say("look tubeworms")
    == "Only the kin of the tubeworms are left, and they live all over you."
}

fn World.has_buried(self, kind: Kind) -> Bool { @life.creatures.get(kind)?.is_buried else false }

// A life as the player should read of it. It begins once it's the `earliest` moon and the summit
// has reached `level`, and a new phrase is told every `stage` moons.
data Story { earliest: Moon, level: Size, stage: Size, phrases: List<Text> }

fn story(earliest: Moon, level: Size, stage: Size, phrases: Str) -> Story {
  Story { earliest, level, stage, phrases: phrases.split('|').map(phrase => "{phrase}") }
}

fn story_of(kind: Kind) -> Story {
  match kind {
    :tubeworms => story(2, 0, 15, "They are tubeworms|white towers|worms spawn|worms have finished")
    :lanternfish => story(7, 0, 11, "down to sleep|have doubled|grow dim|go up one evening")
    :crab => story(9, 1, 13, "white crab arrives|his own back|another crab|many small sons")
    :octopus => story(0, 3, 7, "hangs her eggs|purple to gray|thin as water|The eggs open")
    :sponge => story(31, 3, 18, "spin itself|too large to leave|sponge is finished|on the same day")
    :turtle => story(0, 5, 4, "heavy with eggs|breathes once|turtle dreams|turtle wakes")
  }
}

// Each phrase is told once, in the turn that its moon falls in, unless the creature was buried.
// Until its life is over, it holds the home where it settled.
fn check_life(sitting: Sitting, kind: Kind) {
  Story { earliest, level, stage, phrases } = story_of(kind)
  reached = sitting.game.world.mountain.pillows.find_where(pillow => pillow.level == level)
    else panic("the summit has come this far")
  arrival = max(earliest, sitting.game.chronicle.rooms[reached].born + 1)
  for Turn { reply, before, after, chronicle, .. } in sitting.turns {
    is_spared = not after.has_buried(kind)
    if after.life.creatures.get(kind) is some(creature) {
      expect (after.resident(creature.home) == kind)
        == (is_spared and after.moon < arrival + 3 * stage)
    }

    for index, phrase in phrases {
      begins = arrival + index * stage
      is_due = is_spared and before.moon < begins <= after.moon
      if after.moon > before.moon {
        expect reply.count(phrase) == if is_due { 1 } else { 0 }
      }

      if is_spared and index < 3 and begins <= after.moon < begins + stage {
        expect view.creature(after, chronicle, kind) is some(seen) and seen.contains(phrase)
      }
    }
  }
}

test "each creature comes and ages at its own moons, whatever you do" (
  seed: u32,
  moves: List<Move>,
) {
  sitting = play(seed, moves)
  for kind in Kind.all { check_life(sitting, kind) }
}

test "whole lives are told, whether you wait in the vent, on the summit or far away" (seed: u32) {
  var sitting = Sitting.new(seed)
  while sitting.game.world.mountain.pillows.all(pillow => pillow.level < 5) { sitting.take_care() }
  _ = sitting.say(each("vent", "top", "n, e, s, w, w, w, w, w, w"))
  for _ in 0..60 { sitting.type_line("wait") }
  for kind in Kind.all {
    expect sitting.game.world.has_buried(kind)
      or sitting.game.world.life.stage(kind, sitting.game.world.moon) == :gone
    check_life(sitting, kind)
  }
}

test "nothing speaks of the turtle's kin, at any time of her life, and all the others leave some" (
  seed: u32,
  stay: Stretch,
) {
  var sitting = Sitting.new(seed)
  while not sitting.game.world.wishes.is_met(:turtle) and not sitting.game.is_over() {
    sitting.court(:turtle)
  }

  for moon in 0..60 {
    if moon == stay { sitting.type_line("call turtle") }
    for line in ["look turtle", "wishes", "wait"] { sitting.type_line(line) }
  }

  for kind in Kind.all.filter(kind => kind != :turtle and not sitting.game.is_over()) {
    sitting.type_line("look {kind.name}")
    expect sitting.last_reply().starts_with("Only the kin of the {kind.name} are left")
  }

  while not sitting.game.is_over() { sitting.type_line("crack") }
  for turn in sitting.turns {
    of_her = "{turn.reply}\n{turn.news}".lines().filter(line => line.contains("turtle"))
    expect of_her.filter(line => speaks_of_kin(line)) == []
  }
}

fn speaks_of_kin(line: Str) -> Bool {
  line.split_in(ascii_set(" ,.'"))
    .any(word => word is "kin" | "young" | "children" | "son" | "sons")
}

// Which way the place lies, as in "Northeast of".
fn bearing(from: Column, to: Column) -> Text {
  if to == from { return "On the stone above" }
  northward = if to.north > from.north {
    "north"
  } else if to.north < from.north {
    "south"
  } else {
    ""
  }

  eastward = if to.east > from.east { "east" } else if to.east < from.east { "west" } else { "" }
  words.capitalized("{northward}{eastward} of")
}

fn check_home(turn: Turn, kind: Kind, home: Column) {
  mountain = turn.after.mountain
  summit = mountain.summit
  expect turn.reply.contains(
    "{bearing(summit, home)} {turn.chronicle.name(mountain.summit_room())}, {bestiary.lore(kind).early}"
  )
  match kind {
    :tubeworms => expect home.distance(summit) == 1
    :lanternfish | :crab | :sponge =>
      expect (home.east - summit.east).abs() == 1 and (home.north - summit.north).abs() == 1
    :octopus | :turtle => {
      ledges = mountain.unfinished_flanks().filter(flank => turn.after.resident(flank) is none)
      expect home.distance(summit) == 1 or (home == summit and ledges.is_empty())
      if turn.after.moon == turn.after.life.creatures[kind].arrived {
        expect ledges.all(
          ledge => mountain.height(ledge) <= mountain.height(home)
            or turn.before.resident(ledge) is not none
        )
      }
    }
  }
}

test "creatures settle where you're told, and ride out the stone that you didn't aim" (
  seed: u32,
  moves: List<Move>,
) {
  for turn in play(seed, moves).turns {
    Turn { reply, before, after, chronicle, .. } = turn
    if after.mountain.is_island() { continue }
    for kind, creature in after.life.creatures {
      if not before.life.creatures.has(kind) {
        check_home(turn, kind, creature.home)
      } else if not creature.is_buried {
        heaved = after.mountain.pillows.count(
          pillow => pillow.column == creature.home
            and after.mountain.room_at(pillow.column, pillow.level) is some(room)
            and room >= before.mountain.pillows.size
            and after.life.is_at_home(kind, chronicle.rooms[room].born)
        )
        expect reply.count(bestiary.lore(kind).shaken) == heaved
      }
    }
  }
}

test "a creature in your way is buried by just the words that its plea offers" (seed: u32) {
  var sitting = Sitting.new(seed)
  kind = each(Kind.tubeworms, Kind.octopus, Kind.turtle)
  while not place.directions.any(way => sitting.game.world.neighbor(way) == kind) {
    if sitting.game.world.moon < 2 { sitting.type_line("wait") } else { sitting.take_care() }
  }

  way = place.directions.first_where(way => sitting.game.world.neighbor(way) == kind)
    else panic("it's in your way")
  sitting.type_line(way.word())
  expect not sitting.game.world.has_buried(kind)
  (_, some(offer)) = sitting.last_reply().cut_text("or WAIT, or ") else panic("it pleads")
  sitting.type_line("{offer}")
  expect sitting.last_reply().contains(bestiary.lore(kind).burial)
  expect Kind.all.filter(other => sitting.game.world.has_buried(other)) == [kind]
}
