// The closing passage, in which the bird lands and every room is named.
import ./bestiary { lore }
import ./chronicle { Chronicle }
import ./life { Life }
import ./mountain { RoomId }
import ./promises { ends_the_story, names_each_room, names_room, opens_with }
import ./sea
import ./words { capitalized, counted }
import ./world { World }

const the_air = "And the sea, which has lain on you since before there were days, slides off. There is a shriek of steam, and then a thing you have no word for, thin and cold and going somewhere. It is wind. Nothing has ever been in its way."

pub const touchdown = "She goes over. She has been wrong before, about a whale, about the shadow of a cloud. Then one wing dips, and the whole long line of her life bends into a circle. She lets down her feet, which have never been used. She runs three steps, and falls on her breast, and gets up."

const folding =
  "It takes her some time to learn how wings are folded. And this is what lies beneath her feet."

const last_words: List<Text> = [
  "And that was the first land, and the first sleep. You keep very still.",
  "THE END",
]

table stratum(level: Size) -> Str {
  0    => "And under all, on the floor of the world:"
  1    => "Under that, in the black:"
  2    => "Under that, in the falling snow:"
  3    => "Under that, among the lanterns:"
  4    => "Under that, in the blue:"
  5    => "Under that, where the waves break:"
  else => "In the air:"
}

pub fn closing_passage(world: World, chronicle: Chronicle) -> List<Text> {
  require world.mountain.is_island()
  claim ends_the_story(result, world, chronicle)
  claim every room in 0..world.mountain.pillows.size {
    result.has(remembrance(world, chronicle, room))
  }

  [the_air, arrival(sea.crossings(world.moon)), touchdown, folding]
    + foundations(world, chronicle)
    + ["{capitalized(counted(chronicle.rooms.size, "room"))}, and she stands on them all."]
    + fates(world.life)
    + [knowledge(world.gifts.sent().map(room => "{chronicle.name(room)}"))]
    + last_words
}

fn arrival(missed: Int) -> Text {
  manner = match missed {
    0..=5 => "with some strength still in her"
    6..=9 => "low, and laboring"
    10..=15 => "so low that the spray has salted her white"
    else => "more memory than feather, held up by habit alone"
  }

  "You cool, and you wait. {capitalized(counted(missed, "time"))} since you woke she has crossed this place and found water. Now, in her season, she comes again, {manner}."
}

fn fates(life: Life) -> List<Text> {
  life.creatures.map((kind, creature) => if creature.is_buried {
    lore(kind).if_buried
  } else {
    lore(kind).if_spared
  })
}

fn knowledge(names: [Text]) -> Text {
  exceptions = if names.is_empty() { "" } else { " but what you sent her: {words.listed(names)}" }
  "She knows none of their names{exceptions}. She knows that it does not move, and that it is a little warm. She puts her head under her wing."
}

// Every room, from the air down to the seafloor.
fn foundations(world: World, chronicle: Chronicle) -> List<Text> {
  claim every room in 0..world.mountain.pillows.size {
    result.has(remembrance(world, chronicle, room))
  }

  claim names_each_room(result, world, chronicle)

  var paragraphs = List<Text>()
  for level in reverse 0..world.mountain.height(world.mountain.summit) {
    // Every room above this level has its paragraph by now.
    invariant every room, pillow in world.mountain.pillows {
      pillow.level < level or paragraphs.has(remembrance(world, chronicle, room))
    }

    paragraphs.push(stratum(level))
    for room, pillow in world.mountain.pillows {
      invariant every other, stone in world.mountain.pillows {
        stone.level < level
          or (stone.level == level and other >= room)
          or paragraphs.has(remembrance(world, chronicle, other))
      }

      invariant every other, stone in world.mountain.pillows {
        stone.level < level
          or (stone.level == level and other >= room)
          or names_room(paragraphs, chronicle, other)
      }

      if pillow.level == level { paragraphs.push(remembrance(world, chronicle, room)) }
    }
  }

  paragraphs
}

fn remembrance(world: World, chronicle: Chronicle, id: RoomId) -> Text {
  claim id < chronicle.rooms.size and opens_with(result.bytes, chronicle.rooms[id].name.bytes)

  room = chronicle.rooms[id]
  var sentences: List<Text> = ["{capitalized(room.name)}, {room.character.elegy}."]
  sentences.append(chronicle.distinctions(id))
  if world.heat.is_open(id) and id != world.heat.here { sentences.push("There is fire in it yet.") }
  sentences.join(" ")
}
