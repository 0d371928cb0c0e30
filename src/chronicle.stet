// Each room's name and history, gathered from the world's events.
import ./bestiary { lore }
import ./characters { Character }
import ./event { Entry, Moon }
import ./gifts { Gift }
import ./life { Kind }
import ./mountain { Mountain, Origin, RoomId }
import ./place { air_level }
import ./promises { births, keeps_names }
import ./words

pub type Deed =
  | cooled
  | abandoned
  | sheared
  | propped(RoomId)
  | hosted(Kind)
  | buried(Kind)
  | received(Kind)

pub data Memory { moon: Moon, deed: Deed }

pub data Room {
  name: Text,  // As it's written in a sentence, such as "the Cradle".
  character: Character,
  origin: Origin,
  born: Moon,
  returns: Size = 0,
  memories: List<Memory> = [],
}

pub type Chronicle {
  pub readonly rooms: List<Room>,  // By RoomId.
  seed: u32,
  heaps_named: Int = 0,
  named_at_level: Map<Int, Int> = Map(),
}
  claim every room in @rooms { room.name.ends_with(room.character.name) }
  claim every method { keeps_names(old self, self) }

pub fn Chronicle.new(seed: u32) -> Chronicle {
  hearth = Room { name: "the Hearth", character: characters.hearth, origin: :first_vent, born: 0 }
  Chronicle { rooms: [hearth], seed }
}

pub fn Chronicle.name(self, room: RoomId) -> Str { @rooms[room].name }

pub fn Chronicle.record(edit self, mountain: Mountain, entry: Entry) {
  claim @rooms.size == old @rooms.size + births([entry])

  match entry.event {
    :budded(room, _) | :cracked(room) => @add_room(mountain, room, entry.moon)
    :entered(room) => @rooms[room].returns += 1
    :cooled(room) => @remember(room, entry.moon, :cooled)
    :abandoned(room) => @remember(room, entry.moon, :abandoned)
    :sank(rooms) => for room in rooms { @remember(room, entry.moon, :abandoned) }
    :slid(slide) => {
      @add_room(mountain, slide.rubble, entry.moon)
      @remember(slide.room, entry.moon, :sheared)
    }
    :propped(room, fault) => {
      @add_room(mountain, room, entry.moon)
      @remember(room, entry.moon, :propped(fault.room))
    }
    :settled(kind, room) => @remember(room, entry.moon, :hosted(kind))
    :buried(kind, room) => @remember(room, entry.moon, :buried(kind))
    :gave(kind, room) => @remember(room, entry.moon, :received(kind))
    :held(_) | :heard(_) | :wish_met(_) | :bird_told(_) => {}
    :aged(_, _) | :shaken(_) | :current_turned(_) | :bird_crossed | :cut_off => {}
  }
}

fn Chronicle.remember(edit self, room: RoomId, moon: Moon, deed: Deed) {
  @rooms[room].memories.push(Memory { moon, deed })
}

fn Chronicle.add_room(edit self, mountain: Mountain, room: RoomId, born: Moon) {
  require room == @rooms.size

  pillow = mountain.pillows[room]
  (name, character) = if pillow.level == air_level {
    (characters.landfall.name, characters.landfall)
  } else if pillow.origin is :fallen_from(_) {
    @heaps_named += 1
    @christen(characters.rubble, @heaps_named - 1)
  } else {
    earlier = @named_at_level.get(pillow.level) else 0
    @named_at_level.increment(pillow.level)
    @christen(characters.by_level[pillow.level], earlier)
  }

  @rooms.push(Room { name, character, origin: pillow.origin, born })
}

// Takes the characters in turn, from a place that the seed chooses. When they've all been used, the
// next rooms are named after them, as in "the Second Cradle".
fn Chronicle.christen(self, choices: [Character], earlier: Int) -> (Text, Character) {
  character = choices[(Int(@seed) + earlier) % choices.size]
  generation = earlier / choices.size + 1
  if generation == 1 { return ("the {character.name}", character) }
  ("the {words.capitalized(words.ordinal(generation))} {character.name}", character)
}

// The room's life so far, in a few sentences.
pub fn Chronicle.history(self, id: RoomId) -> Text {
  room = @rooms[id]
  var sentences: List<Text> = [@beginning(room)]
  if room.returns > 0 { sentences.push("You came back to it {times(room.returns)}.") }
  for memory in room.memories { sentences.push(@recall(memory)) }
  sentences.join(" ")
}

// Only what sets the room apart, for the closing passage. Most rooms were simply budded and given
// up, and to say so of each would make a ledger of it.
pub fn Chronicle.distinctions(self, id: RoomId) -> List<Text> {
  room = @rooms[id]
  var sentences = List<Text>(), neighbors = List<Text>()
  if room.origin is :crack | :fallen_from(_) { sentences.push(@beginning(room)) }
  if room.returns > 0 { sentences.push("You came back to it {times(room.returns)}.") }
  for memory in room.memories {
    match memory.deed {
      :abandoned => {}
      :hosted(kind) => neighbors.push(lore(kind).name)
      :sheared => sentences.push_unique("It bears a scar.")
      :cooled | :propped(_) | :buried(_) | :received(_) => sentences.push(@recall(memory))
    }
  }

  if not neighbors.is_empty() { sentences.push("It knew {words.listed(neighbors)}.") }
  sentences
}

fn Chronicle.beginning(self, room: Room) -> Text {
  year = words.year(room.born)
  match room.origin {
    :first_vent => "It was there at the beginning."
    :budded_from(parent) => "It was budded from {@name(parent)} in {year}."
    :crack => "It came up through a crack in {year}."
    :fallen_from(above) => "It fell from {@name(above)} in {year}."
  }
}

fn times(n: Int) -> Text {
  match n {
    1 => "once"
    2 => "twice"
    else => words.counted(n, "time")
  }
}

table favor(gift: Gift) -> Str {
  :lining => "It was lined"
  :brace  => "It was braced"
  :word   => "Its name was sent to the bird"
}

fn Chronicle.recall(self, memory: Memory) -> Text {
  year = words.year(memory.moon)
  match memory.deed {
    :cooled => "It went cold in {year}, while you were elsewhere."
    :abandoned => "You gave it up in {year}."
    :sheared => "Its side fell away in {year}."
    :propped(room) => "It was made to prop {@name(room)}."
    :hosted(kind) => "In {year}, {lore(kind).name} came to live by it."
    :buried(kind) => "It is the tomb of {lore(kind).name}."
    :received(kind) => "{favor(kind.gift)} in {year}, as a gift from {lore(kind).name}."
  }
}
