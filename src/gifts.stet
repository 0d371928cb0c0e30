// What the creatures give in return for their wishes, and which rooms have it.
import ./life { Kind }
import ./mountain { RoomId }

pub type Gift = lining | brace | word

pub type Gifts {
  pub readonly given: Map<Kind, RoomId> = Map(),  // In the order that they were given.
  held: Set<(RoomId, Gift)> = Set(),              // Those that haven't been lost since.
}

pub fn Gifts.new() -> Gifts { Gifts {} }

pub fn Gifts.give(edit self, kind: Kind, room: RoomId) {
  @given[kind] = room
  @held.add((room, kind.gift))
}

pub fn Gifts.holds(self, room: RoomId, gift: Gift) -> Bool { @held.has((room, gift)) }

// Returns false if the room had no lining to lose.
pub fn Gifts.strip_lining(edit self, room: RoomId) -> Bool { @held.swap_remove((room, :lining)) }
