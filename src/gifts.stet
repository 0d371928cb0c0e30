// What the creatures give in return for their wishes, and which rooms have it.
import ./life { Kind }
import ./mountain { RoomId }
import ./promises { is_braced }

pub type Gift = lining | brace | word

pub type Gifts {
  pub readonly given: Map<Kind, RoomId> = Map(),  // In the order that they were given.
  held: Set<(RoomId, Gift)> = Set(),              // Those that haven't been lost since.
  undelivered: List<RoomId> = [],                 // Names that wait for the bird's next crossing.
}
  // A room has a brace just if the crab or the octopus gave it one.
  claim every room: RoomId { @held.has((room, :brace)) == is_braced(self, room) }

pub fn Gifts.new() -> Gifts { Gifts {} }

pub fn Gifts.give(edit self, kind: Kind, room: RoomId) {
  proved require not @given.has(kind)

  @given[kind] = room
  @held.add((room, kind.gift))
  if kind.gift == :word { @undelivered.push(room) }
}

pub fn Gifts.holds(self, room: RoomId, gift: Gift) -> Bool { @held.has((room, gift)) }

// Returns false if the room had no lining to lose.
pub fn Gifts.strip_lining(edit self, room: RoomId) -> Bool { @held.swap_remove((room, :lining)) }

// Returns the rooms whose names have been sent since the last call.
pub fn Gifts.deliver(edit self) -> List<RoomId> { replace(edit @undelivered, []) }

// Every room whose name has been sent, whether or not it has reached her.
pub fn Gifts.sent(self) -> List<RoomId> {
  @given.filter_map((kind, room) => if kind.gift == :word { room } else { none })
}
