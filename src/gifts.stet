// What the creatures give in return for their wishes, and which rooms have it.
import ./life { Kind }
import ./mountain { RoomId }

pub type Gift = lining | brace | word

pub type Gifts {
  pub readonly given: Map<Kind, RoomId> = Map(),  // In the order that they were given.
}

pub fn Gifts.new() -> Gifts { Gifts {} }

pub fn Gifts.give(edit self, kind: Kind, room: RoomId) { @given[kind] = room }

pub fn Gifts.holds(self, room: RoomId, gift: Gift) -> Bool {
  @given.any((kind, place) => place == room and kind.gift == gift)
}
