// Finds the way from one open room to another.
import ./mountain { Mountain, RoomId }

// Rooms are joined if they share a face. A room that was poured over an edge is also joined to the
// room that it came from, by the chute that it left.
pub fn are_joined(mountain: Mountain, a: RoomId, b: RoomId) -> Bool {
  first = mountain.pillows[a]
  second = mountain.pillows[b]
  distance = first.column.distance(second.column) + (first.level - second.level).abs()
  distance == 1 or first.origin == :budded_from(b) or second.origin == :budded_from(a)
}

// Returns a shortest chain of open rooms from `start` to `goal`, including both.
pub fn route(mountain: Mountain, open: [RoomId], start: RoomId, goal: RoomId) -> List<RoomId>? {
  claim if result is some(rooms) { is_chain(mountain, open, rooms, start, goal) }
  claim if result is none {
    every rooms: List<RoomId> { not is_chain(mountain, open, rooms, start, goal) }
  }

  if not open.has(goal) { return none }

  // The search spreads from the goal, so that each room learns its next step toward it.
  var next_step = Map.of_pairs([(goal, goal)]), frontier = Deque<RoomId>()
  frontier.push_back(goal)
  while frontier.pop_front() is some(room) {
    invariant leads_on(mountain, open, next_step, goal) and next_step.has(goal)
    invariant every waiting in frontier { next_step.has(waiting) }
    invariant every reached, _ in next_step {
      frontier.items().has(reached) or has_spread(mountain, open, next_step, reached)
    }

    for index, other in open {
      invariant every reached, _ in next_step {
        reached == room
          or frontier.items().has(reached)
          or has_spread(mountain, open, next_step, reached)
      }

      invariant has_spread(mountain, open[..index], next_step, room)
      invariant leads_on(mountain, open, next_step, goal)
        and next_step.has(goal)
        and next_step.has(room)
      invariant every waiting in frontier { next_step.has(waiting) }

      if not next_step.has(other) and are_joined(mountain, room, other) {
        next_step[other] = room
        frontier.push_back(other)
      }
    }
  }

  prove every chain: List<RoomId> {
    if is_chain(mountain, open, chain, start, goal) { next_step.has(start) }
  } by {
    reaches_back(mountain, open, next_step, chain, 0)
  }

  var rooms: List<RoomId> = [start], at = start
  while at != goal {
    invariant at == start or next_step.has(at)
    invariant rooms.first() == start and rooms.last() == at
    invariant every room in rooms { room == at or open.has(room) }
    invariant every step in 1..rooms.size { is_step(mountain, rooms[step - 1], rooms[step]) }

    at = try next_step.get(at)
    rooms.push(at)
  }

  rooms
}

// Open rooms from `start` to `goal`, each one step from the last.
pub spec fn is_chain(
  mountain: Mountain,
  open: [RoomId],
  rooms: [RoomId],
  start: RoomId,
  goal: RoomId,
) -> Bool {
  rooms.first() == start
    and rooms.last() == goal
    and every room in rooms { open.has(room) }
    and every at in 1..rooms.size { is_step(mountain, rooms[at - 1], rooms[at]) }
}

// One step of a passage: into a room that shares a face, or along the way that a room was budded.
spec fn is_step(mountain: Mountain, from: RoomId, to: RoomId) -> Bool {
  one = mountain.pillows.get(from) else return false
  other = mountain.pillows.get(to) else return false
  gap(one.column.east, other.column.east)
        + gap(one.column.north, other.column.north)
        + gap(one.level, other.level)
      == 1
    or one.origin == :budded_from(to)
    or other.origin == :budded_from(from)
}

spec fn gap(a: Int, b: Int) -> Int { max(a - b, b - a) }

// Every room that the search has reached is open, and one step from another that it has reached.
spec fn leads_on(
  mountain: Mountain,
  open: [RoomId],
  next_step: Map<RoomId, RoomId>,
  goal: RoomId,
) -> Bool {
  every room, next in next_step {
    open.has(room) and next_step.has(next) and (room == goal or is_step(mountain, room, next))
  }
}

// The search has reached every open room that's one step from this one.
spec fn has_spread(
  mountain: Mountain,
  open: [RoomId],
  next_step: Map<RoomId, RoomId>,
  room: RoomId,
) -> Bool {
  every other in open { next_step.has(other) or not is_step(mountain, other, room) }
}

// A search that can spread no further has reached all of any chain whose end it has reached.
proof fn reaches_back(
  mountain: Mountain,
  open: [RoomId],
  next_step: Map<RoomId, RoomId>,
  rooms: [RoomId],
  at: Size,
) {
  require at < rooms.size and next_step.has(rooms[rooms.size - 1])
  require is_chain(mountain, open, rooms, rooms[0], rooms[rooms.size - 1])
  require every reached, _ in next_step { has_spread(mountain, open, next_step, reached) }
  claim next_step.has(rooms[at])
  decreases rooms.size - at

  if at + 1 < rooms.size { reaches_back(mountain, open, next_step, rooms, at + 1) }
}
