// Finds the way from one open room to another.
import ./mountain { Mountain, RoomId }

// Rooms are joined if they share a face. A room that was poured over an edge is also joined to the
// room that it came from, by the chute that it left.
fn are_joined(mountain: Mountain, a: RoomId, b: RoomId) -> Bool {
  first = mountain.pillows[a]
  second = mountain.pillows[b]
  distance = first.column.distance(second.column) + (first.level - second.level).abs()
  distance == 1 or first.origin == :budded_from(b) or second.origin == :budded_from(a)
}

// Returns a shortest chain of open rooms from `start` to `goal`, including both.
pub fn route(mountain: Mountain, open: [RoomId], start: RoomId, goal: RoomId) -> List<RoomId>? {
  if not open.has(goal) { return none }

  // The search spreads from the goal, so that each room learns its next step toward it.
  var next_step = Map.of_pairs([(goal, goal)]), frontier = Deque<RoomId>()
  frontier.push_back(goal)
  while frontier.pop_front() is some(room) {
    for other in open {
      if not next_step.has(other) and are_joined(mountain, room, other) {
        next_step[other] = room
        frontier.push_back(other)
      }
    }
  }

  var rooms: List<RoomId> = [start], at = start
  while at != goal {
    at = try next_step.get(at)
    rooms.push(at)
  }

  rooms
}
