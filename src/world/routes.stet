// Chooses among the routes through open rooms. There are three kinds:
// - `shortest_route` tells whether you're joined to a room at all.
// - `route_in_time` tells whether you could get there, and is what journeys and ABANDON go by.
// - `longest_lasting_route` is the one that you're told of, as your passage or the way to the top.
part of world

// The route with the fewest steps, however soon its rooms will close.
fn World.shortest_route(self, goal: RoomId) -> List<RoomId>? {
  passage.route(@mountain, @heat.open_rooms(), @heat.here, goal)
}

pub fn World.is_fed(self) -> Bool {
  claim result == any rooms: List<RoomId> {
    passage.is_chain(@mountain, @heat.warmth.keys(), rooms, @heat.here, @heat.vent)
  }

  @shortest_route(@heat.vent) is not none
}

fn moons_to_travel(steps: Int) -> Int { steps.ceil_div(2) }

// The shortest route through `rooms` on which you'd get to each before it closed, if you set out
// after `delay` moons.
fn World.route_in_time(
  self,
  rooms: [RoomId],
  start: RoomId,
  goal: RoomId,
  delay: Int,
) -> List<RoomId>? {
  route = try passage.route(@mountain, rooms, start, goal)
  for steps, room in route {
    if @moons_left(room) is some(moons) and moons < delay + moons_to_travel(steps) {
      // No route gets to this room sooner than a shortest one, so it's of no use to any.
      return @route_in_time(rooms.filter(other => other != room), start, goal, delay)
    }
  }

  route
}

// The route through `rooms` that will stay open longest.
fn World.longest_lasting_route(self, rooms: [RoomId], goal: RoomId) -> List<RoomId>? {
  claim (result is not none)
    == any chain: List<RoomId> { passage.is_chain(@mountain, rooms, chain, @heat.here, goal) }
  claim if result is some(chain) { passage.is_chain(@mountain, rooms, chain, @heat.here, goal) }

  route = try passage.route(@mountain, rooms, @heat.here, goal)
  closing = @first_to_close(route) else return route
  outlasting =
    rooms.filter(room => not (@moons_left(room) is some(moons) and moons <= closing.moons))
  @longest_lasting_route(outlasting, goal) else route
}

// The open rooms from you to the vent, by the way that will last longest, or none if you're cut
// off.
pub fn World.passage(self) -> List<RoomId>? {
  claim (result is not none) == @is_fed()
  claim if result is some(rooms) {
    passage.is_chain(@mountain, @heat.warmth.keys(), rooms, @heat.here, @heat.vent)
  }

  @longest_lasting_route(@heat.open_rooms(), @heat.vent)
}

fn World.open_rooms_but(self, room: RoomId) -> List<RoomId> {
  @heat.open_rooms().filter(other => other != room)
}
