// ABANDON, and its care not to cost you your passage.
part of world

// ABANDON takes a moon, so a journey back to the vent can't set out until that has passed.
const moons_to_abandon = 1

// Lets a room go cold at once. If you're in it, you draw back first. It's refused if it would
// cost you a passage that you could otherwise keep.
pub fn World.abandon(edit self, room: RoomId) {
  claim if fails { identical(self, old self) } else { not @heat.is_open(room) }

  if not @heat.is_open(room) { fail Refusal.cold_stone(room) }
  if room == @heat.vent { fail Refusal.is_vent }
  if room == @heat.here { @enter(@refuge()) } else { @check_can_spare(room) }
  _ = @heat.chill(room, full_warmth)
  @report(:abandoned(room))
  prove not @heat.is_open(room)  // The moon that follows opens nothing.
  @pass_moon()
}

// The room that you draw back into. It's the way back, unless that would cost you a passage that
// you could keep. Then it's a neighbor that's no lower, and has the shortest way to the vent.
fn World.refuge(self) -> RoomId {
  usual = @way_back() else fail Refusal.no_way_back
  rest = @open_rooms_but(@heat.here)
  if not @would_strand(rest, usual) { return usual }

  neighbors = rest.filter(
    room => passage.are_joined(@mountain, @heat.here, room)
      and @mountain.pillows[room].level >= @mountain.pillows[usual].level
  )
  routes =
    neighbors.filter_map(room => @route_in_time(rest, room, @heat.vent, delay: moons_to_abandon))
  shortest = routes.min_by(route => (route.size, route[0])) else fail Refusal.no_refuge(usual)
  shortest[0]
}

fn World.check_can_spare(self, room: RoomId) {
  rest = @open_rooms_but(room)
  if @is_fed() and passage.route(@mountain, rest, @heat.here, @heat.vent) is none {
    fail Refusal.is_passage(room)
  }

  if @would_strand(rest, @heat.here) { fail Refusal.passage_is_failing(room) }
}

// Whether you can get to the vent now, but couldn't after an ABANDON that left you in `start`, with
// only `rooms` open.
fn World.would_strand(self, rooms: [RoomId], start: RoomId) -> Bool {
  @can_reach_vent(delay: 0)
    and @route_in_time(rooms, start, @heat.vent, delay: moons_to_abandon) is none
}
