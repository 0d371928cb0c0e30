// Going through rooms that you've already made: to a place, to the TOP, or BACK.
part of world

// Flows through open rooms to the goal, two in each moon, and stops early if the way closes. At one
// a moon, a high summit would close before you could get back to it from the vent.
pub fn World.travel(edit self, goal: RoomId) {
  claim if fails { identical(self, old self) }

  if goal == @heat.here { fail Refusal.already_there }
  if not @heat.is_open(goal) { fail Refusal.cold_stone(goal) }
  if @shortest_route(goal) is none { fail Refusal.out_of_reach(goal) }
  while @plan_journey(goal) is some(route) and route.get(1) is some(room) {
    invariant warns_unasked(old self, self)

    // The prover can find this by itself, but only by a long search.
    invariant keeps_stone(old self, self) and keeps_cold(old self, self)

    @enter(room)
    if route.get(2) is some(next) { @enter(next) }
    @pass_moon()
  }
}

// A journey takes the shortest route that will stay open ahead of you. If none will, it takes the
// shortest of all.
fn World.plan_journey(self, goal: RoomId) -> List<RoomId>? {
  @route_in_time(@heat.open_rooms(), @heat.here, goal, delay: 0) else @shortest_route(goal)
}

// The highest room that you can get to. Of equals it's the oldest, which the others came from.
pub fn World.highest_open_room(self) -> RoomId {
  highest_first = @heat.open_rooms().sorted_by(room => (-@mountain.pillows[room].level, room))
  highest_first.first_where(room => @shortest_route(room) is not none)
    else panic("the room that you're in is open")
}

pub fn World.go_back(edit self) {
  claim if fails { identical(self, old self) }

  @enter(@way_back() else fail Refusal.no_way_back)
  @pass_moon()
}

// The room that this one was budded from, provided that the vent can be reached from there without
// coming through here. Otherwise it's the next room toward the vent.
pub fn World.way_back(self) -> RoomId? {
  if @mountain.pillows[@heat.here].origin is :budded_from(parent)
      and passage.route(@mountain, @open_rooms_but(@heat.here), parent, @heat.vent) is not none {
    return parent
  }

  (try @plan_journey(@heat.vent)).get(1)
}

fn World.enter(edit self, room: RoomId) {
  require @heat.is_open(room) and room != @heat.here

  @heat.fill(room)
  @report(:entered(room))
}
