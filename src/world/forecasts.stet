// How fast rooms cool, and when they will close. Forecasts leave out a slide that's due.
part of world

// What a room loses in a moon, and how much more for each side that's bare to the sea, and
// again if one of those faces the current. A lining saves it all but the first.
const base_loss = 2
const loss_per_bare_side = 1
const loss_to_current = 2

// A room that will close in this many moons.
pub data Closing { room: RoomId, moons: Int }

fn World.loss_in(self, moon: Moon, room: RoomId) -> Size {
  if @gifts.holds(room, :lining) { return base_loss }
  bare_sides = Side.all.filter(side => @room_beside(room, side) is none)
  draft = if bare_sides.has(@sea.current(moon)) { loss_to_current } else { 0 }
  base_loss + loss_per_bare_side * bare_sides.size + draft
}

// How long until the room closes, if no stone is laid or slides. It's none for one that's cold or
// burning.
pub fn World.moons_left(self, room: RoomId) -> Int? {
  if @heat.is_burning(room) { return none }
  var warmth: Int = try @heat.warmth.get(room), moons = 0
  while warmth > 0 {
    moons += 1
    warmth -= @loss_in(@moon + moons, room)
  }

  moons
}

fn World.first_to_close(self, route: [RoomId]) -> Closing? {
  closings = route.filter_map(room => Closing { room, moons: try @moons_left(room) })
  closings.min_by(closing => closing.moons)
}

// The room whose closing would part you from the goal, if you lay still. It's none if you're parted
// already, or never would be.
pub fn World.parting_from(self, goal: RoomId) -> Closing? {
  @first_to_close(try @longest_lasting_route(@heat.open_rooms(), goal))
}

// Whether you could still get to the vent, if you set out after `delay` moons.
pub fn World.can_reach_vent(self, delay: Int) -> Bool {
  @route_in_time(@heat.open_rooms(), @heat.here, @heat.vent, delay) is not none
}
