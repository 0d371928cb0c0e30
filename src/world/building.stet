// Making rooms: budding, burying, the footing that it takes to rise, and cracks.
part of world

// Flows into the room that lies that way, or buds a new one if there's only water.
pub fn World.go(edit self, direction: Direction) {
  claim if fails { identical(self, old self) }
  claim (old self).is_fed() or (opens_nothing(old self, self) and buds_nothing(old self, self))
  claim if (old self).neighbor(direction) is not none { fails }
  claim if (old self).way(direction) is :water(_) and (old self).neighbor(direction) is none {
    succeeds == may_bud(old self, direction)
  }

  claim if succeeds and (old self).way(direction) is :water(column) {
    buds_over(old self, self, column)
  }

  match @way(direction) {
    :room(room) => {
      if not @heat.is_open(room) { fail Refusal.cold_stone(room) }
      @enter(room)
    }
    :water(column) => {
      @check_can_bud(direction)
      if @resident(column) is some(kind) { fail Refusal.inhabited(kind, direction) }
      @bud(direction, column)
    }
    :seafloor => fail Refusal.seafloor
  }

  @pass_moon()
}

// Buds over whoever lives that way.
pub fn World.bury(edit self, direction: Direction) {
  claim if fails { identical(self, old self) }
  claim succeeds == ((old self).neighbor(direction) is not none and may_bud(old self, direction))
  claim if succeeds {
    (old self).way(direction) is :water(column) and buds_over(old self, self, column)
  }

  :water(column) = @way(direction) else fail Refusal.nobody_there
  kind = @resident(column) else fail Refusal.nobody_there
  @check_can_bud(direction)
  @bud(direction, column)
  @life.bury(kind)
  @report(:buried(kind, @heat.here))
  prove buds_over(old self, self, column)  // The moon that follows buries nobody.
  @pass_moon()
}

fn World.check_can_bud(self, direction: Direction) {
  claim succeeds == may_bud(self, direction)

  if not @is_fed() { fail Refusal.no_passage }
  if direction == :up and not @can_bear_another(@heat.here) { fail Refusal.unshouldered }
}

fn World.bud(edit self, direction: Direction, column: Column) {
  proved require may_bud(self, direction) and @way(direction) == :water(column)

  room = @mountain.lay(column, :budded_from(@heat.here))
  @heat.fill(room)
  @report(:budded(room, direction))
}

// How many of the room's sides are cold stone. An open room is too soft to lean on.
pub fn World.shoulders(self, room: RoomId) -> Size {
  Side.all.count(side => @room_beside(room, side) is some(other) and not @heat.is_open(other))
}

// How many it takes to rise from the room. A brace stands in for one.
pub fn World.footing_needed(self, room: RoomId) -> Int {
  brace = if @gifts.holds(room, :brace) { 1 } else { 0 }
  shoulders_needed(@mountain.pillows[room].level) - brace
}

pub fn World.can_bear_another(self, room: RoomId) -> Bool {
  @shoulders(room) >= @footing_needed(room)
}

// Gives up every open room for a new vent, in which you then lie spent for a year.
pub fn World.crack(edit self) {
  require not @mountain.is_island()
  claim succeeds and @heat.here == @heat.vent
  claim @mountain.work_left() < old @mountain.work_left()

  @report(:sank(@heat.open_rooms()))
  site = @mountain.crack_site()
  vent = @mountain.lay(site, :crack)
  @heat = Heat.new(vent)
  @report(:cracked(vent))
  @shake(site)
  for _ in 0..moons_per_year {
    invariant warns_unasked(old self, self) and reports_each_pillow(old self, self)
    invariant reports_each_stage(old self, self) and keeps_reports(old self, self)

    spec last_moon = self
    @pass_moon()

    // Without this step, the prover finds the proof only some of the time.
    proof promises.stage_reports_add_up(old self, last_moon, self)
  }
}
