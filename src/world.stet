// The rules of the game. Each thing that you do takes a moon, in which the world moves too.
import ./event { Entry, Event, Moon, Refusal }
import ./heat { Heat }
import ./mountain { Mountain, RoomId }
import ./passage
import ./place { Column, Direction, Side, shoulders_needed }

// What a room loses in a moon, and how much more for each side that's bare to the sea.
const base_loss = 2
const loss_per_bare_side = 1

pub type World {
  pub readonly mountain: Mountain,
  pub readonly heat: Heat,
  pub readonly moon: Moon = 0,
  untold: List<Entry> = [],
}
  claim every room, _ in @heat.warmth { room < @mountain.pillows.size }
  claim every method { keeps_stone(old self, self) and keeps_cold(old self, self) }

// No pillow is moved or taken away.
pub spec fn keeps_stone(before: World, after: World) -> Bool {
  before.mountain.pillows.size <= after.mountain.pillows.size
    and every room, pillow in before.mountain.pillows { after.mountain.pillows[room] == pillow }
}

// Stone that has gone cold stays cold.
pub spec fn keeps_cold(before: World, after: World) -> Bool {
  every room, _ in after.heat.warmth {
    before.heat.warmth.has(room) or room >= before.mountain.pillows.size
  }
}

// What you'd meet if you went in some direction.
pub type Way = room(RoomId) | water(Column) | seafloor

pub fn World.new() -> World { World { mountain: Mountain.new(), heat: Heat.new(0) } }

// Returns what has happened since the last call.
pub fn World.take_events(edit self) -> List<Entry> { replace(edit @untold, []) }

pub fn World.way(self, direction: Direction) -> Way {
  pillow = @mountain.pillows[@heat.here]
  (column, level) = match direction {
    :toward(side) => (pillow.column.beside(side), Int(pillow.level))
    :up => (pillow.column, pillow.level + 1)
    :down => (pillow.column, pillow.level - 1)
  }

  if level < 0 { return :seafloor }
  if @mountain.room_at(column, level) is some(room) { :room(room) } else { :water(column) }
}

// The open rooms from you to the vent, or none if you're cut off.
pub fn World.passage(self) -> List<RoomId>? {
  passage.route(@mountain, @heat, @heat.here, @heat.vent)
}

pub fn World.is_fed(self) -> Bool { @passage() is not none }

pub fn World.room_beside(self, room: RoomId, side: Side) -> RoomId? {
  pillow = @mountain.pillows[room]
  @mountain.room_at(pillow.column.beside(side), pillow.level)
}

// How many of the room's sides are cold stone. An open room is too soft to lean on.
pub fn World.shoulders(self, room: RoomId) -> Size {
  Side.all.count(side => @room_beside(room, side) is some(other) and not @heat.is_open(other))
}

pub fn World.can_bear_another(self, room: RoomId) -> Bool {
  @shoulders(room) >= shoulders_needed(@mountain.pillows[room].level)
}

fn World.loss_per_moon(self, room: RoomId) -> Size {
  base_loss + loss_per_bare_side * Side.all.count(side => @room_beside(room, side) is none)
}

// How long until the room closes, if nothing changes. It's none for one that's cold or burning.
pub fn World.moons_left(self, room: RoomId) -> Int? {
  if @heat.is_burning(room) { return none }
  (try @heat.warmth.get(room)).ceil_div(@loss_per_moon(room))
}

// Flows into the room that lies that way, or buds a new one if there's only water.
pub fn World.go(edit self, direction: Direction) {
  claim if fails { identical(self, old self) }
  claim if not (old self).is_fed() and succeeds {
    @mountain.pillows.size == old @mountain.pillows.size
  }

  match @way(direction) {
    :room(room) => {
      if not @heat.is_open(room) { fail Refusal.cold_stone(room) }
      @heat.fill(room)
      @report(:entered(room))
    }
    :water(column) => {
      if not @is_fed() { fail Refusal.no_passage }
      if direction == :up and not @can_bear_another(@heat.here) { fail Refusal.unshouldered }
      room = @mountain.lay(column, :budded_from(@heat.here))
      @heat.fill(room)
      @report(:budded(room, direction))
    }
    :seafloor => fail Refusal.seafloor
  }

  @pass_moon()
}

pub fn World.pass_moon(edit self) {
  was_fed = @is_fed()
  @moon += 1
  @cool()
  if was_fed and not @is_fed() { @report(:cut_off) }
}

fn World.cool(edit self) {
  for room in @heat.open_rooms() {
    if @heat.chill(room, @loss_per_moon(room)) { @report(:cooled(room)) }
  }
}

fn World.report(edit self, event: Event) { @untold.push(Entry { moon: @moon, event }) }
