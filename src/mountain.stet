// All the stone that has been laid, whether it's hot or cold. Pillows are added, and never moved.
import ./place { Column, Side, air_level, center }

// A pillow's position in the order in which they were laid. Each pillow is a room.
pub type RoomId = Size

const work_per_level = 4 * air_level + 1
pub const most_work = (air_level + 1) * work_per_level

pub type Origin = first_vent | budded_from(RoomId) | crack | fallen_from(RoomId)

pub data Pillow { column: Column, level: Size, origin: Origin }

pub type Mountain {
  pub readonly pillows: List<Pillow>,
  stacks: Map<Column, List<RoomId>>,  // Each column's pillows, from the seafloor up.
  pub readonly summit: Column,        // The first column to reach the greatest height.
}
  // The stacks and the pillows agree about where everything is.
  claim every id, pillow in @pillows { @room_at(pillow.column, pillow.level) == id }
  claim every column, stack in @stacks {
    every level, id in stack {
      id < @pillows.size and @pillows[id].column == column and @pillows[id].level == level
    }
  }
  claim every column: Column { @height(column) <= @height(@summit) }

// Starts with the first vent, which is room 0.
pub fn Mountain.new() -> Mountain {
  Mountain {
    pillows: [Pillow { column: center, level: 0, origin: :first_vent }],
    stacks: Map.of_pairs([(center, [0])]),
    summit: center,
  }
}

// How many pillows the column has, which is also the level of the next one to be laid there.
pub fn Mountain.height(self, column: Column) -> Size { @stacks.get(column)?.size else 0 }

pub fn Mountain.room_at(self, column: Column, level: Int) -> RoomId? {
  (try @stacks.get(column)).get(level)
}

pub fn Mountain.summit_room(self) -> RoomId {
  @room_at(@summit, @height(@summit) - 1) else panic("a mountain starts with a pillow")
}

pub fn Mountain.is_island(self) -> Bool { @height(@summit) > air_level }

// The next crack opens on the tallest flank of the summit that's still lower than it, or on the
// summit itself once all four have caught up.
pub fn Mountain.crack_site(self) -> Column {
  claim result == @summit or (@flanks().has(result) and @height(result) < @height(@summit))
  claim every flank in @flanks() {
    @height(flank) == @height(@summit) or (result != @summit and @height(flank) <= @height(result))
  }

  @unfinished_flanks().max_by(column => @height(column)) else @summit
}

pub fn Mountain.flanks(self) -> List<Column> { Side.all.map(side => @summit.beside(side)) }

pub fn Mountain.unfinished_flanks(self) -> List<Column> {
  @flanks().filter(column => @height(column) < @height(@summit))
}

// An upper limit on how many more cracks it would take to reach the air. Raising the summit can
// leave all four flanks far behind, so a level counts for more than they can ever lack.
pub spec fn Mountain.work_left(self) -> Int {
  claim 0 <= result <= most_work and (result == 0) == @is_island()

  if @is_island() { return 0 }
  (air_level + 1 - @height(@summit)) * work_per_level
    + @lack(:north)
    + @lack(:east)
    + @lack(:south)
    + @lack(:west)
}

// How far a flank is below the summit. There's no flank beyond the last column that an Int can
// name.
spec fn Mountain.lack(self, side: Side) -> Int {
  has_flank = Int.min_value() <= @summit.east + side.eastward <= Int.max_value()
    and Int.min_value() <= @summit.north + side.northward <= Int.max_value()
  if has_flank { @height(@summit) - @height(@summit.beside(side)) } else { 0 }
}

// Lays a pillow on top of whatever is in the column.
pub fn Mountain.lay(edit self, column: Column, origin: Origin) -> RoomId {
  claim result == old @pillows.size
  claim @pillows == old @pillows + [Pillow { column, level: old @height(column), origin }]
  claim every other: Column {
    @height(other) == (old self).height(other) + if other == column { 1 } else { 0 }
  }

  claim @work_left() <= old @work_left()
  claim if not (old self).is_island() and column == (old self).crack_site() {
    @work_left() < old @work_left()
  }

  id = @pillows.size
  level = @height(column)
  if level == @height(@summit) { @summit = column }
  @pillows.push(Pillow { column, level, origin })
  @stacks.get_or_insert(column, []).push(id)
  id
}

pub proof fn each_pillow_rests_on_something(mountain: Mountain, id: RoomId) {
  require id < mountain.pillows.size

  spec pillow = mountain.pillows[id]
  claim pillow.level == 0 or any below in mountain.pillows {
    below.column == pillow.column and below.level == pillow.level - 1
  }

  prove pillow.level == 0
    or mountain.room_at(pillow.column, pillow.level - 1) is some(id_below)
      and mountain.pillows[id_below].level == pillow.level - 1
}

pub proof fn no_two_pillows_share_a_place(mountain: Mountain, a: RoomId, b: RoomId) {
  require a < b < mountain.pillows.size
  claim mountain.pillows[a].column != mountain.pillows[b].column
    or mountain.pillows[a].level != mountain.pillows[b].level
}
