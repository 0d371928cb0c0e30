// The shape of the sea. The seafloor is an endless grid of columns, and pillows pile up in them.

pub table Side | eastward: Int | northward: Int {
  north        | 0             | 1
  east         | 1             | 0
  south        | 0             | -1
  west         | -1            | 0
}

pub type Direction = toward(Side) | up | down

pub const directions: List<Direction> = Side.all.map(side => Direction.toward(side)) + [:up, :down]

pub fn Direction.word(self) -> Text {
  if self is :toward(side) { side.name } else { "{self}" }
}

pub data Column { east: Int, north: Int }

pub const center = Column { east: 0, north: 0 }

// A pillow on the seafloor is at level 0, and one at this level is out of the water.
pub const air_level = 6

pub fn Column.beside(self, side: Side) -> Column {
  Column { east: @east + side.eastward, north: @north + side.northward }
}

pub fn Column.distance(self, other: Column) -> Int {
  (@east - other.east).abs() + (@north - other.north).abs()
}

pub fn Column.corners(self) -> List<Column> {
  north = @beside(:north)
  south = @beside(:south)
  [north.beside(:east), south.beside(:east), south.beside(:west), north.beside(:west)]
}

// How many sides of a room must be cold stone before you can build upward from it. It's never all
// four, so one blocked side always leaves a way.
pub table shoulders_needed(level: Size) -> Size {
  0     => 1
  1..=2 => 2
  else  => 3
}
