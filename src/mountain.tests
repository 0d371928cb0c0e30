test "a pillow lands on the seafloor, or on the last one in its column" {
  var mountain = Mountain.new()
  east = center.beside(:east)
  expect mountain.lay(east, :budded_from(0)) == 1
  expect mountain.lay(east, :budded_from(1)) == 2
  expect mountain.pillows.map(pillow => pillow.level) == [0, 0, 1]
  expect mountain.room_at(east, 1) == 2
  expect mountain.room_at(east, 2) is none and mountain.room_at(east, -1) is none
}

test "the summit moves only when it's overtopped" {
  var mountain = Mountain.new()
  east = center.beside(:east)
  _ = mountain.lay(east, :budded_from(0))
  expect mountain.summit == center
  _ = mountain.lay(east, :budded_from(1))
  expect mountain.summit == east
}

test "the seventh pillow in a column is in the air" {
  var mountain = Mountain.new()
  for below in 0..6 {
    expect not mountain.is_island()
    _ = mountain.lay(center, :budded_from(below))
  }

  expect mountain.is_island()
}
