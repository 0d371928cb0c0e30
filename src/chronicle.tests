// Rooms' names and histories.
import ./players { Sitting }
import ./world { World }

fn chronicle_of(edit world: World, seed: u32) -> Chronicle {
  var chronicle = Chronicle.new(seed)
  for entry in world.take_events() { chronicle.record(world.mountain, entry) }
  chronicle
}

test "a room remembers what happened to it" {
  var world = World.new(0)
  world.go(:toward(:east))
  world.go(:toward(:east))
  world.abandon(2)
  world.travel(0)
  for _ in 0..20 { world.pass_moon() }
  chronicle = chronicle_of(edit world, 0)
  expect chronicle.history(1)
    == "It was budded from the Hearth in the first year. "
      + "You came back to it once. It went cold in the second year, while you were elsewhere."
  expect chronicle.history(2)
    == "It was budded from the Cradle in the first year. You gave it up in the first year."
}

test "no two rooms have the same name, even when the names run out" {
  var world = World.new(0)
  for _ in 0..12 { world.go(:toward(:east)) }

  while not world.mountain.is_island() { world.crack() }
  rooms = chronicle_of(edit world, each(0, 7, u32.max_value())).rooms
  expect Set.of(rooms.map(room => room.name)).size == world.mountain.pillows.size
}

test "the closing passage keeps only what sets a room apart" {
  var world = World.new(0)
  world.go(:toward(:east))
  world.abandon(1)
  chronicle = chronicle_of(edit world, 0)
  expect chronicle.distinctions(0) == ["You came back to it once.", "It knew the tubeworms."]
  expect chronicle.distinctions(1).is_empty()
}

test "each room answers to its own name, and remembers the slides that it had a part in" {
  var sitting = Sitting.new(each(0, 1, 2))
  for _ in 0..25 { sitting.type_line("east") }
  while sitting.game.world.mountain.pillows.all(pillow => pillow.level < 5) {
    sitting.type_line("crack")
  }

  chronicle = sitting.game.chronicle
  expect chronicle.rooms.any(room => room.name.starts_with("the Third"))
  expect chronicle.rooms.any(room => room.origin is :fallen_from(_))
  for id, room in chronicle.rooms {
    sitting.type_line("look at {room.name}")
    told = sitting.last_reply()
    expect told.starts_with("{room.name.upper_ascii()}\n")
    expect told.count("Its side fell away")
      == chronicle.rooms.count(heap => heap.origin == :fallen_from(id))
    if room.origin is :fallen_from(above) {
      expect told.contains("It fell from {chronicle.name(above)} in")
    }
  }
}
