// Helpers for the tests in src/world/, which can see inside a World.
import ./place { center }

const north: Direction = :toward(:north)
const east: Direction = :toward(:east)
const south: Direction = :toward(:south)
const west: Direction = :toward(:west)

fn World.walk(edit self, directions: [Direction]) {
  for direction in directions { @go(direction) }
}

fn World.wait(edit self, moons: Int) {
  for _ in 0..moons { @pass_moon() }
}

fn World.events(edit self) -> List<Event> { @take_events().map(entry => entry.event) }

// You're in the vent, at the top of a tower that has others as tall on some of its sides.
fn shouldered_tower(level: Size, sides: [Side], seed: u32 = 0) -> World {
  var mountain = Mountain.new(), top: RoomId = 0
  for _ in 0..level { top = mountain.lay(center, :crack) }
  for side in sides {
    for _ in 0..=level { _ = mountain.lay(center.beside(side), :crack) }
  }

  World { sea: Sea { seed }, mountain, heat: Heat.new(top) }
}

// Builds straight up until you stand at this level. It works on the flanks that are nearest to
// done, and goes around whoever lives there.
fn World.climb_to(edit self, level: Size) {
  while @mountain.pillows[@heat.here].level < level {
    if @can_bear_another(@heat.here) {
      @go(:up)
      continue
    }

    free_sides =
      Side.all.filter(side => @way(:toward(side)) is :water(_) and @neighbor(:toward(side)) is none)
    side =
      free_sides.max_by(side => @mountain.height(center.beside(side))) else panic("a side is free")
    @go(:toward(side))
    @abandon(@heat.here)
  }
}
