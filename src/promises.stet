// The rules of NOTES.md, in the terms that claims use. They're written apart from the code that
// they judge, with their own numbers, so that one slip can't change both.
import ./world { World }

// No pillow is moved or taken away.
pub spec fn keeps_stone(before: World, after: World) -> Bool {
  before.mountain.pillows.size <= after.mountain.pillows.size
    and every room, pillow in before.mountain.pillows { after.mountain.pillows[room] == pillow }
}

// Stone that has gone cold stays cold.
pub spec fn keeps_cold(before: World, after: World) -> Bool {
  every room, _ in after.heat.warmth {
    before.heat.warmth.has(room) or room >= before.mountain.pillows.size
  }
}

pub spec fn opens_nothing(before: World, after: World) -> Bool {
  every room, _ in after.heat.warmth { before.heat.warmth.has(room) }
}

// No creature is removed, moved, set back in its life or raised from the dead.
pub spec fn keeps_lives(before: World, after: World) -> Bool {
  every kind, was in before.life.creatures {
    after.life.creatures.get(kind) is some(now)
      and now.home == was.home
      and now.arrived == was.arrived
      and (was.doom is none or now.doom == was.doom)
  }
}

pub spec fn buries_nobody(before: World, after: World) -> Bool {
  every kind, now in after.life.creatures {
    now.doom != :buried or (before.life.creatures.get(kind) is some(was) and was.doom == :buried)
  }
}
