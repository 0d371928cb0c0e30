// The creatures. How far a life has got depends on the calendar alone, and never on your visits.
import ./event { Moon }
import ./gifts { Gift }
import ./mountain { Mountain }
import ./place { Column }
import ./promises { lives_in }
import ./sea { Sea }
import ./wishes { Wish }

// Where a creature settles: on the summit's lowest flank, off one of its corners, or on the very
// place that you'd build on next.
type Haunt = low_flank | corner | in_your_way

// A creature comes once it's the `earliest` moon and the summit has reached `level`.
pub table Kind | earliest: Moon | level: Size | lifespan: Moon | haunt: Haunt | wish: Wish
    | gift: Gift {
  tubeworms   | 2  | 0 | 45 | :low_flank   | :warmth  | :lining
  lanternfish | 7  | 0 | 33 | :corner      | :shelter | :word
  crab        | 9  | 1 | 39 | :corner      | :shelter | :brace
  octopus     | 0  | 3 | 21 | :in_your_way | :company | :brace
  sponge      | 31 | 3 | 54 | :corner      | :warmth  | :lining
  turtle      | 0  | 5 | 12 | :in_your_way | :company | :word
}

// A life has three equal stages. After them the creature is gone from its home.
pub type Stage = early | middle | late | gone

// A creature lives on top of whatever is in its home column.
pub data Creature { home: Column, arrived: Moon, is_buried: Bool = false }

pub type Life { pub readonly creatures: Map<Kind, Creature> = Map() }
  // Two creatures never live in one column at the same time, so a pillow can bury only one.
  claim every kind, creature in @creatures {
    every other, neighbor in @creatures {
      other == kind
        or creature.home != neighbor.home
        or creature.is_buried
        or neighbor.is_buried
        or creature.arrived + kind.lifespan <= neighbor.arrived
        or neighbor.arrived + other.lifespan <= creature.arrived
    }
  }

pub fn Life.new() -> Life { Life {} }

pub fn Life.first_to_come(self) -> Kind? { @creatures.keys().first() }

// It's none for a creature that hasn't come yet, or that was buried.
pub fn Life.stage(self, kind: Kind, moon: Moon) -> Stage? {
  creature = try @creatures.get(kind)
  if creature.is_buried or moon < creature.arrived { return none }
  Stage.all[min((moon - creature.arrived) * 3 / kind.lifespan, 3)]
}

pub fn Life.is_at_home(self, kind: Kind, moon: Moon) -> Bool {
  @stage(kind, moon) is some(stage) and stage != :gone
}

// Whether it has lived all its stages and left its home. One that was buried never does.
pub fn Life.has_gone(self, kind: Kind, moon: Moon) -> Bool { @stage(kind, moon) == :gone }

pub fn Life.moons_to_stay(self, kind: Kind, moon: Moon) -> Int {
  require @is_at_home(kind, moon)

  @creatures[kind].arrived + kind.lifespan - moon
}

pub fn Life.resident(self, column: Column, moon: Moon) -> Kind? {
  claim every kind: Kind { (result == kind) == lives_in(self, kind, column, moon) }

  for kind, creature in @creatures {
    if creature.home == column and @is_at_home(kind, moon) { return kind }
  }

  none
}

// Whatever else has happened, a creature that wasn't buried is at home for all of its moons.
pub proof fn only_burial_cuts_a_life_short(life: Life, kind: Kind, moon: Moon) {
  require life.creatures.has(kind)

  spec creature = life.creatures[kind]
  claim creature.is_buried
    or (life.resident(creature.home, moon) == kind)
      == (creature.arrived <= moon < creature.arrived + kind.lifespan)
}

// Returns true if the creature arrived in this moon.
pub fn Life.settle(edit self, kind: Kind, sea: Sea, mountain: Mountain, moon: Moon) -> Bool {
  proved require every _, creature in @creatures { creature.arrived <= moon }
  claim if result {
    not (old @creatures).has(kind)
      and @creatures.get(kind) is some(creature)
      and not creature.is_buried
      and creature.arrived == moon
  } else {
    identical(self, old self)
  }

  claim every other: Kind {
    other == kind or @creatures.get(other) == (old @creatures).get(other)
  }

  if @creatures.has(kind) or moon < kind.earliest { return false }
  if mountain.height(mountain.summit) <= kind.level { return false }
  home =
    sites(kind, sea, mountain).first_where(site => @resident(site, moon) is none) else return false
  @creatures[kind] = Creature { home, arrived: moon }
  true
}

pub fn Life.bury(edit self, kind: Kind) { @creatures[kind].is_buried = true }

// The columns that would suit, with the best first.
fn sites(kind: Kind, sea: Sea, mountain: Mountain) -> List<Column> {
  var columns = match kind.haunt {
    :low_flank => mountain.flanks()
    :corner => mountain.summit.corners()
    :in_your_way => mountain.unfinished_flanks()
  }

  var dice = sea.dice(:home, Int(kind))
  dice.shuffle(edit columns)
  if kind.haunt != :in_your_way { return columns.sorted_by(column => mountain.height(column)) }
  columns.sorted_by(column => -mountain.height(column)) + [mountain.summit]
}
