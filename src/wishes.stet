// What each creature wants of you, and how near it is to having it.
import ./heat { Heat }
import ./life { Kind }
import ./mountain { Mountain }
import ./place { Column, Side }
import ./promises { due_tally, has_its_wish }

// Open rooms on two sides, cold stone on three, or you beside it for three moons running.
pub table Wish | needed: Size {
  warmth       | 2
  shelter      | 3
  company      | 3
}

// A tally is the sides or moons that were counted when the wish was last judged.
pub type Wishes { pub readonly tallies: Map<Kind, Size> = Map() }

pub fn Wishes.new() -> Wishes { Wishes {} }

pub fn Wishes.tally(self, kind: Kind) -> Size { @tallies.get(kind) else 0 }

pub fn Wishes.is_met(self, kind: Kind) -> Bool {
  claim result == has_its_wish(self, kind)

  @tally(kind) >= kind.wish.needed
}

// Counts for one moon, and returns true if that met the wish. A met wish isn't judged again.
pub fn Wishes.judge(edit self, kind: Kind, home: Column, mountain: Mountain, heat: Heat) -> Bool {
  proved require heat.here < mountain.pillows.size
  claim result == (has_its_wish(self, kind) and not has_its_wish(old self, kind))
  claim every other: Kind {
    other == kind or @tallies.get(other) == (old @tallies).get(other)
  }

  claim if has_its_wish(old self, kind) {
    identical(self, old self)
  } else {
    @tally(kind) == due_tally(kind, old @tally(kind), home, mountain, heat)
  }

  if @is_met(kind) { return false }
  beside = Side.all.filter_map(side => mountain.room_at(home.beside(side), mountain.height(home)))
  @tallies[kind] = match kind.wish {
    :warmth => beside.count(room => heat.is_open(room))
    :shelter => beside.count(room => not heat.is_open(room))
    :company => if beside.has(heat.here) { @tally(kind) + 1 } else { 0 }
  }

  @is_met(kind)
}
