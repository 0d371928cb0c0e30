// CALL, which spends a creature's gift.
part of world

// Spends the creature's gift on the room that you're in.
pub fn World.call(edit self, kind: Kind) {
  claim if fails { identical(self, old self) }
  claim succeeds == (owes_a_gift(old self, kind) and not wastes_its_gift(old self, kind))
  claim gives_only(old self, self, kind) and (fails or @gifts.given.get(kind) == old @heat.here)

  if not @life.creatures.has(kind) { fail Refusal.nobody_to_call }
  if not @is_owed(kind) { fail Refusal.not_owed(kind) }
  if @would_waste(kind.gift) { fail Refusal.wasted_on(@heat.here) }
  @gifts.give(kind, @heat.here)
  @report(:gave(kind, @heat.here))
  @pass_moon()
}

fn World.is_owed(self, kind: Kind) -> Bool {
  @wishes.is_met(kind) and not @life.creatures[kind].is_buried and not @gifts.given.has(kind)
}

fn World.would_waste(self, gift: Gift) -> Bool {
  if @gifts.holds(@heat.here, gift) { return true }
  match gift {
    :lining => @heat.here == @heat.vent
    :brace => @mountain.pillows[@heat.here].level == 0 or @way(:up) is :room(_)
    :word => false
  }
}
