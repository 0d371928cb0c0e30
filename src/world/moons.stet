// The passing of a moon. `pass_moon` gives the order in which things happen and are told.
part of world

pub fn World.pass_moon(edit self) {
  claim if not (old @mountain).is_island() {
    @moon == old @moon + 1 and slides_when_due(old self, self)
  }

  claim (old @mountain).is_island() or every kind: Kind { judges_wish(old @wishes, self, kind) }

  // This follows from World's `warns_unasked`, since no column sinks. It's here for the prover,
  // which without it can't carry `warns_unasked` through the moons of a journey.
  claim if knows_of_weak_face(self) { knows_of_weak_face(old self) or has_warned(old self, self) }

  if @mountain.is_island() { return }  // The story is over, and the ending takes it from here.
  was_fed = @is_fed()
  old_fault = @known_fault()
  @moon += 1
  @cool()
  @shift_slopes()
  if sea.is_turning(@moon) { @report(:current_turned(@sea.current(@moon))) }
  spec shifted = self
  for at, kind in Kind.all {
    // Each creature's turn leaves the stone alone, and keeps what was reported of the others.
    invariant identical(self, World { ..shifted, life: @life, untold: @untold })
    invariant reports_each_pillow(old self, self)
    invariant reports_each_stage(shifted, self) and keeps_reports(shifted, self)
    invariant every earlier in Kind.all[..at] { is_up_to_date(self, earlier) }

    @live(kind)
  }

  @judge_wishes()
  if sea.is_crossing(@moon) { @let_bird_cross() }
  @bring_news(old_fault)
  prove warns_unasked(old self, self)  // What's reported after the news keeps the warning.
  if was_fed and not @is_fed() { @report(:cut_off) }
}

fn World.cool(edit self) {
  claim identical(self, World { ..old self, heat: @heat, untold: @untold })

  for room in @heat.open_rooms() {
    if @heat.chill(room, @loss_in(@moon, room)) { @report(:cooled(room)) }
  }
}

fn World.live(edit self, kind: Kind) {
  require @moon > 0
  claim is_up_to_date(self, kind)
  claim identical(self, World { ..old self, life: @life, untold: @untold })

  if @life.settle(kind, @sea, @mountain, @moon) {
    @report(:settled(kind, @mountain.summit_room()))
  } else if @life.stage(kind, @moon) is some(stage) and @life.stage(kind, @moon - 1) != stage {
    @report(:aged(kind, stage))
  }
}

fn World.judge_wishes(edit self) {
  claim identical(self, World { ..old self, wishes: @wishes, untold: @untold })
  claim every kind: Kind { judges_wish(old @wishes, self, kind) }

  for at, kind in Kind.all {
    invariant identical(self, World { ..old self, wishes: @wishes, untold: @untold })
    invariant keeps_reports(old self, self) and reports_each_pillow(old self, self)
    invariant every other: Kind {
      if Int(other) < at {
        judges_wish(old @wishes, self, other)
      } else {
        @wishes.tallies.get(other) == (old @wishes).tallies.get(other)
      }
    }

    if not @life.is_at_home(kind, @moon) { continue }
    if @wishes.judge(kind, @life.creatures[kind].home, @mountain, @heat) {
      @report(:wish_met(kind))
    }
  }
}

fn World.let_bird_cross(edit self) {
  @report(:bird_crossed)
  for room in @gifts.deliver() { @report(:bird_told(room)) }
}
