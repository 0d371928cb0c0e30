// Faces weaken, and then slide or hold. src/slopes.stet chooses which face is next.
part of world

fn World.shift_slopes(edit self) {
  claim slides_when_due(old self, self) and @moon == old @moon and identical(@life, old @life)

  fault = @fault else {
    @fault = slopes.new_fault(@sea, @mountain, @heat, @moon)
    return
  }

  if @moon < fault.due { return }
  @fault = none
  if fault.is_propped(@mountain) { return @report(:held(fault.room)) }
  rubble = @mountain.lay(fault.foot(@mountain), :fallen_from(fault.room))
  is_breach = @heat.breach(fault.room)
  took_lining = @heat.is_open(fault.room) and @gifts.strip_lining(fault.room)
  @report(:slid(Slide { room: fault.room, side: fault.side, rubble, is_breach, took_lining }))
  @shake(fault.foot(@mountain))
}

// A slide, a crack or a prop buries nobody. Whoever lives in the column ends up on top of it.
fn World.shake(edit self, column: Column) {
  claim identical(self, World { ..old self, untold: @untold })

  if @resident(column) is some(kind) { @report(:shaken(kind)) }
}
