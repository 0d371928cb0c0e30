// PROP, which keeps a weak face from sliding.
part of world

// Buds a cold pillow at the foot of the weak face that you'd be told of. Like any bud, it needs a
// passage to the vent.
pub fn World.prop(edit self) {
  claim if fails { identical(self, old self) } else { props_the_face(old self, self) }
  claim succeeds == (knows_of_weak_face(old self) and (old self).is_fed())
  claim @heat.here == old @heat.here

  fault = @known_fault() else fail Refusal.nothing_to_prop
  if not @is_fed() { fail Refusal.no_passage }
  foot = fault.foot(@mountain)
  room = @mountain.lay(foot, :budded_from(@heat.here))
  @report(:propped(room, fault))
  @shake(foot)
  prove props_the_face(old self, self)  // So nothing slides in the moon that follows.
  @pass_moon()
}
