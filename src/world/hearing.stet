// Which news you hear, asked or unasked. src/news.stet chooses who tells it.
part of world

// How many moons ahead the creatures warn you that the current will turn.
const notice_of_turning = 2

// The creatures come to you unasked. `old_fault` is the one that they could tell of a moon ago.
fn World.bring_news(edit self, old_fault: Fault?) {
  claim identical(self, World { ..old self, untold: @untold })
  claim if knows_of_weak_face(self) and @fault != old_fault { has_warned(old self, self) }

  if sea.is_turning(@moon + notice_of_turning) { @hear(:currents) }
  if @known_fault() is some(fault) and fault != old_fault { @hear(:weak_rock) }
  if sea.is_crossing(@moon) { @hear(:bird) }
}

fn World.hear(edit self, subject: Subject) {
  if @news_of(subject) is some(item) { @report(:heard(item)) }
}

// The weak face that you'd be told of, if you asked.
fn World.known_fault(self) -> Fault? {
  claim result == if knows_of_weak_face(self) { @fault } else { none }

  some(:rock_is_weak(fault, _)) = @news_of(:weak_rock)?.tidings else return none
  fault
}

// What you'd hear if you asked, or none if there's nobody to tell you.
pub fn World.news_of(self, subject: Subject) -> News? {
  claim if result is some(item) {
    @life.creatures.get(item.teller) is some(creature) and not creature.is_buried
  }

  claim if subject == :weak_rock { (result is not none) == has_rock_teller(@life) }
  claim if result is some(item) and subject == :weak_rock {
    if @fault is some(fault) and overhang(@mountain, fault) > 0 {
      item.tidings == :rock_is_weak(fault, @heat.warmth.has(fault.room))
    } else {
      item.tidings == :rock_is_sound
    }
  }

  claim if result is some(item) and subject == :currents {
    item.tidings is :current_will_turn(side, due)
      and @moon < due <= @moon + 12
      and due % 12 == 5
      and side == @sea.current(due)
  }

  teller = try news.teller(@life, subject, @moon)
  tidings = match subject {
    :currents => news.of_currents(@sea, @moon)
    :bird => news.of_bird(@moon)
    :weak_rock if @fault is some(fault) and not fault.is_propped(@mountain) =>
      :rock_is_weak(fault, @heat.is_open(fault.room))
    :weak_rock => :rock_is_sound
  }

  News { teller, tidings }
}
