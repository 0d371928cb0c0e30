// The rules of the game. Each thing that you do takes a moon, in which the world moves too.
// This file has the state, the claims that every change keeps, and what lies around a room.

// What you can do.
part world/building, world/journeys, world/abandoning, world/propping, world/calling

// Where you could get to, and for how long.
part world/routes, world/forecasts

// What happens meanwhile.
part world/moons, world/slides, world/hearing

import ./event { Entry, Event, Moon, Refusal, Slide, moons_per_year }
import ./gifts { Gift, Gifts }
import ./heat { Heat, full_warmth }
import ./life { Kind, Life }
import ./mountain { Mountain, RoomId }
import ./news { News, Subject }
import ./passage
import ./place { Column, Direction, Side, shoulders_needed }
import ./promises {
  buds_nothing, buds_over, buries_nobody, gives_only, has_rock_teller, has_warned, is_up_to_date,
  judges_wish, keeps_cold, keeps_lives, keeps_propped_faces, keeps_reports, keeps_stone,
  keeps_wishes, knows_of_weak_face, may_bud, one_pillow_would_prop, opens_nothing, overhang,
  owes_a_gift, props_the_face, reports_each_pillow, reports_each_stage, slides_no_sooner,
  slides_when_due, warns_unasked, wastes_its_gift,
}
import ./sea { Sea }
import ./slopes { Fault }
import ./wishes { Wishes }

pub type World {
  pub readonly sea: Sea,
  pub readonly mountain: Mountain,
  pub readonly heat: Heat,
  pub readonly life: Life = Life.new(),
  pub readonly wishes: Wishes = Wishes.new(),
  pub readonly gifts: Gifts = Gifts.new(),
  pub readonly moon: Moon = 0,
  pub readonly fault: Fault? = none,
  pub readonly untold: List<Entry> = [],
}
  // Stone and heat. Nothing that you or the world can do sets the island back.
  claim every room, _ in @heat.warmth { room < @mountain.pillows.size }
  claim every method { keeps_stone(old self, self) and keeps_cold(old self, self) }
  claim every method except [go, bury, bud, crack] { opens_nothing(old self, self) }
  claim every method except [go, bury, bud, prop] { buds_nothing(old self, self) }
  claim every method except [crack] { @heat.vent == old @heat.vent }
  claim every method { @mountain.work_left() <= old @mountain.work_left() }
  // Creatures.
  claim every _, creature in @life.creatures { creature.arrived <= @moon }
  claim every method { keeps_lives(old self, self) }
  claim every method except [bury] { buries_nobody(old self, self) }
  claim every method { reports_each_stage(old self, self) }
  // Wishes and gifts.
  claim every method { keeps_wishes(old self, self) }
  claim every method except [judge_wishes] { @moon > old @moon or identical(@wishes, old @wishes) }
  claim every method except [call] { identical(@gifts.given, old @gifts.given) }
  // Weak rock and news.
  claim if @fault is some(fault) { fault.room < @mountain.pillows.size }
  claim if @fault is some(fault) { one_pillow_would_prop(@mountain, fault) }
  claim every method { slides_no_sooner(old self, self) }
  claim every method { keeps_propped_faces(old self, self) }
  // These two are early parts of a moon, and the news comes at its end.
  claim every method except [shift_slopes, live] { warns_unasked(old self, self) }
  // Names and the ending. Rooms are named from what's reported.
  claim every method except [take_events] { keeps_reports(old self, self) }
  claim every method except [take_events, report] { reports_each_pillow(old self, self) }

pub fn World.new(seed: u32) -> World {
  World { sea: Sea { seed }, mountain: Mountain.new(), heat: Heat.new(0) }
}

fn World.report(edit self, take event: Event) { @untold.push(Entry { moon: @moon, event }) }

// Returns what has happened since the last call.
pub fn World.take_events(edit self) -> List<Entry> { replace(edit @untold, []) }

// What you'd meet if you went in some direction.
pub type Way = room(RoomId) | water(Column) | seafloor

pub fn World.way(self, direction: Direction) -> Way {
  pillow = @mountain.pillows[@heat.here]
  (column, level) = match direction {
    :toward(side) => (pillow.column.beside(side), Int(pillow.level))
    :up => (pillow.column, pillow.level + 1)
    :down => (pillow.column, pillow.level - 1)
  }

  if level < 0 { return :seafloor }
  if @mountain.room_at(column, level) is some(room) { :room(room) } else { :water(column) }
}

pub fn World.resident(self, column: Column) -> Kind? { @life.resident(column, @moon) }

// Who lives where you'd bud, if you went that way.
pub fn World.neighbor(self, direction: Direction) -> Kind? {
  if @way(direction) is :water(column) { @resident(column) } else { none }
}

pub fn World.room_beside(self, room: RoomId, side: Side) -> RoomId? {
  pillow = @mountain.pillows[room]
  @mountain.room_at(pillow.column.beside(side), pillow.level)
}
