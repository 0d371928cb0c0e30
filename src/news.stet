// What the creatures know. Each kind has a subject, whose news still comes after it has gone.
import ./event { Moon, moons_per_year }
import ./life { Kind, Life }
import ./place { Side }
import ./promises { has_rock_teller }
import ./sea { Sea }
import ./slopes { Fault }

pub type Subject = currents | weak_rock | bird

pub type Tidings =
  | current_will_turn(Side, Moon)
  | rock_is_weak(Fault, is_open: Bool)  // Whether its room is open as this is said.
  | rock_is_sound
  | bird_was_seen(Size)  // On her crossing of this year, counted from 0.
  | bird_is_awaited

pub data News { teller: Kind, tidings: Tidings }

table subject_of(kind: Kind) -> Subject {
  :tubeworms or :sponge   => :currents
  :crab or :octopus       => :weak_rock
  :lanternfish or :turtle => :bird
}

// Those who know the subject take a year each at telling it, unless they were buried.
pub fn teller(life: Life, subject: Subject, moon: Moon) -> Kind? {
  claim if result is some(kind) {
    life.creatures.get(kind) is some(creature) and not creature.is_buried
  }

  claim if subject == :weak_rock { (result is not none) == has_rock_teller(life) }

  tellers = Kind.all.filter(
    kind => subject_of(kind) == subject
      and life.creatures.get(kind) is some(creature)
      and not creature.is_buried
  )
  if tellers.is_empty() { return none }
  tellers[moon / moons_per_year % tellers.size]
}

pub fn of_currents(waters: Sea, moon: Moon) -> Tidings {
  turning = sea.next_turning(moon)
  :current_will_turn(waters.current(turning), turning)
}

pub fn of_bird(moon: Moon) -> Tidings {
  crossings = sea.crossings(moon)
  if crossings == 0 { :bird_is_awaited } else { :bird_was_seen(crossings - 1) }
}
