// The sea's calendar and its chances, which take no notice of you.
import random
import ./event { Moon, moons_per_year }
import ./place { Side }

// The moons of each year in which the current turns and the bird crosses, counted from 0.
const turning_month = 5
const crossing_month = 10

pub data Sea { seed: u32 }

pub type Chance = current | fault | home

// The same seed, question and turn always get the same answer, so the future can be foretold.
pub fn Sea.dice(self, chance: Chance, turn: Int) -> random.Rng {
  random.stream(@seed, turn * Chance.all.size + Int(chance))
}

// The side from which the cold current comes. It turns through a right angle each year.
pub fn Sea.current(self, moon: Moon) -> Side {
  turns = (moon + moons_per_year - turning_month) / moons_per_year
  sides: [Side; 2] = if turns % 2 == 0 { [:north, :south] } else { [:east, :west] }
  var dice = @dice(:current, turns)
  sides[dice.below(2)]
}

pub fn is_turning(moon: Moon) -> Bool { moon % moons_per_year == turning_month }

pub fn next_turning(moon: Moon) -> Moon {
  moon + 1 + (turning_month - moon - 1).floor_mod(moons_per_year)
}

pub fn is_crossing(moon: Moon) -> Bool { moon % moons_per_year == crossing_month }

// How many times the bird has gone over, up to and including this moon.
pub fn crossings(moon: Moon) -> Int { (moon + moons_per_year - crossing_month) / moons_per_year }

expect [0, 9, 10, 21, 22].map(moon => crossings(moon)) == [0, 0, 1, 1, 2]
expect [0, 4, 5].map(moon => next_turning(moon)) == [5, 5, 17]
expect is_crossing(22) and not is_crossing(23)

test "the current changes when it turns, and only then" (sea: Sea, moon: u16) {
  next = Int(moon) + 1
  expect (sea.current(next) != sea.current(moon)) == is_turning(next)
}
