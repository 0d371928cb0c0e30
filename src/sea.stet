// The sea's calendar, which takes no notice of you.
import ./event { Moon, moons_per_year }

// The moon of each year in which the bird crosses, counted from 0.
const crossing_month = 10

pub fn is_crossing(moon: Moon) -> Bool { moon % moons_per_year == crossing_month }

// How many times the bird has gone over, up to and including this moon.
pub fn crossings(moon: Moon) -> Int { (moon + moons_per_year - crossing_month) / moons_per_year }

expect [0, 9, 10, 21, 22].map(moon => crossings(moon)) == [0, 0, 1, 1, 2]
expect is_crossing(22) and not is_crossing(23)
