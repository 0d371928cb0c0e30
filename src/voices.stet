// Puts the creatures' news into words. Each one's voice is in bestiary.stet.
import ./bestiary { lore }
import ./chronicle { Chronicle }
import ./event { Moon, moons_per_year }
import ./life { Life }
import ./news { News }
import ./words { counted }

const counsels: List<Text> = [
  "Put stone on that side of what you love.",
  "It has been under the ice, and it is hungry.",
  "Whatever is bare that way will not keep.",
  "It is the same water that passed a thousand years ago. It will be surprised at you.",
  "Go back oftener, while it blows.",
]

// One for each of her crossings.
const sightings: List<Text> = [
  "There is a fish that swims above the water. It has two long fins and it never comes in. We asked what it was hunting, and it said: a place to stop.",
  "She sleeps with half her head at a time. She says that neither half has ever met the other.",
  "She tried the back of a whale. It was the happiest moment of her life, and then it sounded.",
  "She has an egg in her. She has been carrying it since the first morning, and asking it to wait.",
  "We told her about you. She said that it was kind of us to make up such a thing.",
  "She has lost a long feather from the left wing, and flies a little in a curve. She has to keep deciding to go straight.",
  "She saw a stain of green in the water, where you are. She went round it once. She has never spent a circle on anything.",
  "She was so low that her wing cut the swell. She asked if it was true, what we said. We said that it was nearly true.",
  "She did not speak this year. But she looked down sooner than she used to, and for longer.",
  "She has been practicing with her feet. She lets them down in the air, and opens them, and puts them away.",
]

// These come round in turn, for as long as she has to wait.
const late_sightings: List<Text> = [
  "She is lighter than she was. She says that it makes the flying easier.",
  "She says to tell you that she has come this far, and you are not to hurry it and make it badly.",
  "There was a storm, and we thought that she would not come out of it. She came out of it.",
]

// A crack or a journey may go on for moons after the news is brought, and you read it only at the
// end. So what's still to come is counted from there, and what has since happened from when it was
// said.
fn moons_until(due: Moon, said: Moon, now: Moon) -> Int {
  due - if due > now { now } else { said }
}

// It's `said` in one moon and read `now`. The rooms may have changed in between, so all that's told
// of them comes from the item.
pub fn speak(life: Life, chronicle: Chronicle, item: News, said: Moon, now: Moon) -> Text {
  teller = lore(item.teller)
  speaker = if life.has_gone(item.teller, said) { teller.remnant.voice } else { teller.voice }
  speech = match item.tidings {
    :current_will_turn(side, due) => "In {counted(moons_until(due, said, now), "moon")} the cold will come from the {side.name}. {words.in_turn(counsels, due / moons_per_year)}"
    :rock_is_weak(fault, is_open) => {
      face = "{fault.side.name} face of {chronicle.name(fault.room)}"
      time = counted(moons_until(fault.due, said, now), "moon")
      if is_open {
        "The {face} is rotten. In {time} it will slide, unless you PROP it with a pillow at its foot. If it finds the room open, and you elsewhere, it will let the sea in."
      } else {
        "The {face} means to go in {time}. It is cold already, and you may as well let it."
      }
    }
    :rock_is_sound => "It will all stand, for now."
    :bird_is_awaited => "Something goes over, they say, late in every year. We will watch for it."
    :bird_was_seen(year) => sightings.get(year) else words.in_turn(late_sightings, year)
  }

  "{speaker} \"{speech}\""
}
