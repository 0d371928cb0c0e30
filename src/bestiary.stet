// The words that belong to each creature: its life, its voice, its wish and its fate.
import ./life { Kind, Stage }
import ./words

pub data Lore {
  name: Text,
  early: Text,  // Told on arrival, after a few words that say where.
  middle: Text,
  late: Text,
  gone: Text,
  voice: Text,  // Told before its news, while it's at home.
  remnant: Remnant,
  wish: Text,
  thanks: Text,  // Its wish has been met.
  plea: Text,    // You've tried to build on its home.
  shaken: Text,  // A slide, a crack or a prop has put stone in its home.
  burial: Text,
  if_spared: Text,  // These two are for the closing passage.
  if_buried: Text,
}

// Who is left once a creature has gone from its home.
pub data Remnant {
  name: Text,   // Who answers a CALL.
  sight: Text,  // What LOOK says.
  voice: Text,  // Told before its news.
}

fn kin_of(name: Str, voice: Str) -> Remnant {
  Remnant {
    name: "the kin of {name}",
    sight: "Only the kin of {name} are left, and they live all over you.",
    voice,
  }
}

pub fn Lore.of(self, stage: Stage) -> Text {
  match stage {
    :early => words.capitalized(@early)
    :middle => @middle
    :late => @late
    :gone => @gone
  }
}

pub fn lore(kind: Kind) -> Lore {
  match kind {
    :tubeworms => tubeworms
    :lanternfish => lanternfish
    :crab => crab
    :octopus => octopus
    :sponge => sponge
    :turtle => turtle
  }
}

const tubeworms = Lore {
  name: "the tubeworms",
  early: "specks that have drifted all their lives feel your warmth, and stop. They are tubeworms. They have no mouths, and they mean to live on you alone.",
  middle: "The tubeworms have built themselves white towers, and put out plumes as red as you are. They believe that they are doing what you do.",
  late: "The tubeworms spawn, all in one night, and the water round your feet is milk.",
  gone: "The tubeworms have finished. Their towers stand empty, and their children have settled all along your roots.",
  voice: "The tubeworms, who feel the water before it comes, all speak at once.",
  remnant: kin_of("the tubeworms", voice: "The tubeworms' children remember that you let them be."),
  wish: "The tubeworms have a wish. They would have open rooms beside them on two sides, and be warm. For that they will line a room against the cold.",
  thanks: "The tubeworms are warm on two sides at once, and can think of nothing else to want.",
  plea: "The tubeworms lean toward you, all their plumes open. They think that you are bringing them more.",
  shaken: "The stone heaves among the tubeworms. They lengthen their towers, and come out on top of it.",
  burial: "The tubeworms open to you as they always have. It is very quick.",
  if_spared: "The tubeworms' children ring the island's root. They say that they built it, and you let them.",
  if_buried: "There are pipes in the stone where the tubeworms stood. When the tide runs, the island hums.",
}

const lanternfish = Lore {
  name: "the lanternfish",
  early: "a shoal of lanternfish comes down to sleep, mistaking you for one of their own. Each night they climb to the top of the sea, and each dawn they return.",
  middle: "The lanternfish have doubled. Going up at dusk, they look like sparks from something that you said.",
  late: "The lanternfish grow dim, and old, and teach the small ones the way up and the way home.",
  gone: "The old lanternfish go up one evening and do not come down. The young ones sleep all about you, in no one place.",
  voice: "The lanternfish come down from the top of the sea, full of what they saw.",
  remnant: kin_of(
    "the lanternfish",
    voice: "The young lanternfish bring you the night's news, as they were taught.",
  ),
  wish: "The lanternfish have a wish. They would have cold stone beside them on three sides, and sleep in still water. For that they will carry a room's name to the bird.",
  thanks: "The water goes still around the lanternfish, and they put out their lights, one by one, and sleep.",
  plea: "The lanternfish hang there asleep, with their lights turned low. They would not wake in time.",
  shaken: "The lanternfish burst apart as the stone moves, and come together again above it.",
  burial: "All the little lights come on at once. Then there is only yours.",
  if_spared: "The lanternfish rise at dusk and lie around the shore, so that she can find it in the dark.",
  if_buried: "No lanternfish rise here. At night the island is a hole in the stars.",
}

const crab = Lore {
  name: "the crab",
  early: "a white crab arrives, on foot, from the other side of the world. He knocks on you twice, listens, and moves in.",
  middle: "The crab climbs out of his own back, and stands beside himself, soft and appalled. Then he eats the old one, and is larger.",
  late: "The crab has found another crab. They wave their furred arms at each other for a whole moon.",
  gone: "The crab knocks on you once more, and walks off into the dark. He leaves many small sons, all knocking.",
  voice: "The crab knocks, and listens, and does not soften it.",
  remnant: kin_of("the crab", voice: "A son of the crab comes knocking."),
  wish: "The crab has a wish. He would have cold stone beside him on three sides, and only one door to guard. For that he will brace a room, so that you can rise from it sooner.",
  thanks: "The crab walks round his walls, and knocks on each, and has no complaint. It unsettles him.",
  plea: "The crab stands in his doorway and raises both claws against you. He is the size of a bubble. He does not intend to move.",
  shaken: "The stone shifts over the crab. After a time he digs out on top of it, having known that it would.",
  burial: "The crab gets one claw into you. It is there still.",
  if_spared: "A son of the crab walks up out of the surf, knocks on the land twice, and finds it sound.",
  if_buried: "No crab comes to try the stone. You will never be quite sure of it.",
}

const octopus = Lore {
  name: "the octopus",
  early: "exactly where you meant to build, an octopus has been feeling over the stone. She hangs her eggs there, two hundred, and covers them. She will not eat again.",
  middle: "The octopus has gone from purple to gray. She breathes on the eggs, one after another, and begins again. There are eyes in them now.",
  late: "The octopus is white, and thin as water. A shrimp walks across her arm, and she lets it. The eggs have started to turn over.",
  gone: "The eggs open. With her last breath the octopus blows her children out into the sea, and then lets go of the stone. The ledge is yours.",
  voice: "The octopus can taste stone. She speaks without lifting from her eggs.",
  remnant: kin_of(
    "the octopus",
    voice: "An octopus the size of a raindrop comes to you, on her mother's account.",
  ),
  wish: "The octopus has a wish. She would have you lie beside her for three moons together, for it is long, and no one comes. For that she will brace a room, so that you can rise from it sooner.",
  thanks: "The octopus lays the tip of one arm on your crust, and leaves it there as long as she can bear.",
  plea: "The octopus looks at you. She could be gone in a moment, and the eggs could not. She spreads herself a little wider.",
  shaken: "The ledge bucks under the octopus. She holds it together with six arms, and the eggs with two, and loses none.",
  burial: "She does not leave them. You knew that she would not.",
  if_spared: "In every pool along the shore there is a small octopus. They do not know what was waited for.",
  if_buried: "Inside the island are two hundred small hollows, and one large one curved around them. You know just where.",
}

const sponge = Lore {
  name: "the sponge",
  early: "a sponge begins to spin itself out of glass. Two young shrimp go in to look.",
  middle: "The two shrimp have grown too large to leave the sponge. They have talked it over, and do not mind.",
  late: "The sponge is finished, a white tower of lattice. The shrimps' children slip out through the windows.",
  gone: "The two shrimp die on the same day. The sponge lets go its hold, and seeds your slopes with glass.",
  voice: "The sponge has strained the whole sea, and the shrimp read out what it caught.",
  remnant: kin_of("the sponge", voice: "Word goes from sponge to sponge along your slopes."),
  wish: "The sponge has a wish. It would have open rooms beside it on two sides, so that the shrimp can see the glass shine. For that it will line a room against the cold.",
  thanks: "Your light goes into the sponge from two sides, and does not come out. The shrimp hold still.",
  plea: "The sponge stands there, finer than anything you will ever make. Two shrimp look out of it.",
  shaken: "The stone moves under the sponge. It rings from top to bottom, and stands.",
  burial: "Glass goes back to glass. The two shrimp are together, as they had planned.",
  if_spared: "Down the slopes stand the glass houses of the sponge, and there are two shrimp in each.",
  if_buried: "A vein of clear glass runs where the sponge was, with two flaws in it, side by side.",
}

const turtle = Lore {
  name: "the turtle",
  early: "a turtle, who has never had anything to lean on, lies down on the ledge that you needed and falls asleep. She is heavy with eggs that she has nowhere to put.",
  middle: "The turtle rises, breathes once, and sinks back to the same spot. Weed has begun to grow on her.",
  late: "The turtle dreams, and her flippers dig. She has never seen sand, but her flippers have heard of it.",
  gone: "The turtle wakes. She looks at what you are doing, and understands it, and moves off a little way to wait.",
  voice: "The turtle has been up to breathe, and talks in her sleep.",
  remnant: Remnant {
    name: "the turtle",
    sight: "The turtle has moved off a little way, and is waiting.",
    voice: "The turtle swims by, and slows.",
  },
  wish: "The turtle has a wish. She would have you lie beside her for three moons together, and dream that you are sand. For that she will carry a room's name to the bird.",
  thanks: "The turtle sighs, and digs a little, and is for a moment on a beach.",
  plea: "The turtle is asleep, with her chin on your stone. She has been tired nearly as long as the bird.",
  shaken: "The ledge lifts under the turtle. She sleeps through it.",
  burial: "The turtle does not wake. The new stone is domed, and patterned in plates.",
  if_spared: "The turtle waits beyond the breakers. In a thousand years there will be sand, and she is in no hurry.",
  if_buried: "In a thousand years there will be a beach here, and nothing will come up it in the night.",
}
