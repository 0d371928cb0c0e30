// The rooms that you can become. Each level of the sea has its own.

pub type Name = Text where not it.is_empty()

// `nature` is told when the room is made, and `elegy` follows its name in the closing passage.
pub data Character { name: Name, nature: Text, elegy: Text }

fn character(name: Str, elegy: Str, nature: Str) -> Character { Character { name, nature, elegy } }

pub const hearth = character(
  "Hearth",
  "where you began",
  "It is round and low, and the fire comes up through its floor. Before this, there was no such thing as a place.",
)

pub const landfall = character(
  "Somewhere",
  "which is dry",
  "It is black, and it steams, and it is about as wide as two wings.",
)

const on_the_floor: List<Character> = [
  character(
    "Cradle",
    "which the mud rocked",
    "The mud has waited since the sea was poured, and it takes your weight without a word.",
  ),
  character(
    "Loaf",
    "which rose in the dark",
    "It splits along the top as it swells, and shows red through the seam. No one is coming to eat it.",
  ),
  character(
    "Heel",
    "on which you first stood",
    "It is blunt and thick, and digs in. It will never see anything, and it will carry everything.",
  ),
  character(
    "Whale's Rest",
    "which keeps the old bones",
    "You close over a row of ribs that fell here long ago. They keep their shape in you, like a thought.",
  ),
  character(
    "First Word",
    "which was a hiss",
    "The water touches your raw side and cries out. So there is sound in the world, and it is about you.",
  ),
  character(
    "Root",
    "which went down so that you could go up",
    "It sinks a little as it spreads, feeling for the bedrock, and finds it, and takes hold.",
  ),
  character(
    "Toothbed",
    "paved with what the sharks let fall",
    "The floor here is sown with sharks' teeth, and not one has sprouted. You cover them all the same.",
  ),
  character(
    "Slow Bell",
    "which rang once",
    "Its crust sets all at a stroke, with one low note. The note is still going outward.",
  ),
  character(
    "Sleeper",
    "which has not turned over yet",
    "It lies down on its side with its knees drawn up, and the silt draws a blanket over it.",
  ),
  character(
    "Threshold",
    "which no one else will cross",
    "It is long and flat, like the step before a door. There is no house yet. You have begun with the step.",
  ),
]

const in_the_black: List<Character> = [
  character(
    "Knee",
    "on which you got up",
    "Stone bends upon stone, and holds. Nothing here has ever knelt, for nothing has ever meant to rise.",
  ),
  character(
    "Black Mirror",
    "which never had a face to show",
    "The cold glazes it so quickly that it is all glass. It would show you yourself, if there were light.",
  ),
  character(
    "Anvil",
    "on which the whole sea leaned",
    "The weight of all the water comes down on it, and it flattens a little, and is the better for it.",
  ),
  character(
    "Ear",
    "which heard the whales from half a world away",
    "It curls as it sets, and sounds collect in it. Very far off, something huge is asking for another.",
  ),
  character(
    "Ember",
    "which was the only lamp",
    "A red line stays open along its flank. Things with no eyes turn toward it, and do not know why.",
  ),
  character(
    "Knot",
    "where you changed your mind",
    "You start one way, and fold, and come back through yourself. The mistake is the strongest part.",
  ),
  character(
    "Long Breath",
    "which you are still letting out",
    "It fills slowly, and for a long time, and stops just short of breaking.",
  ),
  character(
    "Brother",
    "who asked for nothing",
    "It comes out so like the stone beneath it that you are, for the first time, less alone.",
  ),
]

const in_the_snow: List<Character> = [
  character(
    "Snowfield",
    "white with the small dead",
    "Pale flakes sift down on it without end. They were alive once, higher up. So there is a higher up.",
  ),
  character(
    "Bowl",
    "which caught what fell",
    "Its roof sags before it sets, and makes a hollow. It is the first thing you have made that can be given to.",
  ),
  character(
    "Rope Walk",
    "where your skin was wrung",
    "Its skin drags and wrinkles into cords, coil upon coil, enough to moor a country.",
  ),
  character(
    "Rib",
    "which kept a space for the heart",
    "It arches, thin and sure, and there is more room inside it than you had stone to pay for.",
  ),
  character(
    "Rust Garden",
    "which flowered in iron",
    "Orange fur blooms wherever the water finds your iron. It is alive. You did not mean to be food, and are glad.",
  ),
  character(
    "Doubt",
    "which held as well as any",
    "Here you cannot feel the floor, and cannot feel the top, and there may be no top. You make it anyway.",
  ),
  character(
    "Granary",
    "where nothing was wasted",
    "Scales and shells and crumbs of feasts gather in its folds. Whatever the bright world drops, it keeps.",
  ),
  character(
    "Spindle",
    "which drew you out fine",
    "It turns as it swells, and draws a thread of hot water after it, straight up and out of knowing.",
  ),
]

const among_the_lanterns: List<Character> = [
  character(
    "Lantern Court",
    "where the small lights met",
    "Green sparks come and hang about it. You had thought that you were the only thing that shone.",
  ),
  character(
    "Rumor",
    "where you first heard of day",
    "On its upper side the black is, for some hours together, very slightly less. Then it is as it was.",
  ),
  character(
    "Loom",
    "where the jellies trailed their threads",
    "Long clear creatures drift across it, over and under, weaving something that is never cut from the frame.",
  ),
  character(
    "Halfway House",
    "which had a sea above and a sea below",
    "There is as much dark beneath it as there is hope above. Travelers going either way stop and touch it.",
  ),
  character(
    "Ink Well",
    "where a squid wrote one word",
    "A squid, startled, leaves its own shape hanging in the water. The shape settles on you, and stains.",
  ),
  character(
    "Stair",
    "which has only one step",
    "It drains a little and leaves a shelf, level and true, for a foot that has not been thought of.",
  ),
  character(
    "Vigil",
    "which stayed awake",
    "It leans out from the rest and faces upward. It has the look of one who waits at a window.",
  ),
]

const in_the_blue: List<Character> = [
  character(
    "Blue Room",
    "where color began",
    "There is a color here, and only one. It comes from everywhere, and lies on you like a hand.",
  ),
  character(
    "Shadow's Birth",
    "which was the first to have two sides",
    "Light falls on its top, and not beneath. You have made a darkness of your own, and small fish move into it.",
  ),
  character(
    "Honeycomb",
    "full of the breath you had been holding",
    "The sea presses less, and all that you have kept inside comes out in bubbles, and sets in a thousand cells.",
  ),
  character(
    "Wheel",
    "around which the tuna turned",
    "Silver fish come out of the distance and circle it. They have never had anything to go around.",
  ),
  character(
    "Morning",
    "where you learned to count days",
    "The water pales, and darkens, and pales. It has been doing this all along, and no one told you.",
  ),
  character(
    "Collarbone",
    "which is slender and bears the head",
    "It is the finest thing you have made, and the light runs along it. It will have to be enough.",
  ),
]

const under_the_waves: List<Character> = [
  character(
    "Drum",
    "which the swell beats",
    "The waves pass over it and it booms. After so much silence, you have a pulse.",
  ),
  character(
    "Green Door",
    "which opened outward",
    "Weed takes hold before it has finished setting. Overhead is a bright and wrinkled ceiling, and it moves.",
  ),
  character(
    "Net of Light",
    "which caught the sun",
    "Gold meshes slide across it all day long. So that is the other fire. It has been up there alone, too.",
  ),
  character(
    "Rain's Floor",
    "where sweet water fell into salt",
    "The ceiling breaks out in rings. There is water above the water, and it comes a drop at a time.",
  ),
  character(
    "Brow",
    "which broke the first wave",
    "A wave that has run unhindered round the world trips on it, and turns white with surprise.",
  ),
  character(
    "Feather Bed",
    "where one white feather sank",
    "A feather, sodden and gnawed by salt, comes turning down and lies on it. It is worn through to the shaft.",
  ),
]

// The heaps that slides leave, which are cold from the start.
pub const rubble: List<Character> = [
  character("Scree", "which you never meant", "It is all corners, and it was never warm."),
  character(
    "Tumble",
    "which went down in order to help",
    "It fits together better than anything you planned.",
  ),
  character(
    "Potsherds",
    "which had been one thing",
    "Each piece keeps the curve of the room it came from.",
  ),
  character(
    "Thunder's Bed",
    "where a great noise lay down",
    "The silt hangs over it for a moon, like smoke.",
  ),
  character(
    "Orphanage",
    "which took in every stray stone",
    "Small lives move into its gaps before it has stopped rolling.",
  ),
  character(
    "Apron",
    "which caught your spills",
    "It spreads wide and low, and leans in against the rest.",
  ),
]

// The characters for each level below the air.
pub const by_level: List<List<Character>> = [
  on_the_floor,
  in_the_black,
  in_the_snow,
  among_the_lanterns,
  in_the_blue,
  under_the_waves,
]
