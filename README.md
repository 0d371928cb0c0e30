# Somewhere for the Bird

A text adventure in which you are lava, budding your own rooms on the seafloor and raising an island
for a bird that has nowhere to land. A game is some sixty commands long, and can't be lost.

    stet build
    tmp/main

`tmp/main --seed 7` chooses the sea. The same seed and commands always tell the same story.

## Playing

Type a direction, and you swell into a new room. Rooms cool behind you and close for good, and you
can bud only while open rooms join you to the vent. But you can rise only where cold stone stands
beside you: on one side at the seafloor, on two at the next two levels, and on three after that. So
keep a passage warm, and abandon the rest. The air is six rooms above the floor.

| Type | To |
|-|-|
| `north`, `east`, `south`, `west`, `up`, `down` | bud a room, or flow into an open one |
| `back`, `vent`, `top`, or a room's name | go back through open rooms, which warms them |
| `abandon`, `abandon east` | leave a room as cold foundation |
| `bury east` | bud where a creature lives |
| `call crab`, or another creature | spend its gift on the room that you're in |
| `prop` | bud a cold pillow under the weak face that `listen` tells of, from any distance |
| `wait` | let a moon go by |
| `crack` | give up every open room, and a year, for a new vent |
| `look`, `look east`, `look octopus`, `listen`, `map`, `passage`, `wishes`, `help`, `quit` | these take no time |

Most can be cut to their first letter, and `wait` to `z`. `go back to the vent` is the same as `vent`,
and so it is for `top` and a room's name. This is a whole game, in which nobody is buried:

    printf '%s\n' e a u e a n a n a u e a n a u e a vent top s a s a s a s a z z z vent top \
      n a u e a n a s a u e a s a vent top w a n a u | tmp/main --seed 0

## Wishes and gifts

Each creature comes with a wish. Meet it before the creature leaves, and you're owed a gift. A room is
*beside* a creature if it's in the next column north, east, south or west, and level with the
creature, which lives on top of its home. `wishes` tells how each one stands.

| Who | Wish | Gift |
|-|-|-|
| tubeworms, sponge | open rooms beside it on two sides at once | lining |
| lanternfish | cold stone beside it on three sides | word |
| crab | the same | brace |
| octopus | you in a room beside her at the end of three moons running | brace |
| turtle | the same | word |

`call crab` spends the crab's gift on the room that you're in, and takes a moon. A lining slows the
room's cooling, until one of its faces slides. A brace lets you rise from it with cold stone on one
side fewer. A word sends its name to the bird.

## What's proved

These rules are proved of any game, in the terms of src/promises.stet. They're about what happens in
the sea. Apart from the last rule, the words that tell you of it are only tested. It's also only
tested that:

- every line gets an answer, with no panic and no endless loop, and the answer is printed;
- a line is split into the right words, and a direction or a name means the right place or creature;
- a command other than `crack` or `prop` makes the move that it names;
- a journey or a crack passes its moons one at a time.

**Stone and heat**

- Each pillow rests on the seafloor or on another pillow. No two share a place, and none is ever
  moved or removed.
- A room that has gone cold never opens again. The vent and the room that you're in are open.
- You're *fed* exactly when a chain of open rooms joins you to the vent. If you aren't, nothing is
  budded, not even by `prop`, and only a crack opens a new room.
- You can bud into water where nobody lives exactly when you're fed. To bud upward, you also need
  cold stone on as many sides as your level asks, or on one fewer from a braced room.
- Until you reach the air, `crack` is never refused, and it leaves you in the vent. Each crack brings
  the air nearer and nothing sets it back, so at most 175 finish the island from any position.

**Creatures**

- Only `bury` buries a creature. It buries the one that lives where you bud and no other, and a plain
  direction is refused if one lives there.
- Once a creature has come, it lives its whole life unless you bury it, wherever you are and whatever
  has gone cold. It ages and leaves in the moons when it's due to. When and where it comes, and how
  long a life is, are only tested.
- No creature's home column or date of arrival ever changes. None that was buried comes back or
  brings news.
- While a creature is at home, its wish is met in the first moon that ends as the table asks, and at
  no other time. Once met, it stays met.
- A creature gives its gift at most once, only after its wish was met, and never once it's buried. It
  gives it only when you `call`, and to the room that you're in.
- `call` succeeds exactly when the gift is owed and wouldn't be wasted, and otherwise changes nothing.
  A lining is wasted on the vent, a brace on the seafloor or under another room, and any gift on a
  room that still has one like it. Which rooms still have a lining or a word is only tested.

**Weak rock and news**

- A weak *face*, which is one side of a room, is due to slide at least seven moons after it weakens.
  It never slides sooner. In that moon it slides, unless it has been propped.
- News of rock gives the unpropped weak face, if there is one, the moon that it's due, and whether its
  room is open. News of currents gives the next turn, but it's only tested that this comes unasked.
- You're warned of an unpropped weak face, unasked, in the first moon in which the crab or the octopus
  can tell of it, and while it still stands. That the warning isn't repeated is only tested.
- `prop` succeeds exactly when you're fed, a face is weak and unpropped, and the crab or the octopus
  has come and wasn't buried. Otherwise it changes nothing. It lays just one pillow, cold, on top of
  the column at that face's foot, and that props the face. You stay where you are.
- A face that's propped never slides, in the moon that was foretold or later. The room's other faces
  still may.

**Names and the ending**

- After every answer, each pillow is a room with a name, and no name ever changes. That rooms are
  named in the order that their pillows were laid is checked each time that one is named.
- In the answer that takes you into the air, the bird lands, and each room has a paragraph that opens
  with its name.

## What's only tested

Most of these are tested on generated games, by reading the words of each answer.

- A face slides or holds, and the current turns, where and when you were told, even across a journey
  or a crack. If there's a creature to warn you, it does, and is right about whether the sea gets in.
  It calls the room open or cold as it was when it spoke.
- What an answer tells you to type is understood: the way back to the vent, a crack, a call, a burial
  or `wishes`. `back` and a place does just what the place alone does.
- `prop` takes one moon and warms no room. Its answer and its room's history name the room that you
  were warned of, and so does the closing passage.
- The bird crosses once a year, and the creatures tell of that crossing.
- Each creature comes and ages at its own moons, lives where you're told, and rides out slides,
  cracks and props. Unless you buried it, its kind of news reaches you, even after it has gone.
  Nothing speaks of the turtle's kin.
- Each wish is told on arrival, and once when it's met, even partway through a journey or a crack.
  `wishes` is true of each creature.
- A slide takes the lining of an open room, and you're told. The bird is told each name at her next
  crossing, and knows them all at the end. Each gift is in its room's history.
- Rooms cool by the rule in NOTES.md, lined or not. The date, the rooms beside you and your footing are
  true. A move of one moon doesn't cut you off without a warning, though a longer journey can.
- Unless a face slides or is propped meanwhile, your passage and the way to the top close when you're
  told, a journey arrives if any way would get you there in time, and `abandon` never costs you such
  a way back to the vent. It draws back into the room that NOTES.md gives, and is refused for your
  passage's sake only when there's none.
- From above, the map shows each column's height and who lives on it, and marks where you, the vent
  and the open rooms are. Only the vent's column has a `^`, and it does unless you're in it.
- Each move takes as many moons as it should, and a refusal changes nothing.
- No two rooms have the same name. The closing passage tells of each once, at its own depth, and of
  what became of each creature.
- The program prints every word of a whole game.
- A careful player finishes within seven years, with no crack and no burial, and fifty cracks finish
  any game.
