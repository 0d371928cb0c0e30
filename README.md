# Somewhere for the Bird

This is a text adventure for the terminal. You are lava, budding your own rooms on the seafloor and
raising an island for a bird that has nowhere to land. Creatures settle where you meant to build, and
those that you spare bring you news. A game is some sixty commands long, and can't be lost.

## Building and starting

The game is written in Stet. These commands build it and start it:

    stet build
    tmp/main

Each game has its own sea, which you can choose with `--seed`. The same seed and commands always tell
the same story. This example buds a room, gives it up as foundation, and rises beside it:

    printf '%s\n' east abandon up | tmp/main --seed 0

After the opening, it answers `east` like this:

    Your skin parts, and you press eastward.

    THE CRADLE
    The mud has waited since the sea was poured, and it takes your weight
    without a word.

    North, east and south, bare mud. West, the Hearth (the vent). To rise, you
    need cold stone on one side, and have it on none.

    [Year 1, moon 2, a thousand fathoms down. The vent is at hand.]

## Playing

Type a direction, and you swell into a new room. Rooms cool behind you and close for good, and you
can bud only while open rooms join you to the vent. But you can rise only where cold stone stands
beside you: on one side at the seafloor, on two at the next two levels, and on three after that. So
keep a passage warm, and abandon the rest. The air is six rooms above the floor.

| Type | To |
|-|-|
| `north`, `east`, `south`, `west`, `up`, `down` | bud a room, or flow into an open one |
| `back`, `vent`, `top`, or a room's name | go back through open rooms, which warms them |
| `abandon`, `abandon east` | leave a room as cold foundation |
| `bury east` | bud where a creature lives |
| `call crab`, or another creature | spend its gift on the room that you're in |
| `prop` | bud a cold pillow under the weak face that `listen` tells of, from any distance |
| `wait` | let a moon go by |
| `crack` | give up every open room, and a year, for a new vent |
| `look`, `look east`, `look octopus` | see a room or a creature |
| `listen` | ask the creatures for their news |
| `map`, `passage` | see what you've made, or how long each open room has |
| `wishes`, `help`, `quit` | see what the creatures want, list the commands, or stop |

Time is counted in moons. Most moves take one, and the commands from `look` on take none. Most
commands can be cut to their first letter, and `wait` to `z`. You can also write one out, as in
`go back to the vent`. This is a whole game, in which nobody is buried:

    printf '%s\n' e a u e a n a n a u e a n a u e a vent top s a s a s a s a z z z vent top \
      n a u e a n a s a u e a s a vent top w a n a u | tmp/main --seed 0

## Wishes and gifts

Each creature comes with a wish. Meet it before the creature leaves, and you're owed a gift. A room is
*beside* a creature if it's in the next column north, east, south or west, and level with the
creature, which lives on top of its home. `wishes` tells how each one stands.

| Who | Wish | Gift |
|-|-|-|
| tubeworms, sponge | open rooms beside it on two sides at once | lining |
| lanternfish | cold stone beside it on three sides | word |
| crab | the same | brace |
| octopus | you in a room beside her at the end of three moons running | brace |
| turtle | the same | word |

`call crab` spends the crab's gift on the room that you're in, and takes a moon. A lining slows the
room's cooling, until one of its faces slides. A brace lets you rise from it with cold stone on one
side fewer. A word sends its name to the bird.

## What's proved

`stet prove` proves these rules for every move that the game completes, in the terms of
src/promises.stet. All but the last are about what happens in the sea, and not about how it's worded.

**Stone and heat.** Each pillow rests on the seafloor or on another pillow. No two share a place, and
none is ever moved or removed. A room that has gone cold never opens again.

You're *fed* exactly when a chain of open rooms joins you to the vent. While you aren't, nothing is
budded, and only a crack opens a new room. While you are, you can bud into any water where nobody
lives, and upward exactly when you have the footing described above. A crack is never refused, and
leaves you in the vent. At most 175 of them finish the island from any position.

**Creatures.** Only `bury` buries a creature, and it buries just the one that lives where you bud. A
plain bud into a creature's home is refused. Once a creature has come, it ages and leaves when it's
due to, wherever you are, unless you bury it. Its home column never changes. One that was buried
never comes back, and brings no news.

**Wishes and gifts.** When a moon passes, each unmet wish of a creature at home is judged by the table
above, and a met wish stays met. A creature gives its gift at most once, only after its wish was met,
and never once it's buried. It gives it only when you `call`, and to the room that you're in. A call
is refused, and changes nothing, exactly when no gift is owed or the game counts the gift as wasted.

**Weak rock and news.** A weak *face*, which is one side of a room, is due to slide at least seven
moons after it weakens. It never slides sooner. It slides in that moon unless it has been propped, and
a propped face never slides. The news of rock gives the right face and moon, and says truly whether
the room is open. You're warned of the face, unasked, as soon as the crab or the octopus can tell of
it. The news of currents gives the next turn.

`prop` succeeds exactly when you're fed and could be told of a weak face, and otherwise changes
nothing. It lays one cold pillow at the foot of that face, which props it, and you stay where you are.

**Names and the ending.** After every answer, each pillow is a room with a name, and no name ever
changes. In the answer that takes you into the air, the bird lands, and each room has a paragraph that
opens with its name.

## What's only tested

`stet test --scripts` tests the rest. Most tests play generated games, and hold each answer against
what happens next or against a plain model.

**Commands and words.** Tests check that every line gets an answer, with no panic or endless loop, and
that the answer is printed. They check that a line makes the move that it names, that the game
understands whatever it tells you to type, and that each move takes as many moons as it should. They
also check the wording of the answers, the status line and the map.

**Cooling, journeys and abandoning.** Rooms cool by the rule in NOTES.md, and a move of one moon
doesn't cut you off without a warning. Unless a face slides or is propped meanwhile, your passage
closes when you're told, and a journey arrives if any way would get you there in time. On the same
terms, `abandon` never costs you such a way to the vent, and draws back into the room that NOTES.md
gives.

**Creatures, wishes and gifts.** Tests check when and where each creature comes, how long it lives,
and that nothing speaks of the turtle's kin. They check that a wish is judged in every moon of a
journey or a crack, that you're told once when it's met, and that `wishes` is true. They also follow
which rooms still have a lining or a word, and which names the bird has been told.

**News.** A face slides or holds, and the current turns, where and when the words said that it would.
The warning of a face isn't repeated, and the news of currents and of the bird comes unasked. `prop`
takes one moon and warms no room.

**Names and the ending.** No two rooms have the same name, and the closing passage tells of each once,
at its own depth, and of what became of each creature. The program itself checks, each time that it
names a room, that rooms are named in the order in which they were laid. A careful player finishes
within seven years, with no crack and no burial, and fifty cracks finish every game that's tried.
