# Somewhere for the Bird

A text adventure in which you are lava, budding your own rooms on the seafloor and raising an island
for a bird that has nowhere to land. A game is some sixty commands long, and can't be lost.

    stet build
    tmp/main

`tmp/main --seed 7` chooses the sea. The same seed and commands always tell the same story.

## Playing

Type a direction, and you swell into a new room. Rooms cool behind you and close for good, and you
can bud only while open rooms join you to the vent. But you can rise only where cold stone stands
beside you: on one side at the seafloor, on two at the next two levels, and on three after that. So
keep a passage warm, and abandon the rest. The air is six rooms above the floor.

| Type | To |
|-|-|
| `north`, `east`, `south`, `west`, `up`, `down` | bud a room, or flow into an open one |
| `back`, `vent`, `top`, or a room's name | go back through open rooms, which warms them |
| `abandon`, `abandon east` | leave a room as cold foundation |
| `bury east` | bud where a creature lives |
| `wait` | let a moon go by |
| `crack` | give up every open room, and a year, for a new vent |
| `look`, `look east`, `look octopus`, `listen`, `map`, `passage`, `help`, `quit` | these take no time |

Most can be cut to their first letter, and `wait` to `z`. This is a whole game, in which nobody is
buried:

    printf '%s\n' e a u e a n a n a u e a n a u e a vent top s a s a s a s a z z z vent top \
      n a u e a n a s a u e a s a vent top w a n a u | tmp/main --seed 0

## What's proved

These hold for every move that the rules in src/world.stet carry out. That no move panics is only
tested, and so is the reading of what you type and the wording of the answers.

- Each pillow rests on the seafloor or on another pillow. No two share a place, and none is ever
  moved or removed.
- A room that has gone cold never opens again. The vent and the room that you're in are open.
- Without a passage to the vent, only a crack opens a new room. Any passage that the game finds is a
  real chain of open rooms. That it finds one whenever there is one is only tested.
- Until you reach the air, a crack is never refused, and it leaves you in the vent. Each crack brings
  the air nearer and nothing sets it back, so at most 175 finish the island from any position.
- Only `bury` buries a creature, and a direction is refused if a creature lives where you'd bud.
  Working out who lives there is only tested. No creature's home or date of arrival ever changes, and
  none that was buried or starved comes back or brings news.
- The closing passage has a paragraph for every room. That the paragraph names the room, and that
  the passage is printed when you reach the air, are only tested.

## What's only tested

- Creatures pass through their lives at the same moons, whether you stay near them or not.
- Their news of currents and weak rock comes true.
- A room closes when it was forecast to, and a single move doesn't cut you off without a warning.
- No two rooms have the same name.
- A careful player finishes within seven years, with no crack and no burial, and fifty cracks finish
  any game.
