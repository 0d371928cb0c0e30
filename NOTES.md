# Notes

## Open questions
- The spec doesn't say what stops the player from typing UP until the sea runs out. Here a room can
  only be built on once it has enough cold stone beside it, which is what makes foundation worth
  abandoning rooms for.
- "Another way up" is taken at its strongest: cracks alone will raise the island, though far more
  slowly than building does. So the game can't be lost, and the bird never dies.
- The spec doesn't ask for saved games, so there are none. A game takes one sitting.

## Rules that must always hold
1. Each pillow rests on the seafloor or on another pillow, and no two are in the same place.
2. Stone that has gone cold stays cold.
3. I can only bud while a passage of open rooms joins me to the vent.
4. Whatever I have done, a fresh crack is on offer, and the island can still be raised.
5. Creatures live their lives whether I visit or not, and none is buried unless I say so.
6. The news that creatures bring me is true.
7. When I break into the air the bird lands, and the closing passage tells of every room.
