# Notes

## Open questions
There are none.

## Rules that must always hold
1. Each pillow rests on the seafloor or on another pillow, and no two are in the same place.
2. Stone that has gone cold stays cold.
3. I can only bud while a passage of open rooms joins me to the vent.
4. Whatever I have done, a fresh crack is on offer, and the island can still be raised.
5. Once a creature has come, it lives its whole life, wherever I am and whatever has gone cold,
   unless I BURY it.
6. The news that creatures bring me is true.
7. When I break into the air the bird lands, and the closing passage tells of every room.
8. Whenever the vent's column is on the map and I'm not in it, that column has a `^` from above, and
   no other does.

## Other rules that a player would notice
- You can rise only beside cold stone, on as many sides as README.md gives for your level.
- The game can't be lost, and the bird never dies. Cracks alone will raise the island, though far
  more slowly than building does.
- A pillow budded over an edge falls to the top of the next column. It stays joined to the room that
  it came from by a chute, which counts as passage. Open rooms that share a face are joined too.
- A room has 60 warmth when you leave it. Each moon it loses 2, 1 more for each side that's bare to
  the sea, and 2 more if one of those faces the current. Your room and the vent lose none.
- A journey covers two rooms in a moon, by the shortest way that will stay open ahead of you. If none
  will, it takes the shortest of all, and stops where that closes. It doesn't stop because your
  passage starts to narrow. A refusal takes no time.
- You can't abandon the vent, or a room without which you'd lose a passage that you could still keep.
- Forecasts count cooling alone, and leave slides to the creatures' news, so a count is put right
  only once the face has slid. Journeys and the rule for abandoning also assume that no face slides.
- Of several passages, you're told of the one that will last longest. It's NARROWING when you could
  put off going back to the vent for two moons at most.
- The current turns in the sixth moon of each year, and the bird crosses in the eleventh.
- Every nine moons a steep face of the summit or its flanks may weaken. It slides seven moons later,
  unless a pillow is laid at its foot. The rubble is a cold room with a name, and the room that it
  fell from, if it's open and you're not in it, is left with at most 30 warmth.
- News counts its moons from the date at the end of the answer, even if it came partway through a
  journey or a crack. If the same answer tells that it happened, it counts from when it was said.
- A crack opens on the summit's tallest unfinished flank, or on the summit once all four are level
  with it. You may ask for one at any time.
- Slides and cracks bury nobody. Whoever lives there ends up on top.
- No two creatures share a column. One that finds all its places taken comes when one is free.
- The tubeworms stay where they settled for 45 moons. Nothing is said when your warmth leaves them.
- Every creature leaves in time, so waiting always frees its place. Its kin keep up its news.
- The octopus and the turtle come when the summit reaches their depth, and take the ledge that you'd
  build on next.
- From above, the map follows a column's height with `@` if you're in it, or else `^` if the present
  vent is in it at any level, or else `*` if it has an open room. A creature's letter comes last. An
  old vent is only cold stone.
- The game ends at `quit`, at the end of the input, or when the bird lands. There are no saved games.
