# Notes

## Rules that must always hold

### Stone and heat
1. Each pillow rests on the seafloor or on another pillow, and no two are in the same place.
2. Stone that has gone cold stays cold.
3. You can bud only while a passage of open rooms joins you to the vent.
4. Whatever you have done, a fresh crack is on offer, and the island can still be raised.

### Journeys and abandoning
5. ABANDON judges by cooling alone, as journeys and forecasts do, and doesn't reckon with a slide
   that's due. By that measure, it never costs you a passage that you could keep. So it's refused for
   the vent, and for any room that such a passage can't do without.

   When you abandon your own room, you draw back into the usual one, which is where BACK would go. If
   that would cost you such a passage, you take another open room that's joined to yours, is no lower
   than the usual one, and lets you reach the vent in time. Of several, it's the one with the shortest
   such way, and then the oldest. Only if there's none are you refused for your passage's sake, and
   the refusal names the usual room.

### Creatures
6. Once a creature has come, it lives its whole life, wherever you are and whatever has gone cold,
   unless you BURY it.
7. The turtle leaves no kin, and nothing speaks of any. Once she has woken she waits nearby, as LOOK
   says, and she brings her news and answers a CALL herself.

### Wishes and gifts
8. A wish is met exactly when the table in README.md says, and then stays met.
9. A creature gives its gift at most once, only after its wish was met, and never once it's buried.

### Weak rock and news
10. The news that creatures bring you is true when it's spoken. If one of them could tell you of a weak
    face, you're warned of it, unasked, before it slides.
11. A face that you've propped never slides in the moon that was foretold.
12. PROP lays at most one pillow, and buries nobody.

### The map and the ending
13. From above, the map follows a column's height with `@` if you're in it, or else `^` if the present
    vent is in it at any level, or else `*` if it has an open room. No other column has a `^`, since an
    old vent is only cold stone. A creature's letter comes last.
14. When you break into the air the bird lands, and the closing passage tells of every room.

## Other rules that a player would notice

### Stone and heat
- A pillow budded over an edge falls to the top of the next column. It stays joined to the room that
  it came from by a chute, which counts as passage. Open rooms that share a face are joined too.
- A room has 60 warmth when you leave it. Each moon it loses 2, 1 more for each side that's bare to
  the sea, and 2 more if one of those faces the current. A lined room loses only the 2. Your room and
  the vent lose none.
- Forecasts count cooling alone, linings included, and leave slides to the creatures' news. So a
  count is put right only once the face has slid.
- Of several passages, you're told of the one that will last longest. It's NARROWING when you could
  put off going back to the vent for two moons at most.
- A crack opens on the summit's tallest unfinished flank, or on the summit once all four are level
  with it. Cracks alone will raise the island, though far more slowly than building does.

### Journeys and abandoning
- A journey covers two rooms in a moon, by the shortest way that the forecasts say will stay open ahead
  of you. If none will, it takes the shortest of all, and stops where that closes. It doesn't stop
  because your passage starts to narrow, so it may cut you off with no NARROWING first.
- TOP is the highest open room that you can reach, and of equally high ones the oldest.
- BACK goes to the room that yours came from. If that's cold, or is fed only through yours, it goes
  toward the vent. While you're cut off, BACK and abandoning your own room are refused.
- Any way of saying BACK, such as B or FLOW BACK, may come before VENT, TOP or a room's name, and
  does just what that place alone does. Before a direction or a creature, it isn't understood.

### Creatures
- No two creatures share a column. One that finds all its places taken comes when one is free.
- The octopus and the turtle come when the summit reaches their depth, and take the ledge that you'd
  build on next.
- Every creature leaves in time, so waiting always frees its place. The tubeworms stay for 45 moons.
  A creature's kin keep up its news.
- Slides and cracks, like props, bury nobody. Whoever lives there ends up on top.

### Wishes and gifts
- A wish is told straight after its creature's arrival. It's judged in every moon, also during a
  journey or a crack, from that one until the moon before the creature leaves. The vent, rubble and
  your own room all count, and a room that you only pass through within a moon isn't company.
- In a moon, wishes are judged after all arrivals and stages, and before the bird and the news, in
  the order tubeworms, lanternfish, crab, octopus, sponge, turtle. A met wish is told once, and an
  unmet one lapses silently.
- WISHES gives a paragraph to each creature that has come, in order of arrival. It says the first
  that applies: it was buried, its gift is spent, its gift is owed, its wish lapsed, or how it stands.
- A creature on a column that's six rooms tall is "up in the air" in WISHES. Its wish can't be met,
  since the first room at that level ends the game.
- An owed gift outlasts cracks, and is still honored once the creature has gone. BURY forfeits it, but
  undoes no gift already given.
- CALL takes any name that LOOK knows for a creature, but not a direction. It works at any distance,
  and when you're cut off. The gift is given and dated before its moon passes.
- CALL is refused for the first that applies: it names no creature that has come; no gift is owed,
  and the answer is that creature's paragraph from WISHES; or the gift would be wasted. It's wasted
  as a lining for the vent, as a brace for a room that's on the seafloor or has a room above it, and
  on a room that still has that kind of gift.
- A lining is lost, and you're told, if a face of its room slides while the room is open, even with
  you in it. The room can then be lined again. A brace or a word is never lost.
- Straight after the bird's next crossing, even in the moon of the CALL, you hear that she has been
  told each name, in the order sent. The closing passage says that she knows them all, even if she
  hadn't crossed since.
- Each gift joins its room's history, in LOOK and in the closing passage, even if it was later lost.

### Weak rock and news
- The current turns in the sixth moon of each year, and the bird crosses in the eleventh.
- News counts its moons from the date at the end of the answer, even if it came partway through a
  journey or a crack. If the same answer tells that it happened, it counts from when it was said.
- Every nine moons a steep face of the summit or its flanks may weaken. It slides seven moons later,
  unless a pillow is laid at its foot. The rubble is a cold room with a name, and the room that it
  fell from, if it's open and you're not in it, is left with at most 30 warmth.
- You're warned of a face once, in the moon that it weakens. If the octopus comes after the crab was
  buried, she warns in that moon of a face that's still weak and unpropped, even if he had told you.
- A warning calls its room open or cold as it then is, even if the same answer goes on to tell that it
  closed. The warning about an open face names PROP, even while you're cut off.
- PROP works on an open face or a cold one. Its pillow is laid and dated before its moon passes, so
  the last moon is soon enough. You stay where you are, no room is warmed, and any words after PROP
  are ignored. It may roof the room that you're in, and gives no warning of that.
- PROP is refused for the first that applies: LISTEN would tell of no weak face, or you're cut off.
- A prop is named like any bud at its depth. Its history says that it was budded from the room that
  you were in, and which room it was made to prop. The closing passage says only the second.

### The game as a whole
- A refusal takes no time.
- The bird never dies, however long you take.
- The game ends at QUIT, at the end of the input, or when the bird lands. There are no saved games.
