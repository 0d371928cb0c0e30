# Reviews

## 2027-01-06, after PROP (2a1986b)

To play an input below: `echo 'INPUT' | tr , '\n' | tmp/main --seed N`.

### What I tried
- The ticket's 5 cases and the 13 older ones, 5 as the ticket changed them. All match exactly.
- 4,000 games (877,000 commands) by a player that reads each answer, holding the news, countdowns,
  journeys and PROP against what happened next. They had 10,000 props and 7,000 slides. Then 30,000
  shorter games, and 500 played to the end to check each prop in the closing passage. No game
  panicked or hung, and no propped face slid.
- A 100 MB line, five million words after PROP, CRLF, NUL, bytes that aren't text, no last newline,
  bad seeds, a folder as input, and the game piped into itself. A game of 180,000 lines took 0.7 s.

### Bugs, worst first
1. **A face slides with no warning, though the octopus is there to give one.** Seed 0:
   `z,z,crack,u,s,a,n,a,n,a,u,n,bury crab,z,z,z,z,z,vent,top,n,a,e,a,s,a,u,z,z,z,z`
   - Right: the octopus comes in year 4, moon 4, when the west face of the Knee has four moons left.
     She should warn of it, since README.md says "If there's a creature to warn you, it does". She
     knows of it: a LISTEN in that moon tells of it, and PROP then saves it.
   - Seen: nothing is said of the face until moon 8, when it slides, and the sea gets into the Knee,
     which is on your passage. I saw this only after the crab was buried.
2. **The crab calls a room cold before it is.** This one is slight. Seed 4294967295:
   `e,n,a,u,call tubeworms,e,n,a,a,e,w,n,n,w,z,e,w,vent`
   - Right: the news is true (NOTES.md, rule 6), so the Knee shouldn't be called cold before you've
     read that it closed. It's open when he speaks, and closes a moon later in the same journey.
   - Seen: "The east face of the Knee means to go in five moons. It is cold already, and you may as
     well let it." Only then comes "The Knee ticks, and darkens, and is stone."

### For the owner to decide
- **Should PROP work while you're cut off?** It's refused, as NOTES.md says, even though LISTEN tells
  of the face. The ticket says "from any room". Seed 2:
  `n,a,s,e,a,hearth,u,w,a,s,s,w,a,n,a,u,w,w,n,a,z,z,z,z,z,z,z,listen,prop`
- **Should a journey be able to cut you off with no NARROWING first?** README.md and NOTES.md allow
  it, but it costs every open room and a year. The status before it says only that the passage closes
  in four moons. Seed 0: `e,n,a,e,e,e,e,e,e,e,e,heel,z,threshold`
- **Which room is the TOP, when several are equally high?** It's the oldest, even if that closes
  first, and no page says so. With seed 3, `w,a,u,w,w,z,z,z,z,z,z,z` says "The way to the TOP closes
  in one moon", and a moon later "in four moons", for a room just as high. With seed 5,
  `s,a,u,s,z,s,s,s,z,z,z,top` stops on the seafloor, though a second TOP gets you to that height.
- **Should PROP warn you before it roofs the room that you're in?** It follows the ticket, and rubble
  would land there too, but "you could rise" becomes "Stone roofs you here". Seed 19:
  `n,a,u,n,a,s,a,s,a,z,w,prop,w,u,z,s,z,e,prop,w,z,z,w,n,s,z,z,z,z,prop`

I couldn't bring about two other gaps that NOTES.md names: a slide that leaves a sound passage too
short-lived to get back along, and a creature "up in the air", whose wish can't be met.

## 2027-01-06, a second look (e199b5d)

This one looked at what the review above didn't: wishes, gifts, the map, BACK, ABANDON, LOOK and
names. Inputs are played in the same way. The code hasn't changed, so the two bugs above still stand.

### What I tried
- 4,000 games (621,000 commands) beside a separate model of the rules, which took only names, homes,
  currents, weak faces and the rooms entered from the game's words. After each move it checked both
  drawings of MAP, every countdown in PASSAGE, the tallies in WISHES, NARROWING, and whether a
  direction, BURY or CALL should have been refused. All agreed. All six gifts were spent, 234 games
  lost a lining to a slide, and 2,971 reached the closing passage, which had each room once, with its
  gifts. ABANDON never cost a passage that could have been kept.
- LOOK by name, with capitals and curly apostrophes, at all 1,400 rooms of twelve long games. Each name
  found its own room.
- A real terminal with Ctrl-D, a closed input, and an output with no space left. Each ended the game
  with a plain message.

### Bugs, worst first
Both are slight.
1. **ABANDON is refused, for a false reason, in a room beside the vent.** Seed 0:
   `n,e,s,z,z,z,z,z,z,z,z,passage,abandon`
   - Right: you draw back into the Hearth, and the Heel goes cold. NOTES.md refuses only "a room
     without which you'd lose a passage that you could still keep". The status says "The vent is at
     hand", and PASSAGE gives your passage as just the Heel and the Hearth, so none of it can close.
   - Seen: "If you gave up the Heel now, the rest of your passage would close before you could warm
     it." With one more `z`, the same ABANDON does take you into the Hearth.
2. **LOOK says that only the turtle's kin are left, while she's alive and talking to you.**
   `(yes crack | head -n 27; echo look turtle; echo listen) | tmp/main --seed 0`
   - Right: LOOK tells that she's waiting nearby. She only "moves off a little way to wait", with her
     eggs unlaid, and in the closing passage she "waits beyond the breakers".
   - Seen: "Only the kin of the turtle are left, and they live all over you." The very next answer
     has "The turtle swims by, and slows."

### For the owner to decide
- **Should the game understand its own warning?** NARROWING says "Go back to the VENT." Type that, or
  `back to the vent`, and the answer is "Nothing in the sea has that name yet." It takes no time, and
  both `go back` and `go to the vent` work. Seed 0: `e,e,z,z,z,z,z,z,z,z,z,z,Go back to the VENT.`
- **Should BACK always do what HELP says, "return to the room that this one came from"?** Even when
  that room is open and beside you, BACK goes toward the vent instead if the room is fed only through
  yours. A test expects this, but no page tells of it. Seed 0: `n,e,s,a cradle,back` ends in the
  Hearth, not the Loaf. And while you're cut off, BACK and ABANDON are both refused, though a
  direction takes you to that same room. Seed 0: `e,e,e,z,z,z,z,z,z,z,z,z,z,z,z,back,abandon,w`

My games also watched for the two gaps that the review above couldn't bring about, and met neither.
