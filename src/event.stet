// What the world reports. The rules make these, and the storyteller puts them into words.
import ./life { Kind, Stage }
import ./mountain { RoomId }
import ./news { News }
import ./place { Direction, Side }
import ./slopes { Fault }

// Time is counted in moons since you woke.
pub type Moon = Size

pub const moons_per_year = 12

pub type Event =
  | budded(RoomId, Direction)
  | entered(RoomId)
  | cooled(RoomId)
  | abandoned(RoomId)
  | sank(List<RoomId>)  // You've given up all these rooms, to look for a crack.
  | cracked(RoomId)
  | current_turned(Side)
  | slid(Slide)
  | propped(RoomId, Fault)  // The room is the new one, at the foot of the face.
  | held(RoomId)            // Its weak face was due to slide, but had been propped.
  | settled(Kind, RoomId)   // The room is the summit, from which its home is pointed out.
  | aged(Kind, Stage)
  | wish_met(Kind)
  | gave(Kind, RoomId)
  | shaken(Kind)
  | buried(Kind, RoomId)
  | heard(News)
  | bird_crossed
  | bird_told(RoomId)
  | cut_off  // Your last passage to the vent has closed.

// A side of `room` has fallen and become `rubble`. It's a breach if it let the sea in.
pub data Slide { room: RoomId, side: Side, rubble: RoomId, is_breach: Bool, took_lining: Bool }

pub data Entry { moon: Moon, event: Event }

// Why you can't do something. A refusal takes no time and changes nothing.
pub type Refusal =
  | cold_stone(RoomId)
  | seafloor
  | no_passage
  | unshouldered
  | inhabited(Kind, Direction)
  | nobody_there
  | already_there
  | out_of_reach(RoomId)
  | no_way_back
  | is_vent
  | is_passage(RoomId)
  | passage_is_failing(RoomId)
  | no_refuge(RoomId)  // You'd draw back into this room and be cut off, and no other will do.
  | nobody_to_call
  | not_owed(Kind)
  | wasted_on(RoomId)
  | nothing_to_prop
