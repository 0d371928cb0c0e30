// Which rooms are still open, how warm they are, and where you and the vent are among them.
import ./mountain { RoomId }

pub const full_warmth = 60
const breached_warmth = 30

pub type Warmth = Int where 1 <= it <= full_warmth

pub type Heat {
  pub readonly warmth: Map<RoomId, Warmth>,  // A room that isn't here is cold.
  pub readonly here: RoomId,
  pub readonly vent: RoomId,
}
  claim @warmth.has(@here) and @warmth.has(@vent)

// You and the vent are in this room, and no other is open.
pub fn Heat.new(vent: RoomId) -> Heat {
  Heat { warmth: Map.of_pairs([(vent, full_warmth)]), here: vent, vent }
}

pub fn Heat.is_open(self, room: RoomId) -> Bool { @warmth.has(room) }

pub fn Heat.open_rooms(self) -> List<RoomId> { @warmth.keys() }

// Your room and the vent have fire in them, so the sea can't cool them.
pub fn Heat.is_burning(self, room: RoomId) -> Bool { room == @here or room == @vent }

pub fn Heat.fill(edit self, room: RoomId) {
  @warmth[room] = full_warmth
  @here = room
}

// Lets the sea into a room, which leaves it open but with little warmth. Returns false if the room
// is cold or burning, and so takes no harm.
pub fn Heat.breach(edit self, room: RoomId) -> Bool {
  if @is_burning(room) { return false }
  @warmth[room] = min(@warmth.get(room) else return false, breached_warmth)
  true
}

// Returns true if this closed the room.
pub fn Heat.chill(edit self, room: RoomId, loss: Size) -> Bool {
  if @is_burning(room) { return false }
  warmth = @warmth.get(room) else return false
  if loss < warmth {
    @warmth[room] = warmth - loss
    return false
  }

  @warmth.retain((other, _) => other != room)
  true
}
