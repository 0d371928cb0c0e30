// Weak rock. Every so often a steep face cracks, and it slides unless it's propped in time.
import ./event { Moon }
import ./heat { Heat }
import ./mountain { Mountain, RoomId }
import ./place { Column, Side }
import ./promises { overhang }
import ./sea { Sea }

const moons_between_faults = 9
const moons_until_slide = 7

pub data Fault { room: RoomId, side: Side, due: Moon }

// The column that the face overhangs, where its rubble would land.
pub fn Fault.foot(self, mountain: Mountain) -> Column {
  mountain.pillows[@room].column.beside(@side)
}

// A face is safe once the stone beside it reaches its underside.
pub fn Fault.is_propped(self, mountain: Mountain) -> Bool {
  mountain.height(@foot(mountain)) >= mountain.pillows[@room].level
}

// The fault that forms in this moon, if any. Every second one is in an open room, if it can be.
pub fn new_fault(sea: Sea, mountain: Mountain, heat: Heat, moon: Moon) -> Fault? {
  claim if result is some(fault) { fault.room < mountain.pillows.size and fault.due == moon + 7 }
  claim if result is some(fault) { overhang(mountain, fault) == 1 }

  if moon % moons_between_faults != 0 { return none }
  faces = steep_faces(mountain, moon + moons_until_slide).filter(face => face.room != heat.vent)
  open_faces = faces.filter(face => heat.is_open(face.room))
  prefers_open = moon / moons_between_faults % 2 == 0 and not open_faces.is_empty()
  var dice = sea.dice(:fault, moon)
  dice.choice(if prefers_open { open_faces } else { faces })
}

// The faces of the summit and its flanks that a single pillow would prop.
fn steep_faces(mountain: Mountain, due: Moon) -> List<Fault> {
  claim every face in result { face.room < mountain.pillows.size and face.due == due }
  claim every face in result { overhang(mountain, face) == 1 }

  var faces = List<Fault>()
  for column in [mountain.summit] + mountain.flanks() {
    for side in Side.all {
      if mountain.room_at(column, mountain.height(column.beside(side)) + 1) is some(room) {
        faces.push(Fault { room, side, due })
      }
    }
  }

  faces
}
