// The rules of NOTES.md, in the terms that claims use. They're written apart from the code that
// they judge, with their own numbers, so that one slip can't change both. The headings are those
// of "What's proved" in README.md.
import ./chronicle { Chronicle }
import ./command { Command }
import ./ending
import ./event { Entry, Moon }
import ./gifts { Gifts }
import ./heat { Heat }
import ./life { Kind, Life, Stage }
import ./mountain { Mountain, Pillow, RoomId }
import ./place { Column, Direction }
import ./slopes { Fault }
import ./wishes { Wishes }
import ./world { World }

// ---- Stone and heat ----

// No pillow is moved or taken away.
pub spec fn keeps_stone(before: World, after: World) -> Bool {
  before.mountain.pillows.size <= after.mountain.pillows.size
    and every room, pillow in before.mountain.pillows { after.mountain.pillows[room] == pillow }
}

// Stone that has gone cold stays cold.
pub spec fn keeps_cold(before: World, after: World) -> Bool {
  every room, _ in after.heat.warmth {
    before.heat.warmth.has(room) or room >= before.mountain.pillows.size
  }
}

pub spec fn opens_nothing(before: World, after: World) -> Bool {
  every room, _ in after.heat.warmth { before.heat.warmth.has(room) }
}

// Unlike `opens_nothing`, this also rules out a bud that's cold from the start.
pub spec fn buds_nothing(before: World, after: World) -> Bool {
  every room, pillow in after.mountain.pillows {
    room < before.mountain.pillows.size or pillow.origin is not :budded_from(_)
  }
}

// You can bud while you're fed, but upward only with cold stone on one side at the seafloor, on two
// at the next two levels, and on three after that. In a room that the crab or the octopus has
// braced, it takes one fewer.
pub spec fn may_bud(world: World, direction: Direction) -> Bool {
  level = world.mountain.pillows[world.heat.here].level
  unbraced = if level == 0 { 1 } else if level <= 2 { 2 } else { 3 }
  needed = if is_braced(world.gifts, world.heat.here) { unbraced - 1 } else { unbraced }
  world.is_fed() and (direction != :up or cold_sides(world, world.heat.here) >= needed)
}

pub spec fn is_braced(gifts: Gifts, room: RoomId) -> Bool {
  gifts.given.get(:crab) == room or gifts.given.get(:octopus) == room
}

spec fn cold_sides(world: World, room: RoomId) -> Int {
  cold_side(world, room, east: 0, north: 1)
    + cold_side(world, room, east: 1, north: 0)
    + cold_side(world, room, east: 0, north: -1)
    + cold_side(world, room, east: -1, north: 0)
}

// It's 1 if there's cold stone level with the room and this far from it, and otherwise 0.
spec fn cold_side(world: World, room: RoomId, east: Int, north: Int) -> Int {
  own = world.mountain.pillows[room]
  is_cold = any other, pillow in world.mountain.pillows {
    pillow.level == own.level
      and pillow.column.east == own.column.east + east
      and pillow.column.north == own.column.north + north
      and not world.heat.warmth.has(other)
  }

  if is_cold { 1 } else { 0 }
}

// While you're cut off nothing is budded, and only a crack opens a room.
pub spec fn needs_a_passage(before: World, after: World, order: Command) -> Bool {
  before.is_fed()
    or (buds_nothing(before, after) and (order == :crack or opens_nothing(before, after)))
}

// CRACK always leaves you in the vent, with the air nearer. Nothing else moves the vent.
pub spec fn cracks_as_told(before: World, after: World, order: Command) -> Bool {
  if order != :crack { return after.heat.vent == before.heat.vent }
  after.heat.here == after.heat.vent and after.mountain.work_left() < before.mountain.work_left()
}

// ---- Creatures ----

pub spec fn lives_in(life: Life, kind: Kind, column: Column, moon: Moon) -> Bool {
  life.creatures.get(kind) is some(creature)
    and creature.home == column
    and not creature.is_buried
    and creature.arrived <= moon < creature.arrived + kind.lifespan
}

pub spec fn is_buried(world: World, kind: Kind) -> Bool {
  world.life.creatures.get(kind) is some(creature) and creature.is_buried
}

spec fn is_spared(life: Life, kind: Kind) -> Bool {
  life.creatures.get(kind) is some(creature) and not creature.is_buried
}

// No creature is removed, moved, set back in its life or raised from the dead.
pub spec fn keeps_lives(before: World, after: World) -> Bool {
  every kind, was in before.life.creatures {
    after.life.creatures.get(kind) is some(now)
      and now.home == was.home
      and now.arrived == was.arrived
      and (now.is_buried or not was.is_buried)
  }
}

pub spec fn buries_nobody(before: World, after: World) -> Bool {
  every kind, now in after.life.creatures {
    not now.is_buried or (before.life.creatures.get(kind) is some(was) and was.is_buried)
  }
}

// The first new pillow was budded in this column, and it buried whoever lived there and nobody
// else.
pub spec fn buds_over(before: World, after: World, column: Column) -> Bool {
  after.mountain.pillows.get(before.mountain.pillows.size) is some(pillow)
    and pillow.column == column
    and pillow.origin == :budded_from(before.heat.here)
    and every kind: Kind {
      is_buried(after, kind)
        == (is_buried(before, kind) or lives_in(before.life, kind, column, before.moon))
    }
}

// Only BURY buries, and only the creature that it names or that lives in the direction it names.
pub spec fn buries_as_told(before: World, after: World, order: Command) -> Bool {
  match order {
    :bury(:creature(named)) => buries_only(before, after, named)
    :bury(:way(direction)) => buries_only(before, after, before.neighbor(direction))
    else => buries_nobody(before, after)
  }
}

spec fn buries_only(before: World, after: World, victim: Kind?) -> Bool {
  every kind: Kind {
    victim == kind or is_buried(after, kind) == is_buried(before, kind)
  }
}

// Each stage that fell due in between was reported in its own moon. Where you are plays no part.
pub spec fn reports_each_stage(before: World, after: World) -> Bool {
  every kind, creature in after.life.creatures {
    (before.life.creatures.has(kind) or creature.arrived >= before.moon) and every stage: Stage {
      due = creature.arrived + age_at(kind, stage)
      creature.is_buried
        or stage == :early
        or not (before.moon < due <= after.moon)
        or has_reported(after, kind, stage, due)
    }
  }
}

// What holds of two stretches of time, one after the other, holds of them both together.
pub proof fn stage_reports_add_up(before: World, between: World, after: World) {
  require reports_each_stage(before, between) and reports_each_stage(between, after)
  require before.moon <= between.moon and keeps_reports(between, after)
  require keeps_lives(between, after)
  claim reports_each_stage(before, after)
}

pub spec fn age_at(kind: Kind, stage: Stage) -> Int {
  match stage {
    :early => 0
    :middle => kind.lifespan / 3
    :late => kind.lifespan / 3 * 2
    :gone => kind.lifespan
  }
}

pub spec fn has_reported(world: World, kind: Kind, stage: Stage, moon: Int) -> Bool {
  any entry in world.untold { entry.moon == moon and entry.event == :aged(kind, stage) }
}

// Whether the creature's stage is reported, if it begins in this very moon.
pub spec fn is_up_to_date(world: World, kind: Kind) -> Bool {
  creature = world.life.creatures.get(kind) else return true
  every stage: Stage {
    creature.is_buried
      or stage == :early
      or creature.arrived + age_at(kind, stage) != world.moon
      or has_reported(world, kind, stage, world.moon)
  }
}

// ---- Wishes and gifts ----

// The table of wishes: two open sides, or three cold ones, or three moons of your company.
pub spec fn has_its_wish(wishes: Wishes, kind: Kind) -> Bool {
  (wishes.tallies.get(kind) else 0) >= if kind is :tubeworms | :sponge { 2 } else { 3 }
}

// The wish was judged on the world as it now is, if it was unmet and its creature is at home.
// Otherwise it's as it was.
pub spec fn judges_wish(before: Wishes, world: World, kind: Kind) -> Bool {
  had = before.tallies.get(kind) else 0
  has = world.wishes.tallies.get(kind) else 0
  creature = world.life.creatures.get(kind) else return has == had
  if has_its_wish(before, kind) or not lives_in(world.life, kind, creature.home, world.moon) {
    return has == had
  }

  has == due_tally(kind, had, creature.home, world.mountain, world.heat)
}

// A met wish stays met.
pub spec fn keeps_wishes(before: World, after: World) -> Bool {
  every kind: Kind {
    has_its_wish(after.wishes, kind) or not has_its_wish(before.wishes, kind)
  }
}

// What a creature that lives in `home` has in this moon, if it `had` that much in the last.
pub spec fn due_tally(kind: Kind, had: Int, home: Column, mountain: Mountain, heat: Heat) -> Int {
  own = mountain.pillows[heat.here]
  match kind {
    :tubeworms | :sponge => sides_of(home, mountain, heat, is_open: true)
    :lanternfish | :crab => sides_of(home, mountain, heat, is_open: false)
    :octopus | :turtle => {
      is_beside = lies_off(own, home, mountain, east: 0, north: 1)
        or lies_off(own, home, mountain, east: 1, north: 0)
        or lies_off(own, home, mountain, east: 0, north: -1)
        or lies_off(own, home, mountain, east: -1, north: 0)
      if is_beside { had + 1 } else { 0 }
    }
  }
}

spec fn sides_of(home: Column, mountain: Mountain, heat: Heat, is_open: Bool) -> Int {
  side_of(home, mountain, heat, is_open, east: 0, north: 1)
    + side_of(home, mountain, heat, is_open, east: 1, north: 0)
    + side_of(home, mountain, heat, is_open, east: 0, north: -1)
    + side_of(home, mountain, heat, is_open, east: -1, north: 0)
}

// It's 1 if there's such a room on that side of the creature, and otherwise 0.
spec fn side_of(
  home: Column,
  mountain: Mountain,
  heat: Heat,
  is_open: Bool,
  east: Int,
  north: Int,
) -> Int {
  is_there = any room, pillow in mountain.pillows {
    lies_off(pillow, home, mountain, east, north) and heat.warmth.has(room) == is_open
  }

  if is_there { 1 } else { 0 }
}

// Whether the pillow is this far from a creature, and level with it on top of its home.
spec fn lies_off(pillow: Pillow, home: Column, mountain: Mountain, east: Int, north: Int) -> Bool {
  pillow.level == mountain.height(home)
    and pillow.column.east == home.east + east
    and pillow.column.north == home.north + north
}

pub spec fn owes_a_gift(world: World, kind: Kind) -> Bool {
  world.life.creatures.has(kind)
    and has_its_wish(world.wishes, kind)
    and not is_buried(world, kind)
    and not world.gifts.given.has(kind)
}

// No gift is given, moved or taken back, except that `giver` may give what it owes to your room.
pub spec fn gives_only(before: World, after: World, giver: Kind?) -> Bool {
  every kind: Kind {
    after.gifts.given.get(kind) == before.gifts.given.get(kind)
      or (giver == kind
        and owes_a_gift(before, kind)
        and after.gifts.given.get(kind) == before.heat.here)
  }
}

// Only CALL spends a gift, and only that of the creature that it names.
pub spec fn gives_as_told(before: World, after: World, order: Command) -> Bool {
  gives_only(before, after, if order is :call(:creature(named)) { named } else { none })
}

// A lining is wasted on the vent, a brace on the seafloor or under another room, and any gift on a
// room that still has its like.
pub spec fn wastes_its_gift(world: World, kind: Kind) -> Bool {
  here = world.heat.here
  own = world.mountain.pillows[here]
  match kind {
    :tubeworms | :sponge => here == world.heat.vent or world.gifts.holds(here, :lining)
    :crab | :octopus => is_braced(world.gifts, here)
      or own.level == 0
      or world.mountain.height(own.column) > own.level + 1
    :lanternfish | :turtle => world.gifts.holds(here, :word)
  }
}

// ---- Weak rock and news ----

// How many pillows it would take to prop the face.
pub spec fn overhang(mountain: Mountain, fault: Fault) -> Int {
  face = mountain.pillows[fault.room]
  face.level - mountain.height(face.column.beside(fault.side))
}

pub spec fn one_pillow_would_prop(mountain: Mountain, fault: Fault) -> Bool {
  face = mountain.pillows.get(fault.room) else return false
  every foot: Column {
    if foot.east == face.column.east + fault.side.eastward
        and foot.north == face.column.north + fault.side.northward {
      mountain.height(foot) + 1 >= face.level
    }
  }
}

// Until a fault is due it stays as it was foretold, and nothing slides. A new one gives seven
// moons.
pub spec fn slides_no_sooner(before: World, after: World) -> Bool {
  due = before.fault?.due else before.moon + 7
  after.moon >= due
    or (lays_no_rubble(before, after)
      and (before.fault is none or after.fault == before.fault)
      and (after.fault?.due else due) >= due)
}

spec fn lays_no_rubble(before: World, after: World) -> Bool {
  every room, pillow in after.mountain.pillows {
    room < before.mountain.pillows.size or pillow.origin is not :fallen_from(_)
  }
}

// In its moon, a face that's still unpropped leaves one heap at its foot. Time lays no other stone.
pub spec fn slides_when_due(before: World, after: World) -> Bool {
  laid = after.mountain.pillows.size - before.mountain.pillows.size
  fault = before.fault else return laid == 0
  if after.moon < fault.due or overhang(before.mountain, fault) <= 0 { return laid == 0 }
  face = before.mountain.pillows[fault.room]
  laid == 1
    and after.mountain.pillows.last() is some(heap)
    and heap.origin == :fallen_from(fault.room)
    and heap.column == face.column.beside(fault.side)
}

pub spec fn has_rock_teller(life: Life) -> Bool {
  is_spared(life, :crab) or is_spared(life, :octopus)
}

// There's an unpropped face, and somebody to tell you of it.
pub spec fn knows_of_weak_face(world: World) -> Bool {
  world.fault is some(fault) and overhang(world.mountain, fault) > 0 and has_rock_teller(world.life)
}

// If somebody can tell you of a weak face, you've just been warned of it, unless the face and a
// teller were both there before. No column sinks, so the face was unpropped then too.
pub spec fn warns_unasked(before: World, after: World) -> Bool {
  not knows_of_weak_face(after)
    or (has_rock_teller(before.life) and before.fault == after.fault)
    or has_warned(before, after)
}

// The face that's now weak was told of in between.
pub spec fn has_warned(before: World, after: World) -> Bool {
  any at, entry in after.untold {
    at >= before.untold.size
      and entry.event is :heard(item)
      and item.tidings is :rock_is_weak(fault, _)
      and after.fault == fault
  }
}

// Just one pillow was laid. It's a cold bud of your room, on top of the column at the foot of the
// weak face, and it reaches that face's underside.
pub spec fn props_the_face(before: World, after: World) -> Bool {
  fault = before.fault else return false
  room = before.mountain.pillows.size
  after.mountain.pillows.size == room + 1
    and after.mountain.pillows.get(room) is some(pillow)
    and pillow.column == before.mountain.pillows[fault.room].column.beside(fault.side)
    and pillow.level == before.mountain.height(pillow.column)
    and pillow.origin == :budded_from(before.heat.here)
    and not after.heat.warmth.has(room)
    and overhang(after.mountain, fault) <= 0
}

// PROP props a face that you could be told of, if you're fed, and otherwise changes nothing.
pub spec fn props_as_told(before: World, after: World, order: Command) -> Bool {
  if order != :prop { return true }
  if not (knows_of_weak_face(before) and before.is_fed()) { return identical(after, before) }
  props_the_face(before, after) and after.heat.here == before.heat.here
}

// No column sinks, and no face drops rubble on one that had already reached its underside.
pub spec fn keeps_propped_faces(before: World, after: World) -> Bool {
  (every column: Column {
    before.mountain.height(column) <= after.mountain.height(column)
  })
    and every room, heap in after.mountain.pillows {
      if room >= before.mountain.pillows.size
          and heap.origin is :fallen_from(above)
          and before.mountain.pillows.get(above) is some(face) {
        before.mountain.height(heap.column) < face.level
      }
    }
}

// ---- Names and the ending ----

// Nothing that was waiting to be told is dropped or changed.
pub spec fn keeps_reports(before: World, after: World) -> Bool {
  before.moon <= after.moon
    and before.untold.size <= after.untold.size
    and every at, entry in before.untold { after.untold[at] == entry }
}

// How many new pillows these events tell of.
pub spec fn births(entries: [Entry]) -> Int {
  entries.count(entry => entry.event is :budded(_, _) | :propped(_, _) | :cracked(_) | :slid(_))
}

// There's a report of each new pillow, from which its room is named.
pub spec fn reports_each_pillow(before: World, after: World) -> Bool {
  after.mountain.pillows.size - before.mountain.pillows.size
    == births(after.untold) - births(before.untold)
}

// No room is forgotten or renamed.
pub spec fn keeps_names(before: Chronicle, after: Chronicle) -> Bool {
  before.rooms.size <= after.rooms.size
    and every id, room in before.rooms { after.rooms[id].name == room.name }
}

// The bird lands, and every room is named.
pub spec fn ends_the_story(paragraphs: [Text], world: World, chronicle: Chronicle) -> Bool {
  paragraphs.has(ending.touchdown) and names_each_room(paragraphs, world, chronicle)
}

// Each pillow's room has a paragraph that opens with its name.
pub spec fn names_each_room(paragraphs: [Text], world: World, chronicle: Chronicle) -> Bool {
  every id in 0..world.mountain.pillows.size { names_room(paragraphs, chronicle, id) }
}

pub spec fn names_room(paragraphs: [Text], chronicle: Chronicle, id: Int) -> Bool {
  chronicle.rooms.get(id) is some(room)
    and any paragraph in paragraphs { opens_with(paragraph.bytes, room.name.bytes) }
}

// Whether the paragraph opens with the name and a comma, with a capital for its first letter.
pub spec fn opens_with(paragraph: [u8], name: [u8]) -> Bool {
  0 < name.size < paragraph.size
    and paragraph[0] == name[0].upper_ascii()
    and paragraph[1..name.size] == name[1..]
    and paragraph[name.size] == ','
}
