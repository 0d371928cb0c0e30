// The rules of the game. Each thing that you do takes a moon, in which the world moves too.
part world/journeys, world/abandoning, world/routes, world/forecasts

import ./event { Entry, Event, Moon, Refusal, Slide, moons_per_year }
import ./gifts { Gift, Gifts }
import ./heat { Heat, full_warmth }
import ./life { Kind, Life }
import ./mountain { Mountain, RoomId }
import ./news { News, Subject }
import ./passage
import ./place { Column, Direction, Side, shoulders_needed }
import ./promises {
  buds_over, buries_nobody, gives_only, judges_wish, keeps_wishes, owes_a_gift, wastes_its_gift,
  is_up_to_date, keeps_cold, keeps_lives, keeps_reports, keeps_stone, may_bud, opens_nothing,
  overhang, reports_each_pillow, reports_each_stage, slides_no_sooner, slides_when_due,
  buds_nothing, keeps_propped_faces, knows_of_weak_face, props_the_face, has_rock_teller,
  one_pillow_would_prop, warns_unasked, has_warned,
}
import ./sea { Sea }
import ./slopes { Fault }
import ./wishes { Wishes }

// How many moons ahead the creatures warn you that the current will turn.
const notice_of_turning = 2

pub type World {
  pub readonly sea: Sea,
  pub readonly mountain: Mountain,
  pub readonly heat: Heat,
  pub readonly life: Life = Life.new(),
  pub readonly wishes: Wishes = Wishes.new(),
  pub readonly gifts: Gifts = Gifts.new(),
  pub readonly moon: Moon = 0,
  pub readonly fault: Fault? = none,
  pub readonly untold: List<Entry> = [],
}
  claim every room, _ in @heat.warmth { room < @mountain.pillows.size }
  claim every _, creature in @life.creatures { creature.arrived <= @moon }
  claim if @fault is some(fault) { fault.room < @mountain.pillows.size }
  claim if @fault is some(fault) { one_pillow_would_prop(@mountain, fault) }
  claim every method { keeps_stone(old self, self) and keeps_cold(old self, self) }
  claim every method except [go, bury, bud, crack] { opens_nothing(old self, self) }
  claim every method except [go, bury, bud, prop] { buds_nothing(old self, self) }
  claim every method except [crack] { @heat.vent == old @heat.vent }
  claim every method { keeps_lives(old self, self) }
  claim every method except [bury] { buries_nobody(old self, self) }
  claim every method except [take_events] { keeps_reports(old self, self) }
  claim every method { reports_each_stage(old self, self) }
  claim every method { slides_no_sooner(old self, self) }
  claim every method { keeps_propped_faces(old self, self) }
  // These two are early parts of a moon, and the news comes at its end.
  claim every method except [shift_slopes, live] { warns_unasked(old self, self) }
  claim every method except [take_events, report] { reports_each_pillow(old self, self) }
  claim every method { keeps_wishes(old self, self) }
  claim every method except [judge_wishes] { @moon > old @moon or identical(@wishes, old @wishes) }
  claim every method except [call] { identical(@gifts.given, old @gifts.given) }
  // Nothing that you or the world can do sets the island back.
  claim every method { @mountain.work_left() <= old @mountain.work_left() }

// What you'd meet if you went in some direction.
pub type Way = room(RoomId) | water(Column) | seafloor

pub fn World.new(seed: u32) -> World {
  World { sea: Sea { seed }, mountain: Mountain.new(), heat: Heat.new(0) }
}

// Returns what has happened since the last call.
pub fn World.take_events(edit self) -> List<Entry> { replace(edit @untold, []) }

pub fn World.way(self, direction: Direction) -> Way {
  pillow = @mountain.pillows[@heat.here]
  (column, level) = match direction {
    :toward(side) => (pillow.column.beside(side), Int(pillow.level))
    :up => (pillow.column, pillow.level + 1)
    :down => (pillow.column, pillow.level - 1)
  }

  if level < 0 { return :seafloor }
  if @mountain.room_at(column, level) is some(room) { :room(room) } else { :water(column) }
}

pub fn World.resident(self, column: Column) -> Kind? { @life.resident(column, @moon) }

// Who lives where you'd bud, if you went that way.
pub fn World.neighbor(self, direction: Direction) -> Kind? {
  if @way(direction) is :water(column) { @resident(column) } else { none }
}

pub fn World.room_beside(self, room: RoomId, side: Side) -> RoomId? {
  pillow = @mountain.pillows[room]
  @mountain.room_at(pillow.column.beside(side), pillow.level)
}

// How many of the room's sides are cold stone. An open room is too soft to lean on.
pub fn World.shoulders(self, room: RoomId) -> Size {
  Side.all.count(side => @room_beside(room, side) is some(other) and not @heat.is_open(other))
}

// How many it takes to rise from the room. A brace stands in for one.
pub fn World.footing_needed(self, room: RoomId) -> Int {
  brace = if @gifts.holds(room, :brace) { 1 } else { 0 }
  shoulders_needed(@mountain.pillows[room].level) - brace
}

pub fn World.can_bear_another(self, room: RoomId) -> Bool {
  @shoulders(room) >= @footing_needed(room)
}

// Flows into the room that lies that way, or buds a new one if there's only water.
pub fn World.go(edit self, direction: Direction) {
  claim if fails { identical(self, old self) }
  claim (old self).is_fed() or (opens_nothing(old self, self) and buds_nothing(old self, self))
  claim if (old self).neighbor(direction) is not none { fails }
  claim if (old self).way(direction) is :water(_) and (old self).neighbor(direction) is none {
    succeeds == may_bud(old self, direction)
  }

  claim if succeeds and (old self).way(direction) is :water(column) {
    buds_over(old self, self, column)
  }

  match @way(direction) {
    :room(room) => {
      if not @heat.is_open(room) { fail Refusal.cold_stone(room) }
      @enter(room)
    }
    :water(column) => {
      @check_can_bud(direction)
      if @resident(column) is some(kind) { fail Refusal.inhabited(kind, direction) }
      @bud(direction, column)
    }
    :seafloor => fail Refusal.seafloor
  }

  @pass_moon()
}

// Buds over whoever lives that way.
pub fn World.bury(edit self, direction: Direction) {
  claim if fails { identical(self, old self) }
  claim succeeds == ((old self).neighbor(direction) is not none and may_bud(old self, direction))
  claim if succeeds {
    (old self).way(direction) is :water(column) and buds_over(old self, self, column)
  }

  :water(column) = @way(direction) else fail Refusal.nobody_there
  kind = @resident(column) else fail Refusal.nobody_there
  @check_can_bud(direction)
  @bud(direction, column)
  @life.bury(kind)
  @report(:buried(kind, @heat.here))
  prove buds_over(old self, self, column)  // The moon that follows buries nobody.
  @pass_moon()
}

fn World.check_can_bud(self, direction: Direction) {
  claim succeeds == may_bud(self, direction)

  if not @is_fed() { fail Refusal.no_passage }
  if direction == :up and not @can_bear_another(@heat.here) { fail Refusal.unshouldered }
}

fn World.bud(edit self, direction: Direction, column: Column) {
  proved require may_bud(self, direction) and @way(direction) == :water(column)

  room = @mountain.lay(column, :budded_from(@heat.here))
  @heat.fill(room)
  @report(:budded(room, direction))
}

// Buds a cold pillow at the foot of the weak face that you'd be told of. Like any bud, it needs a
// passage to the vent.
pub fn World.prop(edit self) {
  claim if fails { identical(self, old self) } else { props_the_face(old self, self) }
  claim succeeds == (knows_of_weak_face(old self) and (old self).is_fed())
  claim @heat.here == old @heat.here

  fault = @known_fault() else fail Refusal.nothing_to_prop
  if not @is_fed() { fail Refusal.no_passage }
  foot = fault.foot(@mountain)
  room = @mountain.lay(foot, :budded_from(@heat.here))
  @report(:propped(room, fault))
  @shake(foot)
  prove props_the_face(old self, self)  // So nothing slides in the moon that follows.
  @pass_moon()
}

// Spends the creature's gift on the room that you're in.
pub fn World.call(edit self, kind: Kind) {
  claim if fails { identical(self, old self) }
  claim succeeds == (owes_a_gift(old self, kind) and not wastes_its_gift(old self, kind))
  claim gives_only(old self, self, kind) and (fails or @gifts.given.get(kind) == old @heat.here)

  if not @life.creatures.has(kind) { fail Refusal.nobody_to_call }
  if not @is_owed(kind) { fail Refusal.not_owed(kind) }
  if @would_waste(kind.gift) { fail Refusal.wasted_on(@heat.here) }
  @gifts.give(kind, @heat.here)
  @report(:gave(kind, @heat.here))
  @pass_moon()
}

fn World.is_owed(self, kind: Kind) -> Bool {
  @wishes.is_met(kind) and not @life.creatures[kind].is_buried and not @gifts.given.has(kind)
}

fn World.would_waste(self, gift: Gift) -> Bool {
  if @gifts.holds(@heat.here, gift) { return true }
  match gift {
    :lining => @heat.here == @heat.vent
    :brace => @mountain.pillows[@heat.here].level == 0 or @way(:up) is :room(_)
    :word => false
  }
}

// Gives up every open room for a new vent, in which you then lie spent for a year.
pub fn World.crack(edit self) {
  require not @mountain.is_island()
  claim succeeds and @heat.here == @heat.vent
  claim @mountain.work_left() < old @mountain.work_left()

  @report(:sank(@heat.open_rooms()))
  site = @mountain.crack_site()
  vent = @mountain.lay(site, :crack)
  @heat = Heat.new(vent)
  @report(:cracked(vent))
  @shake(site)
  for _ in 0..moons_per_year {
    invariant warns_unasked(old self, self) and reports_each_pillow(old self, self)

    @pass_moon()
  }
}

pub fn World.pass_moon(edit self) {
  claim if not (old @mountain).is_island() {
    @moon == old @moon + 1 and slides_when_due(old self, self)
  }

  claim (old @mountain).is_island() or every kind: Kind { judges_wish(old @wishes, self, kind) }
  claim if knows_of_weak_face(self) { knows_of_weak_face(old self) or has_warned(old self, self) }

  if @mountain.is_island() { return }  // The story is over, and the ending takes it from here.
  was_fed = @is_fed()
  old_fault = @known_fault()
  @moon += 1
  @cool()
  @shift_slopes()
  if sea.is_turning(@moon) { @report(:current_turned(@sea.current(@moon))) }
  spec shifted = self
  for at, kind in Kind.all {
    // Each creature's turn leaves the stone alone, and keeps what was reported of the others.
    invariant identical(self, World { ..shifted, life: @life, untold: @untold })
    invariant reports_each_pillow(old self, self)
    invariant reports_each_stage(shifted, self) and keeps_reports(shifted, self)
    invariant every earlier in Kind.all[..at] { is_up_to_date(self, earlier) }

    @live(kind)
  }

  @judge_wishes()
  if sea.is_crossing(@moon) { @let_bird_cross() }
  @bring_news(old_fault)
  prove warns_unasked(old self, self)  // What's reported after the news keeps the warning.
  if was_fed and not @is_fed() { @report(:cut_off) }
}

// The creatures come to you unasked. `old_fault` is the one that they could tell of a moon ago.
fn World.bring_news(edit self, old_fault: Fault?) {
  claim identical(self, World { ..old self, untold: @untold })
  claim if knows_of_weak_face(self) and @fault != old_fault { has_warned(old self, self) }

  if sea.is_turning(@moon + notice_of_turning) { @hear(:currents) }
  if @known_fault() is some(fault) and fault != old_fault { @hear(:weak_rock) }
  if sea.is_crossing(@moon) { @hear(:bird) }
}

fn World.hear(edit self, subject: Subject) {
  if @news_of(subject) is some(item) { @report(:heard(item)) }
}

// The weak face that you'd be told of, if you asked.
fn World.known_fault(self) -> Fault? {
  claim result == if knows_of_weak_face(self) { @fault } else { none }

  some(:rock_is_weak(fault, _)) = @news_of(:weak_rock)?.tidings else return none
  fault
}

// What you'd hear if you asked, or none if there's nobody to tell you.
pub fn World.news_of(self, subject: Subject) -> News? {
  claim if result is some(item) {
    @life.creatures.get(item.teller) is some(creature) and not creature.is_buried
  }

  claim if subject == :weak_rock { (result is not none) == has_rock_teller(@life) }
  claim if result is some(item) and subject == :weak_rock {
    if @fault is some(fault) and overhang(@mountain, fault) > 0 {
      item.tidings == :rock_is_weak(fault, @heat.warmth.has(fault.room))
    } else {
      item.tidings == :rock_is_sound
    }
  }

  claim if result is some(item) and subject == :currents {
    item.tidings is :current_will_turn(side, due)
      and @moon < due <= @moon + 12
      and due % 12 == 5
      and side == @sea.current(due)
  }

  teller = try news.teller(@life, subject, @moon)
  tidings = match subject {
    :currents => news.of_currents(@sea, @moon)
    :bird => news.of_bird(@moon)
    :weak_rock if @fault is some(fault) and not fault.is_propped(@mountain) =>
      :rock_is_weak(fault, @heat.is_open(fault.room))
    :weak_rock => :rock_is_sound
  }

  News { teller, tidings }
}

fn World.cool(edit self) {
  claim identical(self, World { ..old self, heat: @heat, untold: @untold })

  for room in @heat.open_rooms() {
    if @heat.chill(room, @loss_in(@moon, room)) { @report(:cooled(room)) }
  }
}

fn World.shift_slopes(edit self) {
  claim slides_when_due(old self, self) and @moon == old @moon and identical(@life, old @life)

  fault = @fault else {
    @fault = slopes.new_fault(@sea, @mountain, @heat, @moon)
    return
  }

  if @moon < fault.due { return }
  @fault = none
  if fault.is_propped(@mountain) { return @report(:held(fault.room)) }
  rubble = @mountain.lay(fault.foot(@mountain), :fallen_from(fault.room))
  is_breach = @heat.breach(fault.room)
  took_lining = @heat.is_open(fault.room) and @gifts.strip_lining(fault.room)
  @report(:slid(Slide { room: fault.room, side: fault.side, rubble, is_breach, took_lining }))
  @shake(fault.foot(@mountain))
}

// A slide, a crack or a prop buries nobody. Whoever lives in the column ends up on top of it.
fn World.shake(edit self, column: Column) {
  claim identical(self, World { ..old self, untold: @untold })

  if @resident(column) is some(kind) { @report(:shaken(kind)) }
}

fn World.live(edit self, kind: Kind) {
  require @moon > 0
  claim is_up_to_date(self, kind)
  claim identical(self, World { ..old self, life: @life, untold: @untold })

  if @life.settle(kind, @sea, @mountain, @moon) {
    @report(:settled(kind, @mountain.summit_room()))
  } else if @life.stage(kind, @moon) is some(stage) and @life.stage(kind, @moon - 1) != stage {
    @report(:aged(kind, stage))
  }
}

fn World.judge_wishes(edit self) {
  claim identical(self, World { ..old self, wishes: @wishes, untold: @untold })
  claim every kind: Kind { judges_wish(old @wishes, self, kind) }

  for at, kind in Kind.all {
    invariant identical(self, World { ..old self, wishes: @wishes, untold: @untold })
    invariant keeps_reports(old self, self) and reports_each_pillow(old self, self)
    invariant every other: Kind {
      if Int(other) < at {
        judges_wish(old @wishes, self, other)
      } else {
        @wishes.tallies.get(other) == (old @wishes).tallies.get(other)
      }
    }

    if not @life.is_at_home(kind, @moon) { continue }
    if @wishes.judge(kind, @life.creatures[kind].home, @mountain, @heat) {
      @report(:wish_met(kind))
    }
  }
}

fn World.let_bird_cross(edit self) {
  @report(:bird_crossed)
  for room in @gifts.deliver() { @report(:bird_told(room)) }
}

fn World.report(edit self, take event: Event) { @untold.push(Entry { moon: @moon, event }) }
