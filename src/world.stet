// The rules of the game. Each thing that you do takes a moon, in which the world moves too.
import ./event { Entry, Event, Moon, Refusal, Slide, moons_per_year }
import ./gifts { Gift, Gifts }
import ./heat { Heat, full_warmth }
import ./life { Kind, Life }
import ./mountain { Mountain, RoomId }
import ./news { News, Subject }
import ./passage
import ./place { Column, Direction, Side, shoulders_needed }
import ./promises {
  buds_over, buries_nobody, gives_only, judges_wish, keeps_wishes, owes_a_gift, wastes_its_gift,
  is_up_to_date, keeps_cold, keeps_lives, keeps_reports, keeps_stone, may_bud, opens_nothing,
  overhang, reports_each_pillow, reports_each_stage, slides_no_sooner, slides_when_due,
  buds_nothing, keeps_propped_faces, knows_of_weak_face, props_the_face, has_rock_teller,
  one_pillow_would_prop, warns_unasked, has_warned,
}
import ./sea { Sea }
import ./slopes { Fault }
import ./wishes { Wishes }

// What a room loses in a moon, and how much more for each side that's bare to the sea, and
// again if one of those faces the current. A lining saves it all but the first.
const base_loss = 2
const loss_per_bare_side = 1
const loss_to_current = 2

// How many moons ahead the creatures warn you that the current will turn.
const notice_of_turning = 2

pub type World {
  pub readonly sea: Sea,
  pub readonly mountain: Mountain,
  pub readonly heat: Heat,
  pub readonly life: Life = Life.new(),
  pub readonly wishes: Wishes = Wishes.new(),
  pub readonly gifts: Gifts = Gifts.new(),
  pub readonly moon: Moon = 0,
  pub readonly fault: Fault? = none,
  pub readonly untold: List<Entry> = [],
}
  claim every room, _ in @heat.warmth { room < @mountain.pillows.size }
  claim every _, creature in @life.creatures { creature.arrived <= @moon }
  claim if @fault is some(fault) { fault.room < @mountain.pillows.size }
  claim if @fault is some(fault) { one_pillow_would_prop(@mountain, fault) }
  claim every method { keeps_stone(old self, self) and keeps_cold(old self, self) }
  claim every method except [go, bury, bud, crack] { opens_nothing(old self, self) }
  claim every method except [go, bury, bud, prop] { buds_nothing(old self, self) }
  claim every method except [crack] { @heat.vent == old @heat.vent }
  claim every method { keeps_lives(old self, self) }
  claim every method except [bury] { buries_nobody(old self, self) }
  claim every method except [take_events] { keeps_reports(old self, self) }
  claim every method { reports_each_stage(old self, self) }
  claim every method { slides_no_sooner(old self, self) }
  claim every method { keeps_propped_faces(old self, self) }
  // These two are early parts of a moon, and the news comes at its end.
  claim every method except [shift_slopes, live] { warns_unasked(old self, self) }
  claim every method except [take_events, report] { reports_each_pillow(old self, self) }
  claim every method { keeps_wishes(old self, self) }
  claim every method except [judge_wishes] { @moon > old @moon or identical(@wishes, old @wishes) }
  claim every method except [call] { identical(@gifts.given, old @gifts.given) }
  // Nothing that you or the world can do sets the island back.
  claim every method { @mountain.work_left() <= old @mountain.work_left() }

// What you'd meet if you went in some direction.
pub type Way = room(RoomId) | water(Column) | seafloor

// A room that will close in this many moons.
pub data Closing { room: RoomId, moons: Int }

pub fn World.new(seed: u32) -> World {
  World { sea: Sea { seed }, mountain: Mountain.new(), heat: Heat.new(0) }
}

// Returns what has happened since the last call.
pub fn World.take_events(edit self) -> List<Entry> { replace(edit @untold, []) }

pub fn World.way(self, direction: Direction) -> Way {
  pillow = @mountain.pillows[@heat.here]
  (column, level) = match direction {
    :toward(side) => (pillow.column.beside(side), Int(pillow.level))
    :up => (pillow.column, pillow.level + 1)
    :down => (pillow.column, pillow.level - 1)
  }

  if level < 0 { return :seafloor }
  if @mountain.room_at(column, level) is some(room) { :room(room) } else { :water(column) }
}

// The open rooms from you to the vent, by the way that will last longest, or none if you're cut
// off.
pub fn World.passage(self) -> List<RoomId>? {
  claim (result is not none) == @is_fed()
  claim if result is some(rooms) {
    rooms.first() == @heat.here
      and rooms.last() == @heat.vent
      and every room in rooms { @heat.warmth.has(room) }
      and every at in 1..rooms.size { passage.is_step(@mountain, rooms[at - 1], rooms[at]) }
  }

  @longest_lasting_route(@heat.open_rooms(), @heat.vent)
}

// The room whose closing would part you from the goal, if you lay still. It's none if you're parted
// already, or never would be.
pub fn World.parting_from(self, goal: RoomId) -> Closing? {
  @first_to_close(try @longest_lasting_route(@heat.open_rooms(), goal))
}

// The route through `rooms` that will stay open longest.
fn World.longest_lasting_route(self, rooms: [RoomId], goal: RoomId) -> List<RoomId>? {
  claim (result is not none)
    == any chain: List<RoomId> { passage.is_chain(@mountain, rooms, chain, @heat.here, goal) }
  claim if result is some(chain) { passage.is_chain(@mountain, rooms, chain, @heat.here, goal) }

  route = try passage.route(@mountain, rooms, @heat.here, goal)
  closing = @first_to_close(route) else return route
  outlasting =
    rooms.filter(room => not (@moons_left(room) is some(moons) and moons <= closing.moons))
  @longest_lasting_route(outlasting, goal) else route
}

fn World.first_to_close(self, route: [RoomId]) -> Closing? {
  closings = route.filter_map(room => Closing { room, moons: try @moons_left(room) })
  closings.min_by(closing => closing.moons)
}

// The route with the fewest steps, however soon its rooms will close.
fn World.shortest_route(self, goal: RoomId) -> List<RoomId>? {
  passage.route(@mountain, @heat.open_rooms(), @heat.here, goal)
}

pub fn World.is_fed(self) -> Bool {
  claim result == any rooms: List<RoomId> {
    passage.is_chain(@mountain, @heat.warmth.keys(), rooms, @heat.here, @heat.vent)
  }

  @shortest_route(@heat.vent) is not none
}

pub fn World.resident(self, column: Column) -> Kind? { @life.resident(column, @moon) }

// Who lives where you'd bud, if you went that way.
pub fn World.neighbor(self, direction: Direction) -> Kind? {
  if @way(direction) is :water(column) { @resident(column) } else { none }
}

pub fn World.room_beside(self, room: RoomId, side: Side) -> RoomId? {
  pillow = @mountain.pillows[room]
  @mountain.room_at(pillow.column.beside(side), pillow.level)
}

// How many of the room's sides are cold stone. An open room is too soft to lean on.
pub fn World.shoulders(self, room: RoomId) -> Size {
  Side.all.count(side => @room_beside(room, side) is some(other) and not @heat.is_open(other))
}

// How many it takes to rise from the room. A brace stands in for one.
pub fn World.footing_needed(self, room: RoomId) -> Int {
  brace = if @gifts.holds(room, :brace) { 1 } else { 0 }
  shoulders_needed(@mountain.pillows[room].level) - brace
}

pub fn World.can_bear_another(self, room: RoomId) -> Bool {
  @shoulders(room) >= @footing_needed(room)
}

fn World.loss_in(self, moon: Moon, room: RoomId) -> Size {
  if @gifts.holds(room, :lining) { return base_loss }
  bare_sides = Side.all.filter(side => @room_beside(room, side) is none)
  draft = if bare_sides.has(@sea.current(moon)) { loss_to_current } else { 0 }
  base_loss + loss_per_bare_side * bare_sides.size + draft
}

// How long until the room closes, if no stone is laid or slides. It's none for one that's cold or
// burning.
pub fn World.moons_left(self, room: RoomId) -> Int? {
  if @heat.is_burning(room) { return none }
  var warmth: Int = try @heat.warmth.get(room), moons = 0
  while warmth > 0 {
    moons += 1
    warmth -= @loss_in(@moon + moons, room)
  }

  moons
}

// Flows into the room that lies that way, or buds a new one if there's only water.
pub fn World.go(edit self, direction: Direction) {
  claim if fails { identical(self, old self) }
  claim (old self).is_fed() or (opens_nothing(old self, self) and buds_nothing(old self, self))
  claim if (old self).neighbor(direction) is not none { fails }
  claim if (old self).way(direction) is :water(_) and (old self).neighbor(direction) is none {
    succeeds == may_bud(old self, direction)
  }

  claim if succeeds and (old self).way(direction) is :water(column) {
    buds_over(old self, self, column)
  }

  match @way(direction) {
    :room(room) => {
      if not @heat.is_open(room) { fail Refusal.cold_stone(room) }
      @enter(room)
    }
    :water(column) => {
      @check_can_bud(direction)
      if @resident(column) is some(kind) { fail Refusal.inhabited(kind, direction) }
      @bud(direction, column)
    }
    :seafloor => fail Refusal.seafloor
  }

  @pass_moon()
}

// Buds over whoever lives that way.
pub fn World.bury(edit self, direction: Direction) {
  claim if fails { identical(self, old self) }
  claim succeeds == ((old self).neighbor(direction) is not none and may_bud(old self, direction))
  claim if succeeds {
    (old self).way(direction) is :water(column) and buds_over(old self, self, column)
  }

  :water(column) = @way(direction) else fail Refusal.nobody_there
  kind = @resident(column) else fail Refusal.nobody_there
  @check_can_bud(direction)
  @bud(direction, column)
  @life.bury(kind)
  @report(:buried(kind, @heat.here))
  prove buds_over(old self, self, column)  // The moon that follows buries nobody.
  @pass_moon()
}

fn World.check_can_bud(self, direction: Direction) {
  claim succeeds == may_bud(self, direction)

  if not @is_fed() { fail Refusal.no_passage }
  if direction == :up and not @can_bear_another(@heat.here) { fail Refusal.unshouldered }
}

fn World.bud(edit self, direction: Direction, column: Column) {
  proved require may_bud(self, direction) and @way(direction) == :water(column)

  room = @mountain.lay(column, :budded_from(@heat.here))
  @heat.fill(room)
  @report(:budded(room, direction))
}

// Buds a cold pillow at the foot of the weak face that you'd be told of. Like any bud, it needs a
// passage to the vent.
pub fn World.prop(edit self) {
  claim if fails { identical(self, old self) } else { props_the_face(old self, self) }
  claim succeeds == (knows_of_weak_face(old self) and (old self).is_fed())
  claim @heat.here == old @heat.here

  fault = @known_fault() else fail Refusal.nothing_to_prop
  if not @is_fed() { fail Refusal.no_passage }
  foot = fault.foot(@mountain)
  room = @mountain.lay(foot, :budded_from(@heat.here))
  @report(:propped(room, fault))
  @shake(foot)
  prove props_the_face(old self, self)  // So nothing slides in the moon that follows.
  @pass_moon()
}

// Flows through open rooms to the goal, two in each moon, and stops early if the way closes. At one
// a moon, a high summit would close before you could get back to it from the vent.
pub fn World.travel(edit self, goal: RoomId) {
  claim if fails { identical(self, old self) }

  if goal == @heat.here { fail Refusal.already_there }
  if not @heat.is_open(goal) { fail Refusal.cold_stone(goal) }
  if @shortest_route(goal) is none { fail Refusal.out_of_reach(goal) }
  while @plan_journey(goal) is some(route) and route.get(1) is some(room) {
    invariant warns_unasked(old self, self)

    @enter(room)
    if route.get(2) is some(next) { @enter(next) }
    @pass_moon()
  }
}

fn moons_to_travel(steps: Int) -> Int { steps.ceil_div(2) }

// A journey takes the shortest route that will stay open ahead of you. If none will, it takes the
// shortest of all.
fn World.plan_journey(self, goal: RoomId) -> List<RoomId>? {
  @route_in_time(@heat.open_rooms(), @heat.here, goal, delay: 0) else @shortest_route(goal)
}

// Whether you could still get to the vent, if you set out after `delay` moons.
pub fn World.can_reach_vent(self, delay: Int) -> Bool {
  @route_in_time(@heat.open_rooms(), @heat.here, @heat.vent, delay) is not none
}

// The shortest route through `rooms` on which you'd get to each before it closed, if you set out
// after `delay` moons.
fn World.route_in_time(
  self,
  rooms: [RoomId],
  start: RoomId,
  goal: RoomId,
  delay: Int,
) -> List<RoomId>? {
  route = try passage.route(@mountain, rooms, start, goal)
  for steps, room in route {
    if @moons_left(room) is some(moons) and moons < delay + moons_to_travel(steps) {
      // No route gets to this room sooner than a shortest one, so it's of no use to any.
      return @route_in_time(rooms.filter(other => other != room), start, goal, delay)
    }
  }

  route
}

// The room that this one was budded from, provided that the vent can be reached from there without
// coming through here. Otherwise it's the next room toward the vent.
pub fn World.way_back(self) -> RoomId? {
  if @mountain.pillows[@heat.here].origin is :budded_from(parent)
      and passage.route(@mountain, @open_rooms_but(@heat.here), parent, @heat.vent) is not none {
    return parent
  }

  (try @plan_journey(@heat.vent)).get(1)
}

pub fn World.go_back(edit self) {
  claim if fails { identical(self, old self) }

  @enter(@way_back() else fail Refusal.no_way_back)
  @pass_moon()
}

// The highest room that you can get to. Of equals it's the oldest, which the others came from.
pub fn World.highest_open_room(self) -> RoomId {
  highest_first = @heat.open_rooms().sorted_by(room => (-@mountain.pillows[room].level, room))
  highest_first.first_where(room => @shortest_route(room) is not none)
    else panic("the room that you're in is open")
}

// ABANDON takes a moon, so a journey back to the vent can't set out until that has passed.
const moons_to_abandon = 1

// Lets a room go cold at once. If you're in it, you draw back first. It's refused if it would
// cost you a passage that you could otherwise keep.
pub fn World.abandon(edit self, room: RoomId) {
  claim if fails { identical(self, old self) } else { not @heat.is_open(room) }

  if not @heat.is_open(room) { fail Refusal.cold_stone(room) }
  if room == @heat.vent { fail Refusal.is_vent }
  if room == @heat.here { @enter(@refuge()) } else { @check_can_spare(room) }
  _ = @heat.chill(room, full_warmth)
  @report(:abandoned(room))
  prove not @heat.is_open(room)  // The moon that follows opens nothing.
  @pass_moon()
}

// The room that you draw back into. It's the way back, unless that would cost you a passage that
// you could keep. Then it's a neighbor that's no lower, and has the shortest way to the vent.
fn World.refuge(self) -> RoomId {
  usual = @way_back() else fail Refusal.no_way_back
  rest = @open_rooms_but(@heat.here)
  if not @would_strand(rest, usual) { return usual }

  neighbors = rest.filter(
    room => passage.are_joined(@mountain, @heat.here, room)
      and @mountain.pillows[room].level >= @mountain.pillows[usual].level
  )
  routes =
    neighbors.filter_map(room => @route_in_time(rest, room, @heat.vent, delay: moons_to_abandon))
  shortest = routes.min_by(route => (route.size, route[0])) else fail Refusal.no_refuge(usual)
  shortest[0]
}

fn World.check_can_spare(self, room: RoomId) {
  rest = @open_rooms_but(room)
  if @is_fed() and passage.route(@mountain, rest, @heat.here, @heat.vent) is none {
    fail Refusal.is_passage(room)
  }

  if @would_strand(rest, @heat.here) { fail Refusal.passage_is_failing(room) }
}

// Whether you can get to the vent now, but couldn't after an ABANDON that left you in `start`, with
// only `rooms` open.
fn World.would_strand(self, rooms: [RoomId], start: RoomId) -> Bool {
  @can_reach_vent(delay: 0)
    and @route_in_time(rooms, start, @heat.vent, delay: moons_to_abandon) is none
}

fn World.open_rooms_but(self, room: RoomId) -> List<RoomId> {
  @heat.open_rooms().filter(other => other != room)
}

// Spends the creature's gift on the room that you're in.
pub fn World.call(edit self, kind: Kind) {
  claim if fails { identical(self, old self) }
  claim succeeds == (owes_a_gift(old self, kind) and not wastes_its_gift(old self, kind))
  claim gives_only(old self, self, kind) and (fails or @gifts.given.get(kind) == old @heat.here)

  if not @life.creatures.has(kind) { fail Refusal.nobody_to_call }
  if not @is_owed(kind) { fail Refusal.not_owed(kind) }
  if @would_waste(kind.gift) { fail Refusal.wasted_on(@heat.here) }
  @gifts.give(kind, @heat.here)
  @report(:gave(kind, @heat.here))
  @pass_moon()
}

fn World.is_owed(self, kind: Kind) -> Bool {
  @wishes.is_met(kind) and not @life.creatures[kind].is_buried and not @gifts.given.has(kind)
}

fn World.would_waste(self, gift: Gift) -> Bool {
  if @gifts.holds(@heat.here, gift) { return true }
  match gift {
    :lining => @heat.here == @heat.vent
    :brace => @mountain.pillows[@heat.here].level == 0 or @way(:up) is :room(_)
    :word => false
  }
}

// Gives up every open room for a new vent, in which you then lie spent for a year.
pub fn World.crack(edit self) {
  require not @mountain.is_island()
  claim succeeds and @heat.here == @heat.vent
  claim @mountain.work_left() < old @mountain.work_left()

  @report(:sank(@heat.open_rooms()))
  site = @mountain.crack_site()
  vent = @mountain.lay(site, :crack)
  @heat = Heat.new(vent)
  @report(:cracked(vent))
  @shake(site)
  for _ in 0..moons_per_year {
    invariant warns_unasked(old self, self) and reports_each_pillow(old self, self)

    @pass_moon()
  }
}

fn World.enter(edit self, room: RoomId) {
  require @heat.is_open(room) and room != @heat.here

  @heat.fill(room)
  @report(:entered(room))
}

pub fn World.pass_moon(edit self) {
  claim if not (old @mountain).is_island() {
    @moon == old @moon + 1 and slides_when_due(old self, self)
  }

  claim (old @mountain).is_island() or every kind: Kind { judges_wish(old @wishes, self, kind) }
  claim if knows_of_weak_face(self) { knows_of_weak_face(old self) or has_warned(old self, self) }

  if @mountain.is_island() { return }  // The story is over, and the ending takes it from here.
  was_fed = @is_fed()
  old_fault = @known_fault()
  @moon += 1
  @cool()
  @shift_slopes()
  if sea.is_turning(@moon) { @report(:current_turned(@sea.current(@moon))) }
  spec shifted = self
  for at, kind in Kind.all {
    // Each creature's turn leaves the stone alone, and keeps what was reported of the others.
    invariant identical(self, World { ..shifted, life: @life, untold: @untold })
    invariant reports_each_pillow(old self, self)
    invariant reports_each_stage(shifted, self) and keeps_reports(shifted, self)
    invariant every earlier in Kind.all[..at] { is_up_to_date(self, earlier) }

    @live(kind)
  }

  @judge_wishes()
  if sea.is_crossing(@moon) { @let_bird_cross() }
  @bring_news(old_fault)
  prove warns_unasked(old self, self)  // What's reported after the news keeps the warning.
  if was_fed and not @is_fed() { @report(:cut_off) }
}

// The creatures come to you unasked. `old_fault` is the one that they could tell of a moon ago.
fn World.bring_news(edit self, old_fault: Fault?) {
  claim identical(self, World { ..old self, untold: @untold })
  claim if knows_of_weak_face(self) and @fault != old_fault { has_warned(old self, self) }

  if sea.is_turning(@moon + notice_of_turning) { @hear(:currents) }
  if @known_fault() is some(fault) and fault != old_fault { @hear(:weak_rock) }
  if sea.is_crossing(@moon) { @hear(:bird) }
}

fn World.hear(edit self, subject: Subject) {
  if @news_of(subject) is some(item) { @report(:heard(item)) }
}

// The weak face that you'd be told of, if you asked.
fn World.known_fault(self) -> Fault? {
  claim result == if knows_of_weak_face(self) { @fault } else { none }

  some(:rock_is_weak(fault, _)) = @news_of(:weak_rock)?.tidings else return none
  fault
}

// What you'd hear if you asked, or none if there's nobody to tell you.
pub fn World.news_of(self, subject: Subject) -> News? {
  claim if result is some(item) {
    @life.creatures.get(item.teller) is some(creature) and not creature.is_buried
  }

  claim if subject == :weak_rock { (result is not none) == has_rock_teller(@life) }
  claim if result is some(item) and subject == :weak_rock {
    if @fault is some(fault) and overhang(@mountain, fault) > 0 {
      item.tidings == :rock_is_weak(fault, @heat.warmth.has(fault.room))
    } else {
      item.tidings == :rock_is_sound
    }
  }

  claim if result is some(item) and subject == :currents {
    item.tidings is :current_will_turn(side, due)
      and @moon < due <= @moon + 12
      and due % 12 == 5
      and side == @sea.current(due)
  }

  teller = try news.teller(@life, subject, @moon)
  tidings = match subject {
    :currents => news.of_currents(@sea, @moon)
    :bird => news.of_bird(@moon)
    :weak_rock if @fault is some(fault) and not fault.is_propped(@mountain) =>
      :rock_is_weak(fault, @heat.is_open(fault.room))
    :weak_rock => :rock_is_sound
  }

  News { teller, tidings }
}

fn World.cool(edit self) {
  claim identical(self, World { ..old self, heat: @heat, untold: @untold })

  for room in @heat.open_rooms() {
    if @heat.chill(room, @loss_in(@moon, room)) { @report(:cooled(room)) }
  }
}

fn World.shift_slopes(edit self) {
  claim slides_when_due(old self, self) and @moon == old @moon and identical(@life, old @life)

  fault = @fault else {
    @fault = slopes.new_fault(@sea, @mountain, @heat, @moon)
    return
  }

  if @moon < fault.due { return }
  @fault = none
  if fault.is_propped(@mountain) { return @report(:held(fault.room)) }
  rubble = @mountain.lay(fault.foot(@mountain), :fallen_from(fault.room))
  is_breach = @heat.breach(fault.room)
  took_lining = @heat.is_open(fault.room) and @gifts.strip_lining(fault.room)
  @report(:slid(Slide { room: fault.room, side: fault.side, rubble, is_breach, took_lining }))
  @shake(fault.foot(@mountain))
}

// A slide, a crack or a prop buries nobody. Whoever lives in the column ends up on top of it.
fn World.shake(edit self, column: Column) {
  claim identical(self, World { ..old self, untold: @untold })

  if @resident(column) is some(kind) { @report(:shaken(kind)) }
}

fn World.live(edit self, kind: Kind) {
  require @moon > 0
  claim is_up_to_date(self, kind)
  claim identical(self, World { ..old self, life: @life, untold: @untold })

  if @life.settle(kind, @sea, @mountain, @moon) {
    @report(:settled(kind, @mountain.summit_room()))
  } else if @life.stage(kind, @moon) is some(stage) and @life.stage(kind, @moon - 1) != stage {
    @report(:aged(kind, stage))
  }
}

fn World.judge_wishes(edit self) {
  claim identical(self, World { ..old self, wishes: @wishes, untold: @untold })
  claim every kind: Kind { judges_wish(old @wishes, self, kind) }

  for at, kind in Kind.all {
    invariant identical(self, World { ..old self, wishes: @wishes, untold: @untold })
    invariant keeps_reports(old self, self) and reports_each_pillow(old self, self)
    invariant every other: Kind {
      if Int(other) < at {
        judges_wish(old @wishes, self, other)
      } else {
        @wishes.tallies.get(other) == (old @wishes).tallies.get(other)
      }
    }

    if not @life.is_at_home(kind, @moon) { continue }
    if @wishes.judge(kind, @life.creatures[kind].home, @mountain, @heat) {
      @report(:wish_met(kind))
    }
  }
}

fn World.let_bird_cross(edit self) {
  @report(:bird_crossed)
  for room in @gifts.deliver() { @report(:bird_told(room)) }
}

fn World.report(edit self, take event: Event) { @untold.push(Entry { moon: @moon, event }) }
