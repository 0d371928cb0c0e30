// One sitting: takes each line that's typed, and returns the paragraphs that answer it.
import ./chart
import ./chronicle { Chronicle }
import ./command { Command, Target }
import ./ending
import ./event { Refusal }
import ./mountain { RoomId }
import ./news { Subject }
import ./place { Direction }
import ./promises {
  births, buries_as_told, cracks_as_told, ends_the_story, gives_as_told, keeps_cold, keeps_lives,
  keeps_names, keeps_propped_faces, keeps_stone, keeps_wishes, needs_a_passage, props_as_told,
}
import ./telling
import ./view
import ./voices
import ./words
import ./world { World }

pub type Game {
  pub readonly world: World,
  pub readonly chronicle: Chronicle,
  has_quit: Bool = false,
}
  // Between commands, every event has been recorded and every pillow has its room.
  claim @world.untold.is_empty() and @chronicle.rooms.size == @world.mountain.pillows.size
  claim every method { keeps_names(old @chronicle, @chronicle) }
  claim every method {
    keeps_stone(old @world, @world) and keeps_cold(old @world, @world)
  }
  claim every method { keeps_propped_faces(old @world, @world) }
  claim every method {
    keeps_lives(old @world, @world) and keeps_wishes(old @world, @world)
  }
  claim every method {
    @world.mountain.work_left() <= old @world.mountain.work_left()
  }

// What can't be undone happens only if you ask for it, and a crack always does if you ask.
spec fn does_as_told(before: Game, after: Game, order: Command) -> Bool {
  needs_a_passage(before.world, after.world, order)
    and cracks_as_told(before.world, after.world, order)
    and buries_as_told(before.world, after.world, order)
    and gives_as_told(before.world, after.world, order)
    and props_as_told(before.world, after.world, order)
    and quits_as_told(after, order)
}

spec fn quits_as_told(after: Game, order: Command) -> Bool { after.has_quit == (order == :quit) }

// The player's words don't pick out a room.
type Unfound = unknown_name | no_room_there | not_beside_you

pub fn Game.new(seed: u32) -> Game {
  Game { world: World.new(seed), chronicle: Chronicle.new(seed) }
}

pub fn Game.is_over(self) -> Bool { @has_quit or @world.mountain.is_island() }

pub fn Game.opening(self) -> List<Text> {
  telling.opening + view.portrait(@chronicle, 0) + [telling.invitation]
}

pub fn Game.answer(edit self, line: Str) -> List<Text> {
  require not @is_over()
  claim if @world.mountain.is_island() { ends_the_story(result, @world, @chronicle) }
  claim does_as_told(old self, self, command.parse(line))

  @obey(command.parse(line)) catch e {
    match e {
      Refusal(reason) => [telling.refusal(@world, @chronicle, reason)]
      Unfound(:not_beside_you) => ["Nothing like that lives in your way. Name a direction."]
      Unfound(:no_room_there) => ["You have made no room there."]
      Unfound(:unknown_name) => [
        "Nothing in the sea has that name yet. HELP tells what you can do.",
      ]
    }
  }
}

fn Game.obey(edit self, order: Command) -> List<Text> {
  require not @is_over()
  claim if @world.mountain.is_island() { succeeds and ends_the_story(result, @world, @chronicle) }
  claim does_as_told(old self, self, order)

  match order {
    :go(:way(direction)) => @world.go(direction)
    :go(target) => @world.travel(@find(target))
    :back => @world.go_back()
    :abandon(target) => @world.abandon(@find(target))
    :bury(target) => @world.bury(@direction_of(target))
    :call(:creature(kind)) => @world.call(kind)
    :call(_) => fail Refusal.nobody_to_call
    :prop => @world.prop()
    :crack => @world.crack()
    :wait => {
      @world.pass_moon()
      return [telling.stillness(@world)] + aftermath(edit @world, edit @chronicle)
    }
    :look(target) => return @look(target)
    :listen => return @listen()
    :map => return chart.draw(@world)
    :passage => return view.passage(@world, @chronicle)
    :wishes => return view.wishes(@world, @chronicle)
    :help => return telling.help
    :blank => return []
    :quit => {
      @has_quit = true
      return [telling.parting]
    }
  }

  aftermath(edit @world, edit @chronicle)
}

// Records and tells what has happened, and says where that leaves you. It takes the two apart,
// since they don't make a Game again until the new pillows have their rooms.
fn aftermath(edit world: World, edit chronicle: Chronicle) -> List<Text> {
  claim world.untold.is_empty() and identical(world.mountain, old world.mountain)
  claim identical(world.heat, old world.heat) and identical(world.life, old world.life)
  claim identical(world.wishes, old world.wishes) and identical(world.gifts, old world.gifts)
  claim chronicle.rooms.size == old chronicle.rooms.size + births(old world.untold)
  claim keeps_names(old chronicle, chronicle)
  claim if world.mountain.is_island() { ends_the_story(result, world, chronicle) }

  entries = world.take_events()
  for entry in entries { chronicle.record(world.mountain, entry) }

  told = telling.tell(world, chronicle, entries)
  if world.mountain.is_island() { return told + ending.closing_passage(world, chronicle) }
  told + view.bearings(world, chronicle)
}

fn Game.look(self, target: Target) -> List<Text> {
  if target is :creature(kind) {
    return [view.creature(@world, @chronicle, kind) else fail Unfound.unknown_name]
  }

  if target is :way(direction) and @world.neighbor(direction) is some(kind) {
    return @look(:creature(kind))
  }

  if target is :way(direction) and @world.way(direction) is not :room(_) {
    return ["{words.capitalized(view.sight(@world, @chronicle, direction))}."]
  }

  portrait = view.portrait(@chronicle, @find(target))
  if target == :here { portrait + view.bearings(@world, @chronicle) } else { portrait }
}

fn Game.listen(self) -> List<Text> {
  items = Subject.all.filter_map(subject => @world.news_of(subject))
  if items.is_empty() {
    return ["You listen. There is only the sea, and it has nothing to tell you."]
  }

  items.map(item => voices.speak(@world.life, @chronicle, item, @world.moon, @world.moon))
}

fn Game.find(self, target: Target) -> RoomId {
  match target {
    :here => @world.heat.here
    :vent => @world.heat.vent
    :top => @world.highest_open_room()
    :way(direction) => {
      :room(room) = @world.way(direction) else fail Unfound.no_room_there
      room
    }
    :creature(_) => fail Unfound.no_room_there
    :named(name) => {
      @chronicle.rooms.find_where(room => command.keywords(room.name) == name)
        else fail Unfound.unknown_name
    }
  }
}

fn Game.direction_of(self, target: Target) -> Direction {
  if target is :way(direction) { return direction }
  :creature(kind) = target else fail Unfound.not_beside_you
  place.directions.first_where(direction => @world.neighbor(direction) == kind)
    else fail Unfound.not_beside_you
}
