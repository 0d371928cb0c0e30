import ./players { Move, Turn, play }
import ./world { World }

fn World.doom_of(self, kind: Kind) -> Doom? { @life.creatures.get(kind)?.doom }

fn World.is_warm_at(self, home: Column) -> Bool {
  @heat.open_rooms().any(room => {
    column = @mountain.pillows[room].column
    (column.east - home.east).pow(2) + (column.north - home.north).pow(2) <= 1
  })
}

test "only the tubeworms starve, and they do when no open room is in or beside their column" (
  seed: u32,
  moves: List<Move>,
) {
  set_time_limit(120s)
  for Turn { reply, before, after, .. } in play(seed, moves).turns {
    expect Kind.all.all(kind => kind == :tubeworms or after.doom_of(kind) != :starved)
    worms = after.life.creatures.get(:tubeworms) else continue
    has_starved = worms.doom == :starved and before.doom_of(:tubeworms) != :starved
    expect reply.count("the red plumes draw in") == if has_starved { 1 } else { 0 }
    if has_starved { expect not after.is_warm_at(worms.home) }
    if after.moon > before.moon and worms.doom is none and 0 < after.moon - worms.arrived < 45 {
      expect after.is_warm_at(worms.home)
    }
  }
}
