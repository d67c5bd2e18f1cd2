// The state of a game, and the one function that plays a turn of it.
import random
import ./orbit { Move, Place, Probe, Sector }
import ./plume { Eruption, Turn, last_turn }
import ./record { Record, Sample, Team, is_ranked, team_count, wins_dead_heat }

// One move for each team, in the order of Team.all.
pub type Orders = [Move; team_count]

pub type Game {
  pub readonly turn: Turn,
  pub readonly moon: Sector,
  pub readonly probes: [Probe; team_count],
  pub readonly eruptions: List<Eruption>,
  pub readonly record: Record,
}
  claim every sample in @record.samples { sample.turn <= @turn }
  claim every first in @record.firsts { first.reported <= @turn }
  claim is_ranked(@record.samples, @record.firsts)

pub fn Game.new(moon: Sector, probes: [Probe; team_count], take eruptions: List<Eruption>) -> Game {
  Game { turn: 0, moon, probes, eruptions, record: Record.new() }
}

pub fn Game.from_seed(seed: Int) -> Game {
  var rng = random.new(seed), gaps = [3, 4, 5]
  moon = rng.below(orbit.sector_count)
  rng.shuffle(edit gaps)
  probes = [trailing(moon, gaps[0]), trailing(moon, gaps[1]), trailing(moon, gaps[2])]
  Game.new(moon, probes, plume.schedule(edit rng))
}

// Everyone starts behind the moon, on a track that's too slow to catch it.
fn trailing(moon: Sector, gap: Int) -> Probe {
  Probe { place: Place { track: 3, sector: orbit.ahead(moon, -gap) }, fuel: orbit.full_tank }
}

pub fn Game.probe(self, team: Team) -> Probe { @probes[Int(team)] }

pub fn Game.is_over(self) -> Bool {
  @turn == last_turn or @eruptions.all(eruption => @record.is_credited(eruption.discovery))
}

// The eruptions that haven't been credited, and will be in the spray on some later turn.
pub fn Game.open_eruptions(self) -> List<Eruption> {
  @eruptions.filter(
    eruption => eruption.through > @turn and not @record.is_credited(eruption.discovery)
  )
}

pub fn Game.allows(self, orders: Orders) -> Bool {
  not @is_over() and Team.all.all(team => @probe(team).refusal(orders[Int(team)]) is none)
}

// Since the earlier state, no probe has gained fuel and no credit has been taken back.
pub spec fn Game.comes_after(self, earlier: Game) -> Bool {
  @record.firsts.starts_with(earlier.record.firsts)
    and every i in 0..team_count { @probes[i].fuel <= earlier.probes[i].fuel }
}

// Whether any probe has spent fuel since the earlier state, or any discovery has been credited.
pub fn Game.has_burn_or_credit_since(self, earlier: Game) -> Bool {
  Team.all.any(team => @probe(team).fuel < earlier.probe(team).fuel)
    or @record.firsts != earlier.record.firsts
}

// The game one turn later. Everyone moves at once, and then collects or transmits where they stop.
pub fn Game.next(self, orders: Orders) -> Game {
  require @allows(orders)
  proved require @allows(orders)

  // The moon's speed and the number of sectors are written out again, so that a slip in either
  // constant is caught.
  claim result.turn == @turn + 1 and result.moon == (@moon + 3) % 24

  claim result.eruptions == @eruptions

  // Only a probe's own move affects its place and its fuel.
  claim every i in 0..team_count { result.probes[i] == @probes[i].after(orders[i]) }
  claim every i in 0..team_count { 0 <= result.probes[i].fuel <= @probes[i].fuel }
  claim result.record.firsts.starts_with(@record.firsts)

  // Points are never lost, and are only gained in the window.
  claim every team: Team {
    result.record.points(team) == @record.points(team)
      or (result.record.points(team) > @record.points(team)
        and result.probe(team).place.is_in_window())
  }

  // No sample is lost, and a new one comes only from spray that the probe is in on this turn.
  claim result.record.samples.starts_with(@record.samples)
  claim every sample in result.record.samples {
    @record.samples.has(sample) or result.is_in_reach(sample)
  }

  // A probe in the spray never misses a discovery that's still to be won.
  claim every sample: Sample {
    if result.is_in_reach(sample) and not @record.is_credited(sample.discovery) {
      result.record.has_sample(sample.team, sample.discovery)
    }
  }

  // A new credit goes to a probe that's in the window, on this turn.
  claim every first in result.record.firsts {
    @record.firsts.has(first)
      or (first.reported == result.turn and result.probe(first.sample.team).place.is_in_window())
  }

  // A probe that reaches the window with a sample leaves nothing for a later one to claim.
  claim every sample in result.record.samples {
    if sample.turn < result.turn and result.probe(sample.team).place.is_in_window() {
      result.record.is_credited(sample.discovery)
    }
  }

  // Nobody else in the window has a sample that should have won the dead heat.
  claim every first in result.record.firsts {
    every sample in result.record.samples {
      if first.reported == result.turn
          and sample.discovery == first.sample.discovery
          and result.probe(sample.team).place.is_in_window() {
        not wins_dead_heat(result.record.firsts, sample, first.sample)
      }
    }
  }

  var game = copy self
  game.turn += 1
  game.moon = orbit.ahead(@moon, orbit.moon_speed)
  for i in 0..team_count { game.probes[i] = @probes[i].after(orders[i]) }

  game.record.collect_all(game.samples_in_reach())
  senders = Team.all.filter(team => game.probe(team).place.is_in_window())
  game.record.transmit(senders, game.turn)
  game
}

// Whether the sample's probe is beside the moon now, on the track where its discovery is erupting.
pub spec fn Game.is_in_reach(self, sample: Sample) -> Bool {
  place = @probes[Int(sample.team)].place
  sample.turn == @turn and place.sector == @moon and any eruption in @eruptions {
    eruption.discovery == sample.discovery
      and eruption.side.track == place.track
      and eruption.from <= @turn <= eruption.through
  }
}

// The team with fewer points comes first, which decides a dead heat in its favor.
fn Game.samples_in_reach(self) -> List<Sample> {
  claim if every first in @record.firsts { first.reported < @turn } {
    is_ranked(result, @record.firsts)
  }

  claim every sample in result { @is_in_reach(sample) }
  claim every sample: Sample {
    if @is_in_reach(sample) { result.has(sample) }
  }

  teams = @underdogs_first()
  prove teams.flat_map(team => @samples_for(team))
    == @samples_for(teams[0]) + @samples_for(teams[1]) + @samples_for(teams[2])
  prove if every first in @record.firsts { first.reported < @turn } {
    every team: Team {
      record.points_before(@record.firsts, team, @turn) == @record.points(team)
    }
  }

  teams.flat_map(team => @samples_for(team))
}

fn Game.underdogs_first(self) -> List<Team> {
  claim result.size == team_count and every team: Team { result.has(team) }
  claim every i in 0..result.size {
    every j in 0..i {
      (@record.points(result[j]), Int(result[j])) <= (@record.points(result[i]), Int(result[i]))
    }
  }

  Team.all.sorted_by(team => (@record.points(team), Int(team)))
}

fn Game.samples_for(self, team: Team) -> List<Sample> {
  claim every sample in result { sample.team == team and @is_in_reach(sample) }
  claim every sample: Sample {
    if sample.team == team and @is_in_reach(sample) { result.has(sample) }
  }

  place = @probe(team).place
  if not place.is_in_plume(@moon) { return [] }
  @eruptions
    .filter(eruption => eruption.reaches(place.track, @turn))
    .map(eruption => Sample { team, discovery: eruption.discovery, turn: @turn })
}

// The teams with the most points and, among those, the most fuel left.
pub fn Game.leaders(self) -> List<Team> {
  claim not result.is_empty()
  claim every team: Team {
    result.has(team)
      == (not (@is_behind(team, :petrel) or @is_behind(team, :skua) or @is_behind(team, :fulmar)))
  }

  Team.all.filter(team => Team.all.all(other => @standing(other) <= @standing(team)))
}

pub spec fn Game.is_behind(self, team: Team, other: Team) -> Bool {
  gap = @record.points(other) - @record.points(team)
  gap > 0 or (gap == 0 and @probes[Int(other)].fuel > @probes[Int(team)].fuel)
}

fn Game.standing(self, team: Team) -> (Int, Int) { (@record.points(team), @probe(team).fuel) }
