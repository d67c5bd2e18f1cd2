// Who has sampled what, and the record of firsts.
import ./plume { Discovery, Turn }

pub const team_count = 3

// The player flies Petrel.
pub table Team | title: Str | mark: Str {
  petrel       | "Petrel"   | "P"
  skua         | "Skua"     | "S"
  fulmar       | "Fulmar"   | "F"
}

pub type Rival = Team where it != :petrel

pub const rivals: [Rival; 2] = [:skua, :fulmar]

pub data Sample { team: Team, discovery: Discovery, turn: Turn }
pub data First { sample: Sample, reported: Turn }

// Of two reports of one discovery, the one with the smaller timing gets the credit.
pub fn First.timing(self) -> (Int, Int) { (@reported, @sample.turn) }

// Both lists are in order of time.
pub type Record { pub readonly samples: List<Sample>, pub readonly firsts: List<First> }
  // Each discovery is credited once.
  claim every i in 0..@firsts.size {
    every j in 0..i { @firsts[i].sample.discovery != @firsts[j].sample.discovery }
  }
  // A team has at most one sample of a discovery.
  claim every a in @samples {
    every b in @samples {
      if a.team == b.team and a.discovery == b.discovery { a == b }
    }
  }
  // Nobody is credited with something that they hadn't already collected.
  claim every first in @firsts {
    @samples.has(first.sample) and first.sample.turn < first.reported
  }

pub fn Record.new() -> Record { Record { samples: [], firsts: [] } }

pub fn Record.is_credited(self, discovery: Discovery) -> Bool {
  @firsts.any(first => first.sample.discovery == discovery)
}

pub fn Record.has_sample(self, team: Team, discovery: Discovery) -> Bool {
  @samples.any(sample => sample.team == team and sample.discovery == discovery)
}

// The team's samples that could still score.
pub fn Record.cargo(self, team: Team) -> List<Sample> {
  @samples.filter(sample => sample.team == team and not @is_credited(sample.discovery))
}

pub fn Record.points(self, team: Team) -> Int {
  claim result == @firsts.sum(first => if first.sample.team == team {
    first.sample.discovery.points
  } else {
    0
  })

  @firsts.filter(first => first.sample.team == team).sum(first => first.sample.discovery.points)
}

// Each first's points go to exactly one team.
pub proof fn points_add_up(record: Record) {
  claim record.points(:petrel) + record.points(:skua) + record.points(:fulmar)
    == record.firsts.sum(first => first.sample.discovery.points)
}

// The team's points as this turn began.
pub spec fn points_before(firsts: [First], team: Team, turn: Int) -> Int {
  firsts.sum(first => if first.sample.team == team and first.reported < turn {
    first.sample.discovery.points
  } else {
    0
  })
}

// Whether `a` would beat `b` if both were reported on one turn. The earlier sample wins, then the
// team that had fewer points when they were collected, and then the first team in order.
pub spec fn wins_dead_heat(firsts: [First], a: Sample, b: Sample) -> Bool {
  gap = points_before(firsts, b.team, b.turn) - points_before(firsts, a.team, a.turn)
  a.turn < b.turn or (a.turn == b.turn and (gap > 0 or (gap == 0 and Int(a.team) < Int(b.team))))
}

// No sample comes after one that it would beat in a dead heat.
pub spec fn is_ranked(samples: [Sample], firsts: [First]) -> Bool {
  every i in 0..samples.size {
    every j in 0..i { not wins_dead_heat(firsts, samples[i], samples[j]) }
  }
}

// Keeps the sample, unless the team already has one or the discovery has been credited.
pub fn Record.collect(edit self, sample: Sample) {
  claim @firsts == old @firsts
  claim @samples == old @samples or @samples == old @samples + [sample]
  claim @is_credited(sample.discovery) or @has_sample(sample.team, sample.discovery)

  if @is_credited(sample.discovery) { return }
  if not @has_sample(sample.team, sample.discovery) { @samples.push(sample) }
}

// Collects a turn's samples in this order, which is the one that decides their dead heats.
pub fn Record.collect_all(edit self, fresh: [Sample]) {
  claim @firsts == old @firsts and @samples.starts_with(old @samples)
  claim every sample in @samples { (old @samples).has(sample) or fresh.has(sample) }
  claim every sample in fresh {
    @is_credited(sample.discovery) or @has_sample(sample.team, sample.discovery)
  }

  claim if is_ranked(old @samples, @firsts)
      and is_ranked(fresh, @firsts)
      and every held in old @samples {
        every sample in fresh { held.turn < sample.turn }
      } {
    is_ranked(@samples, @firsts)
  }

  for sample in fresh { @collect(sample) }
}

// The senders transmit all that they collected before this turn. If two of them send the same
// discovery, the earlier sample gets the credit.
pub fn Record.transmit(edit self, senders: [Team], turn: Turn) {
  claim @samples == old @samples

  // A credit is never taken back.
  claim @firsts.starts_with(old @firsts)

  // Only a sender gets a new one.
  claim every first in @firsts {
    (old @firsts).has(first) or (senders.has(first.sample.team) and first.reported == turn)
  }

  claim every team: Team {
    @points(team) == (old self).points(team)
      or (@points(team) > (old self).points(team) and senders.has(team))
  }

  // Of the samples of one discovery that are sent together, the first in the list gets the credit.
  claim every first in @firsts {
    (old @firsts).has(first)
      or @samples.first_where(
        sample => senders.has(sample.team)
          and sample.turn < turn
          and sample.discovery == first.sample.discovery
      ) == first.sample
  }

  // What the teams had before this turn stays the same.
  claim every team: Team {
    every earlier in 0..=turn {
      points_before(@firsts, team, earlier) == points_before(old @firsts, team, earlier)
    }
  }

  // Nothing that's sent is left for a later probe to claim.
  claim every sample in @samples {
    if senders.has(sample.team) and sample.turn < turn { @is_credited(sample.discovery) }
  }

  for sample in @samples {
    if senders.has(sample.team) and sample.turn < turn and not @is_credited(sample.discovery) {
      @firsts.push(First { sample, reported: turn })
    }
  }
}
