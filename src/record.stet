// Who has sampled what, and the record of firsts.
import ./plume { Discovery, Turn }

pub const team_count = 3

// The player flies Petrel.
pub table Team | title: Str | mark: Str {
  petrel       | "Petrel"   | "P"
  skua         | "Skua"     | "S"
  fulmar       | "Fulmar"   | "F"
}

pub const rivals: [Team; 2] = [:skua, :fulmar]

pub data Sample { team: Team, discovery: Discovery, turn: Turn }
pub data First { sample: Sample, reported: Turn }

// Of two reports of one discovery, the one with the smaller timing gets the credit.
pub fn First.timing(self) -> (Int, Int) { (@reported, @sample.turn) }

// Both lists are in order of time.
pub type Record { pub readonly samples: List<Sample>, pub readonly firsts: List<First> }
  // Each discovery is credited once.
  claim every i in 0..@firsts.size {
    every j in 0..i { @firsts[i].sample.discovery != @firsts[j].sample.discovery }
  }
  // Nobody is credited with something that they hadn't already collected.
  claim every first in @firsts {
    @samples.has(first.sample) and first.sample.turn < first.reported
  }

pub fn Record.new() -> Record { Record { samples: [], firsts: [] } }

pub fn Record.is_credited(self, discovery: Discovery) -> Bool {
  @firsts.any(first => first.sample.discovery == discovery)
}

pub fn Record.has_sample(self, team: Team, discovery: Discovery) -> Bool {
  @samples.any(sample => sample.team == team and sample.discovery == discovery)
}

// The team's samples that could still score.
pub fn Record.cargo(self, team: Team) -> List<Sample> {
  @samples.filter(sample => sample.team == team and not @is_credited(sample.discovery))
}

pub fn Record.points(self, team: Team) -> Int {
  claim result == @firsts.sum(first => if first.sample.team == team {
    first.sample.discovery.points
  } else {
    0
  })

  @firsts.filter(first => first.sample.team == team).sum(first => first.sample.discovery.points)
}

// Each first's points go to exactly one team.
pub proof fn points_add_up(record: Record) {
  claim record.points(:petrel) + record.points(:skua) + record.points(:fulmar)
    == record.firsts.sum(first => first.sample.discovery.points)
}

// Keeps the sample, unless the team already has one or the discovery has been credited.
pub fn Record.collect(edit self, sample: Sample) {
  claim @firsts == old @firsts
  claim @samples == old @samples or @samples == old @samples + [sample]
  claim @is_credited(sample.discovery) or @has_sample(sample.team, sample.discovery)

  if @is_credited(sample.discovery) { return }
  if not @has_sample(sample.team, sample.discovery) { @samples.push(sample) }
}

// The senders transmit all that they collected before this turn. If two of them send the same
// discovery, the earlier sample gets the credit.
pub fn Record.transmit(edit self, senders: [Team], turn: Turn) {
  claim @samples == old @samples

  // A credit is never taken back.
  claim @firsts.starts_with(old @firsts)

  // Only a sender gets a new one.
  claim every first in @firsts {
    (old @firsts).has(first) or (senders.has(first.sample.team) and first.reported == turn)
  }

  claim every team: Team {
    @points(team) == (old self).points(team)
      or (@points(team) > (old self).points(team) and senders.has(team))
  }

  // Nothing that's sent is left for a later probe to claim.
  claim every sample in @samples {
    if senders.has(sample.team) and sample.turn < turn { @is_credited(sample.discovery) }
  }

  for sample in @samples {
    if senders.has(sample.team) and sample.turn < turn and not @is_credited(sample.discovery) {
      @firsts.push(First { sample, reported: turn })
    }
  }
}
