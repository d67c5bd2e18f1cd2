// The navigator has its own copy of the rules for collecting and reporting, for just one probe.
// This proves that it agrees with the game's, from any point of any game.
part of navigator

// Flies the team's part of these turns with the navigator, and plays them in the game. Whatever
// the other probes do, the flight's reports are the credits that the game gives the team, but for
// those that another probe gets to first. It's here to be proved.
pub fn Mission.is_borne_out(self, start: Game, turns: [Orders]) -> ProofOnly<Bool> {
  proved require @suits(start)

  claim result

  var state = start, flight = @launch(start)
  for orders in turns {
    // This is the whole argument: it's true at launch, and each turn keeps it true.
    invariant @mirrors(flight, state)

    if not state.allows(orders) { break }
    (flight, state) = @step_both(flight, state, orders)
  }

  proof_only(
    flight.probe == state.probe(@team)
      and @misses_no_credit(flight, state)
      and promises_are_kept(flight, state)
  )
}

// The mission is after some of this game's discoveries, none of which has been credited.
pub spec fn Mission.suits(self, state: Game) -> Bool {
  @covers(state)
    and every eruption in @eruptions { not state.record.is_credited(eruption.discovery) }
}

fn Mission.step_both(self, flight: Flight, state: Game, orders: Orders) -> (Flight, Game) {
  proved require @mirrors(flight, state) and state.allows(orders)

  claim @mirrors(result.0, result.1)

  next = state.next(orders)
  longer = @advance(copy flight, orders[Int(@team)])
  prove @covers(next) and @misses_no_credit(longer, next)
  proof stays_in_step(self, flight, longer, state, next)
  proof promises_stay_kept(self, flight, longer, state, next)
  proof cargo_stays_the_same(self, flight, longer, state, next)
  (longer, next)
}

proof fn stays_in_step(mission: Mission, flight: Flight, longer: Flight, state: Game, next: Game) {
  require mission.is_in_step(flight, state) and mission.is_turn(flight, longer, state, next)

  claim mission.is_in_step(longer, next)
}

proof fn promises_stay_kept(
  mission: Mission,
  flight: Flight,
  longer: Flight,
  state: Game,
  next: Game,
) {
  require mission.mirrors(flight, state) and mission.is_turn(flight, longer, state, next)
  require credits_follow(state, next)

  claim promises_are_kept(longer, next)
}

proof fn cargo_stays_the_same(
  mission: Mission,
  flight: Flight,
  longer: Flight,
  state: Game,
  next: Game,
) {
  require mission.mirrors(flight, state) and mission.is_turn(flight, longer, state, next)
  require mission.covers(next)
    and mission.is_in_step(longer, next)
    and promises_are_kept(longer, next)
  require samples_follow(state, next) and credits_follow(state, next)

  claim mission.has_same_cargo(longer, next)

  prove every sample: Sample {
    if mission.is_live(sample, next) { mission.is_live(sample, state) }
  }

  prove every sample in longer.cargo {
    every held in state.record.samples {
      if mission.is_live(sample, next)
          and held.team == mission.team
          and held.discovery == sample.discovery {
        mission.is_live(held, state) and flight.cargo.has(held) and flight.cargo.has(sample)
      }
    }
  }
}

// The flight and the game have each gone on by a turn, with the same move.
spec fn Mission.is_turn(self, flight: Flight, longer: Flight, state: Game, next: Game) -> Bool {
  next.turn == state.turn + 1
    and longer.turn == next.turn
    and longer.moon == next.moon
    and longer.probe == next.probes[Int(@team)]
    and @reports_follow(flight, longer)
    and @cargo_follows(flight, longer)
}

// A flight reports what it had on board, if it's in the window and in time.
spec fn Mission.reports_follow(self, flight: Flight, longer: Flight) -> Bool {
  every report: First {
    longer.reports.has(report)
      == (flight.reports.has(report)
        or (report.reported == longer.turn
          and longer.probe.place.is_in_window()
          and flight.cargo.has(report.sample)
          and @beats(report.sample, longer.turn)))
  }
}

// It keeps what could still score, and collects what's in reach unless it has that already.
spec fn Mission.cargo_follows(self, flight: Flight, longer: Flight) -> Bool {
  (every sample in longer.cargo {
    @keeps(sample, flight, longer) or @collects(sample, flight, longer)
  })
    and (every sample in flight.cargo {
      if @keeps(sample, flight, longer) { longer.cargo.has(sample) }
    })
    and every sample: Sample {
      if @is_in_reach(sample, longer) { longer.has(sample.discovery) }
    }
}

spec fn Mission.keeps(self, sample: Sample, flight: Flight, longer: Flight) -> Bool {
  flight.cargo.has(sample) and @beats(sample, longer.turn) and not longer.probe.place.is_in_window()
}

spec fn Mission.collects(self, sample: Sample, flight: Flight, longer: Flight) -> Bool {
  @is_in_reach(sample, longer)
    and (every report in longer.reports { report.sample.discovery != sample.discovery })
    and every held in flight.cargo {
      held.discovery != sample.discovery or not @beats(held, longer.turn)
    }
}

spec fn Mission.is_in_reach(self, sample: Sample, flight: Flight) -> Bool {
  place = flight.probe.place
  sample.team == @team
    and sample.turn == flight.turn
    and place.sector == flight.moon
    and any eruption in @eruptions {
      eruption.discovery == sample.discovery
        and eruption.side.track == place.track
        and eruption.from <= flight.turn <= eruption.through
    }
}

// Whether a report of the sample on this turn would come before all of the competition's.
spec fn Mission.beats(self, sample: Sample, turn: Int) -> Bool {
  every other in @competition {
    if other.sample.discovery == sample.discovery {
      turn < other.reported or (turn == other.reported and sample.turn < other.sample.turn)
    }
  }
}

// This and the next are what the proof needs of the claims on Game.next.
spec fn samples_follow(state: Game, next: Game) -> Bool {
  (every sample in state.record.samples { next.record.samples.has(sample) })
    and (every sample in next.record.samples {
      state.record.samples.has(sample) or next.is_in_reach(sample)
    })
    and every sample: Sample {
      if next.is_in_reach(sample) and not state.record.is_credited(sample.discovery) {
        next.record.has_sample(sample.team, sample.discovery)
      }
    }
}

spec fn credits_follow(state: Game, next: Game) -> Bool {
  (every first in state.record.firsts { next.record.firsts.has(first) })
    and (every first in next.record.firsts {
      state.record.firsts.has(first) or first.reported == next.turn
    })
    and every sample in state.record.samples {
      if next.probes[Int(sample.team)].place.is_in_window() {
        next.record.samples.has(sample)
          and next.record.is_credited(sample.discovery)
          and every first in next.record.firsts {
            if first.reported == next.turn and first.sample.discovery == sample.discovery {
              first.sample.turn <= sample.turn
            }
          }
      }
    }
}

spec fn Mission.mirrors(self, flight: Flight, state: Game) -> Bool {
  @covers(state)
    and @is_in_step(flight, state)
    and @has_same_cargo(flight, state)
    and @misses_no_credit(flight, state)
    and promises_are_kept(flight, state)
}

// Each of the team's credits is among the flight's reports, unless it was expected to be beaten.
spec fn Mission.misses_no_credit(self, flight: Flight, state: Game) -> Bool {
  every first in state.record.firsts {
    if first.sample.team == @team
        and @wants(first.sample.discovery)
        and @beats(first.sample, first.reported) {
      flight.reports.has(first)
    }
  }
}

// Each report is credited just as the flight has it, or else to another team that was no later.
spec fn promises_are_kept(flight: Flight, state: Game) -> Bool {
  every report in flight.reports {
    any first in state.record.firsts { settles(first, report) }
  }
}

spec fn settles(first: First, report: First) -> Bool {
  first == report
    or (first.sample.discovery == report.sample.discovery
      and first.sample.team != report.sample.team
      and (first.reported < report.reported
        or (first.reported == report.reported and first.sample.turn <= report.sample.turn)))
}

spec fn Mission.wants(self, discovery: Discovery) -> Bool {
  any eruption in @eruptions { eruption.discovery == discovery }
}

// The mission has the game's own eruptions, for each discovery that it's after.
spec fn Mission.covers(self, state: Game) -> Bool {
  (every eruption in @eruptions { state.eruptions.has(eruption) })
    and every eruption in state.eruptions {
      if @wants(eruption.discovery) { @eruptions.has(eruption) }
    }
}

spec fn Mission.is_in_step(self, flight: Flight, state: Game) -> Bool {
  flight.turn == state.turn
    and flight.moon == state.moon
    and flight.probe == state.probes[Int(@team)]
    and every sample in flight.cargo {
      sample.team == @team
        and sample.turn <= state.turn
        and @wants(sample.discovery)
        and every report in flight.reports { report.sample.discovery != sample.discovery }
    }
}

// The flight and the game agree about each sample that could still score.
spec fn Mission.has_same_cargo(self, flight: Flight, state: Game) -> Bool {
  every sample: Sample {
    if @is_live(sample, state) { flight.cargo.has(sample) == state.record.samples.has(sample) }
  }
}

spec fn Mission.is_live(self, sample: Sample, state: Game) -> Bool {
  sample.team == @team
    and @wants(sample.discovery)
    and not state.record.is_credited(sample.discovery)
    and @beats(sample, state.turn + 1)
}
