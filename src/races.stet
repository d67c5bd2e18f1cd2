// Searches the player's ways to collect and report some discoveries, against the rivals' plans.
// search.stet says how this differs from the other two searches.
import ./game { Game }
import ./navigator { Flight, Mission }
import ./orbit { Place, Probe }
import ./plans { Plans }
import ./plume { Discovery, last_turn }
import ./record { Team }
import ./search { Winners }

// A flight, which goes on as if it had no rivals, and the game that its moves really lead to.
data Racer { flight: Flight, state: Game }

// Flights whose last move completes the reports of all these discoveries. For any that's left out,
// one that's here costs no more, wins as many of the races and is as quick.
pub fn flights(start: Game, plans: Plans, wanted: [Discovery]) -> List<Flight> {
  proved require plans.can_be_finished(start)
  proved require every discovery in wanted { not start.record.is_credited(discovery) }

  claim every flight in result { start.probe(:petrel).can_finish(flight.moves) }
  claim every flight in result { flight.moves.size <= last_turn - start.turn }

  // A flight's reports are the ones that its own moves would make.
  claim every flight in result {
    flight == Mission.for_route(start, wanted).flown(start, flight.moves)
  }

  mission = Mission.for_route(start, wanted)
  settled = last_rival_sample(start, plans, wanted)
  var frontier: List<Racer> = [Racer { flight: mission.launch(start), state: start }]
  var found = List<Flight>()
  for step in 0..last_turn - start.turn {
    invariant every racer in frontier {
      racer.flight.came_from(start.probe(:petrel))
        and racer.flight.moves.size == step
        and racer.flight.turn == start.turn + step
        and racer.flight == mission.flown(start, racer.flight.moves)
    }

    invariant every flight in found { flight == mission.flown(start, flight.moves) }

    // A dead heat is settled as its samples are collected. After the last one that there could be,
    // the other discoveries make no difference, and the search stays small by ignoring them.
    relevant: [Discovery] = if start.turn + step + 1 < settled { Discovery.all } else { wanted }
    frontier = drop_outdone(race_every_move(mission, frontier, plans, step), relevant)
    finished = frontier.filter(racer => mission.is_accomplished(racer.flight))
    found.append(finished.map(racer => racer.flight))
  }

  found
}

// The last turn on which a rival would collect one of these discoveries and go on to report it,
// if nobody beat it to that. It's 0 if there's none.
fn last_rival_sample(start: Game, plans: Plans, wanted: [Discovery]) -> Int {
  proved require plans.can_be_finished(start)

  var latest = 0
  for team in record.rivals {
    for report in navigator.planned_reports(start, team, plans.of(team)) {
      if wanted.has(report.sample.discovery) { latest = max(latest, report.sample.turn) }
    }
  }

  latest
}

// Each racer with each move that the player could add, while the rivals make their planned ones.
fn race_every_move(mission: Mission, racers: [Racer], plans: Plans, step: Size) -> List<Racer> {
  proved require every racer in racers { racer.flight.turn < last_turn }

  claim every next in result {
    any racer in racers {
      next.flight.moves.size == racer.flight.moves.size + 1
        and next.flight.turn == racer.flight.turn + 1
    }
  }

  claim every start: Probe {
    if every racer in racers { racer.flight.came_from(start) } {
      every racer in result { racer.flight.came_from(start) }
    }
  }

  claim every start: Game {
    if every racer in racers { racer.flight == mission.flown(start, racer.flight.moves) } {
      every racer in result { racer.flight == mission.flown(start, racer.flight.moves) }
    }
  }

  var longer = List<Racer>()
  for racer in racers {
    for flight in take mission.continuations([racer.flight]) {
      orders = plans.orders(step, flight.moves[flight.moves.size - 1])

      // A flight that's beaten can outlast the game.
      state = if racer.state.allows(orders) { racer.state.next(orders) } else { racer.state }
      longer.push(Racer { flight, state })
    }
  }

  longer
}

// Racers that share this on the same turn can finish in the same ways, and win the same races. The
// samples' turns are left out, since only their order settles a race.
data RaceSituation {
  place: Place,
  on_board: u64,
  reported: u64,
  queues: List<(Discovery, Team)>,  // who holds what's still to be won, in the order of a dead heat
  winners: Winners,
}

fn Racer.situation(self, relevant: [Discovery]) -> RaceSituation {
  winners = search.winners(@state.record, discovery => relevant.has(discovery))
  var queues = List<(Discovery, Team)>()
  for sample in @state.record.samples {
    if winners[Int(sample.discovery)] is none and relevant.has(sample.discovery) {
      queues.push((sample.discovery, sample.team))
    }
  }

  queues.sort_by(holder => Int(holder.0))
  RaceSituation {
    place: @flight.probe.place,
    on_board: @flight.cargo.sum(sample => u64(1) << Int(sample.discovery)),
    reported: @flight.reports.sum(report => u64(1) << Int(report.sample.discovery)),
    queues,
    winners,
  }
}

// The total of the turns on which the flight's samples were collected.
fn Racer.sampled(self) -> Int {
  @flight.sampled() + @flight.cargo.sum(sample => Int(sample.turn))
}

fn Racer.is_as_good_as(self, other: Racer) -> Bool {
  @flight.probe.fuel >= other.flight.probe.fuel and @sampled() <= other.sampled()
}

// Drops each racer for which another in the same situation is as good. A situation can keep
// several, since `route` offers earlier samples for more fuel. The rest stay in order, so of equal
// flights, the one that's kept is the one that waits longest before it burns.
fn drop_outdone(racers: [Racer], relevant: [Discovery]) -> List<Racer> {
  claim every racer in result { racers.has(racer) }

  var best = Map<RaceSituation, List<Int>>()
  for index, racer in racers {
    edit held = best.get_or_insert(racer.situation(relevant), [])
    if held.any(other => racers[other].is_as_good_as(racer)) { continue }
    held.retain(other => not racer.is_as_good_as(racers[other]))
    held.push(index)
  }

  best.values().flat_map(held => held).sorted().map(index => racers[index])
}
