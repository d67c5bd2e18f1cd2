// Searches the player's ways to collect and report some discoveries, against the rivals' plans.
// search.stet says how this differs from the other two searches.
import ./forecast { Courses }
import ./game { Game }
import ./navigator { Flight, Mission }
import ./orbit { Place, Probe }
import ./plume { Discovery, last_turn }
import ./record { Team }
import ./search { Winners }

// A flight, which goes on as if it had no rivals, and the game that its moves really lead to.
data Branch { flight: Flight, state: Game }

// Flights whose last move completes the reports of all these discoveries. For any that's left out,
// one that's here costs no more, wins as many of the races and is as quick.
pub fn flights(start: Game, plans: Courses, wanted: [Discovery]) -> List<Flight> {
  proved require forecast.can_all_finish(start, plans)
  proved require every discovery in wanted { not start.record.is_credited(discovery) }

  claim every flight in result { start.probe(:petrel).can_finish(flight.moves) }
  claim every flight in result { flight.moves.size <= last_turn - start.turn }

  // A flight's reports are the ones that its own moves would make.
  claim every flight in result {
    flight == Mission.for_route(start, wanted).flown(start, flight.moves)
  }

  mission = Mission.for_route(start, wanted)
  settled = last_rival_sample(start, plans, wanted)
  var frontier: List<Branch> = [Branch { flight: mission.launch(start), state: start }]
  var found = List<Flight>()
  for step in 0..last_turn - start.turn {
    invariant every branch in frontier {
      branch.flight.came_from(start.probe(:petrel))
        and branch.flight.moves.size == step
        and branch.flight.turn == start.turn + step
        and branch.flight == mission.flown(start, branch.flight.moves)
    }

    invariant every flight in found { flight == mission.flown(start, flight.moves) }

    // A dead heat is settled as its samples are collected. After the last one that there could be,
    // the other discoveries make no difference, and the search stays small by ignoring them.
    relevant: [Discovery] = if start.turn + step + 1 < settled { Discovery.all } else { wanted }
    frontier = best_of(continuations(mission, frontier, forecast.orders_at(plans, step)), relevant)
    finished = frontier.filter(branch => mission.is_accomplished(branch.flight))
    found.append(finished.map(branch => branch.flight))
  }

  found
}

// The last turn on which a rival would collect one of these discoveries and go on to report it,
// if nobody beat it to that. It's 0 if there's none.
fn last_rival_sample(start: Game, plans: Courses, wanted: [Discovery]) -> Int {
  proved require forecast.can_all_finish(start, plans)

  var latest = 0
  for team in record.rivals {
    var moves = copy plans[Int(team)].first_items(last_turn - start.turn)
    moves.grow_to(last_turn - start.turn, :wait)
    for report in Mission.for_everything(start, team).follow(start, moves).reports {
      if wanted.has(report.sample.discovery) { latest = max(latest, report.sample.turn) }
    }
  }

  latest
}

// Each branch with each move that the player could add, while the rivals make their planned ones.
fn continuations(mission: Mission, branches: [Branch], planned: game.Orders) -> List<Branch> {
  proved require every branch in branches { branch.flight.turn < last_turn }

  claim every next in result {
    any branch in branches {
      next.flight.moves.size == branch.flight.moves.size + 1
        and next.flight.turn == branch.flight.turn + 1
    }
  }

  claim every start: Probe {
    if every branch in branches { branch.flight.came_from(start) } {
      every branch in result { branch.flight.came_from(start) }
    }
  }

  claim every start: Game {
    if every branch in branches { branch.flight == mission.flown(start, branch.flight.moves) } {
      every branch in result { branch.flight == mission.flown(start, branch.flight.moves) }
    }
  }

  var longer = List<Branch>()
  for branch in branches {
    for flight in take mission.continuations([branch.flight]) {
      orders: game.Orders = [flight.moves[flight.moves.size - 1], planned[1], planned[2]]

      // A flight that's beaten can outlast the game.
      state = if branch.state.allows(orders) { branch.state.next(orders) } else { branch.state }
      longer.push(Branch { flight, state })
    }
  }

  longer
}

// Branches that share this on the same turn can finish in the same ways, and win the same races.
data Situation {
  place: Place,
  on_board: u64,
  reported: u64,
  queues: List<(Discovery, Team)>,  // who holds what's still to be won, in the order of a dead heat
  winners: Winners,
}

fn Branch.situation(self, relevant: [Discovery]) -> Situation {
  winners = search.winners(@state.record, discovery => relevant.has(discovery))
  var queues = List<(Discovery, Team)>()
  for sample in @state.record.samples {
    if winners[Int(sample.discovery)] is none and relevant.has(sample.discovery) {
      queues.push((sample.discovery, sample.team))
    }
  }

  queues.sort_by(holder => Int(holder.0))
  Situation {
    place: @flight.probe.place,
    on_board: @flight.cargo.sum(sample => u64(1) << Int(sample.discovery)),
    reported: @flight.reports.sum(report => u64(1) << Int(report.sample.discovery)),
    queues,
    winners,
  }
}

// The total of the turns on which the flight's samples were collected.
fn Branch.sampled(self) -> Int {
  @flight.sampled() + @flight.cargo.sum(sample => Int(sample.turn))
}

fn Branch.is_as_good_as(self, other: Branch) -> Bool {
  @flight.probe.fuel >= other.flight.probe.fuel and @sampled() <= other.sampled()
}

// Drops each branch for which another in the same situation is as good. The rest stay in order, so
// of equal flights, the one that's kept is the one that waits longest before it burns.
fn best_of(branches: [Branch], relevant: [Discovery]) -> List<Branch> {
  claim every branch in result { branches.has(branch) }

  var best = Map<Situation, List<Int>>()
  for index, branch in branches {
    edit held = best.get_or_insert(branch.situation(relevant), [])
    if held.any(other => branches[other].is_as_good_as(branch)) { continue }
    held.retain(other => not branch.is_as_good_as(branches[other]))
    held.push(index)
  }

  best.values().flat_map(held => held).sorted().map(index => branches[index])
}
