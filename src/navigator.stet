// Searches the moves that one probe could make, many turns ahead, for those that end in a report.
// search.stet says how this differs from the other two searches.
part agreement

import ./game { Game, Orders }
import ./orbit { Move, Place, Probe, Sector, fuel_for }
import ./plume { Discovery, Eruption, Turn, last_turn }
import ./record { First, Sample, Team }
import ./search

// What a search is looking for. It ignores every other discovery.
pub data Mission {
  team: Team,
  eruptions: List<Eruption>,
  // The reports that other probes are expected to make. A sample that can't beat them is dropped.
  competition: List<First> = [],
  // Whether to give up on a flight once it has missed any of the eruptions.
  needs_all: Bool = false,
}

pub fn Mission.for_everything(state: Game, team: Team) -> Mission {
  Mission {
    team,
    eruptions: state.eruptions.filter(eruption => not state.record.is_credited(eruption.discovery)),
  }
}

// The player's mission to report every one of these discoveries.
pub fn Mission.for_route(state: Game, wanted: [Discovery]) -> Mission {
  eruptions = state.eruptions.filter(eruption => wanted.has(eruption.discovery))
  Mission { team: :petrel, eruptions, needs_all: true }
}

// A probe as it would be after some moves.
pub data Flight {
  turn: Turn,
  moon: Sector,
  probe: Probe,
  moves: List<Move>,
  cargo: List<Sample>,
  reports: List<First>,
}

pub spec fn Flight.came_from(self, start: Probe) -> Bool { start.leads_to(@moves, @probe) }

// Whether this report would come before every competing one. A dead heat counts as a loss.
fn would_score(report: First, competition: [First]) -> Bool {
  competition.all(other => {
    other.sample.discovery != report.sample.discovery or report.timing() < other.timing()
  })
}

pub fn Mission.launch(self, state: Game) -> Flight {
  cargo = state.record.cargo(@team)
    .filter(sample => @eruptions.any(eruption => eruption.discovery == sample.discovery))
  Flight {
    turn: state.turn,
    moon: state.moon,
    probe: state.probe(@team),
    moves: [],
    cargo,
    reports: [],
  }
}

fn Mission.advance(self, take flight: Flight, move: Move) -> Flight {
  proved require flight.probe.refusal(move) is none and flight.turn < last_turn

  claim result.moves == (old flight).moves + [move]
  claim result.probe == (old flight).probe.after(move)
  claim every start: Probe {
    if (old flight).came_from(start) { result.came_from(start) }
  }

  // The moon's speed and the number of sectors are written out again, so that a slip in either
  // constant is caught.
  claim result.turn == (old flight).turn + 1 and result.moon == ((old flight).moon + 3) % 24

  claim @reports_follow(old flight, result) and @cargo_follows(old flight, result)

  var next = flight
  next.turn += 1
  next.moon = orbit.ahead(next.moon, orbit.moon_speed)
  next.probe = next.probe.after(move)
  next.moves.push(move)

  turn = next.turn
  place = next.probe.place
  next.cargo.retain(sample => would_score(First { sample, reported: turn }, @competition))
  if place.is_in_window() {
    for sample in next.cargo { next.reports.push(First { sample, reported: turn }) }
    next.cargo.clear()
  }

  if place.is_in_plume(next.moon) {
    for eruption in @eruptions {
      if eruption.reaches(place.track, turn) and not next.has(eruption.discovery) {
        next.cargo.push(Sample { team: @team, discovery: eruption.discovery, turn })
      }
    }
  }

  next
}

// What `advance` makes of these moves, which is the flight that `is_borne_out` is about.
pub spec fn Mission.flown(self, state: Game, moves: [Move]) -> Flight {
  last = moves.last() else return @launch(state)
  before = @flown(state, moves[..moves.size - 1])
  if before.probe.refusal(last) is none and before.turn < last_turn {
    @advance(before, last)
  } else {
    before
  }
}

// Where these moves would take the probe, and what it would report on the way.
pub fn Mission.follow(self, state: Game, moves: [Move]) -> Flight {
  proved require @suits(state)
  proved require state.probe(@team).can_finish(moves) and moves.size <= last_turn - state.turn

  claim result == @flown(state, moves)

  var flight = @launch(state)
  for at, move in moves {
    invariant flight == @flown(state, moves[..at])
    invariant flight.probe.can_finish(moves[at..]) and flight.turn == state.turn + at

    proof orbit.rest_can_be_finished(flight.probe, moves[at..])
    flight = @advance(flight, move)
  }

  flight
}

// The reports that the team would make by these moves, if nobody beat it to them.
pub fn reports(state: Game, team: Team, moves: [Move]) -> List<First> {
  proved require state.probe(team).can_finish(moves) and moves.size <= last_turn - state.turn

  Mission.for_everything(state, team).follow(state, moves).reports
}

// The reports of a plan, and any that the team would coast into after it. Without those, a team
// that gave up on a race would seem to have left it.
pub fn planned_reports(state: Game, team: Team, plan: [Move]) -> List<First> {
  proved require state.probe(team).can_finish(plan)

  var moves = copy plan.first_items(last_turn - state.turn)
  moves.grow_to(last_turn - state.turn, :wait)
  reports(state, team, moves)
}

fn Flight.has(self, discovery: Discovery) -> Bool {
  @cargo.any(sample => sample.discovery == discovery)
    or @reports.any(report => report.sample.discovery == discovery)
}

// Flights that share this on the same turn have the same prospects, apart from their fuel. It
// has nothing of the other probes, since their reports are the same for every flight.
data SoloSituation { place: Place, cargo: List<Sample>, reported: u64 }

fn Flight.situation(self) -> SoloSituation {
  reported = @reports.sum(report => u64(1) << Int(report.sample.discovery))
  SoloSituation { place: @probe.place, cargo: @cargo, reported }
}

// The total of the turns on which the reported samples were collected.
pub fn Flight.sampled(self) -> Int { @reports.sum(report => Int(report.sample.turn)) }

// Of two flights, the one with the smaller timing is the quicker.
pub fn Flight.timing(self) -> (Int, Int) { (@turn, @sampled()) }

// More fuel is better, and after that earlier samples, which win close races.
fn Flight.merit(self) -> (Int, Int) { (@probe.fuel, -@sampled()) }

// The flights of at most `turns` moves whose last move makes a report, with the cheapest way to
// each outcome among them. They're in order of length.
pub fn Mission.search(self, state: Game, turns: Size) -> List<Flight> {
  proved require @suits(state)

  claim every flight in result { state.probe(@team).can_finish(flight.moves) }
  claim every flight in result { flight.moves.size <= last_turn - state.turn }

  // A flight's reports are the ones that its own moves would make.
  claim every flight in result { flight == @flown(state, flight.moves) }

  spec start = state.probe(@team)
  var frontier: List<Flight> = [@launch(state)], found = List<Flight>()
  for done in 0..min(turns, last_turn - state.turn) {
    invariant every flight in frontier { flight.came_from(start) and flight.moves.size == done }
    invariant every flight in frontier { flight.turn == state.turn + done }
    invariant every flight in frontier { flight == @flown(state, flight.moves) }

    frontier = search.best_in_each_situation(
      @continuations(frontier),
      flight => flight.situation(),
      flight => flight.merit(),
    )
    found.append(frontier.filter(flight => flight.reports.last()?.reported == flight.turn))
  }

  found
}

// The player's ways to report all of these discoveries if there were no rivals, in order of fuel
// and then of speed.
pub fn unopposed(state: Game, wanted: [Discovery]) -> List<Flight> {
  proved require every discovery in wanted { not state.record.is_credited(discovery) }

  claim every flight in result { state.probe(:petrel).can_finish(flight.moves) }
  claim every flight in result { flight.moves.size <= last_turn - state.turn }

  mission = Mission.for_route(state, wanted)
  mission.search(state, last_turn)
    .filter(flight => mission.is_accomplished(flight))
    .sorted_by(flight => (fuel_for(flight.moves), flight.timing()))
}

pub fn Mission.is_accomplished(self, flight: Flight) -> Bool {
  flight.reports.size == @eruptions.size
}

fn Mission.has_missed_any(self, flight: Flight) -> Bool {
  @eruptions.any(eruption => eruption.through <= flight.turn and not flight.has(eruption.discovery))
}

pub fn Mission.continuations(self, flights: [Flight]) -> List<Flight> {
  proved require every flight in flights { flight.turn < last_turn }

  claim every start: Probe {
    if every flight in flights { flight.came_from(start) } {
      every flight in result { flight.came_from(start) }
    }
  }

  claim every next in result {
    any flight in flights {
      next.moves.size == flight.moves.size + 1 and next.turn == flight.turn + 1
    }
  }

  claim every state: Game {
    if every flight in flights { flight == @flown(state, flight.moves) } {
      every flight in result { flight == @flown(state, flight.moves) }
    }
  }

  var longer = List<Flight>()
  for flight in flights {
    if @is_accomplished(flight) { continue }
    for move in Move.all {
      if flight.probe.refusal(move) is not none { continue }
      next = @advance(flight, move)
      if not (@needs_all and @has_missed_any(next)) { longer.push(next) }
    }
  }

  longer
}
