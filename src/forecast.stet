// Looks ahead by playing the game's own turns on a copy, so that a forecast has no second set of
// rules that could drift from the real ones.
import ./game { Game, Orders }
import ./news
import ./orbit { Move, Probe }
import ./record { First, team_count }

// The moves that each team will make, in the order of Team.all. After its last, a probe coasts.
pub type Courses = [List<Move>; team_count]

pub fn orders_at(courses: Courses, step: Size) -> Orders {
  claim every i in 0..team_count {
    result[i] == if step < courses[i].size { courses[i][step] } else { :wait }
  }

  [
    courses[0].get(step) else :wait,
    courses[1].get(step) else :wait,
    courses[2].get(step) else :wait,
  ]
}

pub spec fn can_all_finish(state: Game, courses: Courses) -> Bool {
  every i in 0..team_count { state.probes[i].can_finish(courses[i]) }
}

spec fn rest_of(course: [Move], step: Int) -> [Move] {
  if 0 <= step < course.size { course[step..] } else { [] }
}

proof fn next_move_is_allowed(probe: Probe, course: [Move], step: Size) {
  require probe.can_finish(rest_of(course, step))

  claim probe.refusal(course.get(step) else :wait) is none
    and probe.after(course.get(step) else :wait).can_finish(rest_of(course, step + 1))

  orbit.rest_can_be_finished(probe, rest_of(course, step))
}

// Every state from this one to the end of the game, if the probes fly these courses.
pub fn future(start: Game, courses: Courses) -> List<Game> {
  proved require can_all_finish(start, courses)

  claim result.size > 0 and result[0] == start and result[result.size - 1].is_over()
  claim every k in 0..result.size { result[k].turn == start.turn + k }
  claim result[result.size - 1].record.firsts.starts_with(start.record.firsts)
  claim every k in 0..result.size - 1 {
    result[k].allows(orders_at(courses, k))
      and result[k + 1] == result[k].next(orders_at(courses, k))
  }

  var states: List<Game> = [start]
  while not states[states.size - 1].is_over() {
    invariant states.size > 0 and every i in 0..team_count {
      states[states.size - 1].probes[i].can_finish(rest_of(courses[i], states.size - 1))
    }

    step = states.size - 1
    proof next_move_is_allowed(states[step].probes[0], courses[0], step)
    proof next_move_is_allowed(states[step].probes[1], courses[1], step)
    proof next_move_is_allowed(states[step].probes[2], courses[2], step)
    states.push(states[step].next(orders_at(courses, step)))
  }

  states
}

// The firsts that are still to come if the probes fly these courses, in the order that they're
// told.
pub fn firsts(start: Game, courses: Courses) -> List<First> {
  proved require can_all_finish(start, courses)

  claim every first in result { not start.record.is_credited(first.sample.discovery) }
  claim every first: First { result.has(first) == foretells(start, courses, first) }

  states = future(start, courses)
  states[states.size - 1].record.firsts
    .filter(first => first.reported > start.turn)
    .sorted_by(first => (first.reported, Int(first.sample.team)))
}

// This first is still to come, and the future of these courses has it.
pub spec fn foretells(start: Game, courses: Courses, first: First) -> Bool {
  can_all_finish(start, courses)
    and first.reported > start.turn
    and future(start, courses).last() is some(end)
    and end.record.firsts.has(first)
}

// The future if the player makes these moves, and nobody changes orbit otherwise.
pub fn outlook(start: Game, moves: [Move]) -> List<Game> {
  proved require start.probe(:petrel).can_finish(moves)

  future(start, [moves, [], []])
}

// Plays this many turns in which the player makes these moves and nobody changes orbit otherwise.
// Returns true if the forecast that was made at the start has the same turn, with the same events.
// It's here to be proved.
pub fn comes_true(start: Game, moves: [Move], turns: Size) -> Bool {
  proved require start.probe(:petrel).can_finish(moves)

  claim result

  foretold = outlook(start, moves)
  var state = start
  for step in 0..turns {
    invariant step < foretold.size and state == foretold[step]

    if state.is_over() { return step == foretold.size - 1 }
    state = state.next([if step < moves.size { moves[step] } else { :wait }, :wait, :wait])
  }

  turns < foretold.size
    and state.turn == foretold[turns].turn
    and news.events(state) == news.events(foretold[turns])
}

pub fn lines(start: Game, moves: [Move]) -> List<Text> {
  proved require start.probe(:petrel).can_finish(moves)

  heading = if changes_orbit(moves) {
    "Forecast, if you fly that and nobody else changes orbit"
  } else {
    "Forecast, if nobody changes orbit"
  }

  timetable(heading, outlook(start, moves))
}

// This one is less sure, since a rival may change its plan.
pub fn planned_lines(start: Game, courses: Courses) -> List<Text> {
  proved require can_all_finish(start, courses)

  heading = if changes_orbit(courses[0]) {
    "If you fly that and they keep to their plans"
  } else {
    "If you coast and they keep to their plans"
  }

  timetable(heading, future(start, courses))
}

fn changes_orbit(moves: [Move]) -> Bool { orbit.fuel_for(moves) > 0 }

fn timetable(heading: Str, states: [Game]) -> List<Text> {
  encounters = states[1..].flat_map(state => news.lines(state))
  if encounters.is_empty() { ["{heading}: no encounters."] } else { [heading] + encounters }
}

// The player's next flyby and next window, in one line.
pub fn summary(start: Game) -> Text {
  states = outlook(start, [])
  flyby = states[1..].first_where(state => state.probe(:petrel).place.is_in_plume(state.moon))
  window = states[1..].first_where(state => state.probe(:petrel).place.is_in_window())
  "If you coast: next plume {when(flyby?.turn)}, next window {when(window?.turn)}."
}

fn when(turn: Int?) -> Text {
  if turn is some(number) { "on turn {number}" } else { "never" }
}
