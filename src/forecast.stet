// Looks ahead by playing the game's own turns on a copy, so that a forecast has no second set of
// rules that could drift from the real ones.
import ./game { Game }
import ./news
import ./orbit { Move, Probe }
import ./plans { Plans, move_at, no_plans }
import ./record { First }

pub spec fn can_all_finish(state: Game, moves: [Move], plans: Plans) -> Bool {
  state.probe(:petrel).can_finish(moves) and plans.can_be_finished(state)
}

spec fn rest_of(course: [Move], step: Int) -> [Move] {
  if 0 <= step < course.size { course[step..] } else { [] }
}

// Every probe can make the moves that it has left after this many turns.
spec fn can_all_finish_from(state: Game, moves: [Move], plans: Plans, step: Int) -> Bool {
  state.probe(:petrel).can_finish(rest_of(moves, step))
    and state.probe(:skua).can_finish(rest_of(plans.skua, step))
    and state.probe(:fulmar).can_finish(rest_of(plans.fulmar, step))
}

proof fn next_move_is_allowed(probe: Probe, course: [Move], step: Size) {
  require probe.can_finish(rest_of(course, step))

  claim probe.refusal(move_at(course, step)) is none
    and probe.after(move_at(course, step)).can_finish(rest_of(course, step + 1))

  orbit.rest_can_be_finished(probe, rest_of(course, step))
}

// Every state from this one to the end of the game, if the player makes these moves and then
// coasts, and the rivals keep to their plans.
pub fn future(start: Game, moves: [Move], plans: Plans) -> List<Game> {
  proved require can_all_finish(start, moves, plans)

  claim result.size > 0 and result[0] == start and result[result.size - 1].is_over()
  claim every k in 0..result.size { result[k].turn == start.turn + k }
  claim result[result.size - 1].record.firsts.starts_with(start.record.firsts)
  claim every k in 0..result.size - 1 {
    result[k].allows(plans.orders(k, move_at(moves, k)))
      and result[k + 1] == result[k].next(plans.orders(k, move_at(moves, k)))
  }

  var states: List<Game> = [start]
  while not states[states.size - 1].is_over() {
    // This is why no move is ever refused: each probe can still make all that it has left.
    invariant states.size > 0
      and can_all_finish_from(states[states.size - 1], moves, plans, states.size - 1)

    step = states.size - 1
    proof next_move_is_allowed(states[step].probe(:petrel), moves, step)
    proof next_move_is_allowed(states[step].probe(:skua), plans.skua, step)
    proof next_move_is_allowed(states[step].probe(:fulmar), plans.fulmar, step)
    states.push(states[step].next(plans.orders(step, move_at(moves, step))))
  }

  states
}

// The firsts that are still to come in that future, in the order that they're told.
pub fn firsts(start: Game, moves: [Move], plans: Plans) -> List<First> {
  proved require can_all_finish(start, moves, plans)

  claim every first in result { not start.record.is_credited(first.sample.discovery) }
  claim every first: First { result.has(first) == foretells(start, moves, plans, first) }

  states = future(start, moves, plans)
  states[states.size - 1].record.firsts
    .filter(first => first.reported > start.turn)
    .sorted_by(first => (first.reported, Int(first.sample.team)))
}

// This first is still to come, and the future of these moves and plans has it.
pub spec fn foretells(start: Game, moves: [Move], plans: Plans, first: First) -> Bool {
  can_all_finish(start, moves, plans)
    and first.reported > start.turn
    and future(start, moves, plans).last() is some(end)
    and end.record.firsts.has(first)
}

// The future if the player makes these moves, and nobody changes orbit otherwise.
fn outlook(start: Game, moves: [Move]) -> List<Game> {
  proved require start.probe(:petrel).can_finish(moves)

  future(start, moves, no_plans)
}

// Plays this many turns in which the player makes these moves and nobody changes orbit otherwise.
// Returns true if the forecast that was made at the start has the same turn, with the same events.
// It's here to be proved.
pub fn comes_true(start: Game, moves: [Move], turns: Size) -> Bool {
  proved require start.probe(:petrel).can_finish(moves)

  claim result

  foretold = outlook(start, moves)
  var state = start
  for step in 0..turns {
    invariant step < foretold.size and state == foretold[step]

    if state.is_over() { return step == foretold.size - 1 }
    state = state.next([if step < moves.size { moves[step] } else { :wait }, :wait, :wait])
  }

  turns < foretold.size
    and state.turn == foretold[turns].turn
    and news.events(state) == news.events(foretold[turns])
}

pub fn lines(start: Game, moves: [Move]) -> List<Text> {
  proved require start.probe(:petrel).can_finish(moves)

  heading = if changes_orbit(moves) {
    "Forecast, if you fly that and nobody else changes orbit"
  } else {
    "Forecast, if nobody changes orbit"
  }

  timetable(heading, outlook(start, moves))
}

// This one is less sure, since a rival may change its plan.
pub fn planned_lines(start: Game, moves: [Move], plans: Plans) -> List<Text> {
  proved require can_all_finish(start, moves, plans)

  heading = if changes_orbit(moves) {
    "If you fly that and they keep to their plans"
  } else {
    "If you coast and they keep to their plans"
  }

  timetable(heading, future(start, moves, plans))
}

fn changes_orbit(moves: [Move]) -> Bool { orbit.fuel_for(moves) > 0 }

fn timetable(heading: Str, states: [Game]) -> List<Text> {
  encounters = states[1..].flat_map(state => news.lines(state))
  if encounters.is_empty() { ["{heading}: no encounters."] } else { [heading] + encounters }
}

// The player's next flyby and next window, in one line.
pub fn summary(start: Game) -> Text {
  states = outlook(start, [])
  flyby = states[1..].first_where(state => state.probe(:petrel).place.is_in_plume(state.moon))
  window = states[1..].first_where(state => state.probe(:petrel).place.is_in_window())
  "If you coast: next plume {when(flyby?.turn)}, next window {when(window?.turn)}."
}

fn when(turn: Int?) -> Text {
  if turn is some(number) { "on turn {number}" } else { "never" }
}
