// Mission control's warnings: the firsts that the rivals' new plans would take from the player.
import ./command
import ./contest { Contest }
import ./forecast
import ./orbit { Move, fuel_for }
import ./plume { Discovery, Turn }
import ./record { First, Team }
import ./routes

// A rival plans to report a discovery on this turn. When it would collect the sample is left out,
// since a change in that alone doesn't make a new warning.
pub data Warning { rival: Team, discovery: Discovery, turn: Turn }

fn Warning.about(first: First) -> Warning {
  Warning { rival: first.sample.team, discovery: first.sample.discovery, turn: first.reported }
}

// The warnings to give after a turn, in the order that `plans` would now tell their firsts.
// `unflown` and `given` are the line's moves and warnings as that turn began, and the first of
// those moves took the contest from `before` to `after`.
pub fn due(before: Contest, after: Contest, unflown: [Move], given: [Warning]) -> List<Warning> {
  proved require unflown.size > 0 and before.state.probe(:petrel).can_finish(unflown)
  proved require after.state.probe(:petrel).can_finish(unflown[1..])

  claim every warning: Warning {
    result.has(warning) == is_due(before, after, unflown, given, warning)
  }

  claim result.is_empty() != is_any_due(before, after, unflown, given)

  // No warning is a repeat, or is about a race that's over.
  claim every warning in result {
    not given.has(warning) and not after.state.record.is_credited(warning.discovery)
  }

  fresh = threats(before, after, unflown)
    .map(first => Warning.about(first))
    .filter(warning => not given.has(warning))
  prove if not fresh.is_empty() { is_due(before, after, unflown, given, fresh[0]) }
  fresh
}

pub spec fn is_any_due(before: Contest, after: Contest, unflown: [Move], given: [Warning]) -> Bool {
  opaque

  any warning: Warning { is_due(before, after, unflown, given, warning) }
}

// These lines have every warning that's due.
pub spec fn are_all_told(
  before: Contest,
  after: Contest,
  unflown: [Move],
  given: [Warning],
  told: [Text],
) -> Bool {
  every warning: Warning {
    if is_due(before, after, unflown, given, warning) { told.has(headline(warning)) }
  }
}

// The line hasn't yet given this warning, and it names a threat's rival, discovery and report turn.
pub spec fn is_due(
  before: Contest,
  after: Contest,
  unflown: [Move],
  given: [Warning],
  warning: Warning,
) -> Bool {
  opaque

  not given.has(warning) and any first: First {
    is_threat(before, after, unflown, first)
      and first.sample.team == warning.rival
      and first.sample.discovery == warning.discovery
      and first.reported == warning.turn
  }
}

// The rivals' firsts that are worth a warning, whether or not the line has given it.
fn threats(before: Contest, after: Contest, unflown: [Move]) -> List<First> {
  proved require unflown.size > 0 and before.state.probe(:petrel).can_finish(unflown)
  proved require after.state.probe(:petrel).can_finish(unflown[1..])

  claim every first: First {
    result.has(first) == is_threat(before, after, unflown, first)
  }

  claim every first in result { not after.state.record.is_credited(first.sample.discovery) }

  hoped = expected_firsts(before, unflown).filter(first => first.sample.team == :petrel)
  at_stake = hoped.filter(first => {
    first.reported <= before.state.turn + unflown.size
      or after.state.record.has_sample(:petrel, first.sample.discovery)
  })

  // This step keeps the proof quick: every threat is to something that was at stake.
  prove every first: First {
    if is_threat(before, after, unflown, first) {
      any lost in at_stake { lost.sample.discovery == first.sample.discovery }
    }
  }

  expected_firsts(after, unflown[1..]).filter(first => {
    first.sample.team != :petrel
      and at_stake.any(lost => lost.sample.discovery == first.sample.discovery)
  })
}

// A rival is now to have this first, which was to be Petrel's before the turn. Either Petrel was to
// report it by the line's last move, or it has the sample on board.
spec fn is_threat(before: Contest, after: Contest, unflown: [Move], first: First) -> Bool {
  opaque

  unflown.size > 0
    and first.sample.team != :petrel
    and forecast.foretells(after.state, unflown[1..], after.plans, first)
    and any was: First {
      forecast.foretells(before.state, unflown, before.plans, was)
        and was.sample.team == :petrel
        and was.sample.discovery == first.sample.discovery
        and (was.reported <= before.state.turn + unflown.size
          or after.state.record.has_sample(:petrel, was.sample.discovery))
    }
}

// The firsts that `plans` would show for these moves.
fn expected_firsts(contest: Contest, moves: [Move]) -> List<First> {
  proved require contest.state.probe(:petrel).can_finish(moves)

  forecast.firsts(contest.state, moves, contest.plans)
}

// Tells of a rival's planned first, and how it could still be beaten.
pub fn lines(contest: Contest, warning: Warning) -> List<Text> {
  proved require not contest.state.record.is_credited(warning.discovery)

  claim result.has(headline(warning))

  remedy = match routes.cheapest_win(contest.state, contest.plans, warning.discovery) {
    some(moves) => "  Winning route, for {fuel_for(moves)} fuel: {command.spell(moves)}"
    none => "  No route wins if the rivals keep to their plans."
  }

  [headline(warning), remedy]
}

pub fn headline(warning: Warning) -> Text {
  (rival, discovery) = (warning.rival, warning.discovery)
  "Warning: {rival.title} now plans to report {discovery.name} on turn {warning.turn}."
}
