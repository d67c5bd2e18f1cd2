// Mission control's warnings: the firsts that the rivals' new plans would take from the player.
import ./command
import ./contest { Contest }
import ./forecast
import ./orbit { Move, fuel_for }
import ./record { First }
import ./routes

// The rivals' firsts to warn of, in the order that `plans` would now tell them. `line` is what was
// left to fly before the turn, and its first move took the contest from `before` to `after`.
pub fn due(before: Contest, after: Contest, line: [Move]) -> List<First> {
  proved require line.size > 0 and before.state.probe(:petrel).can_finish(line)
  proved require after.state.probe(:petrel).can_finish(line[1..])

  claim every first: First { result.has(first) == is_due(before, after, line, first) }

  hoped = expected_firsts(before, line).filter(first => first.sample.team == :petrel)
  at_stake = hoped.filter(first => {
    first.reported <= before.state.turn + line.size
      or after.state.record.has_sample(:petrel, first.sample.discovery)
  })

  // This step keeps the proof quick: whatever is due a warning was at stake.
  prove every first: First {
    if is_due(before, after, line, first) {
      any lost in at_stake { lost.sample.discovery == first.sample.discovery }
    }
  }

  expected_firsts(after, line[1..]).filter(first => {
    first.sample.team != :petrel
      and at_stake.any(lost => lost.sample.discovery == first.sample.discovery)
  })
}

pub spec fn is_any_due(before: Contest, after: Contest, line: [Move]) -> Bool {
  opaque

  any first: First { is_due(before, after, line, first) }
}

// These lines have a warning for every first that's due one.
pub spec fn are_all_told(before: Contest, after: Contest, line: [Move], told: [Text]) -> Bool {
  every first: First {
    if is_due(before, after, line, first) { told.has(headline(first)) }
  }
}

// A rival is now to have this first, which was to be Petrel's before the turn. Either Petrel was to
// report it by the line's last move, or it has the sample on board.
pub spec fn is_due(before: Contest, after: Contest, line: [Move], first: First) -> Bool {
  opaque

  line.size > 0
    and first.sample.team != :petrel
    and forecast.foretells(after.state, [line[1..], after.plans[1], after.plans[2]], first)
    and any was: First {
      forecast.foretells(before.state, [line, before.plans[1], before.plans[2]], was)
        and was.sample.team == :petrel
        and was.sample.discovery == first.sample.discovery
        and (was.reported <= before.state.turn + line.size
          or after.state.record.has_sample(:petrel, was.sample.discovery))
    }
}

// The firsts that `plans` would show for these moves.
fn expected_firsts(contest: Contest, moves: [Move]) -> List<First> {
  proved require contest.state.probe(:petrel).can_finish(moves)

  forecast.firsts(contest.state, [moves, contest.plans[1], contest.plans[2]])
}

// Tells of a rival's planned first, and how it could still be beaten.
pub fn lines(contest: Contest, threat: First) -> List<Text> {
  proved require not contest.state.record.is_credited(threat.sample.discovery)

  claim result.has(headline(threat))

  remedy = match routes.cheapest_win(contest.state, contest.plans, threat.sample.discovery) {
    some(moves) => "  Winning route, for {fuel_for(moves)} fuel: {command.spell(moves)}"
    none => "  No route wins if the rivals keep to their plans."
  }

  [headline(threat), remedy]
}

pub fn headline(threat: First) -> Text {
  (rival, discovery) = (threat.sample.team, threat.sample.discovery)
  "Warning: {rival.title} now plans to report {discovery.name} on turn {threat.reported}."
}
