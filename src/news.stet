// What happened on a turn, and how it's told.
import ./game { Game }
import ./orbit { Place }
import ./plume { Discovery, Side }
import ./record { First, Sample, Team }

pub type Event =
  | flyby(team: Team, side: Side, collected: List<Discovery>)
  | first(team: Team, discovery: Discovery, scooped: List<Team>)
  | empty_window(team: Team)  // The probe is in the window, with nothing new to report.

// The events of the turn that led to this state.
pub fn events(state: Game) -> List<Event> {
  // Nothing is made up, and no flyby, sample, window or first is left out.
  claim every event in result { has_happened(event, state) }
  claim every team: Team {
    if state.probe(team).place.is_in_plume(state.moon) {
      result.any(event => event is :flyby(who, _, _) and who == team)
    }
  }

  claim every first in state.record.firsts {
    if first.reported == state.turn { announces(result, first) }
  }

  claim every team: Team {
    if state.probe(team).place.is_in_window() {
      result.has(:empty_window(team))
        or result.any(event => event is :first(who, _, _) and who == team)
    }
  }

  var found = List<Event>()
  for at, team in Team.all {
    invariant every first in state.record.firsts {
      if first.reported == state.turn and Int(first.sample.team) < at { announces(found, first) }
    }

    place = state.probe(team).place
    if place.is_in_plume(state.moon) {
      side = if place.track == Side.inner.track { Side.inner } else { Side.outer }
      fresh =
        state.record.samples.filter(sample => sample.team == team and sample.turn == state.turn)
      found.push(:flyby(team, side, fresh.map(sample => sample.discovery)))
    }

    reports = state.record.firsts.filter(
      first => first.sample.team == team and first.reported == state.turn
    )
    for done, report in reports {
      invariant every first in reports[..done] { announces(found, first) }

      discovery = report.sample.discovery
      scooped =
        Team.all.filter(other => other != team and state.record.has_sample(other, discovery))
      found.push(:first(team, discovery, scooped))
    }

    if place.is_in_window() and reports.is_empty() { found.push(:empty_window(team)) }
  }

  found
}

spec fn has_happened(event: Event, state: Game) -> Bool {
  match event {
    :flyby(team, side, collected) => state.probe(team).place
        == Place { track: side.track, sector: state.moon }
      and every discovery: Discovery {
        collected.has(discovery)
          == state.record.samples.has(Sample { team, discovery, turn: state.turn })
      }
    :first(team, discovery, _) => any first in state.record.firsts {
      first.sample.team == team
        and first.sample.discovery == discovery
        and first.reported == state.turn
    }
    :empty_window(team) => state.probe(team).place.is_in_window()
      and every first in state.record.firsts {
        first.sample.team != team or first.reported != state.turn
      }
  }
}

spec fn announces(told: [Event], first: First) -> Bool {
  any event in told {
    event is :first(team, discovery, _)
      and team == first.sample.team
      and discovery == first.sample.discovery
  }
}

// A rival's empty-handed passes would only bury the events that matter to the player.
fn Event.is_worth_telling(self) -> Bool {
  match self {
    :flyby(team, _, collected) => team == :petrel or not collected.is_empty()
    :first(_, _, _) => true
    :empty_window(team) => team == :petrel
  }
}

fn Event.sentence(self) -> Text {
  match self {
    :flyby(team, side, collected) => {
      haul = if collected.is_empty() {
        "nothing new"
      } else {
        listed(collected.map(each => each.name))
      }

      "{team.title} crosses the {side.name} plume and collects {haul}."
    }
    :first(team, discovery, scooped) => {
      losers = if scooped.is_empty() {
        ""
      } else {
        ", ahead of {listed(scooped.map(other => other.title))}"
      }

      "{team.title} is FIRST to report {discovery.name} (+{discovery.points}){losers}."
    }
    :empty_window(team) => "{team.title} is in the window, with nothing new to report."
  }
}

// One line for each event of the turn that led to this state.
pub fn lines(state: Game) -> List<Text> {
  events(state)
    .filter(event => event.is_worth_telling())
    .map(event => "  Turn {state.turn}: {event.sentence()}")
}

// One line for each rival that changed orbit on a turn, which is what puts a forecast out of date.
pub fn rival_burns(before: Game, after: Game) -> List<Text> {
  var told = List<Text>()
  for team in record.rivals {
    from = before.probe(team).place.track
    to = after.probe(team).place.track
    if to == from { continue }
    verb = if to < from { "drops" } else { "climbs" }
    told.push("  Turn {after.turn}: {team.title} {verb} to track {to}.")
  }

  told
}

// Why a turn can't be taken back, given that a probe spent fuel or scored on it.
pub fn why_final(before: Game, after: Game) -> Text {
  spent = Team.all.filter(team => after.probe(team).fuel < before.probe(team).fuel)
  scored = Team.all.filter(team => after.record.points(team) > before.record.points(team))
  (teams, deed) = if spent.is_empty() { (scored, "scored") } else { (spent, "spent fuel") }
  "Turn {after.turn} is final: {listed(teams.map(team => team.title))} {deed}."
}

// Joins the words as in "a, b and c".
pub fn listed(words: [Str]) -> Text {
  match words {
    [] => ""
    [only] => only
    [.., last] => "{words[..words.size - 1].join(", ")} and {last}"
  }
}
