// Flying a line of moves, a turn at a time, until a warning stops it. The code comes first, and the
// terms that its claims use are defined after it.
part of session

// A line of moves that's being flown: the moves that it has still to make, and the warnings that it
// has given so far.
data Line { unflown: List<Move>, given: List<Warning> = [] }

// Makes the line's moves until a warning or the end of the game. If any is illegal, it makes none.
fn Session.fly(edit self, line: Line) -> List<Text> {
  proved require not @contest.state.is_over()

  spec start = old @contest
  claim if start.state.probe(:petrel).can_finish(line.unflown) {
    line.is_flown_in_order(start, @contest)
      and line.stops_just_when_due(start, @contest)
      and line.has_its_rest_held(start, @contest, @held)
  } else {
    self == old self
  }

  claim line.tells_every_warning(start, @contest, result)
  claim line.keeps_its_own_warnings(start, @contest, @held)
  claim line.has_each_turn_remembered(start, @contest, old @past, @past)

  if @refusal(line.unflown) is some(reason) { return [command.objection(reason)] }

  @held = none
  var told = List<Text>()
  for at in 0..line.unflown.size {
    invariant not @contest.state.is_over() and @held is none
    invariant @contest.state.probe(:petrel).can_finish(line.unflown[at..])
    invariant turns_between(start, @contest) == at and line.is_flown_in_order(start, @contest)
    invariant line.is_quiet_for(start, at)
    invariant line.has_each_turn_remembered(start, @contest, old @past, @past)

    proof orbit.rest_can_be_finished(@contest.state.probe(:petrel), line.unflown[at..])
    @past.push(@contest)
    fresh = fly_turn(edit @contest, line.unflown[at..], line.given, edit told)
    if @contest.state.is_over() { return told + screens.ending(@contest.state) }
    if not fresh.is_empty() {
      rest = line.unflown[at + 1..]
      if not rest.is_empty() {
        @held = Line { unflown: rest, given: line.given + fresh }
        told.push("Stopped. Type go to fly the rest: {command.spell(rest)}")
      }

      break
    }
  }

  told + screens.overview(@contest.state)
}

// Makes the first of a line's unflown moves, and adds the turn's news and then its warnings.
// Returns those warnings.
fn fly_turn(
  edit contest: Contest,
  unflown: [Move],
  given: [Warning],
  edit told: List<Text>,
) -> List<Warning> {
  proved require not contest.state.is_over()
  proved require unflown.size > 0 and contest.state.probe(:petrel).can_finish(unflown)

  claim contest == (old contest).after(unflown[0])
  claim contest.state.turn == (old contest).state.turn + 1
  claim contest.state.probe(:petrel) == (old contest).state.probe(:petrel).after(unflown[0])
  claim contest.state.comes_after((old contest).state)
  claim every warning: Warning {
    result.has(warning) == warnings.is_due(old contest, contest, unflown, given, warning)
  }

  claim result.is_empty() != warnings.is_any_due(old contest, contest, unflown, given)
  claim warnings.are_all_told(old contest, contest, unflown, given, told)

  before = copy contest
  contest = before.after(unflown[0])
  told.append(news.rival_burns(before.state, contest.state))
  told.append(news.lines(contest.state))

  fresh = warnings.due(before, contest, unflown, given)
  for done, warning in fresh {
    invariant every earlier in fresh[..done] { told.has(warnings.headline(earlier)) }

    told.append(warnings.lines(contest, warning))
  }

  fresh
}

// In each of these terms, the line was flown from `start`, and has got as far as `end`.
spec fn turns_between(start: Contest, end: Contest) -> Int { end.state.turn - start.state.turn }

// The line's first moves were made in order, one a turn. The rivals did just what they would if
// those had been played with no mission control.
spec fn Line.is_flown_in_order(self, start: Contest, end: Contest) -> Bool {
  played = turns_between(start, end)
  0 <= played <= @unflown.size
    and start.state.probe(:petrel).after_all(@unflown[..played]) == end.state.probe(:petrel)
    and start.after_all(@unflown[..played]) == end
}

// No move was flown after a warning, and only a warning or the end of the game cut the line short.
spec fn Line.stops_just_when_due(self, start: Contest, end: Contest) -> Bool {
  played = turns_between(start, end)
  @is_quiet_for(start, played - 1)
    and (played == @unflown.size
      or (played > 0 and (end.state.is_over() or @calls_for_warning(start, played - 1))))
}

// No warning is due on any of the line's first turns.
spec fn Line.is_quiet_for(self, start: Contest, turns: Int) -> Bool {
  every at in 0..turns { not @calls_for_warning(start, at) }
}

// A warning is due after this one of the line's moves.
spec fn Line.calls_for_warning(self, start: Contest, at: Int) -> Bool {
  0 <= at < @unflown.size
    and start.after_all(@unflown[..at]) is some(before)
    and start.after_all(@unflown[..at + 1]) is some(after)
    and warnings.is_any_due(before, after, @unflown[at..], @given)
}

// Unless the game is over, the held moves are just those that weren't flown.
spec fn Line.has_its_rest_held(self, start: Contest, end: Contest, held: Line?) -> Bool {
  played = turns_between(start, end)
  end.state.is_over() or match held {
    some(rest) => 0 <= played <= @unflown.size and rest.unflown == @unflown[played..]
    none => played == @unflown.size
  }
}

// Every warning of the last turn that was flown is printed. No earlier turn can have had one.
spec fn Line.tells_every_warning(self, start: Contest, end: Contest, told: [Text]) -> Bool {
  at = turns_between(start, end) - 1
  if at >= 0 and not end.state.is_over() {
    at < @unflown.size
      and start.after_all(@unflown[..at]) is some(before)
      and warnings.are_all_told(before, end, @unflown[at..], @given, told)
  }
}

// Held moves keep all the warnings that their line has given, and none from any other line.
spec fn Line.keeps_its_own_warnings(self, start: Contest, end: Contest, held: Line?) -> Bool {
  at = turns_between(start, end) - 1
  if at >= 0 and held is some(rest) {
    at < @unflown.size
      and start.after_all(@unflown[..at]) is some(before)
      and every warning: Warning {
        rest.given.has(warning)
          == (@given.has(warning) or warnings.is_due(before, end, @unflown[at..], @given, warning))
      }
  }
}

// The past has gained the contest just before each turn that was flown, however long the line is,
// so that undo can take them back one at a time.
spec fn Line.has_each_turn_remembered(
  self,
  start: Contest,
  end: Contest,
  old_past: [Contest],
  past: [Contest],
) -> Bool {
  played = turns_between(start, end)
  past.starts_with(old_past)
    and past.size == old_past.size + played
    and played <= @unflown.size
    and every at in 0..played { start.after_all(@unflown[..at]) == past[old_past.size + at] }
}
