# Notes

## Open questions
- **Who is "the first probe to collect it and then reach a transmitting window"?** It's taken to be
  the first to have done both. Several probes may hold samples of one discovery, and a later sampler
  can still win the race to the window. If the first sample were meant to lock the others out, there
  would be no race to report.
- **Is the player one of the three probes?** It's taken that way: one player and two computer teams.
- **Should a rival play for a dead heat that it would win?** It doesn't: if it expects another probe
  to collect and to report on the same turns as itself, it counts that race as lost, whoever the
  tie-break favors. With seed 199 and `wait 2 down wait 3`, Skua leaves phosphate's 6 points to
  Fulmar, though 1 fuel on turn 6 would win them. Rivals that knew the tie-break would take more of
  these races, from each other and from the player.

## Rules that must always hold
1. My fuel never rises, and never falls below zero. A change of orbit costs one, and coasting is free.
2. Each discovery is credited once, and a credit is never taken back.
3. The credit goes to the first probe that collects the discovery and then reaches the window.
4. A forecast encounter happens on exactly the stated turn, unless somebody changes orbit.
5. A rival never adopts a plan that it lacks the fuel to finish.
6. An inner orbit is always faster than an outer one.
7. A team's points are just those of its own firsts.

## Other rules that a player would notice
- Everyone moves at once. A probe changes track first, and then travels at the new track's speed.
  Passing over the plume or the window does nothing, and probes never collide.
- A probe can carry any number of samples, and sends them all at the window.
- If two probes report one discovery on the same turn, the earlier sample wins. If they also sampled
  it on the same turn, the team that had fewer points then wins, and after that the order is Petrel,
  Skua, Fulmar.
- The game ends after turn 48, or once all ten discoveries are credited. Unreported samples score
  nothing. Of teams with equal points, the one with more fuel wins, or else they tie.
- The seed deals the starting places and the eruptions, which everyone can see from the start.
- Only moves take turns. A line of moves is refused whole if any of them can't be made, and is
  otherwise flown without a pause, until the game ends. An empty line shows the board.
- The rivals can't see the moves that the player has typed ahead. They expect the cheapest report of
  what's on board and nothing after it, or a coast if nothing is on board. Each expects the other to
  fly its plan, and then to coast. Skua spends fuel more readily than Fulmar.
- `route` leaves a flight out if another costs no more, wins as many of the races against the rivals'
  plans, and is as quick. Quicker means an earlier last report or, on the same turn, a smaller total
  of the samples' turns. A row's turns are in the order that the discoveries were named.
- Every change of a rival's orbit is announced. Its empty-handed passes of the plume and the window
  are left out of both the news and the forecasts.
- The end of the input is the same as `quit`.
