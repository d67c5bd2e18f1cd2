# Notes

## Open questions
None.

## Rules that must always hold
1. No probe's fuel ever rises, even by `undo`, or falls below zero. A change of orbit costs one, and
   coasting is free.
2. Each discovery is credited once, and a credit is never taken back.
3. The credit goes to the first probe that collects the discovery and then reaches the window.
   Several probes may hold samples of it, and a later sampler may win by reporting first.
4. A forecast encounter happens on exactly the stated turn, unless somebody changes orbit.
5. A rival never adopts a plan that it lacks the fuel to finish.
6. An inner orbit is always faster than an outer one.
7. A team's points are just those of its own firsts.
8. Advice is true: `plans`, given a row's moves, shows exactly its firsts and points by its turn,
   and I have the fuel.
9. A line never gives the same warning twice, and never misses one that it hasn't yet given. No move
   is flown after a warning until I ask.
10. Advice, warnings and held moves never affect the rivals: the same moves give the same game.
11. A turn that's taken back leaves no trace: from there, the same moves give the same game as if it
    had never been flown.
12. A lone `u`, or an `undo` that's refused, changes nothing.
13. If any legal flight would be first against the rivals' plans, `route` shows a win for the least
    fuel that any needs, and no warning says that there's none.

## Other rules that a player would notice
- The player is one of the three probes, and the other two are computer teams.
- Everyone moves at once. A probe changes track first, and then travels at the new track's speed.
  Passing over the plume or the window does nothing, and probes never collide.
- A probe can carry any number of samples, and sends them all at the window.
- If two probes report one discovery on the same turn, the earlier sample wins. If they also sampled
  it on the same turn, the team that had fewer points then wins, and after that the order is Petrel,
  Skua, Fulmar.
- The game ends after turn 48, or once all ten discoveries are credited. Unreported samples score
  nothing. Of teams with equal points, the one with more fuel wins, or else they tie.
- The seed deals the starting places and the eruptions, which everyone can see from the start.
- Only moves take turns. A line of moves is refused whole if any of them can't be made, and is
  otherwise flown until a warning stops it or the game ends. An empty line shows the board.
- A line whose only word is `u` or `U` says "Type up to climb, or undo to take back a turn." In a
  longer line, `u` is `up`.
- The rivals can't see the moves that the player has typed ahead. They expect the cheapest report of
  what's on board and nothing after it, or a coast if nothing is on board. Each expects the other to
  fly its plan, and then to coast. Skua spends fuel more readily than Fulmar.
- A rival counts a dead heat as lost: if it expects another probe to collect and to report on the
  same turns as itself, it gives up that race, whoever the tie-break favors.
- `route` weighs every legal flight, with dead heats settled as in play, within about two seconds.
  It leaves a flight out if another costs no more, wins as many of the races against the rivals'
  plans, and is as quick. Quicker means an earlier last report or, on the same turn, a smaller total
  of the samples' turns. A row's turns are in the order that the discoveries were named.
- `advise` weighs every legal flight of up to 24 moves that fits in the game. A flight's points are
  those of the firsts that `plans` would give Petrel during it, with samples on board and dead heats
  counted as in play. Each amount of fuel, including none, has a row if it can add more points than
  any smaller amount, and at least one. The row has the most points for its fuel, and then the
  fewest moves, and names its firsts in the order that `plans` would.
- The advice's heading gives the turn that's 24 ahead, or turn 48 if that's sooner, even if the
  rivals' plans would end the game before then.
- `follow N` flies the row that `advise` would now show for N fuel, as if it had been typed. With
  anything but one such number, it changes nothing.
- A first slips on a turn if `plans`, given the line's unflown moves, credited it to Petrel before
  that turn and credits it to a rival after it. There's a warning if Petrel was to report it by the
  line's last move, or now has its sample on board. Other slips are silent.
- Warnings follow the turn's news, in the order that `plans` now lists those firsts. Each gives the
  top row marked "first" that `route` has for that discovery alone, or else says "No route wins if
  the rivals keep to their plans."
- A warning stops the line after that turn, and the rest is held, even any moves that would come
  after the game's end. `go` flies them as the same line, and nothing else uses them. Any other line
  that's flown discards them, and so does taking back a turn. A refused line or `undo`, a mistake or
  a command that takes no turn keeps them. They're printed as they could be typed, so 95 waits are
  `wait 48 wait 47`.
- A line doesn't print or stop for a warning that it has given, however many `go`s later. A repeat
  has the same rival, discovery and report turn, whatever its route or the rival's sample. What a
  line has given is kept and discarded with its held moves, so any other line starts afresh, even
  `follow` or the same moves retyped.
- `undo` takes back the last turn that was flown, however long its line was, and then shows the
  board, with no news and no warning. Typed again, it takes back the turn before. It has no short
  form, takes nothing after it, and has no redo.
- A turn is final if any probe spent fuel on it or any discovery was credited (rules 1 and 2), and
  so are all the turns before it. There `undo` says "No turn can be taken back.", and then names each
  probe that spent fuel on that turn or, if none did, each that scored, in the order Petrel, Skua,
  Fulmar: "Turn 1 is final: Petrel and Skua spent fuel." At the start there's no second line.
- Every change of a rival's orbit is announced. Its empty-handed passes of the plume and the window
  are left out of both the news and the forecasts.
- The end of the input is the same as `quit`.
