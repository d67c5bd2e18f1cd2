# Notes

## Rules that must always hold
1. **Fuel.** No probe's fuel ever rises, even by `undo`, or falls below zero. A change of orbit
   costs one, and coasting is free.
2. **Orbits.** An inner orbit is always faster than an outer one.
3. **Credits.** Each discovery is credited once, to the first probe that collects it and then
   reaches the window, even if another sampled it earlier. A credit is never taken back, and a
   team's points are just those of its own firsts.
4. **Forecasts.** A forecast encounter happens on exactly the stated turn, unless somebody changes
   orbit.
5. **Plans.** A rival never adopts a plan that it lacks the fuel to finish.
6. **The same moves give the same game.** Advice, warnings and held moves never affect the rivals.
7. **Advice is true.** The player has the fuel for each row, and `plans`, given the row's moves,
   shows exactly its firsts and points by its turn.
8. **No win is hidden.** If any legal flight would be first against the rivals' plans, `route` shows
   a win for the least fuel that any needs, and no warning says that there's none. It leaves a
   flight out if another costs no more, wins as many of the races and is as quick. Quicker means an
   earlier last report or, on the same turn, a smaller total of the samples' turns.
9. **Each warning is given once.** A line never misses a warning that it hasn't yet given, and no
   move is flown after one until the player asks. It never repeats one, even if the winning route or
   the turn of the rival's sample has changed.
10. **Undo leaves no trace.** Once a turn is taken back, the same moves give the same game as if it
    had never been flown. An `undo` that's refused changes nothing.
11. **A lone `u`,** or `U`, changes nothing.

## Other rules, which neither SPEC.md nor README.md gives

### The game
- The seed deals the starting places and the eruptions, which everyone can see from the start.
- Everyone moves at once. Passing over the plume or the window does nothing, and probes never
  collide.
- A probe can carry any number of samples, and sends them all at the window. Unreported samples
  score nothing.

### The rivals
- They can't see the moves that the player has typed ahead. They expect the cheapest report of
  what's on board and nothing after it, or a coast if nothing is on board. Each expects the other to
  fly its plan, and then to coast.
- A rival counts a dead heat as lost: if it expects another probe to collect and to report on the
  same turns as itself, it gives up that race, whoever the tie-break favors.
- Skua spends fuel more readily than Fulmar.
- Every change of a rival's orbit is announced. Its empty-handed passes of the plume and the window
  are left out of both the news and the forecasts.

### The commands
- Only moves take turns. An empty line shows the board, and the end of the input is the same as
  `quit`.
- `route` answers within about two seconds. A row's turns are in the order that the discoveries
  were named.
- `advise` counts samples on board and dead heats as in play. Each amount of fuel, including none,
  can have a row, which must add at least a point. The row has the most points for its fuel, and
  then the fewest moves, and names its firsts in the order that `plans` would. The heading gives the
  turn that's 24 ahead, or turn 48 if that's sooner, even if the rivals' plans would end the game
  before then.
- `follow` changes nothing unless it's given just one number, the fuel of a row that `advise` would
  now show.
- `undo` takes nothing after it, and shows no news and no warning. When it's refused, it names the
  probes in the order Petrel, Skua, Fulmar.

### Warnings
- A rival's new plan takes a first from the player if `plans`, given the line's unflown moves,
  credited it to Petrel before the turn and credits it to a rival after it.
- Warnings follow the turn's news, in the order that `plans` now lists those firsts. A warning's
  route is the top row marked "first" that `route` has for that discovery alone.
- All the rest of a stopped line is held, even any moves that would come after the game's end.
  They're printed as they could be typed, so 95 waits are `wait 48 wait 47`.
