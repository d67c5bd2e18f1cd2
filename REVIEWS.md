# Reviews

## 2027-01-08, at 901c0b0

One bug was found, and it shows in three ways.

### Bug: `route` and the warnings miss flights that win a dead heat

NOTES.md lets `route` leave a flight out only if another "costs no more, wins as many of the races
against the rivals' plans, and is as quick". The help promises a warning with "any route that still
wins". Each winning flight below collects and reports on the same turns as a rival, and wins by the
tie-break in NOTES.md. Each case starts a new game.

1. **`route` shows only a losing flight, though one with the same fuel wins.** Seed 340: `wait 7`,
   and then `route phosphate`.
   - Right: a row marked "first" for 2 fuel, such as `wait 2 down wait 16 up`. Both `plans` and
     flying those moves give "Turn 27: Petrel is FIRST to report phosphate (+6)".
   - Got: just the row `2  23  27  beaten  wait 14 down wait 4 up`. At the same prompt, `advise`
     has a row that wins phosphate, so the two commands disagree.
2. **A warning says "No winning route is left." when one is.** Seed 683: `wait 2 down`, and then
   `wait 11 up wait 4 down wait 3 up`. It stops after turn 4, with "Warning: Skua now plans to
   report ammonia on turn 24."
   - Right: a winning route for 5 fuel, such as `wait 11 up up wait down down wait 3 up`. With those
     moves, `plans` gives Petrel ammonia on turn 24. So does flying them, with one `go` on the way.
   - Got: "No winning route is left.", and `route ammonia` has only rows marked "beaten".
3. **`route` asks for twice the fuel that a win needs, even at the start.** Seed 36: `route salt`.
   - Right: a row marked "first" for 2 fuel. `plans wait 14 up wait 26 down wait` gives Petrel salt
     on turn 43.
   - Got: the row for 2 fuel is "beaten", and the only "first" costs 4.

It isn't rare. Asked about each open discovery on some turns of about 360 games, `route` missed the
cheapest win in 50 of the games. In 32 of those it showed no win at all where there was one. The
false warning came twice in 4,570 warnings.

### For the owner to decide

These are as NOTES.md describes them, so they aren't counted as bugs, but they can hurt a player.

- **`undo` refuses nearly half of the miscounts that it was asked for.** Seed 2: the advice begins
  `wait 4 down`. Type `wait 5` by mistake, and `undo` says "No turn can be taken back.", since Skua
  burned on turn 5. The player spent nothing, and isn't told why. On seeds 0 to 199, I took the
  cheapest row of the opening advice, and waited one turn too long before each of its burns. `undo`
  was refused 160 times out of 355. Should it give back a rival's fuel, or take back a credit?
- **A mistyped burn is final.** Seed 7: `up`, and then `undo` is refused. `u` is `up`, so a player
  who takes it for `undo` loses a unit of fuel, and every earlier turn becomes final too.

### What was tried, with nothing else wrong

- About 360 whole games of the built program, a turn at a time, against a separate model of the
  rules: the news, dead heats, fuel, points, the verdict, `forecast`, `plans`, the one-line forecast
  and which warnings are due after a single move.
- In those games, `advise` and `route` for one discovery against a search of every legal flight, and
  `undo` on random turns, followed by the same move again.
- 1,427 games of flying routes as whole lines, through their warnings.
- 880 routes to between two and five discoveries, for time only. The slowest took 1.3 s.
- Waits of 0, 49 and 20 digits, digits that aren't ASCII, tabs, CR LF, a name given twice, moves off
  the board, and a line of 4.8 million moves followed by `undo` and `go`.

## 2027-01-08, a second review, at 88165d7

No new bug was found. The dead-heat bug above is still there, and also shows when `route` is given
several names.

### For the owner to decide

Neither breaks a written rule, and the last two tickets ask that the same moves give the same game
as before, so they aren't counted as bugs. Mending the rivals would change how a seed plays.

- **The rivals swap back and forth between plans, so a line stops again and again for one warning.**
  Each warning is due by NOTES.md, but a player will meet this in most games.
  - Seed 276: `follow 2`, and then `go` at each stop. "Warning: Skua now plans to report ammonia on
    turn 20." stops the line seven times, after turns 1, 5, 7, 9, 11, 13 and 15. After each even
    turn from 4 to 14, `plans` with the rest of the line gives ammonia to Petrel again.
  - Seed 317: `follow 6` stops 14 times in 21 moves. After turns 1, 3, 5 and 7 it says of phosphate
    "No winning route is left.", yet typing only `go` wins phosphate on turn 13. A player who
    believed the warning would give up 6 points.
  - On seeds 0 to 399, I flew the cheapest row of the opening advice. 234 of the 400 flights gave a
    warning more than once, and 721 of their 1,415 "Warning:" lines were word-for-word repeats. Of
    224 discoveries that had no winning route left, `go` went on to win 34.

  Should the rivals settle on a plan, or should a repeated warning not stop the line? Commit ec41c1c
  treated another kind of dithering as a bug.
- **Skua burns fuel on a plan that `plans` already shows to win nothing.** Seed 42: `plans` gives
  Skua a plan for 4 fuel, and has Fulmar report all six of its samples "ahead of Skua". After
  `wait`, Skua has made the first burn and dropped that plan. It opens with such a burn on 12 of
  seeds 0 to 399. In 800 whole games Skua made 328 such burns and Fulmar none, going by a bare
  `plans`. Is Skua meant to have this handicap?

### What was tried, with nothing else wrong

- 400 games that mixed `follow`, `go`, `undo`, refused lines and lines of several moves, against a
  separate model and a second copy of the program that flew only the surviving moves, one by one.
  They had 1,194 turns taken back and 1,891 warnings, whose order and held moves were all right.
- At the 11,781 prompts of those games, each place on the tracks in `board` and `map`, the table of
  teams, `spray` and `firsts`.
- 803 routes to two, three or four discoveries, on turns 0 to 38, against a search of every legal
  flight. Every row's "Race" was right. Three left out a row, each for a flight that wins a dead
  heat.
- `route` for all 1,023 sets of names on four deals: at worst 0.7 s and 185 MB. `advise` 1,000 times
  with a full tank: at worst 0.14 s.
- On 200 deals, every discovery has a route from the start. In the 800 games, no rival ended with no
  points, or with both fuel and a sample that could still have scored.
- Odd and extreme `--seed` values, replaying a dealt seed, signs and punctuation in a line, input
  that's closed or a folder, and the program piped into itself. On a terminal, Ctrl-D with and
  without half a line, Ctrl-C, and stopping and resuming.
