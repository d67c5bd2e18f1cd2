# Through the Ice Plume

Saturn's moon Enceladus sprays ice into space. You fly the probe Petrel, and race two computer
teams, Skua and Fulmar, to sample ten discoveries and report them first. You have 48 turns and
8 units of fuel. The game reads and prints whole lines in a terminal.

    stet build
    tmp/main             # deals a new game
    tmp/main --seed 7    # deals the same game each time

## How to play

    sector  0  1  2  3  4  5  6  7  8  9 10 11 12 13 14 15 16 17 18 19 20 21 22 23
    1 (+6)  .  .  .  .  .  .  .  .  .  .  .  .  .  .  .  .  .  .  .  .  .  .  .  .
    2 (+4)  .  .  .  .  .  .  .  .  .  .  .  .  .  .  .  .  *  .  .  .  .  .  .  .
      (+3)                                                  E
    3 (+2)  =  =  .  .  .  .  .  .  .  .  .  P  S  F  .  .  *  .  .  .  .  .  .  .
    4 (+1)  =  =  .  .  .  .  .  .  .  .  .  .  .  .  .  .  .  .  .  .  .  .  .  .

These are four circular tracks, laid flat, each with its speed in sectors a turn. Inner tracks run
faster, so to catch the moon (`E`), drop down and wait. A change of track costs 1 fuel.

1. **Collect:** end a turn in the plume (`*`), on the track where a discovery is erupting.
2. **Report:** end a later turn in the window (`=`). Only the first report scores.

The most points win.

| Type | To |
|-|-|
| `down`, `up`, `wait [N]` | move. Moves chain, as in `down wait 3 up` |
| `forecast [MOVES]` | see the encounters ahead if nobody else changes orbit |
| `plans [MOVES]` | see the rivals' plans, and the encounters ahead if they keep to them |
| `route NAME...` | find ways to report these discoveries, from the cheapest to the quickest |
| `spray`, `firsts` | list what's still to be collected, or show the record of firsts |
| `board`, `map` | draw the tracks flat, or as circles |
| `help`, `quit` | see the rules again, or leave |

With seed 7, `route ammonia` shows what fuel can buy:

    Routes to ammonia, if the rivals keep to their plans
      Fuel  Collect  Report  Race   Moves to type
         2        7      13  first  down wait 5 up wait 6
         4        7      11  first  down wait 5 up wait down wait up
         6        5      10  first  down wait down up up down wait 3 up

The rivals plan 24 turns ahead and think again after every turn. Once they see a sample on board
your probe, they may burn fuel to beat it, so look at `plans` before a long wait.

## What's proved, and what's tested

Proved, for every turn of every game:
- A probe's fuel never rises or falls below zero. A change of track costs 1, and coasting is free.
- An inner track is faster than an outer one.
- A probe collects only what's erupting where it stops, and never misses anything there that's
  still to be won.
- Each discovery is credited at most once, and a credit is never taken back. It goes to a probe
  that's in the window with a sample from an earlier turn, on the first turn that there is one.
- If nobody changes orbit, each turn has exactly the encounters that were forecast for it. Picking
  out the ones to tell, their wording and the one-line forecast under the board are only tested.
- A rival always has the fuel to finish its plan, and the plan stays on the board. That its plans
  are good ones is only tested.

Only tested: where a move ends up and how ties are broken, against a separate model of the rules;
that the search finds the cheapest flights, against trying every sequence of moves; and the scores,
the commands and all that's printed. That the player's move is legal is checked on every turn.
