# Through the Ice Plume

Saturn's moon Enceladus sprays ice into space. You fly the probe Petrel, and race two computer
teams, Skua and Fulmar, to sample ten discoveries and report them first. You have 48 turns and
8 units of fuel. The game reads and prints whole lines in a terminal.

    stet build
    tmp/main             # deals a new game
    tmp/main --seed 7    # deals the same game each time

## How to play

    sector  0  1  2  3  4  5  6  7  8  9 10 11 12 13 14 15 16 17 18 19 20 21 22 23
    1 (+6)  .  .  .  .  .  .  .  .  .  .  .  .  .  .  .  .  .  .  .  .  .  .  .  .
    2 (+4)  .  .  .  .  .  .  .  .  .  .  .  .  .  .  .  .  *  .  .  .  .  .  .  .
      (+3)                                                  E
    3 (+2)  =  =  .  .  .  .  .  .  .  .  .  P  S  F  .  .  *  .  .  .  .  .  .  .
    4 (+1)  =  =  .  .  .  .  .  .  .  .  .  .  .  .  .  .  .  .  .  .  .  .  .  .

These are four circular tracks, laid flat, each with its speed in sectors a turn. Inner tracks run
faster, so to catch the moon (`E`), drop down and wait. A change of track costs 1 fuel.

1. **Collect:** end a turn in the plume (`*`), on the track where a discovery is erupting.
2. **Report:** end a later turn in the window (`=`). Only the first report scores.

The most points win.

| Type | To |
|-|-|
| `down`, `up`, `wait [N]` | move. Moves chain, as in `down wait 3 up` |
| `go` | fly the moves that a warning held back |
| `undo` | take back the last turn |
| `forecast [MOVES]` | see the encounters ahead if nobody else changes orbit |
| `plans [MOVES]` | see the rivals' plans, and the encounters ahead if they keep to them |
| `route NAME...` | find ways to report these discoveries, from the cheapest to the quickest |
| `advise` | see the most points that each amount of fuel can add in the next 24 turns |
| `follow N` | fly the row that `advise` shows for N fuel |
| `spray`, `firsts` | list what's still to be collected, or show the record of firsts |
| `board`, `map` | draw the tracks flat, or as circles |
| `help`, `quit` | see the rules again, or leave |

`route` weighs every legal flight against the rivals' plans, and settles dead heats as the game does.
With seed 7, `route ammonia` shows what fuel can buy:

    Routes to ammonia, if the rivals keep to their plans
      Fuel  Collect  Report  Race   Moves to type
         2        7      13  first  down wait 5 up wait 6
         4        7      11  first  down wait 5 up wait down wait up
         6        5      10  first  down wait down up up down wait 3 up

The rivals plan 24 turns ahead and think again after every turn. They can swap back and forth
between plans, and may start on one that the other has already answered. Once they see a sample on
board your probe, they may burn fuel to beat it, so mission control keeps watch for you.

### Advice

`advise` takes no turn. It weighs every flight of up to 24 moves against the rivals' plans, and
shows a row for each amount of fuel that adds more points than any smaller amount. With seed 2:

    Advice up to turn 24, if the rivals keep to their plans
      2 fuel, +7 by turn 16: organics and salt
        wait 4 down wait 8 up wait 2
      4 fuel, +10 by turn 16: methane, organics and salt
        down wait 4 up wait 3 down wait 3 up wait 2
      6 fuel, +13 by turn 24: methane, organics, salt and ammonia
        down wait 4 up wait 3 down wait 3 up wait 3 down wait 3 up wait 2

`follow 4` then flies the row for 4 fuel, as if you had typed its moves.

### Warnings

You're warned if a rival's new plan would take a first that was to be yours, so long as your line
was to report it by its last move, or its sample is on board. With seed 32, `down wait 8 up` stops
after turn 2:

    Warning: Fulmar now plans to report phosphate on turn 10.
      Winning route, for 3 fuel: wait 3 down wait up up
    Stopped. Type go to fly the rest: wait 7 up

If there's no such route, it says "No route wins if the rivals keep to their plans." They may not
keep to them, so the race isn't always lost.

`go` flies the held moves, and may stop again for a new warning. But that line won't repeat a warning
that it has given, with the same rival, discovery and report turn, however many `go`s later.

Flying any other line, such as the winning route or a `follow`, discards the held moves and starts
afresh, and so does taking back a turn. A mistake, a refused line or a command that takes no turn
keeps them, but only `go` uses them: a bare `forecast` or `plans` still has you coast.

### Taking back a turn

`undo` takes back the last turn that was flown: one turn, however long its line was. With seed 2,
`wait 4 down wait 9` waits a turn too long to collect salt. `undo` says "Turn 14 is taken back." and
shows the board, and then `up wait 2` wins it.

The moon, the probes, the samples and the rivals' plans are all as they were just before that turn,
and any held moves are discarded. Type `undo` again to go back further. There's no short form and no
redo, and the turn that ends the game also ends the program.

A line that's just `u` could mean either `up` or `undo`, so it changes nothing, and says "Type up to
climb, or undo to take back a turn." In a longer line, such as `u w`, it's `up`.

Fuel never rises and a credit is never taken back, so **`undo` stops at a turn on which any probe
spent fuel or scored.** There, as at the start, it says "No turn can be taken back." and changes
nothing, so held moves stay held. Except at the start, a second line names the probes that spent
fuel or, if none did, those that scored. With seed 2, after `wait 5`:

    No turn can be taken back.
    Turn 5 is final: Skua spent fuel.

## What's proved, and what's tested

The proofs are about what the game works out. Reading your line, handing it to the right command
and printing the answer are only tested, for every rule below.

Proved, for every turn of every game:
- **Moves.** A probe changes track as it's told, and then travels at that track's speed. An inner
  track is faster than an outer one. No command, forecast, plan or route ever makes an illegal move.
  A line's moves are flown in order, one a turn, until a warning or the end of the game. If any of
  them is illegal, nothing changes.
- **Fuel.** It never rises or falls below zero, whatever is typed. A change of track costs 1, and
  coasting is free.
- **Samples.** A probe collects only what's erupting where it stops, and never misses anything there
  that's still to be won.
- **Credits.** Each discovery is credited at most once, and a credit is never taken back. It goes to
  the first probe to be in the window with a sample from an earlier turn. In a dead heat, when
  several get there on one turn, it goes to the earlier sample, then to the team that had fewer
  points when it was collected, and then to the first of Petrel, Skua and Fulmar.
- **Scores.** A team's points are just those of its own firsts. The leaders are the teams with the
  most points and, among those, the most fuel. What each discovery is worth is only tested.
- **Forecasts.** If you make the moves that a forecast was for, and nobody else changes orbit, each
  turn has exactly the encounters that were forecast for it. No encounter is made up, and no flyby,
  stop in the window or first is left out. Which of them are shown, who is named as beaten and the
  one-line forecast under the board are only tested.
- **Plans and routes.** A rival always has the fuel and the turns to finish its plan, and the plan
  stays on the board. You have the fuel for each route that's offered. Whether a route is marked
  "first" or "beaten" is only tested.
- **The search behind them.** If a flight that it finds is flown, each report that it predicts
  scores on that turn, unless another probe reports that discovery by then. It isn't proved to find
  the best flights, or any.
- **Advice.** You have the fuel and the turns for each row, which has at most 24 moves. Its firsts
  are just those that `plans` would give you by its last move. Each row adds points, and more than
  the row above. That the rows are the best ones, and that any are found, is only tested. So are the
  order of a row's firsts, and which row `follow` picks.
- **Warnings.** A line stops after the first turn on which a warning is due, and no sooner unless
  the game ends. You get every warning that's due then. One that the line has already given is never
  due. The held moves are just the unflown ones, can always be flown, and are kept with just the
  warnings that their line has given. A warning's route can be flown too, but that it wins is only
  tested. So are the order of the warnings, that no others are printed, and that only `go` flies
  held moves and carries on their line's warnings.
- **Undo.** It goes back one turn, to just the game and the rivals' plans that there were then, and
  discards any held moves. Nothing is left of that turn. A line that takes no turn makes no
  difference to what's taken back. It's refused only if there's no turn left, or if any probe spent
  fuel or scored on the last one, and then it changes nothing. The reason that it gives is only
  tested.
- **The rivals.** Advice, warnings and held moves don't affect them. After a line, the game and the
  rivals' plans are just what playing its flown moves one by one would give.

Only tested:
- That `route` finds the cheapest and quickest flights when no rival is in the race, against trying
  every sequence of moves, from the start and from mid-game. That each row's numbers come true when
  it's typed.
- That `route` shows just the best flights against the rivals' plans, with dead heats settled as in
  play, and that a warning has the cheapest win if there is one. That's against trying every
  sequence of moves, in small games that are full of dead heats, and on examples from full deals.
- That `advise` has the best row for each amount of fuel, against trying every sequence of up to 24
  moves, from the start and from mid-game.
- That lines and `go` print just what you could work out by typing one move at a time, and reading
  `plans` and `route` in between, over whole games.
- That the rivals' search finds the races that an earlier report or sample would win, against trying
  every sequence of moves. That they pick good plans, on examples.
- That a lone `u` changes nothing.
- The deal, and when the game ends.

Checked as the game runs: that no line is answered once the game is over.
