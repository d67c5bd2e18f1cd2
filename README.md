# Through the Ice Plume

This is a game of orbital timing for one player, in a terminal. Saturn's moon Enceladus sprays ice
into space. You fly the probe Petrel, and race two computer teams, Skua and Fulmar, to sample ten
discoveries and report them first. You have 48 turns and 8 units of fuel.

## A first flight

Build the game with the Stet toolchain, and start it:

    stet build
    tmp/main --seed 7

A seed deals the same game each time. Without `--seed`, you get a new one.

The game shows its rules and the board, and then asks for your move. Type `advise` to see what your
fuel could win. The answer begins:

    Advice up to turn 24, if the rivals keep to their plans
      2 fuel, +3 by turn 11: silica
        wait 2 down wait 7 up

Type `follow 2` to fly that row, the one for 2 fuel:

    Flying: wait 2 down wait 7 up
      Turn 1: Skua drops to track 2.
      Turn 6: Skua climbs to track 3.
      Turn 6: Skua crosses the outer plume and collects ammonia.
      Turn 9: Petrel crosses the inner plume and collects silica.
      Turn 10: Skua drops to track 2.
      Turn 11: Petrel crosses the outer plume and collects nothing new.
      Turn 11: Petrel is FIRST to report silica (+3).

You've won a first, and have 3 points and 6 fuel. Play on from here, or type `quit` to leave.

## How to play

This is the board at the start of that game:

    sector  0  1  2  3  4  5  6  7  8  9 10 11 12 13 14 15 16 17 18 19 20 21 22 23
    1 (+6)  .  .  .  .  .  .  .  .  .  .  .  .  .  .  .  .  .  .  .  .  .  .  .  .
    2 (+4)  .  .  .  .  .  .  .  .  .  .  .  .  .  .  .  .  *  .  .  .  .  .  .  .
      (+3)                                                  E
    3 (+2)  =  =  .  .  .  .  .  .  .  .  .  P  S  F  .  .  *  .  .  .  .  .  .  .
    4 (+1)  =  =  .  .  .  .  .  .  .  .  .  .  .  .  .  .  .  .  .  .  .  .  .  .

It shows four circular tracks, laid flat, each with its speed in sectors a turn. The probes are `P`,
`S` and `F`. Inner tracks run faster, so to catch the moon (`E`), drop down and wait. A change of
track costs 1 fuel. A probe changes track first, and then travels at the new track's speed.

It takes two steps to score:

1. **Collect** a sample, by ending a turn in the plume (`*`), on the track where a discovery is
   erupting.
2. **Report** it, by ending a later turn in the window (`=`). Only the first report scores.

If several probes report a discovery on one turn, that's a dead heat. It goes to the earlier sample,
then to the team that had fewer points when it was collected, and then to the first of Petrel, Skua
and Fulmar.

The game ends after turn 48, or once all ten discoveries are credited. The team with the most points
wins. Of teams with equal points, the one with more fuel wins, or else they tie.

| Type | To |
|-|-|
| `down`, `up`, `wait [N]` | move. Moves chain into a line, as in `down wait 3 up` |
| `go` | fly the moves that a warning held back |
| `undo` | take back the last turn |
| `forecast [MOVES]` | see the encounters ahead if nobody else changes orbit |
| `plans [MOVES]` | see the rivals' plans, and the encounters ahead if they keep to them |
| `route NAME...` | find ways to report these discoveries, from the cheapest to the quickest |
| `advise` | see the most points that each amount of fuel can add in the next 24 turns |
| `follow N` | fly the row that `advise` shows for N fuel, as if you had typed its moves |
| `spray`, `firsts` | list what's still to be collected, or show the record of firsts |
| `board`, `map` | draw the tracks flat, or as circles |
| `help`, `quit` | see the rules again, or leave |

A line is flown one move a turn, until a warning stops it or the game ends. If any of its moves
can't be made, the whole line is refused.

### Advice and routes

`advise` weighs every legal flight of up to 24 moves that fits in the game, against the rivals'
plans. It shows a row for each amount of fuel that adds more points than any smaller amount.

`route` is for discoveries that you choose. It weighs every legal flight against the rivals' plans,
and settles dead heats as the game does. After the first flight above, `route soda` shows what fuel
can buy:

    Routes to soda, if the rivals keep to their plans
      Fuel  Collect  Report  Race   Moves to type
         2       13      18  first  wait down wait 4 up
         4       13      17  first  wait down down wait up up

Type the top row's moves, and you win soda on turn 18.

Neither command can promise a win, because the rivals plan 24 turns ahead and think again after
every turn. They can swap back and forth between plans, and may start on one that the other has
already answered. Once they see a sample on board your probe, they may burn fuel to beat it, so
mission control keeps watch for you.

### Warnings

You're warned if a rival's new plan would take a first that was to be yours, but only if your line
was to report it by its last move, or its sample is on board. The line stops after that turn, and
the rest of its moves are held. In a new game with seed 32, `down wait 8 up` stops after turn 2:

    Warning: Fulmar now plans to report phosphate on turn 10.
      Winning route, for 3 fuel: wait 3 down wait up up
    Stopped. Type go to fly the rest: wait 7 up

If there's no such route, it says "No route wins if the rivals keep to their plans." They may not
keep to them, so the race isn't always lost.

`go` flies the held moves, and may stop again for a new warning. But however many `go`s it takes, a
line won't print or stop for a warning that it has given, with the same rival, discovery and report
turn.

Flying any other line discards the held moves and starts afresh, whether it's the winning route, a
`follow` or the same moves typed again. So does taking back a turn. A mistake, a refused line or a
command that takes no turn keeps them, but only `go` uses them: a bare `forecast` or `plans` still
has you coast.

### Taking back a turn

`undo` takes back the last turn that was flown: one turn, however long its line was. In a new game
with seed 2, `wait 4 down wait 9` waits a turn too long to collect salt. `undo` says "Turn 14 is
taken back." and shows the board, and then `up wait 2` wins it.

The moon, the probes, the samples and the rivals' plans are all as they were just before that turn.
Type `undo` again to go back further. There's no redo, and the turn that ends the game also ends the
program.

`undo` has no short form. A line that's just `u` could mean either `up` or `undo`, so it's answered
with "Type up to climb, or undo to take back a turn." In a longer line, such as `u w`, it's `up`.

Fuel never rises and a credit is never taken back, so **`undo` stops at a turn on which any probe
spent fuel or scored.** There, as at the start, it says "No turn can be taken back." and changes
nothing, so held moves stay held. Except at the start, a second line names the probes that spent
fuel or, if none did, those that scored. With seed 2, `wait 5` and then `undo` gives:

    No turn can be taken back.
    Turn 5 is final: Skua spent fuel.

## What's proved

`stet prove --thorough` proves these for every turn of every game. They're about the answers that
the game works out, before it prints them. They don't say that an answer always comes.

- **Moves.** A probe changes track as it's told, and then travels at that track's speed. An inner
  track is faster than an outer one. No command, forecast, plan or route ever makes an illegal move.
  A line's moves are flown in order, one a turn, until a warning or the end of the game. If any of
  them is illegal, nothing changes.
- **Fuel.** It never rises or falls below zero, whatever is typed. A change of track costs 1, and
  coasting is free.
- **Samples.** A probe collects only what's erupting where it stops, and never misses anything there
  that's still to be won.
- **Credits.** Each discovery is credited at most once, and a credit is never taken back. It goes to
  the first probe to be in the window with a sample from an earlier turn, and a dead heat is settled
  by the rule above.
- **Scores.** A team's points are just those of its own firsts. The leaders are the teams with the
  most points and, among those, the most fuel.
- **Forecasts.** If you make the moves that a forecast was for, and nobody else changes orbit, each
  turn has exactly the encounters that were forecast for it. No encounter is made up, and no flyby,
  stop in the window or first is left out.
- **Plans and routes.** A rival always has the fuel and the turns to finish its plan, and the plan
  stays on the board. You have the fuel for each route that's offered, by `route` or in a warning.
  If the search behind plans and routes finds a flight, and it's flown, each report that was
  predicted scores on that turn, unless another probe reports that discovery by then.
- **Advice.** You have the fuel and the turns for each row, which has at most 24 moves. Its firsts
  are just those that `plans` would give you by its last move. Each row adds points, and more than
  the row above.
- **Warnings.** A line stops after the first turn on which a warning is due, and no sooner unless
  the game ends. If the game goes on, you get every warning that's due then. One that the line has
  already given is never due. The held moves are just the unflown ones, can always be flown, and are
  kept with just the warnings that their line has given.
- **Undo.** It goes back one turn, to just the game and the rivals' plans that there were then, and
  discards any held moves. Nothing is left of that turn. A line that takes no turn makes no
  difference to what's taken back. It's refused only if there's no turn left, or if any probe spent
  fuel or scored on the last one, and then it changes nothing.
- **The rivals.** Advice, warnings and held moves don't affect them. After a line, the game and the
  rivals' plans are just what playing its flown moves one by one would give.

One more rule is checked as the game runs: no line is answered once the game is over.

## What's only tested

`stet test --thorough --scripts` tests the rest.

- **Typing and printing.** Tests cover the reading of your line, the handing of it to the right
  command and the printing of the answer, for every rule above. That includes the refusal of a lone
  `u`, and the reason that `undo` gives.
- **The deal and the end.** Examples check the deal, what each discovery is worth and when the game
  ends.
- **Forecasts.** Tests check which encounters are shown, who is named as beaten and the one-line
  forecast under the board.
- **Routes.** That `route` finds the best flights, or any, is tested against trying every sequence
  of moves. That's done with no rival in the race, in small games that are full of dead heats, and
  in the first races of real deals. Tests also fly the rows, to check their numbers and whether
  they're marked "first" or "beaten".
- **Advice.** That `advise` finds the best row for each amount of fuel, or any, is tested against
  trying every sequence of up to 24 moves, from the start and from mid-game. Examples check the
  order of a row's firsts, and which row `follow` picks.
- **Warnings.** That a warning's route wins, and for the least fuel, is tested against trying every
  sequence of moves. Over whole games, lines and `go` are compared with what you could work out by
  typing one move at a time, and reading `plans` and `route` in between. That checks the order of
  the warnings, and that no others are printed. Examples check that only `go` flies held moves and
  carries on their line's warnings.
- **The rivals.** That their search finds the races that an earlier report or sample would win is
  tested against trying every sequence of moves. Examples check that they pick good plans.

[NOTES.md](NOTES.md) has the rules that must always hold, and the finer points of play.
