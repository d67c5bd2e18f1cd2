// The instructions that open a game, and that `help` shows again.

const rules = """
  You fly Petrel (P). Skua (S) and Fulmar (F) are after the same discoveries.

  1. COLLECT: end a turn in the plume (*) beside Enceladus (E), on the track
     where a discovery is erupting.
  2. REPORT: end a later turn in the window (=). Only the first report scores.

  Inner tracks run faster, so to catch the moon, drop down and wait. A change of
  track costs 1 fuel, and there's no more to be had. The most points win.

  Rivals change their plans. They can swap back and forth between plans, and may
  start on one that the other has already answered. If a change would cost you a
  sample on board, or a first that your line was to report, you get a warning
  and any route that wins if they keep to their plans. The line stops, and its
  other moves are held until you type go, or fly another line in their place.
  After go, that line doesn't repeat a warning that it has given.

  If you miscount, undo steps back one turn at a time. Fuel and firsts are
  final, so it can't take back a turn on which any probe spent fuel or scored.
  It then says who did.
  """

const commands = """
  down, up          change track, for 1 fuel and one turn (d, u). A lone u is
                    refused, in case you meant undo
  wait [N]          coast for one turn, or N (w). Moves chain: down wait 3 up
  go                fly the moves that a warning held back (g)
  undo              take back the last turn, and discard any held moves
  forecast [MOVES]  see the encounters ahead, or try moves out for free (f)
  plans [MOVES]     the same, but with the burns that the rivals intend (p)
  route NAME...     find the cheapest and quickest ways to report these (r)
  advise            find the most points that each amount of fuel can add in the
                    next 24 turns, if the rivals keep to their plans (a)
  follow N          fly the row that advise shows for N fuel
  spray             list every discovery that's still to be collected (s)
  firsts            show the record of firsts
  board             show the board again (b, or an empty line)
  map               draw the tracks as circles, which the board lays flat (m)
  help, quit        (h, q)
  """

pub fn lines() -> List<Text> { "{rules}\n\n{commands}".lines().map(line => "{line}") }
