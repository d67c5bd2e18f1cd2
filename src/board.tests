import ./fixtures { probe_at }

test "the strip shows the moon, its plume, the window and probes that share a place" {
  state = Game.new(10, [probe_at(3, 7, 1), probe_at(1, 23, 1), probe_at(3, 7, 1)], [])
  expect strip(state).join("\n") == """
    sector  0  1  2  3  4  5  6  7  8  9 10 11 12 13 14 15 16 17 18 19 20 21 22 23
    1 (+6)  .  .  .  .  .  .  .  .  .  .  .  .  .  .  .  .  .  .  .  .  .  .  .  S
    2 (+4)  .  .  .  .  .  .  .  .  .  .  *  .  .  .  .  .  .  .  .  .  .  .  .  .
      (+3)                                E
    3 (+2)  =  =  .  .  .  .  . PF  .  .  *  .  .  .  .  .  .  .  .  .  .  .  .  .
    4 (+1)  =  =  .  .  .  .  .  .  .  .  .  .  .  .  .  .  .  .  .  .  .  .  .  .
    """
}
