import ./fixtures { probe_at }

test "the strip shows the moon, its plume, the window and probes that share a place" {
  state = Game.new(10, [probe_at(3, 7, 1), probe_at(1, 23, 1), probe_at(3, 7, 1)], [])
  expect strip(state).join("\n") == """
    sector  0  1  2  3  4  5  6  7  8  9 10 11 12 13 14 15 16 17 18 19 20 21 22 23
    1 (+6)  .  .  .  .  .  .  .  .  .  .  .  .  .  .  .  .  .  .  .  .  .  .  .  S
    2 (+4)  .  .  .  .  .  .  .  .  .  .  *  .  .  .  .  .  .  .  .  .  .  .  .  .
      (+3)                                E
    3 (+2)  =  =  .  .  .  .  . PF  .  .  *  .  .  .  .  .  .  .  .  .  .  .  .  .
    4 (+1)  =  =  .  .  .  .  .  .  .  .  .  .  .  .  .  .  .  .  .  .  .  .  .  .
    """
}

test "no two places share a cell of the map" {
  var taken = Set<(Int, Int)>()
  for distance in [radius(1), radius(2), moon_radius, radius(3), radius(4)] {
    for sector in 0..sector_count { taken.add(position(distance, sector)) }
  }

  expect taken.size == 5 * sector_count
}

test "the map has sector 0 at the top and runs clockwise" {
  state = Game.new(6, [probe_at(4, 12, 1), probe_at(1, 18, 1), probe_at(1, 18, 1)], [])
  lines = map(state)
  expect lines[0] == "                 .    =    ="
  expect lines[1].ends_with("P  Petrel: track 4, sector 12")
  expect lines[4].ends_with("E  Enceladus: sector 6")
  expect lines[10].starts_with("  .   .   .   &     -(O)-     .   * E *   .")
  expect lines[20] == "                 .    P    ."
  expect lines.size == 21 and lines.all(line => line.size <= 80)
}
