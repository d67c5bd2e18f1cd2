// The board, and how a probe moves on it.
//
// Four circular tracks go around Saturn, each cut into the same sectors. Enceladus has a lane of
// its own between tracks 2 and 3, so no probe can park beside it: every visit is a flyby.

pub const sector_count = 24
pub const innermost_track = 1
pub const outermost_track = 4
pub const moon_speed = 3
pub const full_tank = 8

pub type Sector = Int where 0 <= it < sector_count
pub type Track = Int where innermost_track <= it <= outermost_track
pub type Fuel = Int where 0 <= it <= full_tank

// The number of sectors that a probe covers in a turn.
pub table speed(track: Track) -> Int {
  1    => 6
  2    => 4
  3    => 2
  else => 1
}

pub proof fn inner_orbits_run_faster(inner: Track, outer: Track) {
  require inner < outer

  claim speed(inner) > speed(outer) > 0
}

// The sector that's this far along the orbit, or back along it if the distance is negative.
pub fn ahead(sector: Sector, distance: Int) -> Sector {
  (sector + distance).floor_mod(sector_count)
}

pub data Place { track: Track, sector: Sector }

// The plume reaches the track on each side of the moon.
pub fn Place.is_in_plume(self, moon: Sector) -> Bool { @sector == moon and 2 <= @track <= 3 }

// Saturn's radio noise drowns out the inner tracks. The window is two sectors wide, so that a probe
// on track 3 can't jump over it.
pub fn Place.is_in_window(self) -> Bool {
  claim result == (@track is 3 | 4 and @sector is 0 | 1)

  @track >= 3 and @sector <= 1
}

pub table Move | climb: Int | fuel: Int {
  wait         | 0          | 0
  down         | -1         | 1
  up           | 1          | 1
}

// The fuel that it takes to make all of these moves.
pub fn fuel_for(moves: [Move]) -> Int { moves.count(move => move != :wait) }

pub type Refusal = no_fuel | no_lower_track | no_higher_track

pub data Probe { place: Place, fuel: Fuel }

// Says why the probe can't make this move, or returns none if it can.
pub fn Probe.refusal(self, move: Move) -> Refusal? {
  claim (result is none)
    == (move == :wait
      or (@fuel > 0 and innermost_track <= @place.track + move.climb <= outermost_track))

  if move.fuel > @fuel { return :no_fuel }
  if move == :down and @place.track == innermost_track { return :no_lower_track }
  if move == :up and @place.track == outermost_track { return :no_higher_track }
  none
}

// The probe one turn later. It changes track first, and then travels at the new track's speed.
pub fn Probe.after(self, move: Move) -> Probe {
  require @refusal(move) is none
  proved require @refusal(move) is none

  claim 0 <= result.fuel <= @fuel
  claim result.fuel == if result.place.track == @place.track { @fuel } else { @fuel - 1 }

  // The numbers are written out again, so that a slip in a table above is caught.
  claim result.place.track == match move {
    :wait => @place.track
    :down => @place.track - 1
    :up => @place.track + 1
  }

  claim result.place.sector == (@place.sector + [6, 4, 2, 1][result.place.track - 1]) % 24

  track = @place.track + move.climb
  Probe {
    place: Place { track, sector: ahead(@place.sector, speed(track)) },
    fuel: @fuel - move.fuel,
  }
}

// The number of tracks that these moves gain in all.
pub spec fn climb_of(moves: [Move]) -> Int { moves.sum(move => move.climb) }

// The probe has the fuel for all of these moves, and none of them takes it off the board.
pub spec fn Probe.can_finish(self, moves: [Move]) -> Bool {
  moves.count(move => move != :wait) <= @fuel and every done in 0..=moves.size {
    innermost_track <= @place.track + climb_of(moves[..done]) <= outermost_track
  }
}

// The probe can make all of these moves, and they account for the fuel and the track of `end`.
pub spec fn Probe.leads_to(self, moves: [Move], end: Probe) -> Bool {
  @can_finish(moves)
    and end.fuel == @fuel - fuel_for(moves)
    and end.place.track == @place.track + climb_of(moves)
}

// The probe after all of these moves, or none if one of them would be refused.
pub spec fn Probe.after_all(self, moves: [Move]) -> Probe? {
  last = moves.last() else return self
  before = try @after_all(moves[..moves.size - 1])
  if before.refusal(last) is none { before.after(last) } else { none }
}

// Says why the probe can't make all of these moves in a row, or returns none if it can.
pub fn Probe.course_refusal(self, moves: [Move]) -> Refusal? {
  claim (result is none) == @can_finish(moves)

  var probe = self
  for at, move in moves {
    invariant @can_finish(moves[..at])
    invariant probe.fuel == @fuel - fuel_for(moves[..at])
    invariant probe.place.track == @place.track + climb_of(moves[..at])

    if probe.refusal(move) is some(reason) { return reason }
    probe = probe.after(move)
  }

  none
}

// A plan's first move is never refused, and leaves the probe able to fly the rest.
pub proof fn rest_can_be_finished(probe: Probe, plan: [Move]) {
  require probe.can_finish(plan)

  claim if plan.size > 0 {
    probe.refusal(plan[0]) is none and probe.after(plan[0]).can_finish(plan[1..])
  }
}
