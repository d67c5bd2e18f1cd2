// Small games for the other modules' tests.
import ./game { Game, Orders }
import ./orbit { Fuel, Place, Probe, Sector, Track }
import ./plume { Discovery, Eruption, Side, Turn }

pub fn probe_at(track: Track, sector: Sector, fuel: Fuel) -> Probe {
  Probe { place: Place { track, sector }, fuel }
}

// It has no fuel, and stays on a track with neither plume nor window.
pub fn bystander() -> Probe { probe_at(1, 0, 0) }

pub fn eruption(discovery: Discovery, side: Side, from: Turn, through: Turn) -> Eruption {
  Eruption { discovery, side, from, through }
}

// Plays the orders, with a wait in place of any move that a probe can't make.
pub fn play(start: Game, turns: [Orders]) -> Game {
  var state = start
  for wishes in turns {
    if state.is_over() { break }
    var orders = wishes
    for i, probe in state.probes {
      if probe.refusal(orders[i]) is not none { orders[i] = :wait }
    }

    state = state.next(orders)
  }

  state
}

pub fn coast(start: Game, turns: Int) -> Game { play(start, List.filled(turns, game.all_wait)) }
