// Small games for the other modules' tests.
import random
import ./game { Game, Orders }
import ./orbit { Fuel, Move, Place, Probe, Sector, Track }
import ./plans { Plans, move_at }
import ./plume { Discovery, Eruption, Side, Turn, last_turn }

pub const all_wait: Orders = [:wait, :wait, :wait]

pub fn probe_at(track: Track, sector: Sector, fuel: Fuel) -> Probe {
  Probe { place: Place { track, sector }, fuel }
}

// It has no fuel, and stays on a track with neither plume nor window.
pub fn bystander() -> Probe { probe_at(1, 0, 0) }

pub fn eruption(discovery: Discovery, side: Side, from: Turn, through: Turn) -> Eruption {
  Eruption { discovery, side, from, through }
}

// A game in which both rivals are bystanders.
pub fn alone(petrel: Probe, take eruptions: List<Eruption>, moon: Sector = 0) -> Game {
  Game.new(moon, [petrel, bystander(), bystander()], eruptions)
}

pub fn without_rivals(dealt: Game) -> Game {
  alone(dealt.probe(:petrel), dealt.eruptions, dealt.moon)
}

// Petrel and Skua are after silica. A probe that coasts from sector N of track 3 collects it on
// turn N, and from sector 4 or 5 it reaches the window on turn 10.
pub fn silica_race(petrel: Probe, skua: Probe) -> Game {
  Game.new(0, [petrel, skua, bystander()], [eruption(:silica, :outer, 1, 9)])
}

// Plays the orders, with a wait in place of any move that a probe can't make.
pub fn play(start: Game, turns: [Orders]) -> Game {
  var state = start
  for wishes in turns {
    if state.is_over() { break }
    var orders = wishes
    for i, probe in state.probes {
      if probe.refusal(orders[i]) is not none { orders[i] = :wait }
    }

    state = state.next(orders)
  }

  state
}

pub fn coast(start: Game, turns: Int) -> Game { play(start, List.filled(turns, all_wait)) }

// Petrel makes these moves, while the rivals coast.
pub fn fly(start: Game, moves: [Move]) -> Game {
  play(start, moves.map(move => [move, :wait, :wait]))
}

// The moves that each team will make, in the order of Team.all.
pub type Courses = [List<Move>; 3]

pub fn orders_at(all: Courses, step: Size) -> Orders {
  [move_at(all[0], step), move_at(all[1], step), move_at(all[2], step)]
}

pub fn plans_in(all: Courses) -> Plans { Plans { skua: all[1], fulmar: all[2] } }

// A game that's under way, with random courses from there to its last turn. The probes start close
// to the moon and to each other, so that many of these games have cargo, races and dead heats.
pub fn crowded(seed: Int) -> (Game, Courses) {
  var rng = random.new(seed), eruptions = List<Eruption>()
  for index, discovery in Discovery.all.first_items(6) {
    from = rng.between(1, 1 + index * index)
    eruptions.push(eruption(discovery, Side.all[rng.below(2)], from, from + rng.below(12)))
  }

  moon = rng.below(24)
  probes = [near(moon, edit rng), near(moon, edit rng), near(moon, edit rng)]
  var state = Game.new(moon, probes, eruptions)
  opening = courses(state, edit rng)
  for step in 0..rng.below(12) { state = play(state, [orders_at(opening, step)]) }
  onward = courses(state, edit rng)
  (state, onward)
}

// The probe will meet the moon within five turns, if it coasts.
fn near(moon: Sector, edit rng: random.Rng) -> Probe {
  gap = rng.between(1, 5)
  (track, offset) = if rng.below(3) == 0 { (2, -gap) } else { (3, gap) }
  probe_at(track, (moon + offset).floor_mod(24), rng.between(2, 8))
}

fn courses(state: Game, edit rng: random.Rng) -> Courses {
  var all: Courses = [[], [], []]
  for i, start in state.probes {
    var probe = start
    for _ in state.turn..last_turn {
      wish = if rng.below(5) == 0 { Move.all[rng.below(3)] } else { Move.wait }
      move = if probe.refusal(wish) is none { wish } else { Move.wait }
      all[i].push(move)
      probe = probe.after(move)
    }
  }

  all
}
