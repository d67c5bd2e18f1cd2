// What there is to discover, and when it's in the spray.
import random

pub const last_turn = 48
pub const discovery_count = 10

const first_eruption = 4
const turns_between_eruptions = 4
const shortest_eruption = 5
const longest_eruption = 7

// Turn 0 is the start, before anyone has moved.
pub type Turn = Int where 0 <= it <= last_turn

pub table Discovery | points: Int | meaning: Str {
  salt              | 2           | "a salty ocean lies under the ice"
  soda              | 2           | "the ocean is alkaline"
  argon             | 2           | "water is washing through the rocky core"
  ammonia           | 3           | "the ocean has its own antifreeze"
  silica            | 3           | "there are hot vents on the sea floor"
  methane           | 3           | "something down there is making gas"
  cyanide           | 4           | "the first steps to amino acids are there"
  hydrogen          | 4           | "there is food enough for microbes"
  organics          | 5           | "large carbon molecules float on the sea"
  phosphate         | 6           | "life's scarcest ingredient is plentiful"
}

// Which side of the moon a jet sprays on.
pub table Side | track: Int {
  inner        | 2
  outer        | 3
}

// A discovery is in the spray on one side of the moon, from one turn through another.
pub data Eruption { discovery: Discovery, side: Side, from: Turn, through: Turn }

pub fn Eruption.reaches(self, track: Int, turn: Int) -> Bool {
  track == @side.track and @from <= turn <= @through
}

// Gives each discovery one eruption, in order of time. Most neighbors overlap, so that the teams
// have to choose, and the last one starts early enough to be reported.
pub fn schedule(edit rng: random.Rng) -> List<Eruption> {
  var discoveries = Discovery.all.map(discovery => discovery)
  rng.shuffle(edit discoveries)

  var eruptions = List<Eruption>()
  for index, discovery in discoveries {
    from = first_eruption + index * turns_between_eruptions - rng.below(3)
    side = if rng.below(2) == 0 { Side.inner } else { Side.outer }
    through = from + rng.between(shortest_eruption, longest_eruption) - 1
    eruptions.push(Eruption { discovery, side, from, through })
  }

  eruptions
}

test "every discovery erupts once, in order of time" (seed: u32) {
  var rng = random.new(seed)
  eruptions = schedule(edit rng)
  expect Discovery.all.size == discovery_count
  expect Discovery.all.all(wanted => eruptions.count(each => each.discovery == wanted) == 1)
  expect eruptions.map(eruption => eruption.from).is_sorted()
  expect eruptions.all(eruption => 0 < eruption.from <= eruption.through < last_turn)
}
