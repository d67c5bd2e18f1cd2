// What the three searches share, and why there are three.
//
// Each goes a turn at a time. It adds every legal move to each flight that it has so far, and then
// thins out those that are in the same situation, since they have the same prospects. They differ
// in what they're after, and so in what belongs to a situation.
//
// - navigator.stet serves the rivals, who choose their plans by it, and guess the player's. They do
//   that after every turn, so it has to be quick: it flies one probe alone, by its own copy of the
//   rules. It knows the others only as reports to beat, and so can't settle a dead heat.
// - advice.stet serves `advise` and `follow`. It's after the most points, from any discoveries. It
//   plays the real game against the rivals' plans, since a dead heat goes by every team's points,
//   and so by what the flight took from them earlier.
// - races.stet serves `route` and the warnings. It's after the discoveries that were named, and has
//   to show a flight even if it's beaten to them. So the navigator flies each one as if it had no
//   rivals, and the real game is played beside it, to tell which races it wins.
//
// Of several equally good flights, each search keeps the first that it meets. So the order in which
// they try moves and keep flights decides what's printed, and what the rivals plan.
import ./plume { Discovery, discovery_count }
import ./record { Record, Team }

// The team that has been credited with each discovery, in the order of Discovery.all.
pub type Winners = [Team?; discovery_count]

// A discovery that isn't relevant is given no winner, so that it can't tell two situations apart.
pub fn winners(record: Record, is_relevant: fn(Discovery) -> Bool) -> Winners {
  var teams: Winners = [none; discovery_count]
  for first in record.firsts {
    discovery = first.sample.discovery
    if is_relevant(discovery) { teams[Int(discovery)] = first.sample.team }
  }

  teams
}

// Keeps only the item with the most merit in each situation, which is what makes a search small.
// They're in the order that their situations were first met.
pub fn best_in_each_situation<T: Copy + Equal, S: Key + Copy, M: Ordered>(
  items: [T],
  situation: fn(T) -> S,
  merit: fn(T) -> M,
) -> List<T> {
  claim every item in result { items.has(item) }

  var best = Map<S, Int>()
  for index, item in items {
    edit held = best.get_or_insert(situation(item), index)
    if merit(item) > merit(items[held]) { held = index }
  }

  best.values().map(index => items[index])
}

test "each situation keeps the first of its best items, in the order that they were met" {
  items = [("b", 1, "low"), ("a", 2, "first"), ("b", 3, "high"), ("a", 2, "second")]
  kept = best_in_each_situation(items, item => "{item.0}", item => item.1)
  expect kept.map(item => item.2) == ["high", "first"]
}
