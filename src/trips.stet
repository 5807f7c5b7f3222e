// Trips an island's plants one at a time, until the rest can turn down to its demand and losses.
//
// `Rank` is the rule for choosing each. The shortcuts for speed are in trips/estimates.stet.

import ./island_flow { IslandFlow }
import ./islands { Island }
import ./network { Network }
import ./solution { Reason }
import ./trips/candidates { Candidate }
import ./trips/estimates { Estimator, SupplyRange }
import ./trips/trial { Trial, exceeds }

// The plant with the lowest rank trips. Ranks are compared field by field, in README.md's steps.
data Rank {
  // 1. Those that the island can spare come first.
  is_needed: Bool,
  // 2. Then those whose trip ends the surplus, from the smallest minimum up. The others go from the
  // largest minimum down, so theirs are negated.
  leaves_surplus: Bool,
  signed_min_mw: F64,
  // 3. A tie goes to the smaller maximum, and then to the earlier generator.
  max_mw: F64,
  index: Int,
}

Rank is Ordered

fn Rank.of(candidate: Candidate, is_needed: Bool, leaves_surplus: Bool) -> Rank {
  Candidate { index, plant, .. } = candidate
  signed_min_mw = if leaves_surplus { -plant.min_mw } else { plant.min_mw }
  Rank { is_needed, leaves_surplus, signed_min_mw, max_mw: plant.max_mw, index }
}

// The best rank that it could have, if the demand and losses after its trip are in this range.
fn Rank.at_best(candidate: Candidate, supply: SupplyRange) -> Rank {
  is_needed = exceeds(supply.low_mw, candidate.others_max_mw)
  leaves_surplus = exceeds(candidate.others_min_mw, supply.high_mw)
  Rank.of(candidate, is_needed, leaves_surplus)
}

// Plants to trip in turn, each by its position among those left, and what the island does then.
data Trips { plants: List<Int>, after: Trial }

// Removes the generators that trip from the island, and solves it. Returns none if it's dark,
// because none that can make MW is left.
pub fn solve(edit island: Island) -> IslandFlow? fails Reason {
  start = Trial.of(island.network)
  if not start.has_surplus() { return start.into_flow() }

  Trips { plants, after } = take choose(island.network, start)
  for plant in plants { island.remove_generator(plant) }
  after.into_flow()
}

// An estimate can pass over the right plant, and that must never cost a town its supply. So several
// trips that end in a cut give way to any one trip that serves the whole island.
fn choose(island: Network, start: Trial) -> Trips {
  var estimator = Estimator.new(island)
  in_turn = trips_in_turn(island, start, edit estimator)
  if in_turn.plants.size == 1 or not in_turn.after.cuts_demand() { return in_turn }
  trip_that_serves_all(island, start, edit estimator) else in_turn
}

fn trips_in_turn(take island: Network, take now: Trial, edit estimator: Estimator) -> Trips {
  var plants = List<Int>()
  while now.has_surplus() {
    (plant, after) = next_trip(island, now, edit estimator)
    plants.push(plant)
    island.generators.remove(plant)
    now = after
  }

  Trips { plants, after: now }
}

// Returns the plant with the lowest rank, and what the island does without it.
//
// A rank goes by the losses after the trip, which take a solve to find. So each plant starts at the
// best rank that it could have, and is only solved for once it's ahead of all the others.
fn next_trip(island: Network, now: Trial, edit estimator: Estimator) -> (Int, Trial) {
  choices = candidates.of(island.generators)
  var ranks = choices.map(each => Rank.at_best(each, estimator.supply_after(island, now, each)))
  var trials = Map<Int, Trial>()
  loop {
    best = ranks.find_min_by(rank => rank) else panic("a surplus comes from some plant's minimum")
    candidate = choices[best]
    if trials.swap_remove(best) is some(after) { return (candidate.index, after) }

    after = Trial.of(candidate.removed_from(island))
    supply_mw = after.supply_mw() else now.supply_mw() else island.demand_mw()
    ranks[best] = Rank.at_best(candidate, SupplyRange { low_mw: supply_mw, high_mw: supply_mw })
    trials[best] = after
  }
}

// A plant whose trip serves the whole island isn't needed and leaves no surplus. So they're tried
// in the order that they'd then have.
fn trip_that_serves_all(island: Network, now: Trial, edit estimator: Estimator) -> Trips? {
  var choices = candidates.of(island.generators)
  choices.sort_by(each => Rank.of(each, is_needed: false, leaves_surplus: false))
  for candidate in choices {
    if estimator.surely_leaves_surplus(island, now, candidate) { continue }
    after = Trial.of(candidate.removed_from(island))
    if after.serves_all() { return Trips { plants: [candidate.index], after } }
  }

  none
}
