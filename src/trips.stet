// Trips an island's plants one at a time, until the rest can turn down to its demand and losses.
//
// The choice goes by the losses after each plant's trip, which take a solve to find. So each plant
// starts at the best rank that it could have, and is only tried once it's ahead of all the others.

import ./island_flow { IslandFlow }
import ./islands { Island }
import ./network { Generator, Network }
import ./newton { Circuit }
import ./solution { Reason }
import ./trips/trial { Trial, exceeds }

// With more plants than this that could trip, solving for each at every step would be slow. So
// estimates rule most of them out.
const few_plants = 6

// A plant that could trip, and what the others could then make.
data Candidate { index: Int, plant: Generator, others_min_mw: F64, others_max_mw: F64 }

// The candidate with the lowest rank trips, and a tie goes to the earlier one.
type Rank = (Bool, Bool, F64, F64)

// Removes the generators that trip from the island, and solves it. Returns none if it's dark,
// because none that can make MW is left.
pub fn solve(edit island: Island) -> IslandFlow? fails Reason {
  // With no load, a plant that can't idle has to trip, whatever the losses.
  if island.loads.is_empty() {
    plants = candidates_of(island.network.generators)
    for candidate in reverse plants { trip(edit island, candidate.index) }
  }

  var now = Trial.of(island.network)
  if now.has_surplus() { now = end_surplus(edit island, now) }
  match take now {
    :dark => none
    :solved(flow, _) => flow
    :failed(failure) => fail failure.reason
  }
}

fn end_surplus(edit island: Island, start: Trial) -> Trial {
  whole = copy island
  var now = copy start, circuit = Circuit.new(island.network)
  has_many = candidates_of(island.network.generators).size > few_plants
  while now.has_surplus() {
    (i, after) = choose(island.network, now, has_many, edit circuit)
    trip(edit island, i)
    now = after
  }

  // An estimate may have passed over a plant, and that must never cost a town its supply.
  trip_count = whole.generators.size - island.generators.size
  if trip_count == 1 or not now.cuts_demand() { return now }
  (i, after) = single_trip(whole.network, start, edit circuit) else return now
  island = whole
  trip(edit island, i)
  after
}

fn trip(edit island: Island, generator: Int) {
  island.generators.remove(generator)
  island.network.generators.remove(generator)
}

fn without(island: Network, generator: Int) -> Network {
  var rest = copy island
  rest.generators.remove(generator)
  rest
}

// `supply_mw` is the demand and the losses after its trip.
fn Candidate.rank(self, supply_mw: F64) -> Rank { @best_rank(supply_mw, supply_mw) }

// Its rank is no better than this, for any supply from `low_mw` to `high_mw`.
fn Candidate.best_rank(self, low_mw: F64, high_mw: F64) -> Rank {
  is_needed = exceeds(low_mw, @others_max_mw)
  leaves_surplus = exceeds(@others_min_mw, high_mw)
  by_minimum = if leaves_surplus { -@plant.min_mw } else { @plant.min_mw }
  (is_needed, leaves_surplus, by_minimum, @plant.max_mw)
}

// Returns the plant that trips next, and what the island does without it.
fn choose(island: Network, now: Trial, may_estimate: Bool, edit circuit: Circuit) -> (Int, Trial) {
  demand_mw = island.demand_mw()
  supply_mw = now.supply_mw() else demand_mw
  candidates = candidates_of(island.generators)
  var ranks = List<Rank>(), trials = Map<Int, Trial>()
  for candidate in candidates {
    swing_mw = if may_estimate {
      likely_swing(island, demand_mw, now, candidate, edit circuit)
    } else {
      F64.infinity()
    }

    ranks.push(candidate.best_rank(max(supply_mw - swing_mw, demand_mw), supply_mw + swing_mw))
  }

  loop {
    best = ranks.find_min_by(rank => rank) else panic("a surplus comes from some plant's minimum")
    index = candidates[best].index
    if trials.swap_remove(index) is some(after) { return (index, after) }
    after = Trial.of(without(island, index))
    ranks[best] = candidates[best].rank(after.supply_mw() else supply_mw)
    trials[index] = after
  }
}

// How far a trip could move the losses, either way. It's only estimated closely where that could
// improve the plant's rank, which is seldom until the last trips.
fn likely_swing(
  island: Network,
  demand_mw: F64,
  now: Trial,
  candidate: Candidate,
  edit circuit: Circuit,
) -> F64 {
  flow = now.flow_for_losses() else return demand_mw
  supply_mw = max(flow.state.supply_mw, demand_mw)
  rough_mw = rough_swing(demand_mw, flow, candidate)
  could_end_surplus = supply_mw < candidate.others_min_mw <= supply_mw + rough_mw
  could_be_spared = demand_mw < candidate.others_max_mw < supply_mw
  if not could_end_surplus and not could_be_spared { return rough_mw }
  close_swing(island, flow, candidate, edit circuit) else rough_mw
}

// This lets the losses grow by all that the plant gave, and by ten plants' shares of them.
fn rough_swing(demand_mw: F64, flow: IslandFlow, candidate: Candidate) -> F64 {
  output = flow.generators[candidate.index].output
  output.mw.hypot(output.mvar) + 10.0 * share_of_losses(demand_mw, flow)
}

fn share_of_losses(demand_mw: F64, flow: IslandFlow) -> F64 {
  (flow.state.supply_mw - demand_mw) / F64(flow.generators.size)
}

// This is twice the change in a quick estimate of the flow without the plant. A plant's share of
// the losses is added, since the estimate isn't exact where its changes cancel out.
fn close_swing(
  island: Network,
  flow: IslandFlow,
  candidate: Candidate,
  edit circuit: Circuit,
) -> F64? {
  after_mw = try island_flow.estimate_supply(without(island, candidate.index), flow, edit circuit)
  2.0 * (after_mw - flow.state.supply_mw).abs() + share_of_losses(island.demand_mw(), flow)
}

// Returns the best plant whose trip alone serves the whole island. It solves for each, unless both
// estimates say that its trip would leave a surplus.
fn single_trip(island: Network, now: Trial, edit circuit: Circuit) -> (Int, Trial)? {
  var candidates = candidates_of(island.generators)
  candidates.sort_by(candidate => (candidate.plant.min_mw, candidate.plant.max_mw))
  for candidate in candidates {
    if now.flow_for_losses() is some(flow) {
      surplus_mw = candidate.others_min_mw - flow.state.supply_mw
      if exceeds(surplus_mw, rough_swing(island.demand_mw(), flow, candidate))
          and close_swing(island, flow, candidate, edit circuit) is some(swing_mw)
          and exceeds(surplus_mw, swing_mw) {
        continue
      }
    }

    after = Trial.of(without(island, candidate.index))
    if after.serves_all() { return (candidate.index, after) }
  }

  none
}

fn candidates_of(generators: [Generator]) -> List<Candidate> {
  minimums = sums_of_others(generators.map(generator => generator.min_mw))
  maximums = sums_of_others(generators.map(generator => generator.max_mw))
  var candidates = List<Candidate>()
  for index, plant in generators {
    if plant.min_mw == 0.0 { continue }
    (others_min_mw, others_max_mw) = (minimums[index], maximums[index])
    candidates.push(Candidate { index, plant, others_min_mw, others_max_mw })
  }

  candidates
}

// Nothing is subtracted from a total, since a huge number that stands for no limit would swamp it.
fn sums_of_others(numbers: [F64]) -> List<F64> {
  var sums = List<F64>(), earlier = 0.0, later = 0.0
  for number in numbers {
    sums.push(earlier)
    earlier += number
  }

  for i, number in reverse numbers {
    sums[i] += later
    later += number
  }

  sums
}
