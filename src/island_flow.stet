// Solves one island, whose generators hold their buses' voltages while their MVAr limits allow.

import ./complex { Complex }
import ./dispatch { Dispatch }
import ./islands { Island }
import ./network { Network }
import ./newton { Circuit, Injection, State }
import ./solution { GeneratorResult, Power, Reason }
import ./stations { Mode, Pace, Station }

const no_mvar_limit = 1e150

pub data IslandFlow {
  state: State,
  generators: List<GeneratorResult>,
  // The fraction of each load that's served.
  served: F64,
}

// Removes generators from the island until the rest can turn down far enough. Returns none if the
// island is dark, because none that can make MW is left.
pub fn solve(edit island: Island) -> IslandFlow? fails Reason {
  // With no load, a plant that can't idle has to trip, whatever the losses.
  if island.loads.is_empty() {
    while dispatch.generator_to_trip(island.network.generators, 0.0) is some(i) {
      trip(edit island, i)
    }
  }

  while dispatch.capacity_mw(island.network.generators) > 0.0 {
    flow = find_flow(island.network) catch reason {
      // The cause may be a plant that would have tripped.
      i = surplus_generator(island.network) else fail reason
      trip(edit island, i)
      continue
    }

    i = dispatch.generator_to_trip(island.network.generators, flow.state.supply_mw) else return flow
    trip(edit island, i)
  }

  none
}

fn trip(edit island: Island, generator: Int) {
  island.generators.remove(generator)
  island.network.generators.remove(generator)
}

// Returns a generator that has to trip, in an island that has no solution while it runs.
fn surplus_generator(island: Network) -> Int? {
  demand_mw = island.loads.sum(load => load.mw)
  suspect = try dispatch.generator_to_trip(island.generators, demand_mw)

  // The losses may take up the surplus, so find them with the MVAr limits lifted.
  var unlimited = stations.of(island.generators)
  for _, edit station in unlimited {
    (station.min_mvar, station.max_mvar) = (-no_mvar_limit, no_mvar_limit)
  }

  flow = settle_stations(island, unlimited, :all_at_once) catch _ {
    // A trip mustn't hide a collapse, so allow for losses as large as the demand.
    _ = try dispatch.generator_to_trip(island.generators, 2.0 * demand_mw)
    return suspect
  }

  dispatch.generator_to_trip(island.generators, flow.state.supply_mw)
}

fn find_flow(island: Network) -> IslandFlow fails Reason {
  // Holding a target that's far out of a station's reach may have no solution, though the island
  // has one with that station at its limit.
  settle_from_targets(island) catch reason {
    settle_stations(island, guess_modes(island), :all_at_once) catch _ { fail reason }
  }
}

fn settle_from_targets(island: Network) -> IslandFlow fails Reason {
  // The slower pace finds a few solutions that the quick one overshoots.
  settle_stations(island, stations.of(island.generators), :all_at_once) catch :mvar_limits {
    settle_stations(island, stations.of(island.generators), :worst_first)
  }
}

// Returns the stations in the modes that fit a rough estimate, which can't fail as a solution can.
fn guess_modes(island: Network) -> Map<Int, Station> {
  demand_mw = island.loads.sum(load => load.mw)
  shares = dispatch.spread(island.generators, demand_mw, demand_mw)
  var circuit = Circuit.new(island)
  var by_bus = stations.of(island.generators), tried = Set<List<Mode>>()
  while tried.add(by_bus.map((_, station) => station.mode)) {
    var state = State.flat(island.buses.size, demand_mw)
    is_held = hold_targets(edit state, by_bus)
    needed_mvar = circuit.estimate(edit state, is_held, injections(island, by_bus, shares))
    if not stations.adjust(edit by_bus, state.magnitudes, needed_mvar, :all_at_once) { break }
  }

  by_bus
}

// Puts the bus of each station that's holding at its target, and returns which buses those are.
fn hold_targets(edit state: State, by_bus: Map<Int, Station>) -> List<Bool> {
  var is_held = List.filled(state.magnitudes.size, false)
  for bus, station in by_bus {
    if station.mode is not :holding { continue }
    is_held[bus] = true
    state.magnitudes[bus] = station.target_voltage
  }

  is_held
}

// Solves the island again and again, until no station changes its mode or the modes repeat.
fn settle_stations(island: Network, take by_bus: Map<Int, Station>, pace: Pace) -> IslandFlow
    fails Reason {
  demand_mw = island.loads.sum(load => load.mw)
  capacity_mw = dispatch.capacity_mw(island.generators)
  var circuit = Circuit.new(island), state = State.flat(island.buses.size, demand_mw)
  var tried = Set<List<Mode>>()
  while tried.add(by_bus.map((_, station) => station.mode)) {
    is_held = hold_targets(edit state, by_bus)

    // After the first round, it's known that the island could be solved with more MVAr.
    reason = if tried.size == 1 { Reason.diverged } else { Reason.mvar_limits }
    needed_mvar = circuit.balance(edit state, is_held, supply_mw => {
      injections(island, by_bus, dispatch.spread(island.generators, demand_mw, supply_mw))
    }) catch _ {
      fail reason
    }

    if stations.adjust(edit by_bus, state.magnitudes, needed_mvar, pace) { continue }
    losses_mw = state.supply_mw - demand_mw
    if losses_mw > capacity_mw { fail Reason.mw_limits }

    shares = dispatch.spread(island.generators, demand_mw, state.supply_mw)
    if circuit.is_past_collapse(state, is_held, injections(island, by_bus, shares)) { fail reason }

    // A cut can pass off a collapse as a shortage, in which making more MW would serve less. So the
    // state also has to be stable with that demand fixed, and the generators taking up any change.
    if state.supply_mw > capacity_mw {
      uncut = dispatch.spread(island.generators, demand_mw, capacity_mw)
      if circuit.is_past_collapse(state, is_held, injections(island, by_bus, uncut)) { fail reason }
    }

    generators = generator_results(island, by_bus, shares, needed_mvar)
    return IslandFlow { state, generators, served: shares.served.value }
  }

  fail Reason.mvar_limits
}

fn injections(island: Network, by_bus: Map<Int, Station>, shares: Dispatch) -> List<Injection> {
  var injections = List.filled(island.buses.size, Injection {})
  for bus, station in by_bus { injections[bus].power.im = station.fixed_mvar() }
  for i, generator in island.generators {
    injections[generator.bus].power.re += shares.outputs_mw[i].value
    injections[generator.bus].slope.re += shares.outputs_mw[i].slope
  }

  for load in island.loads {
    demand = Complex { re: load.mw, im: load.mvar }
    injections[load.bus].power -= demand * shares.served.value
    injections[load.bus].slope -= demand * shares.served.slope
  }

  injections
}

fn generator_results(
  island: Network,
  by_bus: Map<Int, Station>,
  shares: Dispatch,
  needed_mvar: [F64],
) -> List<GeneratorResult> {
  List.filled_by(island.generators.size, i => {
    generator = island.generators[i]
    station = by_bus.get(generator.bus) else panic("every generator has a station")
    mvar = station.share_of(generator, needed_mvar[generator.bus])

    // This only takes off the margin, since an island whose supply is out of reach isn't reported.
    mw = shares.outputs_mw[i].value.clamp(generator.min_mw, generator.max_mw)
    GeneratorResult { state: station.mode.state, output: Power { mw, mvar } }
  })
}
