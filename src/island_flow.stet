// Solves one island, whose generators hold their buses' voltages while their MVAr limits allow.

import ./complex { Complex }
import ./dispatch { Dispatch }
import ./network { Network }
import ./newton { Circuit, Injection, State }
import ./solution { GeneratorResult, Power, Reason }
import ./stations { Mode, MvarLimits, Pace, Station }

pub data IslandFlow {
  state: State,
  stations: Map<Int, Station>,
  generators: List<GeneratorResult>,
  // The fraction of each load that's served.
  served: F64,
  limits: MvarLimits = :kept,
}

// Some generator on the island has to be able to make MW. If they can't turn down to the supply,
// their outputs don't add up to it, and the caller has to trip one.
pub fn solve(island: Network) -> IslandFlow fails Reason {
  // Holding a target that's far out of a station's reach may have no solution, though the island
  // has one with that station at its limit.
  settle_from_targets(island) catch reason {
    settle_stations(island, guess_modes(island), :all_at_once) catch _ { fail reason }
  }
}

pub fn solve_without_mvar_limits(island: Network) -> IslandFlow fails Reason {
  flow = settle_stations(island, stations.of(island.generators, :lifted), :all_at_once)
  IslandFlow { ..flow, limits: :lifted }
}

// Estimates the island's demand and losses, from a flow in which it had one more generator. It
// takes one step for each change of modes, and returns none if those don't settle.
pub fn estimate_supply(island: Network, before: IslandFlow, edit circuit: Circuit) -> F64? {
  if dispatch.capacity_mw(island.generators) == 0.0 { return none }
  demand_mw = island.demand_mw()
  var state = copy before.state, by_bus = stations.of(island.generators, before.limits)
  var tried = Set<List<Mode>>()
  for bus, edit station in by_bus {
    station.mode = before.stations.get(bus)?.mode else panic("a trip adds no station")
  }

  while tried.add(by_bus.map((_, station) => station.mode)) {
    is_held = hold_targets(edit state, by_bus)
    shares = dispatch.spread(island.generators, demand_mw, state.supply_mw)
    needed_mvar = circuit.estimate(edit state, is_held, injections(island, by_bus, shares))
    if stations.adjust(edit by_bus, state.magnitudes, needed_mvar, :all_at_once) { continue }
    losses_mw = circuit.losses_mw(state)
    return if losses_mw.is_finite() { demand_mw + losses_mw } else { none }
  }

  none
}

fn settle_from_targets(island: Network) -> IslandFlow fails Reason {
  // The slower pace finds a few solutions that the quick one overshoots.
  settle_stations(island, stations.of(island.generators), :all_at_once) catch :mvar_limits {
    settle_stations(island, stations.of(island.generators), :worst_first)
  }
}

// Returns the stations in the modes that fit a rough estimate, which can't fail as a solution can.
fn guess_modes(island: Network) -> Map<Int, Station> {
  demand_mw = island.demand_mw()
  shares = dispatch.spread(island.generators, demand_mw, demand_mw)
  var circuit = Circuit.new(island)
  var by_bus = stations.of(island.generators), tried = Set<List<Mode>>()
  while tried.add(by_bus.map((_, station) => station.mode)) {
    var state = State.flat(island.buses.size, demand_mw)
    is_held = hold_targets(edit state, by_bus)
    needed_mvar = circuit.estimate(edit state, is_held, injections(island, by_bus, shares))
    if not stations.adjust(edit by_bus, state.magnitudes, needed_mvar, :all_at_once) { break }
  }

  by_bus
}

// Puts the bus of each station that's holding at its target, and returns which buses those are.
fn hold_targets(edit state: State, by_bus: Map<Int, Station>) -> List<Bool> {
  var is_held = List.filled(state.magnitudes.size, false)
  for bus, station in by_bus {
    if station.mode is not :holding { continue }
    is_held[bus] = true
    state.magnitudes[bus] = station.target_voltage
  }

  is_held
}

// Solves the island again and again, until no station changes its mode or the modes repeat.
fn settle_stations(island: Network, take by_bus: Map<Int, Station>, pace: Pace) -> IslandFlow
    fails Reason {
  demand_mw = island.demand_mw()
  capacity_mw = dispatch.capacity_mw(island.generators)
  var circuit = Circuit.new(island), state = State.flat(island.buses.size, demand_mw)
  var tried = Set<List<Mode>>()
  while tried.add(by_bus.map((_, station) => station.mode)) {
    is_held = hold_targets(edit state, by_bus)

    // After the first round, it's known that the island could be solved with more MVAr.
    reason = if tried.size == 1 { Reason.diverged } else { Reason.mvar_limits }
    needed_mvar = circuit.balance(edit state, is_held, supply_mw => {
      injections(island, by_bus, dispatch.spread(island.generators, demand_mw, supply_mw))
    }) catch _ {
      fail reason
    }

    if stations.adjust(edit by_bus, state.magnitudes, needed_mvar, pace) { continue }
    losses_mw = state.supply_mw - demand_mw
    if losses_mw > capacity_mw { fail Reason.mw_limits }

    shares = dispatch.spread(island.generators, demand_mw, state.supply_mw)
    if circuit.is_past_collapse(state, is_held, injections(island, by_bus, shares)) { fail reason }

    // A cut can pass off a collapse as a shortage, in which making more MW would serve less. So the
    // state also has to be stable with that demand fixed, and the generators taking up any change.
    if state.supply_mw > capacity_mw {
      uncut = dispatch.spread(island.generators, demand_mw, capacity_mw)
      if circuit.is_past_collapse(state, is_held, injections(island, by_bus, uncut)) { fail reason }
    }

    generators = generator_results(island, by_bus, shares, needed_mvar)
    return IslandFlow { state, stations: by_bus, generators, served: shares.served.value }
  }

  fail Reason.mvar_limits
}

fn injections(island: Network, by_bus: Map<Int, Station>, shares: Dispatch) -> List<Injection> {
  var injections = List.filled(island.buses.size, Injection {})
  for bus, station in by_bus { injections[bus].power.im = station.fixed_mvar() }
  for i, generator in island.generators {
    injections[generator.bus].power.re += shares.outputs_mw[i].value
    injections[generator.bus].slope.re += shares.outputs_mw[i].slope
  }

  for load in island.loads {
    demand = Complex { re: load.mw, im: load.mvar }
    injections[load.bus].power -= demand * shares.served.value
    injections[load.bus].slope -= demand * shares.served.slope
  }

  injections
}

fn generator_results(
  island: Network,
  by_bus: Map<Int, Station>,
  shares: Dispatch,
  needed_mvar: [F64],
) -> List<GeneratorResult> {
  List.filled_by(island.generators.size, i => {
    generator = island.generators[i]
    station = by_bus.get(generator.bus) else panic("every generator has a station")
    mvar = station.share_of(generator, needed_mvar[generator.bus])

    // This only takes off the margin, since an island whose supply is out of reach isn't reported.
    mw = shares.outputs_mw[i].value.clamp(generator.min_mw, generator.max_mw)
    GeneratorResult { state: station.mode.state, output: Power { mw, mvar } }
  })
}
