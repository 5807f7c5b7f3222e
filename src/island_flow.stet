// Solves one island, whose generators hold their buses' voltages while their MVAr limits allow.

import ./complex { Complex }
import ./dispatch { Dispatch }
import ./network { Network }
import ./newton { Circuit, Injection, State }
import ./solution { GeneratorResult, Power, Reason }
import ./stations { Mode, MvarLimits, Pace, Station }

pub data IslandFlow {
  state: State,
  stations: Map<Int, Station>,
  generators: List<GeneratorResult>,
  // The fraction of each load that's served.
  served: F64,
  limits: MvarLimits = :kept,
}

// A search for the stations' modes, and for the voltages that go with them.
data Search {
  island: read Network,
  demand_mw: F64,
  by_bus: Map<Int, Station>,
  state: State,
  // How many sets of modes have been tried.
  rounds: Int = 0,
  // These two are from the latest round, and have an entry for each bus.
  is_held: List<Bool> = [],
  needed_mvar: List<F64> = [],
}

// Some generator on the island has to be able to make MW. If they can't turn down to the supply,
// their outputs don't add up to it, and the caller has to trip one.
pub fn solve(island: Network) -> IslandFlow fails Reason {
  // Holding a target that's far out of a station's reach may have no solution, though the island
  // has one with that station at its limit.
  solve_from_targets(island) catch reason {
    solve_from(island, guess_modes(island), :all_at_once) catch _ { fail reason }
  }
}

pub fn solve_without_mvar_limits(island: Network) -> IslandFlow fails Reason {
  flow = solve_from(island, stations.of(island.generators, :lifted), :all_at_once)
  IslandFlow { ..flow, limits: :lifted }
}

// Estimates the island's demand and losses, from a flow in which it had one more generator. It
// takes one step for each change of modes, and returns none if those don't settle.
pub fn estimate_supply(island: Network, before: IslandFlow, edit circuit: Circuit) -> F64? {
  if dispatch.capacity_mw(island.generators) == 0.0 { return none }
  var by_bus = stations.of(island.generators, before.limits)
  for bus, edit station in by_bus {
    station.mode = before.stations.get(bus)?.mode else panic("a trip adds no station")
  }

  var search = Search { island, demand_mw: island.demand_mw(), by_bus, state: before.state }
  has_settled = search.find_modes(:all_at_once, (edit round) => {
    round.estimate(round.shares(), edit circuit)
  })

  if not has_settled { return none }
  losses_mw = circuit.losses_mw(search.state)
  if losses_mw.is_finite() { search.demand_mw + losses_mw } else { none }
}

fn solve_from_targets(island: Network) -> IslandFlow fails Reason {
  // The slower pace finds a few solutions that the quick one overshoots.
  solve_from(island, stations.of(island.generators), :all_at_once) catch :mvar_limits {
    solve_from(island, stations.of(island.generators), :worst_first)
  }
}

// Returns the stations in the modes that fit a rough estimate, which can't fail as a solution can.
// They're only a guess, so they'll do even if they don't settle.
fn guess_modes(island: Network) -> Map<Int, Station> {
  var circuit = Circuit.new(island), search = Search.flat(island, stations.of(island.generators))
  shares = search.shares()
  _ = search.find_modes(:all_at_once, (edit round) => {
    round.state = State.flat(island.buses.size, round.demand_mw)
    round.estimate(shares, edit circuit)
  })

  search.by_bus
}

// Solves the island, starting with the stations in the modes that they're given in.
fn solve_from(island: Network, take by_bus: Map<Int, Station>, pace: Pace) -> IslandFlow
    fails Reason {
  var circuit = Circuit.new(island), search = Search.flat(island, by_bus)
  has_settled = search.find_modes(pace, (edit round) => round.balance(edit circuit))
  if not has_settled { fail Reason.mvar_limits }

  losses_mw = search.state.supply_mw - search.demand_mw
  if losses_mw > dispatch.capacity_mw(island.generators) { fail Reason.mw_limits }

  shares = search.shares()
  if search.is_past_collapse(shares, edit circuit) { fail search.reason_for_failure() }
  search.into_flow(shares)
}

fn Search.flat(island: Network, take by_bus: Map<Int, Station>) -> Search {
  demand_mw = island.demand_mw()
  Search { island, demand_mw, by_bus, state: State.flat(island.buses.size, demand_mw) }
}

// Each round calls `find_voltages`, and then changes the modes that don't fit what it found.
// Returns true once they all fit, or false if they repeat.
fn Search.find_modes<E>(edit self, pace: Pace, find_voltages: fn(edit Search) fails E) -> Bool {
  var tried = Set<List<Mode>>()
  while tried.add(@by_bus.map((_, station) => station.mode)) {
    @rounds += 1
    find_voltages(edit self)
    if not stations.adjust(edit @by_bus, @state.magnitudes, @needed_mvar, pace) { return true }
  }

  false
}

// Finds the voltages at which power balances, with the stations in their present modes.
fn Search.balance(edit self, edit circuit: Circuit) fails Reason {
  @hold_targets()
  @needed_mvar = circuit.balance(edit @state, @is_held, supply_mw => {
    injections(@island, @by_bus, dispatch.spread(@island.generators, @demand_mw, supply_mw))
  }) catch _ {
    fail @reason_for_failure()
  }
}

// Takes just one step toward those voltages.
fn Search.estimate(edit self, shares: Dispatch, edit circuit: Circuit) {
  @hold_targets()
  @needed_mvar = circuit.estimate(edit @state, @is_held, injections(@island, @by_bus, shares))
}

// Puts the bus of each station that's holding at its target.
fn Search.hold_targets(edit self) {
  @is_held = List.filled(@island.buses.size, false)
  for bus, station in @by_bus {
    if station.mode is not :holding { continue }
    @is_held[bus] = true
    @state.magnitudes[bus] = station.target_voltage
  }
}

// How the generators share the supply, as it now stands.
fn Search.shares(self) -> Dispatch {
  dispatch.spread(@island.generators, @demand_mw, @state.supply_mw)
}

// After the first round, it's known that the island could be solved with more MVAr.
fn Search.reason_for_failure(self) -> Reason {
  if @rounds == 1 { :diverged } else { :mvar_limits }
}

fn Search.is_past_collapse(self, shares: Dispatch, edit circuit: Circuit) -> Bool {
  if circuit.is_past_collapse(@state, @is_held, injections(@island, @by_bus, shares)) {
    return true
  }

  // A cut can pass off a collapse as a shortage, in which making more MW would serve less. So the
  // state also has to be stable with that demand fixed, and the generators taking up any change.
  capacity_mw = dispatch.capacity_mw(@island.generators)
  if @state.supply_mw <= capacity_mw { return false }
  uncut = dispatch.spread(@island.generators, @demand_mw, capacity_mw)
  circuit.is_past_collapse(@state, @is_held, injections(@island, @by_bus, uncut))
}

fn Search.into_flow(take self, shares: Dispatch) -> IslandFlow {
  generators = List.filled_by(@island.generators.size, i => {
    generator = @island.generators[i]
    station = @by_bus.get(generator.bus) else panic("every generator has a station")
    mvar = station.share_of(generator, @needed_mvar[generator.bus])

    // This only takes off the margin, since an island whose supply is out of reach isn't reported.
    mw = shares.outputs_mw[i].value.clamp(generator.min_mw, generator.max_mw)
    GeneratorResult { state: station.mode.state, output: Power { mw, mvar } }
  })

  IslandFlow { state: @state, stations: @by_bus, generators, served: shares.served.value }
}

fn injections(island: Network, by_bus: Map<Int, Station>, shares: Dispatch) -> List<Injection> {
  var injections = List.filled(island.buses.size, Injection {})
  for bus, station in by_bus { injections[bus].power.im = station.fixed_mvar() }
  for i, generator in island.generators {
    injections[generator.bus].power.re += shares.outputs_mw[i].value
    injections[generator.bus].slope.re += shares.outputs_mw[i].slope
  }

  for load in island.loads {
    demand = Complex { re: load.mw, im: load.mvar }
    injections[load.bus].power -= demand * shares.served.value
    injections[load.bus].slope -= demand * shares.served.slope
  }

  injections
}
