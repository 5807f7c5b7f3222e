// Solves one island, whose generators hold their buses' voltages.

import ./complex { Complex }
import ./dispatch { Dispatch }
import ./network { Generator, Network }
import ./newton { Circuit, Injection, State }
import ./solution { GeneratorResult, Power, Reason }

pub data IslandFlow {
  state: State,
  generators: List<GeneratorResult>,
  // The fraction of each load that's served.
  served: F64,
}

// The generators at one bus, which control its voltage together.
data Station { target_voltage: F64, min_mvar: F64, max_mvar: F64, mvar: F64 = 0.0 }

// The island's generators have to be able to make some MW.
pub fn solve(island: Network) -> IslandFlow fails Reason {
  demand_mw = island.loads.sum(load => load.mw)
  var circuit = Circuit.new(island), state = State.flat(island.buses.size, demand_mw)
  var stations = stations_of(island.generators)
  var is_held = List.filled(island.buses.size, false)
  for bus, station in stations {
    is_held[bus] = true
    state.magnitudes[bus] = station.target_voltage
  }

  needed_mvar = circuit.balance(edit state, is_held, supply_mw => {
    injections(island, dispatch.spread(island.generators, demand_mw, supply_mw))
  }) catch _ {
    fail Reason.diverged
  }

  for bus, edit station in stations { station.mvar = needed_mvar[bus] }
  Dispatch { outputs_mw, served } = dispatch.spread(island.generators, demand_mw, state.supply_mw)
  generators = List.filled_by(island.generators.size, i => {
    station = stations.get(island.generators[i].bus) else panic("every generator has a station")
    station.result_for(island.generators[i], outputs_mw[i].value)
  })

  IslandFlow { state, generators, served: served.value }
}

fn stations_of(generators: [Generator]) -> Map<Int, Station> {
  var stations = Map<Int, Station>()
  for generator in generators {
    empty = Station { target_voltage: 0.0, min_mvar: 0.0, max_mvar: 0.0 }
    edit station = stations.get_or_insert(generator.bus, empty)
    station.target_voltage = max(station.target_voltage, generator.target_voltage)
    station.min_mvar += generator.min_mvar
    station.max_mvar += generator.max_mvar
  }

  stations
}

fn injections(island: Network, shares: Dispatch) -> List<Injection> {
  var injections = List.filled(island.buses.size, Injection {})
  for i, generator in island.generators {
    injections[generator.bus].power.re += shares.outputs_mw[i].value
    injections[generator.bus].slope.re += shares.outputs_mw[i].slope
  }

  for load in island.loads {
    demand = Complex { re: load.mw, im: load.mvar }
    injections[load.bus].power -= demand * shares.served.value
    injections[load.bus].slope -= demand * shares.served.slope
  }

  injections
}

// A station's generators are all at the same fraction of their MVAr ranges.
fn Station.result_for(self, generator: Generator, mw: F64) -> GeneratorResult {
  range = @max_mvar - @min_mvar
  fraction = if range > 0.0 { (@mvar - @min_mvar) / range } else { 0.0 }
  mvar = generator.min_mvar + fraction * (generator.max_mvar - generator.min_mvar)
  GeneratorResult { state: :holding_voltage, output: Power { mw, mvar } }
}
