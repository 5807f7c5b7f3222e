// Checks a solution before anyone sees it. It reads only the numbers that the caller would get, and
// every test is written so that a NaN fails it.

import ./network { Generator, Load, Network }
import ./rules
import ./solution { GeneratorResult, Power, Solution }

// How closely power has to add up, in MW or MVAr.
const tolerance = 0.001

pub fn is_sound(network: Network, solution: Solution) -> Bool {
  claim if result {
    rules.adds_up(solution) and rules.respects_limits(network.generators, solution)
  }

  claim if result { rules.fits(network, solution) }

  if solution.buses.size != network.buses.size
      or solution.branches.size != network.branches.size
      or solution.generators.size != network.generators.size
      or solution.served.size != network.loads.size {
    return false
  }

  for i, generator in network.generators {
    if not is_within_limits(generator, solution.generators[i]) { return false }
  }

  for i, load in network.loads {
    if not is_within_demand(load, solution.served[i]) { return false }
  }

  adds_up_in_total(solution) and adds_up_at_every_bus(network, solution)
}

fn is_within_limits(generator: Generator, found: GeneratorResult) -> Bool {
  if found.state is :off | :tripped { return found.output.mw == 0.0 and found.output.mvar == 0.0 }
  not generator.is_off
    and generator.min_mw <= found.output.mw <= generator.max_mw
    and generator.min_mvar <= found.output.mvar <= generator.max_mvar
}

fn is_within_demand(load: Load, served: Power) -> Bool {
  0.0 <= served.mw <= if load.is_off { 0.0 } else { load.mw }
}

fn adds_up_in_total(solution: Solution) -> Bool {
  (solution.generation_mw - solution.served_mw - solution.loss_mw).abs() <= tolerance
}

fn adds_up_at_every_bus(network: Network, solution: Solution) -> Bool {
  var surpluses = List.filled_by(network.buses.size, i => {
    Power { mvar: network.buses[i].shunt_mvar * solution.buses[i].voltage.powi(2) }
  })

  for i, generator in network.generators {
    surpluses[generator.bus] += solution.generators[i].output
  }

  for i, load in network.loads { surpluses[load.bus] -= solution.served[i] }
  for i, branch in network.branches {
    surpluses[branch.from] -= solution.branches[i].at_from
    surpluses[branch.to] -= solution.branches[i].at_to
  }

  surpluses.all(surplus => surplus.mw.abs() <= tolerance and surplus.mvar.abs() <= tolerance)
}
