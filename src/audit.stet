// Checks a solution before anyone sees it. It reads only the numbers that the caller would get, and
// every test is written so that a NaN fails it.

import ./network { Generator, Load, Network }
import ./rules
import ./solution { BusResult, GeneratorResult, Power, Solution }

// How closely power has to add up, in MW or MVAr.
const tolerance = 0.001

pub fn is_sound(network: Network, solution: Solution) -> Bool {
  claim if result {
    rules.balances_in_total(solution) and rules.balances_at_every_bus(network, solution)
  }

  claim if result { rules.respects_limits(network.generators, solution) }
  claim if result { rules.pulls_together(network.generators, solution) }

  claim if result {
    rules.fits(network, solution) and rules.respects_demand(network, solution)
  }

  claim if result and rules.is_valid(network) and rules.has_true_islands(network, solution) {
    rules.has_true_live_buses(network, solution)
  }

  if solution.buses.size != network.buses.size
      or solution.branches.size != network.branches.size
      or solution.generators.size != network.generators.size
      or solution.served.size != network.loads.size {
    return false
  }

  for i, generator in network.generators {
    if not is_within_limits(generator, solution.generators[i]) { return false }
  }

  for i, load in network.loads {
    if not is_within_demand(load, solution.buses[load.bus], solution.served[i]) { return false }
  }

  is_live_where_fed(network, solution)
    and pulls_together(network, solution)
    and adds_up_in_total(solution)
    and adds_up_at_every_bus(network, solution)
}

fn is_within_limits(generator: Generator, found: GeneratorResult) -> Bool {
  if found.state is :off | :tripped { return found.output.mw == 0.0 and found.output.mvar == 0.0 }
  not generator.is_off
    and generator.min_mw <= found.output.mw <= generator.max_mw
    and generator.min_mvar <= found.output.mvar <= generator.max_mvar
}

fn pulls_together(network: Network, solution: Solution) -> Bool {
  proved require rules.fits(network, solution)

  claim if result { rules.pulls_together(network.generators, solution) }

  var giving = Set<Int>(), absorbing = Set<Int>()
  for i, generator in network.generators {
    invariant every j, unit in network.generators[..i] {
      if unit.min_mvar <= 0.0 <= unit.max_mvar {
        (if solution.generators[j].output.mvar > 0.0 { giving.has(unit.bus) })
          and if solution.generators[j].output.mvar < 0.0 { absorbing.has(unit.bus) }
      }
    }

    if not generator.min_mvar <= 0.0 <= generator.max_mvar { continue }
    mvar = solution.generators[i].output.mvar
    if mvar > 0.0 { giving.add(generator.bus) }
    if mvar < 0.0 { absorbing.add(generator.bus) }
  }

  not giving.has_any(absorbing)
}

fn is_within_demand(load: Load, bus: BusResult, served: Power) -> Bool {
  0.0 <= served.mw <= if load.is_off or not bus.is_live { 0.0 } else { load.mw }
}

fn is_live_where_fed(network: Network, solution: Solution) -> Bool {
  proved require rules.fits(network, solution)

  claim if result and rules.is_valid(network) and rules.has_true_islands(network, solution) {
    rules.has_true_live_buses(network, solution)
  }

  var fed_islands = Set<Int>()
  for i, generator in network.generators {
    invariant every island: Int {
      fed_islands.has(island) == any j in 0..i {
        rules.is_source(network.generators[j], solution.generators[j])
          and solution.buses.get(network.generators[j].bus)?.island == island
      }
    }

    is_running = not generator.is_off and solution.generators[i].state is not :off | :tripped
    if is_running and generator.max_mw > 0.0 {
      fed_islands.add(solution.buses[generator.bus].island)
    }
  }

  solution.buses.all(bus => bus.is_live == fed_islands.has(bus.island))
}

fn adds_up_in_total(solution: Solution) -> Bool {
  (solution.generation_mw - solution.served_mw - solution.loss_mw).abs() <= tolerance
}

fn adds_up_at_every_bus(network: Network, solution: Solution) -> Bool {
  proved require rules.fits(network, solution)

  claim if result { rules.balances_at_every_bus(network, solution) }

  size = network.buses.size
  made = totals_by_bus(
    size,
    network.generators.map(unit => unit.bus),
    solution.generators.map(unit => unit.output),
  )
  used = totals_by_bus(size, network.loads.map(load => load.bus), solution.served)
  at_from = totals_by_bus(
    size,
    network.branches.map(line => line.from),
    solution.branches.map(flow => flow.at_from),
  )
  at_to = totals_by_bus(
    size,
    network.branches.map(line => line.to),
    solution.branches.map(flow => flow.at_to),
  )
  for i, bus in solution.buses {
    var surplus = made[i] - used[i] - at_from[i] - at_to[i]
    surplus.mvar += network.buses[i].shunt_mvar * (bus.voltage * bus.voltage)
    if not (surplus.mw.abs() <= tolerance and surplus.mvar.abs() <= tolerance) { return false }
  }

  true
}

fn totals_by_bus(bus_count: Size, buses: [Int], powers: [Power]) -> List<Power> {
  claim result.size == bus_count
  claim every bus, total in result { identical(total, rules.total_at(bus, buses, powers)) }

  var totals = List.filled(bus_count, Power {})
  for i, at in buses { totals[at] += powers[i] }

  totals
}
