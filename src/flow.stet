// Solves a whole network with its taps where they are, one island at a time.
//
// It always starts from flat voltages, so the answer depends on the network alone, and not on the
// order of the actions that led to it.

import ./audit
import ./complex { Complex }
import ./island_flow { IslandFlow }
import ./islands { Island }
import ./network { Branch, Network }
import ./rules
import ./solution { BranchResult, BusResult, GeneratorResult, NoSolution, Power, Reason, Solution }
import ./tap_changer
import ./trips

// No town runs on less than this, per unit.
const voltage_floor = 0.5

pub fn solve(network: Network) -> Solution fails NoSolution {
  proved require rules.is_valid(network)

  claim if succeeds { rules.is_solution(network, result) }

  var solution = solve_islands(network)
  if not audit.is_sound(network, solution) {
    // Each island with no load passed by itself, but the errors of hundreds can add up.
    solution = solve_islands(network, skips_unloaded: true)
    if not audit.is_sound(network, solution) { fail NoSolution { reason: :failed_check } }
  }

  // The floor is judged last, so that it changes no trip, no cut and no other failure.
  if solution.buses.first_where(is_below_floor) is some(low) {
    first = solution.buses.find_where(bus => bus.island == low.island)
    fail NoSolution { reason: :low_voltage, bus: first }
  }

  solution
}

// It's written so that a NaN can't pass for a safe voltage.
fn is_below_floor(bus: BusResult) -> Bool { bus.is_live and not bus.voltage >= voltage_floor }

fn solve_islands(network: Network, skips_unloaded: Bool = false) -> Solution fails NoSolution {
  proved require rules.is_valid(network)

  claim if succeeds { rules.has_true_totals(network, result) }
  claim if succeeds { rules.has_true_islands(network, result) }
  claim if succeeds { rules.describes_branches(network, result) }

  numbers = islands.number_buses(network)
  var buses = numbers.map(island => BusResult { island })
  var served = List.filled(network.loads.size, Power {})
  var generators = network.generators.map(generator => {
    GeneratorResult { state: if generator.is_off { :off } else { :tripped } }
  })

  var parts = islands.split(network, numbers)
  for edit island in parts {
    if skips_unloaded and island.loads.is_empty() { continue }
    found = solve_island(edit island) catch reason {
      fail NoSolution { reason, bus: island.buses[0] }
    }

    flow = found else continue
    for i, bus in island.buses { buses[bus] = live_bus(flow, i, buses[bus].island) }
    for i, generator in island.generators { generators[generator] = flow.generators[i] }
    for i, load in island.network.loads {
      served[island.loads[i]] = Power { mw: load.mw, mvar: load.mvar } * flow.served
    }
  }

  solution_of(network, buses, generators, served)
}

// Returns none if the island is dark. One with no load goes dark in place of any failure.
fn solve_island(edit island: Island) -> IslandFlow? fails Reason {
  if not island.loads.is_empty() { return trips.solve(edit island) }

  flow = try (trips.solve(edit island) catch _ { none })
  buses = List.filled_by(island.buses.size, i => live_bus(flow, i, 0))
  alone = solution_of(island.network, buses, flow.generators, [])
  if alone.buses.any(is_below_floor) or not audit.is_sound(island.network, alone) { return none }
  flow
}

fn live_bus(flow: IslandFlow, i: Int, island: Int) -> BusResult {
  (voltage, angle_degrees) = (flow.state.magnitudes[i], flow.state.angles[i].to_degrees())
  BusResult { island, is_live: true, voltage, angle_degrees }
}

fn solution_of(
  network: Network,
  take buses: List<BusResult>,
  take generators: List<GeneratorResult>,
  take served: List<Power>,
) -> Solution {
  branches = network.branches.map(branch => branch_result(branch, buses, network.base_mva))
  served_mw = served.sum(power => power.mw)
  Solution {
    generation_mw: generators.sum(generator => generator.output.mw),
    served_mw,
    loss_mw: branches.sum(branch => branch.at_from.mw + branch.at_to.mw),
    unserved_mw: network.demand_mw() - served_mw,
    buses,
    branches,
    generators,
    served,
  }
}

// Works from the voltages as they're reported, and not from the solver's matrix, so that a mistake
// in either shows as power that doesn't add up.
fn branch_result(branch: Branch, buses: [BusResult], base_mva: F64) -> BranchResult {
  claim rules.describes_branch(branch, buses, result)

  tap_position = branch.transformer?.position else 0
  (from, to) = (buses[branch.from], buses[branch.to])
  if branch.is_open or not from.is_live { return BranchResult { tap_position } }

  // The ideal transformer is at the `from` end, and the impedance comes after it.
  sending = Complex.polar(from.voltage * branch.boost(), from.angle_degrees.to_radians())
  receiving = Complex.polar(to.voltage, to.angle_degrees.to_radians())
  current =
    (sending - receiving) * Complex { re: branch.resistance, im: branch.reactance }.inverse()
  half_charging = Complex { im: branch.charging / 2.0 }
  at_from = power_of(sending, current + sending * half_charging) * base_mva
  at_to = power_of(receiving, receiving * half_charging - current) * base_mva
  busier = max(mva(at_from) / from.voltage, mva(at_to) / to.voltage)
  tap_state = tap_changer.state(branch, buses)
  BranchResult { at_from, at_to, loading: busier / branch.rating_mva, tap_position, tap_state }
}

fn power_of(voltage: Complex, current: Complex) -> Power {
  power = voltage * current.conjugate()
  Power { mw: power.re, mvar: power.im }
}

fn mva(power: Power) -> F64 { power.mw.hypot(power.mvar) }
