// Turns the islands' flows into the numbers that the caller sees.

part of flow

// What has been found so far for each bus, generator and load of a network.
data Report { buses: List<BusResult>, generators: List<GeneratorResult>, served: List<Power> }

// Every island starts dark. `numbers` has each bus's island.
fn Report.dark(network: Network, numbers: [Int]) -> Report {
  Report {
    buses: numbers.map(island => BusResult { island }),
    generators: network.generators.map(generator => {
      GeneratorResult { state: if generator.is_off { :off } else { :tripped } }
    }),
    served: List.filled(network.loads.size, Power {}),
  }
}

fn Report.add_live(edit self, island: Island, flow: IslandFlow) {
  claim @buses.size == old @buses.size
  claim every i, bus in @buses { bus.island == (old @buses)[i].island }

  for i, bus in island.buses { @buses[bus] = live_bus(flow, i, @buses[bus].island) }
  for i, generator in island.generators { @generators[generator] = flow.generators[i] }
  for i, load in island.network.loads {
    @served[island.loads[i]] = Power { mw: load.mw, mvar: load.mvar } * flow.served
  }
}

fn live_bus(flow: IslandFlow, i: Int, island: Int) -> BusResult {
  (voltage, angle_degrees) = (flow.state.magnitudes[i], flow.state.angles[i].to_degrees())
  BusResult { island, is_live: true, voltage, angle_degrees }
}

// Adds the branches and the totals. Returns none if the solution fails its audit.
fn Report.into_solution(take self, network: Network) -> Solution? {
  claim if result is some(solution)
      and rules.is_valid(network)
      and rules.numbers_islands(network, old @buses) {
    rules.is_solution_at_any_voltage(network, solution)
  }

  Report { buses, generators, served } = take self
  branches = network.branches.map(branch => branch_result(branch, buses, network.base_mva))
  served_mw = served.sum(power => power.mw)
  solution = Solution {
    generation_mw: generators.sum(generator => generator.output.mw),
    served_mw,
    loss_mw: branches.sum(branch => branch.at_from.mw + branch.at_to.mw),
    unserved_mw: network.demand_mw() - served_mw,
    buses,
    branches,
    generators,
    served,
  }

  if audit.is_sound(network, solution) { solution } else { none }
}

// Works from the voltages as they're reported, and not from the solver's matrix, so that a mistake
// in either shows as power that doesn't add up.
fn branch_result(branch: Branch, buses: [BusResult], base_mva: F64) -> BranchResult {
  claim rules.describes_branch(branch, buses, result)

  tap_position = branch.transformer?.position else 0
  (from, to) = (buses[branch.from], buses[branch.to])
  if branch.is_open or not from.is_live { return BranchResult { tap_position } }

  // The ideal transformer is at the `from` end, and the impedance comes after it.
  sending = Complex.polar(from.voltage * branch.boost(), from.angle_degrees.to_radians())
  receiving = Complex.polar(to.voltage, to.angle_degrees.to_radians())
  current =
    (sending - receiving) * Complex { re: branch.resistance, im: branch.reactance }.inverse()
  half_charging = Complex { im: branch.charging / 2.0 }
  at_from = power_of(sending, current + sending * half_charging) * base_mva
  at_to = power_of(receiving, receiving * half_charging - current) * base_mva
  busier = max(mva(at_from) / from.voltage, mva(at_to) / to.voltage)
  tap_state = tap_changer.state(branch, buses)
  BranchResult { at_from, at_to, loading: busier / branch.rating_mva, tap_position, tap_state }
}

fn power_of(voltage: Complex, current: Complex) -> Power {
  power = voltage * current.conjugate()
  Power { mw: power.re, mvar: power.im }
}

fn mva(power: Power) -> F64 { power.mw.hypot(power.mvar) }
