// The measures of harm. `before` is the live grid's solution, and `after` is an outage's.

part of outages

// Each of these adds 1 to the stress. Twice as much adds 4, so one bad problem outweighs a few
// slight ones.
const overload_unit = 0.1
const voltage_unit = 0.02

data Harm { severity: Severity, impact: Impact }

fn harm_of(network: Network, branch: Int, before: Solution, after: Solution) -> Harm {
  proved require rules.fits(network, before), rules.fits(network, after)
  proved require rules.is_valid(network),
    rules.has_true_connections(rules.without(network, branch), after)

  claim if result.severity is :harmless { rules.cuts_nothing_off(network, branch, before, after) }
  claim if result.severity is :isolates {
    not rules.cuts_nothing_off(network, branch, before, after)
  }

  claim if rules.keeps_within_limits(network, after) { result.impact.stress == 0.0 }
  claim rules.has_true_readings(result.impact, network, after)

  lost_mw = lost_demand_mw(network, before, after)
  severity: Severity = if lost_mw is not none {
    :loses_demand
  } else if is_beyond_limits(network, after) {
    :beyond_limits
  } else if isolates(network, branch, before, after) {
    :isolates
  } else {
    :harmless
  }

  impact = Impact {
    lost_mw: lost_mw else 0.0,
    stress: stress_of(network, after),
    highest_loading: highest_loading(after.branches),
    lowest_voltage: lowest_voltage(after.buses),
  }

  Harm { severity, impact }
}

// It's none if the outage doesn't count as losing demand.
fn lost_demand_mw(network: Network, before: Solution, after: Solution) -> F64? {
  proved require rules.fits(network, before), rules.fits(network, after)

  claim (result is not none) == rules.loses_demand(network, before, after)
  claim if result is some(mw) { identical(mw, rules.lost_mw(before, after)) }
  claim if result is some(mw) and rules.serves_finite_mw(before) and rules.serves_finite_mw(after) {
    mw >= 0.0
  }

  var lost_mw = 0.0
  for i, served in after.served { lost_mw += max(before.served[i].mw - served.mw, 0.0) }

  // A town that wants nothing just now is still cut off.
  is_cut_off = network.loads.any(load => not load.is_off and goes_dark(load.bus, before, after))
  if is_cut_off or lost_mw > demand_margin_mw { lost_mw } else { none }
}

// A live bus goes dark, or the branch was live and was the last path between its ends.
fn isolates(network: Network, branch: Int, before: Solution, after: Solution) -> Bool {
  for bus in 0..network.buses.size {
    if goes_dark(bus, before, after) { return true }
  }

  (from, to) = (network.branches[branch].from, network.branches[branch].to)
  before.buses[from].is_live and after.buses[from].island != after.buses[to].island
}

fn goes_dark(bus: Int, before: Solution, after: Solution) -> Bool {
  before.buses[bus].is_live and not after.buses[bus].is_live
}

fn is_beyond_limits(network: Network, solution: Solution) -> Bool {
  proved require rules.fits(network, solution)

  claim result == not rules.keeps_within_limits(network, solution)

  for i, bus in solution.buses {
    if is_outside(network.buses[i], bus) { return true }
  }

  solution.branches.any(is_overloaded)
}

fn highest_loading(branches: [BranchResult]) -> Reading? {
  claim rules.is_highest_loading(result, branches)

  var highest: Reading? = none
  for index, branch in branches {
    if branch.loading > (highest?.value else 0.0) {
      highest = Reading { index, value: branch.loading }
    }
  }

  highest
}

fn lowest_voltage(buses: [BusResult]) -> Reading? {
  claim rules.is_lowest_voltage(result, buses)

  var lowest: Reading? = none
  for index, bus in buses {
    if not bus.is_live { continue }
    if lowest is some(found) and not bus.voltage < found.value { continue }
    lowest = Reading { index, value: bus.voltage }
  }

  lowest
}

fn stress_of(network: Network, solution: Solution) -> F64 {
  proved require rules.fits(network, solution)

  claim identical(result, rules.stress(network, solution))
  claim if rules.keeps_within_limits(network, solution) { result == 0.0 }

  var stress = 0.0
  for i, branch in solution.branches {
    invariant identical(stress, rules.overload_stress(solution.branches[..i]))

    if is_overloaded(branch) { stress += penalty(branch.loading - 1.0, overload_unit) }
  }

  spec overloads = stress
  for i, bus in solution.buses {
    invariant identical(
      stress,
      rules.with_voltage_stress(overloads, network.buses, solution.buses[..i]),
    )

    limits = network.buses[i]
    if not is_outside(limits, bus) { continue }
    stress += penalty(limits.min_voltage - bus.voltage, voltage_unit)
    stress += penalty(bus.voltage - limits.max_voltage, voltage_unit)
  }

  stress
}

fn penalty(excess: F64, unit: F64) -> F64 {
  if excess > 0.0 { (excess / unit).powi(2) } else { 0.0 }
}
