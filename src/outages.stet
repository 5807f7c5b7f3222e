// Tries losing each closed branch in turn, and ranks the consequences.

import ./margins { demand_margin_mw, is_outside, is_overloaded }
import ./network { Network }
import ./rules
import ./shedding
import ./solution { BranchResult, BusResult, NoSolution, Solution }
import ./taps

// An outage has the first of these that applies, and they're ranked in this order.
pub type Severity =
  | unsolved
  // A connected town goes dark, or the loads lose more than 0.001 MW in all.
  | loses_demand
  // Afterward some loading is above 1.00001, or some voltage is more than 0.00001 beyond a limit.
  | beyond_limits
  // Part of the grid is separated or goes dark, though no demand is lost.
  | isolates
  | harmless

// The grid after an outage, once its taps have come to rest.
pub data Impact {
  // Demand that's served now, and wouldn't be. It's 0 unless the severity is `loses_demand`.
  lost_mw: F64,
  // The overloads and bad voltages, weighed together. It's 0 if there are none.
  stress: F64,
  // It's none if no branch carries anything.
  highest_loading: Reading?,
  // It's none if every bus is dark.
  lowest_voltage: Reading?,
}

// A value, and the position of the branch or the bus that has it.
pub data Reading { index: Int, value: F64 }

pub data Outage {
  branch: Int,
  severity: Severity,
  // An unsolved outage has none, since zeros would make it look harmless.
  impact: Impact?,
  // What the plan for an unsolved outage sheds. It's none if there's no plan, and for any other
  // outage.
  shed_mw: F64? = none,
}

// Each of these adds 1 to the stress. Twice as much adds 4, so one bad problem outweighs a few
// slight ones.
const overload_unit = 0.1
const voltage_unit = 0.02

// Returns the worst first: by severity, then by lost demand, stress, highest loading and
// position. Of the unsolved, those with no plan are worst, and then those that shed the most.
pub fn rank(network: Network) -> List<Outage> fails NoSolution {
  proved require rules.is_valid(network)

  claim succeeds == (taps.settle(network) succeeds)
  claim if succeeds { rules.is_complete(network, result) }

  claim if succeeds { rules.is_worst_first(result) }
  claim if succeeds {
    now = taps.settle(network).solution
    every outage in result { is_judged_by_trial(outage, network, now) }
  }

  claim if succeeds {
    now = taps.settle(network).solution
    every outage in result { rules.is_taken_seriously(outage, network, now) }
  }

  claim if succeeds {
    every outage in result { reports_its_plan(outage, network) }
  }

  before = taps.settle(network).solution
  var outages = List<Outage>()
  for index, branch in network.branches {
    invariant every outage in outages { 0 <= outage.branch < index }

    // Each closed branch so far has been tried once.
    invariant every i in 0..index {
      outages.count(outage => outage.branch == i) == if network.branches[i].is_open { 0 } else { 1 }
    }

    // Each has been judged fairly.
    invariant every outage in outages { is_judged_by_trial(outage, network, before) }

    // None that cuts off a town is harmless.
    invariant every outage in outages { rules.is_taken_seriously(outage, network, before) }

    // Each unsolved one has its plan's MW.
    invariant every outage in outages { reports_its_plan(outage, network) }

    // They're ready to be sorted.
    invariant every outage in outages { is_comparable(outage) }

    // They're in order of branch, so none is there twice.
    invariant every j, later in outages {
      every i in 0..j { outages[i].branch < later.branch }
    }

    if not branch.is_open { outages.push(try_outage(network, before, index)) }
  }

  sort_worst_first(edit outages)
  outages
}

fn sort_worst_first(edit outages: List<Outage>) {
  proved require every outage in outages { is_comparable(outage) }
  proved require every j, later in outages {
    every i in 0..j { outages[i].branch < later.branch }
  }

  claim is_permutation(outages, old outages)
  claim rules.is_worst_first(outages)

  outages.sort_by(outage => {
    severity = Int(outage.severity)
    impact = outage.impact else {
      mw = outage.shed_mw else return (severity, 0.0, 0.0, 0.0, outage.branch)
      return (severity, 1.0, -(mw * 1e3).round(), 0.0, outage.branch)
    }

    loading = impact.highest_loading?.value else 0.0

    // The figures are rounded, or their last digits would settle what the next figure should.
    (
      severity,
      -(impact.lost_mw * 1e3).round(),
      -(impact.stress * 1e4).round(),
      -(loading * 1e5).round(),
      outage.branch,
    )
  })
}

// None of the numbers that it's sorted by is NaN.
spec fn is_comparable(outage: Outage) -> Bool {
  impact =
    outage.impact else return outage.severity is :unsolved and (outage.shed_mw else 0.0) >= 0.0
  outage.severity is not :unsolved
    and impact.lost_mw >= 0.0
    and impact.stress >= 0.0
    and (impact.highest_loading?.value else 0.0) >= 0.0
}

spec fn serves_finite_mw(solution: Solution) -> Bool {
  every power in solution.served { power.mw.is_finite() }
}

// The outage is judged by the network with its branch open, once the taps have come to rest.
pub spec fn is_judged_by_trial(outage: Outage, network: Network, before: Solution) -> Bool {
  opaque

  trial = rules.without(network, outage.branch)
  if not rules.is_valid(trial) { return false }
  if taps.settle(trial) returns settled {
    rules.is_fair(outage, network, before, settled.solution) and taps.has_solutions_ahead(trial)
  } else {
    taps.settle(trial) fails _ and rules.is_fair(outage, network, before, none)
  }
}

// Only an unsolved outage has a `shed_mw`, which is that of the plan with its branch open.
pub spec fn reports_its_plan(outage: Outage, network: Network) -> Bool {
  if outage.severity is not :unsolved { return outage.shed_mw is none }
  is_planned_mw(outage.shed_mw, rules.without(network, outage.branch))
}

spec fn is_planned_mw(shed_mw: F64?, trial: Network) -> Bool {
  opaque

  rules.is_valid(trial)
    and (if shedding.plan(trial) returns plan { identical(shed_mw, plan.shed_mw) })
    and if shedding.plan(trial) fails _ { shed_mw is none }
}

fn try_outage(network: Network, before: Solution, branch: Int) -> Outage {
  proved require rules.is_valid(network), rules.fits(network, before)
  proved require rules.has_true_connections(network, before), 0 <= branch < network.branches.size
  proved require serves_finite_mw(before)

  claim result.branch == branch and is_comparable(result)
  claim rules.is_taken_seriously(result, network, before)
  claim is_judged_by_trial(result, network, before)
  claim reports_its_plan(result, network)

  after = solve_without(network, branch) else {
    shed_mw = shed_mw_without(network, branch)
    return Outage { branch, severity: :unsolved, impact: none, shed_mw }
  }

  proof rules.only_a_last_path_separates(network, branch, before)
  severity = severity_of(network, branch, before, after)
  Outage { branch, severity, impact: impact_of(network, before, after) }
}

fn solve_without(network: Network, branch: Int) -> Solution? {
  proved require rules.is_valid(network)

  claim if result is some(solution) { rules.fits(network, solution) and serves_finite_mw(solution) }
  claim if result is some(solution) {
    rules.has_true_connections(rules.without(network, branch), solution)
  }

  claim if result is some(solution) {
    identical(solution, taps.settle(rules.without(network, branch)).solution)
  }

  claim if result is none { taps.settle(rules.without(network, branch)) fails _ }

  settled = taps.settle(opened(network, branch)) catch _ { return none }
  settled.solution
}

// What the plan for an unsolved outage sheds, if there is one.
fn shed_mw_without(network: Network, branch: Int) -> F64? {
  proved require rules.is_valid(network)
  proved require taps.settle(rules.without(network, branch)) fails _

  claim is_planned_mw(result, rules.without(network, branch))
  claim if result is some(mw) { mw >= 0.0 }

  // With nothing to shed, planning would only repeat the solve that has just failed.
  if not network.loads.any(shedding.can_shed) { return none }
  plan = shedding.plan(opened(network, branch)) catch _ { return none }
  plan.shed_mw
}

fn opened(network: Network, branch: Int) -> Network {
  claim identical(result, rules.without(network, branch))

  var reduced = copy network
  reduced.branches[branch].is_open = true
  reduced
}

fn severity_of(network: Network, branch: Int, before: Solution, after: Solution) -> Severity {
  proved require rules.fits(network, before), rules.fits(network, after)
  proved require rules.is_valid(network),
    rules.has_true_connections(rules.without(network, branch), after)

  claim if result is :harmless { rules.cuts_nothing_off(network, branch, before, after) }
  claim if result is :isolates { not rules.cuts_nothing_off(network, branch, before, after) }

  if lost_demand_mw(network, before, after) is not none { return :loses_demand }
  if is_beyond_limits(network, after) { return :beyond_limits }
  for bus in 0..network.buses.size {
    if goes_dark(bus, before, after) { return :isolates }
  }

  (from, to) = (network.branches[branch].from, network.branches[branch].to)
  is_split = after.buses[from].island != after.buses[to].island
  if is_split and before.buses[from].is_live { :isolates } else { :harmless }
}

// It's none if the outage doesn't count as losing demand.
fn lost_demand_mw(network: Network, before: Solution, after: Solution) -> F64? {
  proved require rules.fits(network, before), rules.fits(network, after)

  claim (result is not none) == rules.loses_demand(network, before, after)
  claim if result is some(mw) { identical(mw, rules.lost_mw(before, after)) }
  claim if result is some(mw) and serves_finite_mw(before) and serves_finite_mw(after) { mw >= 0.0 }

  var lost_mw = 0.0
  for i, served in after.served { lost_mw += max(before.served[i].mw - served.mw, 0.0) }

  // A town that wants nothing just now is still cut off.
  is_cut_off = network.loads.any(load => not load.is_off and goes_dark(load.bus, before, after))
  if is_cut_off or lost_mw > demand_margin_mw { lost_mw } else { none }
}

fn goes_dark(bus: Int, before: Solution, after: Solution) -> Bool {
  before.buses[bus].is_live and not after.buses[bus].is_live
}

fn is_beyond_limits(network: Network, solution: Solution) -> Bool {
  proved require rules.fits(network, solution)

  claim result == not rules.keeps_within_limits(network, solution)

  for i, bus in solution.buses {
    if is_outside(network.buses[i], bus) { return true }
  }

  solution.branches.any(is_overloaded)
}

fn impact_of(network: Network, before: Solution, after: Solution) -> Impact {
  proved require rules.fits(network, before), rules.fits(network, after)

  claim if rules.keeps_within_limits(network, after) { result.stress == 0.0 }
  claim rules.has_true_readings(result, network, after)

  Impact {
    lost_mw: lost_demand_mw(network, before, after) else 0.0,
    stress: stress_of(network, after),
    highest_loading: highest_loading(after.branches),
    lowest_voltage: lowest_voltage(after.buses),
  }
}

fn highest_loading(branches: [BranchResult]) -> Reading? {
  claim rules.is_highest_loading(result, branches)

  var highest: Reading? = none
  for index, branch in branches {
    if branch.loading > (highest?.value else 0.0) {
      highest = Reading { index, value: branch.loading }
    }
  }

  highest
}

fn lowest_voltage(buses: [BusResult]) -> Reading? {
  claim rules.is_lowest_voltage(result, buses)

  var lowest: Reading? = none
  for index, bus in buses {
    if not bus.is_live { continue }
    if lowest is some(found) and not bus.voltage < found.value { continue }
    lowest = Reading { index, value: bus.voltage }
  }

  lowest
}

fn stress_of(network: Network, solution: Solution) -> F64 {
  proved require rules.fits(network, solution)

  claim identical(result, rules.stress(network, solution))
  claim if rules.keeps_within_limits(network, solution) { result == 0.0 }

  var stress = 0.0
  for i, branch in solution.branches {
    invariant identical(stress, rules.overload_stress(solution.branches[..i]))

    if is_overloaded(branch) { stress += penalty(branch.loading - 1.0, overload_unit) }
  }

  spec overloads = stress
  for i, bus in solution.buses {
    invariant identical(
      stress,
      rules.with_voltage_stress(overloads, network.buses, solution.buses[..i]),
    )

    limits = network.buses[i]
    if not is_outside(limits, bus) { continue }
    stress += penalty(limits.min_voltage - bus.voltage, voltage_unit)
    stress += penalty(bus.voltage - limits.max_voltage, voltage_unit)
  }

  stress
}

fn penalty(excess: F64, unit: F64) -> F64 {
  if excess > 0.0 { (excess / unit).powi(2) } else { 0.0 }
}
