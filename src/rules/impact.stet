// The numbers that are reported for an outage.

part of rules

pub spec fn has_true_readings(impact: Impact, network: Network, after: Solution) -> Bool {
  opaque

  identical(impact.stress, stress(network, after))
    and is_highest_loading(impact.highest_loading, after.branches)
    and is_lowest_voltage(impact.lowest_voltage, after.buses)
}

pub spec fn stress(network: Network, solution: Solution) -> F64 {
  with_voltage_stress(overload_stress(solution.branches), network.buses, solution.buses)
}

// A 10% overload weighs 1.
pub spec fn overload_stress(branches: [BranchResult]) -> F64 {
  claim result >= 0.0

  last = branches.last() else return 0.0
  rest = overload_stress(branches[..branches.size - 1])
  if last.loading <= 1.00001 { rest } else { rest + weight(last.loading - 1.0, 0.1) }
}

// So does a live bus that's 0.02 outside its limits. The weights are added to `start` in order.
pub spec fn with_voltage_stress(start: F64, limits: [Bus], buses: [BusResult]) -> F64 {
  claim if start >= 0.0 { result >= 0.0 }

  last = buses.last() else return start
  rest = with_voltage_stress(start, limits, buses[..buses.size - 1])
  Bus { min_voltage, max_voltage, .. } = limits.get(buses.size - 1) else return rest
  if not last.is_live or min_voltage - 0.00001 <= last.voltage <= max_voltage + 0.00001 {
    return rest
  }

  rest + weight(min_voltage - last.voltage, 0.02) + weight(last.voltage - max_voltage, 0.02)
}

spec fn weight(excess: F64, unit: F64) -> F64 {
  if excess > 0.0 { (excess / unit) * (excess / unit) } else { 0.0 }
}

pub spec fn is_highest_loading(reading: Reading?, branches: [BranchResult]) -> Bool {
  Reading { index, value } = reading else return not any branch in branches { branch.loading > 0.0 }
  value > 0.0
    and identical(branches.get(index)?.loading, value)
    and not any branch in branches { branch.loading > value }
}

pub spec fn is_lowest_voltage(reading: Reading?, buses: [BusResult]) -> Bool {
  Reading { index, value } = reading else return not any bus in buses { bus.is_live }
  0 <= index < buses.size
    and buses[index].is_live
    and identical(buses[index].voltage, value)
    and not any bus in buses { bus.is_live and bus.voltage < value }
}
