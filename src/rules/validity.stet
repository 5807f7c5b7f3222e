// Which networks make sense.

part of rules

pub spec fn is_valid(network: Network) -> Bool {
  opaque

  bus_count = network.buses.size
  is_usable(network.base_mva)
    and network.base_mva > 0.0
    and (every bus in network.buses { is_valid_bus(bus) })
    and (every branch in network.branches { is_valid_branch(branch, bus_count) })
    and (every unit in network.generators { is_valid_generator(unit, bus_count) })
    and every load in network.loads { is_valid_load(load, bus_count) }
}

// The part that a refusal names is there, and makes no sense.
pub spec fn is_at_fault(network: Network, why: Invalid) -> Bool {
  bus_count = network.buses.size
  match why.part {
    :network => not (is_usable(network.base_mva) and network.base_mva > 0.0)
    :bus => network.buses.get(why.index) is some(bus) and not is_valid_bus(bus)
    :branch =>
      network.branches.get(why.index) is some(branch) and not is_valid_branch(branch, bus_count)
    :generator =>
      network.generators.get(why.index) is some(unit) and not is_valid_generator(unit, bus_count)
    :load => network.loads.get(why.index) is some(load) and not is_valid_load(load, bus_count)
  }
}

// It isn't NaN, infinite or too large to square.
pub spec fn is_usable(number: F64) -> Bool { (number * number).is_finite() }

pub spec fn is_valid_bus(bus: Bus) -> Bool {
  is_usable(bus.min_voltage)
    and is_usable(bus.max_voltage)
    and is_usable(bus.shunt_mvar)
    and 0.0 < bus.min_voltage <= bus.max_voltage
}

pub spec fn is_valid_branch(branch: Branch, bus_count: Int) -> Bool {
  0 <= branch.from < bus_count
    and 0 <= branch.to < bus_count
    and branch.from != branch.to
    and is_usable(branch.resistance)
    and branch.resistance >= 0.0
    and is_usable(branch.reactance)
    and branch.reactance > 0.0
    and is_usable(branch.charging)
    and branch.charging >= 0.0
    and is_usable(branch.rating_mva)
    and branch.rating_mva > 0.0
    and if branch.transformer is some(tap) { is_valid_transformer(tap) }
}

pub spec fn is_valid_transformer(tap: Transformer) -> Bool {
  is_usable(tap.ratio)
    and tap.ratio > 0.0
    and is_usable(tap.step)
    and tap.step >= 0.0
    and is_usable(tap.target_voltage)
    and is_usable(tap.deadband)
    and tap.min_position <= tap.position <= tap.max_position
    and 1.0 + tap.step * F64(tap.min_position) > 0.0
    and if tap.is_automatic {
      tap.step > 0.0 and tap.target_voltage > 0.0 and tap.deadband >= 0.0
    }
}

pub spec fn is_valid_generator(unit: Generator, bus_count: Int) -> Bool {
  0 <= unit.bus < bus_count
    and is_usable(unit.min_mw)
    and is_usable(unit.scheduled_mw)
    and is_usable(unit.max_mw)
    and 0.0 <= unit.min_mw <= unit.scheduled_mw <= unit.max_mw
    and is_usable(unit.min_mvar)
    and is_usable(unit.max_mvar)
    and unit.min_mvar <= unit.max_mvar
    and is_usable(unit.target_voltage)
    and unit.target_voltage > 0.0
}

pub spec fn is_valid_load(load: Load, bus_count: Int) -> Bool {
  0 <= load.bus < bus_count
    and is_usable(load.mw)
    and is_usable(load.mvar)
    and load.mw >= 0.0
    and load.shed_order >= 0
}
