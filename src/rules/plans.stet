// What a shedding plan promises. `shed` has the positions of the loads that it disconnects.

part of rules

// Without these loads the network has a solution, in which no island is in trouble.
pub spec fn ends_trouble(network: Network, shed: [Int]) -> Bool {
  opaque

  reduced = after_shedding(network, shed)
  is_valid(reduced)
    and taps.settle(reduced) returns settled
    and has_no_trouble(reduced, shed, settled.solution)
}

// The plan sheds only what it may, that ends the trouble, and its numbers are those of doing so.
pub spec fn is_plan_for(network: Network, found: Plan) -> Bool {
  opaque

  reduced = after_shedding(network, found.loads)
  may_shed(network, found.loads)
    and identical(found.shed_mw, demand_mw(network, found.loads))
    and fits(reduced, found.solution)
    and has_true_connections(reduced, found.solution)
    and has_no_trouble(reduced, found.loads, found.solution)
    and is_valid(reduced)
    and taps.settle(reduced) returns settled
    and identical(found.solution, settled.solution)
}

// None of the loads could be put back by itself without trouble.
pub spec fn needs_each(network: Network, shed: [Int]) -> Bool {
  every i in 0..shed.size { not ends_trouble(network, shed.without(i)) }
}

// The network with those loads disconnected, and nothing else changed.
pub spec fn after_shedding(network: Network, shed: [Int]) -> Network {
  claim if is_valid(network) { is_valid(result) }
  claim result.loads.size == network.loads.size

  last = shed.last() else return network
  rest = after_shedding(network, shed[..shed.size - 1])
  after_one(rest, :disconnect_load(last)) else rest
}

pub proof fn disconnecting_sheds(network: Network, shed: [Int], actions: [Action]) {
  require actions.size == shed.size
  require every i, load in shed {
    0 <= load < network.loads.size and actions[i] == :disconnect_load(load)
  }

  claim identical(after_all(network, actions), after_shedding(network, shed))
  claim if is_valid(network) { can_take(network, actions) }

  if shed.size > 0 {
    disconnecting_sheds(network, shed[..shed.size - 1], actions[..actions.size - 1])
  }
}

// Each is connected, isn't protected, and is named once.
pub spec fn may_shed(network: Network, shed: [Int]) -> Bool {
  every j, index in shed {
    0 <= index < network.loads.size
      and network.loads[index].shed_order != 0
      and not network.loads[index].is_off
      and every i in 0..j { shed[i] != index }
  }
}

pub spec fn demand_mw(network: Network, shed: [Int]) -> F64 {
  claim if is_valid(network) { result >= 0.0 }

  last = shed.last() else return 0.0
  demand_mw(network, shed[..shed.size - 1]) + (network.loads.get(last)?.mw else 0.0)
}

// From here on, `network` has the shed loads disconnected, and `solution` is its solution.

pub spec fn has_no_trouble(network: Network, shed: [Int], solution: Solution) -> Bool {
  every bus in solution.buses { not is_in_trouble(network, shed, solution, bus) }
}

// The island of this bus is in trouble.
pub spec fn is_in_trouble(
  network: Network,
  shed: [Int],
  solution: Solution,
  bus: BusResult,
) -> Bool {
  opaque

  has_overload(network, solution, bus.island)
    or has_low_voltage(network, solution, bus.island)
    or (bus.is_live and not lacking_mw(network.loads, solution, bus.island) <= 0.001)
    or (has_shed_load(network, shed, solution, bus.island)
      and has_dark_load(network, solution, bus.island))
}

pub spec fn is_on(solution: Solution, bus: Int, island: Int) -> Bool {
  0 <= bus < solution.buses.size and solution.buses[bus].island == island
}

pub spec fn has_overload(network: Network, solution: Solution, island: Int) -> Bool {
  fits(network, solution) and any i, branch in network.branches {
    is_on(solution, branch.from, island) and not solution.branches[i].loading <= 1.00001
  }
}

pub spec fn has_low_voltage(network: Network, solution: Solution, island: Int) -> Bool {
  fits(network, solution) and any i, bus in solution.buses {
    bus.island == island
      and bus.is_live
      and not network.buses[i].min_voltage - 0.00001 <= bus.voltage
  }
}

pub spec fn has_shed_load(network: Network, shed: [Int], solution: Solution, island: Int) -> Bool {
  any i in shed {
    0 <= i < network.loads.size and is_on(solution, network.loads[i].bus, island)
  }
}

pub spec fn has_dark_load(network: Network, solution: Solution, island: Int) -> Bool {
  any load in network.loads {
    is_on(solution, load.bus, island) and not load.is_off and not is_live(solution, load.bus)
  }
}

// What the island's connected loads lack in all.
pub spec fn lacking_mw(loads: [Load], solution: Solution, island: Int) -> F64 {
  last = loads.size - 1
  if last < 0 or last >= solution.served.size { return 0.0 }
  rest = lacking_mw(loads[..last], solution, island)
  if loads[last].is_off or not is_on(solution, loads[last].bus, island) { return rest }
  rest + (loads[last].mw - solution.served[last].mw)
}

// The next two are harm that a plan must never do. They say nothing of islands or of trouble.

// No connected town is left dark while it has a path to a load that was shed.
pub spec fn leaves_no_neighbor_dark(network: Network, shed: [Int], solution: Solution) -> Bool {
  opaque

  every town in network.loads {
    every i in shed {
      if not town.is_off
          and 0 <= i < network.loads.size
          and are_connected(network, town.bus, network.loads[i].bus) {
        is_live(solution, town.bus)
      }
    }
  }
}

// Nothing anywhere in the grid is left overloaded, or live and below its minimum.
pub spec fn leaves_nothing_strained(network: Network, solution: Solution) -> Bool {
  opaque

  fits(network, solution)
    and (every branch in solution.branches { branch.loading <= 1.00001 })
    and every i, bus in solution.buses {
      if bus.is_live { bus.voltage >= network.buses[i].min_voltage - 0.00001 }
    }
}

pub proof fn no_trouble_is_no_harm(network: Network, shed: [Int], solution: Solution) {
  require is_valid(network), fits(network, solution), has_true_connections(network, solution)
  require has_no_trouble(network, shed, solution)

  claim leaves_no_neighbor_dark(network, shed, solution)
  claim leaves_nothing_strained(network, solution)

  prove every bus in solution.buses {
    not has_overload(network, solution, bus.island)
      and not has_low_voltage(network, solution, bus.island)
  }
}
