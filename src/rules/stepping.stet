// Where real taps would go, if nothing held them back.

part of rules

// The network after one round, in which each tap that's out of its band takes a step toward it.
pub spec fn stepped(network: Network, solution: Solution) -> Network {
  Network {
    ..network,
    branches: network.branches.map(branch => stepped_branch(branch, solution.buses)),
  }
}

spec fn stepped_branch(branch: Branch, buses: [BusResult]) -> Branch {
  tap = branch.transformer else return branch
  to = buses.get(branch.to) else return branch
  if not tap.is_automatic or branch.is_open or not to.is_live { return branch }
  if to.voltage < tap.target_voltage - tap.deadband and tap.position < tap.max_position {
    return Branch { ..branch, transformer: Transformer { ..tap, position: tap.position + 1 } }
  }

  if to.voltage > tap.target_voltage + tap.deadband and tap.position > tap.min_position {
    return Branch { ..branch, transformer: Transformer { ..tap, position: tap.position - 1 } }
  }

  branch
}
