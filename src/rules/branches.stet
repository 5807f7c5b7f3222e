// What a solution says about each branch.

part of rules

pub spec fn describes_branches(network: Network, solution: Solution) -> Bool {
  solution.branches.size == network.branches.size and every i, branch in network.branches {
    describes_branch(branch, solution.buses, solution.branches[i])
  }
}

// Its tap is shown where it is. It carries nothing if it's open or dark, and otherwise its loading
// is the current at its busier end, as a fraction of its rating.
pub spec fn describes_branch(branch: Branch, buses: [BusResult], found: BranchResult) -> Bool {
  opaque

  from = buses.get(branch.from) else return false
  to = buses.get(branch.to) else return false
  if found.tap_position != (branch.transformer?.position else 0) { return false }
  if branch.is_open or not from.is_live {
    return found == BranchResult { tap_position: found.tap_position }
  }

  sent = found.at_from.mw.hypot(found.at_from.mvar) / from.voltage
  received = found.at_to.mw.hypot(found.at_to.mvar) / to.voltage
  identical(found.loading, max(sent, received) / branch.rating_mva)
    and found.tap_state == tap_state(branch, to)
}

pub spec fn tap_state(branch: Branch, to: BusResult) -> TapState {
  tap = branch.transformer else return :idle
  if not tap.is_automatic or branch.is_open or not to.is_live { return :idle }
  is_low = to.voltage < tap.target_voltage - tap.deadband
  is_high = to.voltage > tap.target_voltage + tap.deadband
  can_step =
    (is_low and tap.position < tap.max_position) or (is_high and tap.position > tap.min_position)
  if can_step { :held } else if is_low or is_high { :at_limit } else { :in_band }
}
