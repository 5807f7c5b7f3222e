// What happens to the tap of a transformer that comes back, and to one that was set by hand.

part of rules

// An action turns branch i into `switched`. If that brings it back, its tap takes the position of
// its partner, or the nearest that it has.
spec fn in_step(branches: [Branch], i: Int, switched: Branch) -> Branch {
  before = branches.get(i) else return switched
  if is_regulating(before) or not is_regulating(switched) { return switched }
  tap = switched.transformer else return switched
  goal = partner_position(branches, i, branches.size) else return switched
  position = max(tap.min_position, min(goal, tap.max_position))
  Branch { ..switched, transformer: Transformer { ..tap, position } }
}

spec fn is_regulating(branch: Branch) -> Bool {
  not branch.is_open and branch.transformer is some(tap) and tap.is_automatic
}

// The tap position of the earliest of the first `count` branches that could be branch i's partner.
spec fn partner_position(branches: [Branch], i: Int, count: Int) -> i8? {
  claim (result is none) == every j in 0..count { not could_partner(branches, i, j) }
  claim every j in 0..count {
    if is_partner(branches, i, j) { result == branches[j].transformer?.position }
  }

  if count <= 0 { return none }
  earlier = partner_position(branches, i, count - 1)
  if earlier is none and could_partner(branches, i, count - 1) {
    return branches[count - 1].transformer?.position
  }

  earlier
}

spec fn is_partner(branches: [Branch], i: Int, j: Int) -> Bool {
  could_partner(branches, i, j) and every k in 0..j { not could_partner(branches, i, k) }
}

// Branch j is another closed transformer, with branch i's `from`, `to`, ratio and step.
spec fn could_partner(branches: [Branch], i: Int, j: Int) -> Bool {
  branch = branches.get(i) else return false
  other = branches.get(j) else return false
  tap = branch.transformer else return false
  other_tap = other.transformer else return false
  j != i
    and not other.is_open
    and other.from == branch.from
    and other.to == branch.to
    and other_tap.ratio == tap.ratio
    and other_tap.step == tap.step
}

// The rest is about harm that actions must never do. It says nothing of partners.

// Branch i's tap is manual and where it was last set, unless it has been released since.
pub spec fn keeps_setting(before: Network, actions: [Action], after: Network, i: Int) -> Bool {
  manual_position(after, i) == last_setting(before, actions, i)
}

spec fn manual_position(network: Network, i: Int) -> i8? {
  tap = try (try network.branches.get(i)).transformer
  if tap.is_automatic { none } else { tap.position }
}

spec fn last_setting(network: Network, actions: [Action], i: Int) -> i8? {
  last = actions.last() else return manual_position(network, i)
  match last {
    :set_tap(setting) if setting.branch == i => setting.position
    :release_tap(branch) if branch == i => none
    else => last_setting(network, actions[..actions.size - 1], i)
  }
}

pub proof fn settings_last(network: Network, actions: [Action], i: Int) {
  claim if after_all(network, actions) is some(after) { keeps_setting(network, actions, after, i) }

  if actions.size > 0 { settings_last(network, actions[..actions.size - 1], i) }
}
