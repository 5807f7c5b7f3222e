// What the trainee or the scenario can do to the network.

import ./network { Branch, Invalid, Network, Part, Transformer }
import ./rules

pub data Demand { load: Int, mw: F64, mvar: F64 }
pub data Schedule { generator: Int, mw: F64, target_voltage: F64 }
pub data TapSetting { branch: Int, position: i8 }

// A case that holds a number holds the position of a branch, a generator or a load.
pub type Action =
  | open_branch(Int)
  // An automatic transformer that was open takes the tap position of its partner, if it has one.
  | close_branch(Int)
  | stop_generator(Int)
  | start_generator(Int)
  | disconnect_load(Int)
  | connect_load(Int)
  | set_demand(Demand)
  | set_schedule(Schedule)
  // Moves a tap by hand, and keeps it there until `release_tap`.
  | set_tap(TapSetting)
  // Makes a tap automatic. If it was manual and is closed, it takes its partner's position too.
  | release_tap(Int)

// Returns the network as it would be after the actions, which are taken in order. It fails at the
// first that makes no sense.
pub fn applied(network: Network, actions: [Action]) -> Network fails Invalid {
  proved require rules.is_valid(network)

  claim succeeds == rules.can_take(network, actions)
  claim if succeeds {
    rules.is_valid(result) and identical(rules.after_all(network, actions), result)
  }

  var draft = copy network
  for i, action in actions {
    invariant rules.can_take(network, actions[..i])
    invariant identical(rules.after_all(network, actions[..i]), draft)

    proof rules.refusal_is_final(network, actions, i + 1)
    apply(edit draft, action)

    // The rest was valid and hasn't changed, so a long call needn't check it again and again.
    (part, index) = subject_of(action)
    draft.validate_part(part, index)
  }

  draft
}

fn subject_of(action: Action) -> (Part, Int) {
  match action {
    :open_branch(index) | :close_branch(index) | :release_tap(index) => (:branch, index)
    :stop_generator(index) | :start_generator(index) => (:generator, index)
    :disconnect_load(index) | :connect_load(index) => (:load, index)
    :set_demand(demand) => (:load, demand.load)
    :set_schedule(schedule) => (:generator, schedule.generator)
    :set_tap(setting) => (:branch, setting.branch)
  }
}

fn apply(edit network: Network, action: Action) fails Invalid {
  claim fails == (rules.after_one(old network, action) is none)
  claim if succeeds { identical(rules.after_one(old network, action), network) }

  match action {
    :open_branch(index) => find(edit network.branches, :branch, index).is_open = true
    :close_branch(index) => {
      was_open = replace(edit find(edit network.branches, :branch, index).is_open, false)
      if was_open { match_partner(edit network.branches, index) }
    }
    :stop_generator(index) => find(edit network.generators, :generator, index).is_off = true
    :start_generator(index) => find(edit network.generators, :generator, index).is_off = false
    :disconnect_load(index) => find(edit network.loads, :load, index).is_off = true
    :connect_load(index) => find(edit network.loads, :load, index).is_off = false
    :set_demand(demand) => {
      edit load = find(edit network.loads, :load, demand.load)
      load.mw = demand.mw
      load.mvar = demand.mvar
    }
    :set_schedule(schedule) => {
      edit generator = find(edit network.generators, :generator, schedule.generator)
      generator.scheduled_mw = schedule.mw
      generator.target_voltage = schedule.target_voltage
    }
    :set_tap(setting) => {
      edit transformer = find_transformer(edit network, setting.branch)
      transformer.position = setting.position
      transformer.is_automatic = false
    }
    :release_tap(index) => {
      was_automatic = replace(edit find_transformer(edit network, index).is_automatic, true)
      if not was_automatic { match_partner(edit network.branches, index) }
    }
  }
}

// If the branch is closed and automatic, moves its tap to its partner's position.
fn match_partner(edit branches: List<Branch>, index: Int) {
  if branches[index].is_open { return }
  position = partner_position(branches, index) else return
  if edit branches[index].transformer is some(tap) and tap.is_automatic {
    // The partner's range may be wider, and a tap never leaves its own.
    tap.position = position.clamp(tap.min_position, tap.max_position)
  }
}

// The partner is the earliest other closed transformer with the same ends, ratio and step.
fn partner_position(branches: [Branch], index: Int) -> i8? {
  branch = branches[index]
  tap = try branch.transformer
  for i, other in branches {
    if i == index or other.is_open or other.from != branch.from or other.to != branch.to {
      continue
    }

    other_tap = other.transformer else continue
    if other_tap.ratio == tap.ratio and other_tap.step == tap.step { return other_tap.position }
  }

  none
}

fn find<T>(items: [T], part: Part, index: Int) -> edit T fails Invalid {
  items.get(index) else fail Invalid { part, index, flaw: :unknown }
}

fn find_transformer(network: Network, index: Int) -> edit Transformer fails Invalid {
  find(edit network.branches, :branch, index).transformer
    else fail Invalid { part: :branch, index, flaw: :no_tap }
}
