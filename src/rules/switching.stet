// What the actions do.

part of rules

// The network after each action in turn. It's none if one names a part or a tap that isn't there.
pub spec fn after_all(network: Network, actions: [Action]) -> Network? {
  last = actions.last() else return network
  after_one(try after_all(network, actions[..actions.size - 1]), last)
}

pub spec fn after_one(network: Network, action: Action) -> Network? {
  opaque

  match action {
    :open_branch(i) => {
      with_branch(network, i, Branch { ..try network.branches.get(i), is_open: true })
    }
    :close_branch(i) => {
      closed = Branch { ..try network.branches.get(i), is_open: false }
      with_branch(network, i, in_step(network.branches, i, closed))
    }
    :stop_generator(i) | :start_generator(i) => {
      with_generator(network, i, Generator {
        ..try network.generators.get(i),
        is_off: action is :stop_generator(_),
      })
    }
    :disconnect_load(i) | :connect_load(i) => {
      with_load(network, i, Load {
        ..try network.loads.get(i),
        is_off: action is :disconnect_load(_),
      })
    }
    :set_demand(Demand { load: i, mw, mvar }) => {
      with_load(network, i, Load { ..try network.loads.get(i), mw, mvar })
    }
    :set_schedule(Schedule { generator: i, mw, target_voltage }) => {
      with_generator(network, i, Generator {
        ..try network.generators.get(i),
        scheduled_mw: mw,
        target_voltage,
      })
    }
    :set_tap(TapSetting { branch: i, position }) => {
      branch = try network.branches.get(i)
      tap = Transformer { ..try branch.transformer, position, is_automatic: false }
      with_branch(network, i, Branch { ..branch, transformer: tap })
    }
    :release_tap(i) => {
      branch = try network.branches.get(i)
      tap = Transformer { ..try branch.transformer, is_automatic: true }
      with_branch(network, i, in_step(network.branches, i, Branch { ..branch, transformer: tap }))
    }
  }
}

pub proof fn refusal_is_final(network: Network, actions: [Action], count: Int) {
  require 0 <= count <= actions.size

  claim if not can_take(network, actions[..count]) { not can_take(network, actions) }

  if count < actions.size {
    refusal_is_final(network, actions[..actions.size - 1], count)
  }
}

spec fn with_branch(network: Network, i: Int, branch: Branch) -> Network {
  Network { ..network, branches: network.branches.with_item_at(i, branch) }
}

spec fn with_generator(network: Network, i: Int, generator: Generator) -> Network {
  Network { ..network, generators: network.generators.with_item_at(i, generator) }
}

spec fn with_load(network: Network, i: Int, load: Load) -> Network {
  Network { ..network, loads: network.loads.with_item_at(i, load) }
}

// Each action makes sense in its turn: it names what's there, and leaves the network valid.
pub spec fn can_take(network: Network, actions: [Action]) -> Bool {
  after_all(network, actions) is some(after)
    and is_valid(after)
    and (actions.is_empty() or can_take(network, actions[..actions.size - 1]))
}
