// Splits a network into islands, which are the groups of buses that closed branches connect.

import graph
import ./network { Branch, Generator, Load, Network }
import ./rules

pub data Island {
  // Only the parts that are switched in, with the buses numbered again from 0.
  network: Network,
  // The position in the whole network of each of those buses, generators and loads.
  buses: List<Int> = [],
  generators: List<Int> = [],
  loads: List<Int> = [],
}

pub fn Island.remove_generator(edit self, index: Int) {
  @generators.remove(index)
  @network.generators.remove(index)
}

// Returns each bus's island. They're numbered from 0, in order of their first buses.
pub fn number_buses(network: Network) -> List<Int> {
  proved require rules.is_valid(network)

  claim result.size == network.buses.size
  claim every a, first in result {
    every b, second in result { (first == second) == rules.are_connected(network, a, b) }
  }

  firsts = first_buses(network)
  var numbers = List<Int>(), count = 0
  for bus, first in firsts {
    invariant numbers.size == bus and every number in numbers { number < count }

    if first < bus {
      numbers.push(numbers[first])
    } else {
      numbers.push(count)
      count += 1
    }
  }

  numbers
}

// Returns the first bus that each is connected to, which may be itself.
fn first_buses(network: Network) -> List<Size> {
  proved require rules.is_valid(network)

  claim result.size == network.buses.size
  claim every bus, first in result { first <= bus and result[first] == first }
  claim every a, first in result {
    every b, second in result { (first == second) == rules.are_connected(network, a, b) }
  }

  var groups = graph.UnionFind.new()
  for i, branch in network.branches {
    // No two buses have been joined that aren't connected.
    invariant every sides: List<Bool> {
      if rules.is_division(network, sides) {
        every bus in 0..network.buses.size {
          sides.get(groups.smallest_in_set(bus)) == sides.get(bus)
        }
      }
    }

    invariant every done in network.branches[..i] {
      if not done.is_open {
        groups.smallest_in_set(done.from) == groups.smallest_in_set(done.to)
      }
    }

    if not branch.is_open { _ = groups.union(branch.from, branch.to) }
  }

  firsts = groups.labels(network.buses.size)
  prove every a, first in firsts {
    every b, second in firsts {
      if rules.are_connected(network, a, b) { first == second }
    }
  } by {
    prove rules.is_division(network, firsts.map(other => other == first))
  }

  firsts
}

// `numbers` has each bus's island, from `number_buses`.
pub fn split(network: Network, numbers: [Int]) -> List<Island> {
  empty = Network { base_mva: network.base_mva, buses: [], branches: [], generators: [], loads: [] }
  var islands = List<Island>(), renumbered = List<Int>()
  for index, bus in network.buses {
    if numbers[index] == islands.size { islands.push(Island { network: empty }) }
    edit island = islands[numbers[index]]
    renumbered.push(island.buses.size)
    island.buses.push(index)
    island.network.buses.push(bus)
  }

  for branch in network.branches {
    if branch.is_open { continue }
    edit island = islands[numbers[branch.from]]
    (from, to) = (renumbered[branch.from], renumbered[branch.to])
    island.network.branches.push(Branch { ..branch, from, to })
  }

  for index, generator in network.generators {
    if generator.is_off { continue }
    edit island = islands[numbers[generator.bus]]
    island.generators.push(index)
    island.network.generators.push(Generator { ..generator, bus: renumbered[generator.bus] })
  }

  for index, load in network.loads {
    if load.is_off { continue }
    edit island = islands[numbers[load.bus]]
    island.loads.push(index)
    island.network.loads.push(Load { ..load, bus: renumbered[load.bus] })
  }

  islands
}
