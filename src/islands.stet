// Splits a network into islands, which are the groups of buses that closed branches connect.

import graph
import ./network { Branch, Generator, Load, Network }

pub data Island {
  // Only the parts that are switched in, with the buses numbered again from 0.
  network: Network,
  // The position in the whole network of each of those buses, generators and loads.
  buses: List<Int> = [],
  generators: List<Int> = [],
  loads: List<Int> = [],
}

// The islands are in order of their first buses.
pub fn split(network: Network) -> List<Island> {
  var groups = graph.UnionFind.new()
  for branch in network.branches {
    if not branch.is_open { _ = groups.union(branch.from, branch.to) }
  }

  labels = groups.labels(network.buses.size)
  empty = Network { base_mva: network.base_mva, buses: [], branches: [], generators: [], loads: [] }
  var islands = Map<Int, Island>(), renumbered = List<Int>()
  for index, bus in network.buses {
    edit island = islands.get_or_insert_by(labels[index], () => Island { network: empty })
    renumbered.push(island.buses.size)
    island.buses.push(index)
    island.network.buses.push(bus)
  }

  for branch in network.branches {
    if branch.is_open { continue }
    edit island = islands.get(labels[branch.from]) else panic("every bus has an island")
    (from, to) = (renumbered[branch.from], renumbered[branch.to])
    island.network.branches.push(Branch { ..branch, from, to })
  }

  for index, generator in network.generators {
    if generator.is_off { continue }
    edit island = islands.get(labels[generator.bus]) else panic("every bus has an island")
    island.generators.push(index)
    island.network.generators.push(Generator { ..generator, bus: renumbered[generator.bus] })
  }

  for index, load in network.loads {
    if load.is_off { continue }
    edit island = islands.get(labels[load.bus]) else panic("every bus has an island")
    island.loads.push(index)
    island.network.loads.push(Load { ..load, bus: renumbered[load.bus] })
  }

  islands.values()
}
