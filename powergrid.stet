// A power flow solver for a training simulator. C calls each `export fn` here.

import ./src/actions { Action, applied }
import ./src/flow
import ./src/network { Invalid, Network }
import ./src/solution { NoSolution, Solution }

// The live grid: the network, with its switches and taps as they now stand.
pub type Grid { network: Network }

// Makes a grid from its own copy of the network.
export fn Grid.new(network: Network) -> Grid fails Invalid {
  network.validate()
  Grid { network }
}

// Returns a copy of the network as it now stands, which `Grid.new` can restore.
export fn Grid.snapshot(self) -> Network { @network }

// Takes the actions in order, or none of them if it fails. Call `solve` to see what they did.
export fn Grid.apply(edit self, actions: [Action]) fails Invalid {
  claim if fails { identical(self, old self) }

  @network = applied(@network, actions)
}

// Works out the voltages and flows.
export fn Grid.solve(self) -> Solution fails NoSolution { flow.solve(@network) }
