// Solves a whole network with its taps where they are, one island at a time.
//
// It always starts from flat voltages, so the answer depends on the network alone, and not on the
// order of the actions that led to it.

part flow/report, flow/unloaded

import ./audit
import ./complex { Complex }
import ./island_flow { IslandFlow }
import ./islands { Island }
import ./network { Branch, Network }
import ./rules
import ./solution { BranchResult, BusResult, GeneratorResult, NoSolution, Power, Solution }
import ./tap_changer
import ./trips

// No town runs on less than this, per unit.
const voltage_floor = 0.5

pub fn solve(network: Network) -> Solution fails NoSolution {
  proved require rules.is_valid(network)

  claim if succeeds { rules.is_solution(network, result) }

  numbers = islands.number_buses(network)
  var report = Report.dark(network, numbers), unloaded = List<Island>()
  for island in take islands.split(network, numbers) {
    if island.loads.is_empty() { unloaded.push(island) } else { solve_loaded(island, edit report) }
  }

  solution = finish_with_unloaded(network, report, unloaded)
    else fail NoSolution { reason: :failed_check }

  // The floor is judged last, so that it changes no trip, no cut and no other failure.
  if solution.buses.first_where(is_below_floor) is some(low) {
    first = solution.buses.find_where(bus => bus.island == low.island)
    fail NoSolution { reason: :low_voltage, bus: first }
  }

  solution
}

fn solve_loaded(take island: Island, edit report: Report) fails NoSolution {
  found = trips.solve(edit island) catch reason { fail NoSolution { reason, bus: island.buses[0] } }
  if found is some(flow) { report.add_live(island, flow) }
}

// It's written so that a NaN can't pass for a safe voltage.
fn is_below_floor(bus: BusResult) -> Bool { bus.is_live and not bus.voltage >= voltage_floor }
