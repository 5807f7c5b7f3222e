// An island with no connected load never leaves the grid without a solution. It goes dark instead:
// - if it has no plant that can make MW and also idle;
// - if it can't be solved, is below the floor or fails the audit by itself; or
// - along with all the others, if the grid only passes the audit without them.

part of flow

// Adds the islands with no load to a report on all the rest. Returns none if the solution fails its
// audit even with those dark.
fn finish_with_unloaded(
  network: Network,
  take rest: Report,
  take unloaded: List<Island>,
) -> Solution? {
  proved require rules.is_valid(network), rules.numbers_islands(network, rest.buses)

  claim if result is some(solution) { rules.is_solution_at_any_voltage(network, solution) }

  if unloaded.is_empty() { return rest.into_solution(network) }

  var whole = copy rest
  for edit island in unloaded {
    if solve_unloaded(edit island) is some(flow) { whole.add_live(island, flow) }
  }

  // Each has passed the audit by itself, but the errors of hundreds can add up.
  whole.into_solution(network) else rest.into_solution(network)
}

// Removes the generators that trip from the island, and solves it. Returns none if it's dark.
fn solve_unloaded(edit island: Island) -> IslandFlow? {
  // A plant that can't idle has to trip, whatever the losses.
  for i in reverse 0..island.generators.size {
    if island.network.generators[i].min_mw > 0.0 { island.remove_generator(i) }
  }

  flow = try (trips.solve(edit island) catch _ { none })
  if passes_alone(island, flow) { flow } else { none }
}

// Judges the island as a whole grid would be judged.
fn passes_alone(island: Island, flow: IslandFlow) -> Bool {
  buses = List.filled_by(island.buses.size, i => live_bus(flow, i, 0))
  if buses.any(is_below_floor) { return false }
  alone = Report { buses, generators: flow.generators, served: [] }
  alone.into_solution(island.network) is not none
}
