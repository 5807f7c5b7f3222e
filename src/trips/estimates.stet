// Shortcuts that save solving an island once for each plant at every trip. They only say which
// plants aren't worth a solve, and the one that trips is always solved for.
//
// A plant's swing is how far its trip could move the losses, either way.

import ../island_flow { IslandFlow }
import ../network { Network }
import ../newton { Circuit }
import ./candidates { Candidate }
import ./trial { Trial, exceeds }

// With no more candidates than this, it's quick enough to rule none out.
const few_plants = 6

// These two are safety factors, and aren't bounds that follow from the equations. Larger ones rule
// out fewer plants, and so cost more solves. Smaller ones pass over the right plant more often.
// README.md says how often these do, and tests/trips.tests compares them with a slow model.
const rough_shares_of_losses = 10.0
const close_safety_factor = 2.0

// The least and the most that an island's demand and losses are likely to come to.
pub data SupplyRange { low_mw: F64, high_mw: F64 }

// It serves one island through all of its trips, which change neither its circuit nor its demand.
pub type Estimator { circuit: Circuit, demand_mw: F64, has_few_plants: Bool }

pub fn Estimator.new(island: Network) -> Estimator {
  has_few_plants = candidates.of(island.generators).size <= few_plants
  Estimator { circuit: Circuit.new(island), demand_mw: island.demand_mw(), has_few_plants }
}

// `now` is what the island does before the candidate trips.
pub fn Estimator.supply_after(
  edit self,
  island: Network,
  now: Trial,
  candidate: Candidate,
) -> SupplyRange {
  swing_mw = if @has_few_plants { F64.infinity() } else { @likely_swing(island, now, candidate) }
  supply_mw = now.supply_mw() else @demand_mw
  SupplyRange { low_mw: max(supply_mw - swing_mw, @demand_mw), high_mw: supply_mw + swing_mw }
}

// This is more careful than `supply_after`, since both estimates have to agree.
pub fn Estimator.surely_leaves_surplus(
  edit self,
  island: Network,
  now: Trial,
  candidate: Candidate,
) -> Bool {
  flow = now.flow_for_losses() else return false
  surplus_mw = candidate.others_min_mw - flow.state.supply_mw
  exceeds(surplus_mw, @rough_swing(flow, candidate))
    and @close_swing(island, flow, candidate) is some(swing_mw)
    and exceeds(surplus_mw, swing_mw)
}

// It's only estimated closely where that could change the plant's rank, which is seldom until the
// last trips.
fn Estimator.likely_swing(edit self, island: Network, now: Trial, candidate: Candidate) -> F64 {
  flow = now.flow_for_losses() else return @demand_mw
  supply_mw = max(flow.state.supply_mw, @demand_mw)
  rough_mw = @rough_swing(flow, candidate)
  could_end_surplus = supply_mw < candidate.others_min_mw <= supply_mw + rough_mw
  could_be_spared = @demand_mw < candidate.others_max_mw < supply_mw
  if not could_end_surplus and not could_be_spared { return rough_mw }
  @close_swing(island, flow, candidate) else rough_mw
}

// This lets the losses grow by all that the plant gave, and by many plants' shares of them.
fn Estimator.rough_swing(self, flow: IslandFlow, candidate: Candidate) -> F64 {
  output = flow.generators[candidate.index].output
  output.mw.hypot(output.mvar) + rough_shares_of_losses * @share_of_losses(flow)
}

// This goes by the change in a quick estimate of the flow without the plant. A plant's share of the
// losses is added, since the estimate isn't exact where its changes cancel out.
fn Estimator.close_swing(
  edit self,
  island: Network,
  flow: IslandFlow,
  candidate: Candidate,
) -> F64? {
  after_mw = try island_flow.estimate_supply(candidate.removed_from(island), flow, edit @circuit)
  close_safety_factor * (after_mw - flow.state.supply_mw).abs() + @share_of_losses(flow)
}

fn Estimator.share_of_losses(self, flow: IslandFlow) -> F64 {
  (flow.state.supply_mw - @demand_mw) / F64(flow.generators.size)
}
