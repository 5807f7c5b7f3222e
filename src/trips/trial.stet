// What an island does with one set of generators, before any more of them trip.

import ../dispatch
import ../island_flow { IslandFlow }
import ../network { Network }
import ../solution { Reason }

// Rounding can leave a supply this far out of reach.
const margin_mw = 1e-5

pub type Trial =
  // No generator can make MW.
  | dark
  | solved(IslandFlow, Balance)
  | failed(Failure)

// Whether the generators can make just the demand and the losses.
pub type Balance = surplus | matched | shortage

pub data Failure {
  reason: Reason,
  // A surplus may be the cause, and then a trip may mend it.
  has_surplus: Bool = false,
  // This is only good for its losses.
  without_mvar_limits: IslandFlow? = none,
}

pub fn Trial.of(island: Network) -> Trial {
  max_mw = dispatch.capacity_mw(island.generators)
  if max_mw == 0.0 { return :dark }

  min_mw = island.generators.sum(generator => generator.min_mw)
  flow = island_flow.solve(island) catch reason { return :failed(diagnose(island, min_mw, reason)) }

  // Losses only ever add to the demand, though rounding can leave a supply just under it.
  supply_mw = flow.state.supply_mw
  if exceeds(min_mw, supply_mw) and exceeds(min_mw, island.demand_mw()) {
    return :solved(flow, :surplus)
  }

  :solved(flow, if exceeds(supply_mw, max_mw) { :shortage } else { :matched })
}

// The cause may be a plant that would have tripped, unless the losses take up the surplus.
fn diagnose(island: Network, min_mw: F64, reason: Reason) -> Failure {
  demand_mw = island.demand_mw()
  if not exceeds(min_mw, demand_mw) { return Failure { reason } }
  lifted = island_flow.solve_without_mvar_limits(island) catch _ {
    // A trip mustn't hide a collapse, so allow for losses as large as the demand.
    return Failure { reason, has_surplus: exceeds(min_mw, 2.0 * demand_mw) }
  }

  has_surplus = exceeds(min_mw, lifted.state.supply_mw)
  Failure { reason, has_surplus, without_mvar_limits: lifted }
}

pub fn exceeds(mw: F64, limit_mw: F64) -> Bool { mw - limit_mw > margin_mw }

pub fn Trial.has_surplus(self) -> Bool {
  match self {
    :dark => false
    :solved(_, balance) => balance is :surplus
    :failed(failure) => failure.has_surplus
  }
}

pub fn Trial.serves_all(self) -> Bool { self is :solved(_, :matched) }
pub fn Trial.cuts_demand(self) -> Bool { self is :dark | :solved(_, :shortage) }

// The best guide to the island's losses, if there's any. It needn't be a real solution.
pub fn Trial.flow_for_losses(self) -> read IslandFlow? {
  match self {
    :dark => none
    :solved(flow, _) => flow
    :failed(failure) => failure.without_mvar_limits
  }
}

// The demand and the losses, if those are known.
pub fn Trial.supply_mw(self) -> F64? { @flow_for_losses()?.state.supply_mw }

// It's none if the island is dark.
pub fn Trial.into_flow(take self) -> IslandFlow? fails Reason {
  match take self {
    :dark => none
    :solved(flow, _) => flow
    :failed(failure) => fail failure.reason
  }
}
