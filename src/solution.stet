// What the solver returns. Each list is in the order of the network's.

pub data Power { mw: F64 = 0.0, mvar: F64 = 0.0 }
pub Power is vector

pub data BusResult {
  // Buses that are connected to each other have the same number.
  island: Int = 0,
  // False if no running generator reaches it. Its voltage is then 0.
  is_live: Bool = false,
  voltage: F64 = 0.0,
  // The first bus of each island is at 0.
  angle_degrees: F64 = 0.0,
}

pub type TapState =
  // It's a line, or the tap is manual, or the transformer is open or dark.
  | idle
  | in_band
  // Its voltage is out of the band, and it has no more steps in that direction.
  | at_limit
  // Its voltage is out of the band, but stepping on would hunt or take too long.
  | held

pub data BranchResult {
  // What flows into the branch at each end. Their sum is what it loses.
  at_from: Power = Power {},
  at_to: Power = Power {},
  // The current at its busier end, where 1.0 is its rating.
  loading: F64 = 0.0,
  tap_position: i8 = 0,
  tap_state: TapState = :idle,
}

pub type GeneratorState =
  | off
  // It's switched on, but its island has too little demand for it, or nothing that makes MW, or no
  // load and no solution.
  | tripped
  | holding_voltage
  // It can give no more, so its bus is below its target.
  | at_max_mvar
  // It can absorb no more, so its bus is above its target.
  | at_min_mvar

pub data GeneratorResult { state: GeneratorState, output: Power = Power {} }

pub data Solution {
  buses: List<BusResult>,
  branches: List<BranchResult>,
  generators: List<GeneratorResult>,
  // What each load gets.
  served: List<Power>,
  generation_mw: F64,
  served_mw: F64,
  loss_mw: F64,
  // Demand that's switched on, but is cut off or beyond what the generators can make.
  unserved_mw: F64,
}

// C has these by their positions, so a new one goes last.
pub table Reason | explanation: Str {
  diverged       | "the voltages don't settle, which usually means more demand than the lines can carry"
  mvar_limits    | "its generators can't hold the voltage within their MVAr limits"
  mw_limits      | "its generators can't even cover the losses"
  failed_check   | "the answer was thrown away, since its power didn't add up or it broke a limit"
  tap_steps      | "the automatic taps stepped until there was no solution, and setting a tap by hand stops it"
  low_voltage    | "the voltage has collapsed"
}

// `bus` is the first bus of the island that couldn't be solved. It's none for `failed_check`, which
// is about the whole grid, and for `tap_steps` if that check is what the steps led to.
pub data NoSolution { reason: Reason, bus: Int? = none }

pub NoSolution is Shown {
  fn text(self) -> Text {
    bus = @bus else return "No solution was found: {@reason.explanation}."
    "No solution was found for the part of the grid with bus {bus}: {@reason.explanation}."
  }
}

// Says in a sentence for the trainee that there's no solution, and why.
export fn NoSolution.message(self) -> Text { "{self}" }
