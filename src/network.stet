// The network that the simulator describes, and the tests that it has to pass.
//
// Its parts refer to each other by position, counting from 0. The types have no `where`, since C's
// process would be aborted for breaking one. `validate` gives it a reason instead.

import ./rules

// Voltages are per unit, so 1.0 is a bus's nominal voltage.
pub data Bus {
  // The voltages that are acceptable here.
  min_voltage: F64 = 0.95,
  max_voltage: F64 = 1.05,
  // What a capacitor bank supplies at nominal voltage. A reactor's is negative.
  shunt_mvar: F64 = 0.0,
}

// A line or a transformer. Its impedance is per unit, on the network's `base_mva`.
pub data Branch {
  from: Int,
  to: Int,
  resistance: F64,
  reactance: F64,
  // The susceptance of the whole line, half of which is at each end.
  charging: F64 = 0.0,
  // What it can carry at nominal voltage.
  rating_mva: F64,
  // A line has none.
  transformer: Transformer? = none,
  is_open: Bool = false,
}

// With no load, the `to` bus is at the `from` bus's voltage times (1 + step * position) / ratio.
pub data Transformer {
  // The turns ratio at position 0, per unit, which is usually 1.
  ratio: F64 = 1.0,
  // One with no tap changer leaves the rest as 0.
  step: F64 = 0.0,
  position: i8 = 0,
  min_position: i8 = 0,
  max_position: i8 = 0,
  // An automatic tap steps while the `to` bus is more than `deadband` from `target_voltage`.
  is_automatic: Bool = false,
  target_voltage: F64 = 0.0,
  deadband: F64 = 0.0,
}

// The factor by which a branch raises the voltage, on the way from its `from` bus.
pub fn Branch.boost(self) -> F64 {
  transformer = @transformer else return 1.0
  (1.0 + transformer.step * F64(transformer.position)) / transformer.ratio
}

pub data Generator {
  bus: Int,
  // It moves away from this to take its share of any imbalance.
  scheduled_mw: F64,
  min_mw: F64 = 0.0,
  max_mw: F64,
  min_mvar: F64,
  max_mvar: F64,
  // It holds its bus at this voltage for as long as its MVAr limits allow.
  target_voltage: F64 = 1.0,
  is_off: Bool = false,
}

// The demand of a town or a factory, which doesn't depend on its voltage.
pub data Load {
  bus: Int,
  mw: F64,
  mvar: F64,
  is_off: Bool = false,
  // A plan sheds the lowest first, and a tie goes to the earlier load. 0 means protected.
  shed_order: Int = 0,
}

pub data Network {
  base_mva: F64 = 100.0,
  buses: List<Bus>,
  branches: List<Branch>,
  generators: List<Generator>,
  loads: List<Load>,
}

// What the connected loads want.
pub fn Network.demand_mw(self) -> F64 {
  @loads.sum(load => if load.is_off { 0.0 } else { load.mw })
}

pub type Part = network | bus | branch | generator | load

// C has these by their positions, so a new one goes last.
pub table Flaw   | explanation: Str {
  unknown        | "there's no such part"
  no_tap         | "it's a line, so it has no tap"
  unknown_bus    | "it's connected to a bus that doesn't exist"
  same_bus       | "both of its ends are on the same bus"
  bad_number     | "one of its numbers is NaN, infinite or too large to square"
  bad_base       | "base_mva must be above 0"
  bad_voltage    | "voltages must be above 0, with the minimum no higher than the maximum"
  bad_impedance  | "reactance must be above 0, and resistance and charging can't be negative"
  bad_rating     | "rating_mva must be above 0"
  bad_ratio      | "its turns ratio must be above 0 at every position, and step can't be negative"
  bad_position   | "its tap must be between min_position and max_position"
  bad_regulation | "an automatic tap needs a step and a target above 0, and a deadband of 0 or more"
  bad_mw         | "it needs 0 <= min_mw <= scheduled_mw <= max_mw"
  bad_mvar       | "min_mvar can't be above max_mvar"
  bad_demand     | "its demand in MW can't be negative"
  bad_shed_order | "shed_order can't be negative"
}

// Why a network or an action was refused. `index` is the position of the part in its list.
pub data Invalid { part: Part, index: Int, flaw: Flaw }

pub Invalid is Shown {
  fn text(self) -> Text {
    if @part is :network { return "The network is invalid: {@flaw.explanation}." }
    "Invalid {@part.name} {@index}: {@flaw.explanation}."
  }
}

// Says in a sentence what was refused, and why.
export fn Invalid.message(self) -> Text { "{self}" }

// Fails with the first flaw that it finds.
pub fn Network.validate(self) fails Invalid {
  claim succeeds == rules.is_valid(self)
  claim if fails why { rules.is_at_fault(self, why) }

  @validate_part(:network, 0)
  validate_each(:bus, @buses, bus => bus.flaw())
  validate_each(:branch, @branches, branch => branch.flaw(@buses.size))
  validate_each(:generator, @generators, generator => generator.flaw(@buses.size))
  validate_each(:load, @loads, load => load.flaw(@buses.size))
}

// Fails with the flaw of one part, which has to exist.
pub fn Network.validate_part(self, part: Part, index: Int) fails Invalid {
  found = match part {
    :network => @base_flaw()
    :bus => @buses[index].flaw()
    :branch => @branches[index].flaw(@buses.size)
    :generator => @generators[index].flaw(@buses.size)
    :load => @loads[index].flaw(@buses.size)
  }

  if found is some(flaw) { fail Invalid { part, index, flaw } }
}

fn validate_each<T>(part: Part, items: [T], flaw_of: fn(T) -> Flaw?) fails Invalid {
  for index, item in items {
    if flaw_of(item) is some(flaw) { fail Invalid { part, index, flaw } }
  }
}

// Numbers are added and multiplied, so one that's near the largest float is as bad as infinity.
fn are_usable(numbers: [F64]) -> Bool { numbers.all(number => (number * number).is_finite()) }

fn Network.base_flaw(self) -> Flaw? {
  if not are_usable([@base_mva]) { return :bad_number }
  if @base_mva <= 0.0 { return :bad_base }
  none
}

fn Bus.flaw(self) -> Flaw? {
  claim (result is none) == rules.is_valid_bus(self)

  if not are_usable([@min_voltage, @max_voltage, @shunt_mvar]) { return :bad_number }
  if not 0.0 < @min_voltage <= @max_voltage { return :bad_voltage }
  none
}

fn Branch.flaw(self, bus_count: Size) -> Flaw? {
  claim (result is none) == rules.is_valid_branch(self, bus_count)

  if not (0 <= @from < bus_count and 0 <= @to < bus_count) { return :unknown_bus }
  if @from == @to { return :same_bus }
  if not are_usable([@resistance, @reactance, @charging, @rating_mva]) { return :bad_number }
  if @reactance <= 0.0 or @resistance < 0.0 or @charging < 0.0 { return :bad_impedance }
  if @rating_mva <= 0.0 { return :bad_rating }
  (try @transformer).flaw()
}

fn Transformer.flaw(self) -> Flaw? {
  claim (result is none) == rules.is_valid_transformer(self)

  if not are_usable([@ratio, @step, @target_voltage, @deadband]) { return :bad_number }
  if not @min_position <= @position <= @max_position { return :bad_position }
  if @ratio <= 0.0 or @step < 0.0 or 1.0 + @step * F64(@min_position) <= 0.0 { return :bad_ratio }
  can_regulate = @step > 0.0 and @target_voltage > 0.0 and @deadband >= 0.0
  if @is_automatic and not can_regulate { return :bad_regulation }
  none
}

fn Generator.flaw(self, bus_count: Size) -> Flaw? {
  claim (result is none) == rules.is_valid_generator(self, bus_count)

  if not 0 <= @bus < bus_count { return :unknown_bus }
  numbers = [@scheduled_mw, @min_mw, @max_mw, @min_mvar, @max_mvar, @target_voltage]
  if not are_usable(numbers) { return :bad_number }
  if not 0.0 <= @min_mw <= @scheduled_mw <= @max_mw { return :bad_mw }
  if @min_mvar > @max_mvar { return :bad_mvar }
  if @target_voltage <= 0.0 { return :bad_voltage }
  none
}

fn Load.flaw(self, bus_count: Size) -> Flaw? {
  claim (result is none) == rules.is_valid_load(self, bus_count)

  if not 0 <= @bus < bus_count { return :unknown_bus }
  if not are_usable([@mw, @mvar]) { return :bad_number }
  if @mw < 0.0 { return :bad_demand }
  if @shed_order < 0 { return :bad_shed_order }
  none
}
