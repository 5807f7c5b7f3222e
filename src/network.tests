import ./samples { empty_network, feeder, regulator }

// Validates a sound network after one change to it.
fn validate_after(change: fn(edit Network)) fails Invalid {
  var network = feeder(50.0, 10.0)
  change(edit network)
  network.validate()
}

test "a sound network is accepted, and so is an empty one" {
  expect feeder(50.0, -10.0).validate() succeeds
  expect empty_network().validate() succeeds
}

test "a bus that doesn't exist is refused" {
  bus = each(-1, 2, Int.max_value())
  expect validate_after((edit n) => n.branches[0].from = bus) fails Invalid {
    flaw: :unknown_bus,
    ..,
  }

  expect validate_after((edit n) => n.branches[0].to = bus) fails Invalid { flaw: :unknown_bus, .. }
  expect validate_after((edit n) => n.generators[0].bus = bus) fails Invalid {
    part: :generator,
    ..,
  }

  expect validate_after((edit n) => n.loads[0].bus = bus) fails Invalid { part: :load, .. }
}

test "NaN, infinity and the largest float are refused" {
  bad = each(F64.nan(), F64.infinity(), -F64.infinity(), F64.max_value())
  expect validate_after((edit n) => match each(0..6) {
    0 => n.base_mva = bad
    1 => n.buses[1].shunt_mvar = bad
    2 => n.branches[0].reactance = bad
    3 => n.branches[0].transformer = Transformer { ratio: bad }
    4 => n.generators[0].max_mvar = bad
    else => n.loads[0].mvar = bad
  }) fails Invalid { flaw: :bad_number, .. }
}

fn flaw_after(change: fn(edit Network)) -> Flaw? {
  validate_after(change) catch invalid { return invalid.flaw }
  none
}

test "numbers that make no physical sense are refused" {
  expect flaw_after((edit n) => n.base_mva = 0.0) == :bad_base
  expect flaw_after((edit n) => n.buses[0].min_voltage = 1.1) == :bad_voltage
  expect flaw_after((edit n) => n.branches[0].to = 0) == :same_bus
  expect flaw_after((edit n) => n.branches[0].reactance = 0.0) == :bad_impedance
  expect flaw_after((edit n) => n.branches[0].resistance = -0.01) == :bad_impedance
  expect flaw_after((edit n) => n.branches[0].charging = -0.01) == :bad_impedance
  expect flaw_after((edit n) => n.branches[0].rating_mva = 0.0) == :bad_rating
  expect flaw_after((edit n) => n.generators[0].scheduled_mw = 10_001.0) == :bad_mw
  expect flaw_after((edit n) => n.generators[0].min_mw = each(-1.0, 1.0)) == :bad_mw
  expect flaw_after((edit n) => n.generators[0].min_mvar = 10_001.0) == :bad_mvar
  expect flaw_after((edit n) => n.generators[0].target_voltage = 0.0) == :bad_voltage
  expect flaw_after((edit n) => n.loads[0].mw = -1.0) == :bad_demand
}

test Transformer.flaw {
  Transformer {}                                     => none
  regulator()                                        => none
  Transformer { ratio: 0.0 }                         => :bad_ratio
  Transformer { ..regulator(), step: 0.0625 }        => :bad_ratio
  Transformer { ..regulator(), step: -0.01 }         => :bad_ratio
  Transformer { ..regulator(), position: 17 }        => :bad_position
  Transformer { ..regulator(), position: -17 }       => :bad_position
  Transformer { ..regulator(), step: 0.0 }           => :bad_regulation
  Transformer { ..regulator(), target_voltage: 0.0 } => :bad_regulation
  Transformer { ..regulator(), deadband: -0.01 }     => :bad_regulation
}

test "a refusal says which part is at fault" {
  expect validate_after((edit n) => n.buses[1].min_voltage = 0.0) fails Invalid {
    part: :bus,
    index: 1,
    ..,
  }

  expect validate_after((edit n) => n.branches[0].rating_mva = 0.0) fails Invalid {
    part: :branch,
    index: 0,
    ..,
  }

  invalid = Invalid { part: :branch, index: 3, flaw: :bad_rating }
  expect "{invalid}" == "Invalid branch 3: rating_mva must be above 0."
}
