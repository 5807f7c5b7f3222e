import ./samples { huge_plant }

fn unit(min_mw: F64, scheduled_mw: F64, max_mw: F64) -> Generator {
  Generator { ..huge_plant(0), min_mw, scheduled_mw, max_mw }
}

// Two generators that can move, and one that's fixed, with a demand of 400 MW.
fn outputs_for(supply_mw: F64) -> (List<F64>, F64) {
  generators = [unit(20.0, 50.0, 150.0), unit(10.0, 100.0, 125.0), unit(25.0, 25.0, 25.0)]
  dispatch = spread(generators, 400.0, supply_mw)
  (dispatch.outputs_mw.map(output => output.value.round_to(9)), dispatch.served.value)
}

test "generators move in proportion to their room, and then demand is cut" {
  expect outputs_for(175.0) == ([50.0, 100.0, 25.0], 1.0)
  expect outputs_for(225.0) == ([90.0, 110.0, 25.0], 1.0)
  expect outputs_for(135.0) == ([40.0, 70.0, 25.0], 1.0)
  expect outputs_for(55.0) == ([20.0, 10.0, 25.0], 1.0)
  expect outputs_for(300.0) == ([150.0, 125.0, 25.0], 1.0)
  expect outputs_for(400.0) == ([150.0, 125.0, 25.0], 0.75)
}

test "outputs and cuts add up to the supply" (sizes: List<(u8, u8, u8)>, demand: u8, supply: i16) {
  generators = sizes.map(((least, more, most)) => {
    unit(F64(least), F64(least) + F64(more), F64(least) + F64(more) + F64(most))
  })

  if capacity_mw(generators) == 0.0 { return }
  Dispatch { outputs_mw, served } = spread(generators, F64(demand), F64(supply))
  total = outputs_mw.sum(output => output.value) + (1.0 - served.value) * F64(demand)
  expect total.is_near(F64(supply), 1e-6)
  expect (outputs_mw.sum(output => output.slope) - served.slope * F64(demand)).is_near(1.0, 1e-9)
}
