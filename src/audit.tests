import ./flow
import ./samples { feeder, ieee_14 }

test "a solution with one wrong number is refused" {
  var solution = flow.solve(ieee_14())
  expect is_sound(ieee_14(), solution)

  error = each(0.002, -0.002, F64.nan())
  match each(0..6) {
    0 => solution.loss_mw += error
    1 => solution.generators[0].output.mw += error
    2 => solution.generators[1].output.mvar += error
    3 => solution.served[3].mw += error
    4 => solution.branches[5].at_to.mvar += error
    else => solution.buses[8].voltage += error
  }

  expect not is_sound(ieee_14(), solution)
}

test "a solution that adds up is still refused if it breaks a limit" {
  var network = ieee_14()
  solution = flow.solve(network)
  match each(0..8) {
    0 => network.generators[0].max_mw = 232.0
    1 => network.generators[0].min_mw = 233.0
    2 => network.generators[0].min_mvar = -16.0
    3 => network.generators[1].max_mvar = 43.0
    4 => network.generators[1].is_off = true
    5 => network.loads[0].mw = 21.0
    6 => network.loads[0].is_off = true
    else => _ = network.loads.pop()
  }

  expect not is_sound(network, solution)
}

test "a solution that adds up is still refused if it's wrong about which buses are live" {
  var network = feeder(0.0, 0.0)
  network.branches[0].is_open = true
  var solution = flow.solve(network)
  expect is_sound(network, solution)

  match each(0..5) {
    0 => solution.buses[0].is_live = false
    1 => solution.buses[1].is_live = true
    2 => solution.generators[0].state = :tripped
    3 => network.generators[0].max_mw = 0.0
    // This is too little to upset the balance.
    else => (network.loads[0].mw, solution.served[0].mw) = (0.0001, 0.0001)
  }

  expect not is_sound(network, solution)
}

test "a solution that adds up is still refused if generators at one bus push against each other" {
  var network = feeder(50.0, 10.0)
  network.generators.push(network.generators[0])
  var solution = flow.solve(network)
  solution.generators[0].output.mvar += 20.0
  solution.generators[1].output.mvar -= 20.0
  expect not is_sound(network, solution)

  // One that can't idle may have to be offset.
  network.generators[0].min_mvar = 5.0
  expect is_sound(network, solution)
}
