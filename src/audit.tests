import ./flow
import ./samples { ieee_14 }

test "a solution with one wrong number is refused" {
  var solution = flow.solve(ieee_14())
  expect is_sound(ieee_14(), solution)

  error = each(0.002, -0.002, F64.nan())
  match each(0..6) {
    0 => solution.loss_mw += error
    1 => solution.generators[0].output.mw += error
    2 => solution.generators[1].output.mvar += error
    3 => solution.served[3].mw += error
    4 => solution.branches[5].at_to.mvar += error
    else => solution.buses[8].voltage += error
  }

  expect not is_sound(ieee_14(), solution)
}

test "a solution that adds up is still refused if it breaks a limit" {
  var network = ieee_14()
  solution = flow.solve(network)
  match each(0..8) {
    0 => network.generators[0].max_mw = 232.0
    1 => network.generators[0].min_mw = 233.0
    2 => network.generators[0].min_mvar = -16.0
    3 => network.generators[1].max_mvar = 43.0
    4 => network.generators[1].is_off = true
    5 => network.loads[0].mw = 21.0
    6 => network.loads[0].is_off = true
    else => _ = network.loads.pop()
  }

  expect not is_sound(network, solution)
}
