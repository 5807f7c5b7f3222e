import ./network { Bus }
import ./samples { huge_plant, line }

test "an open branch splits the network, and what's switched off is left out" {
  load = Load { bus: 3, mw: 5.0, mvar: 1.0 }
  network = Network {
    buses: List.filled(5, Bus {}),
    branches: [line(2, 0), Branch { ..line(0, 1), is_open: true }, line(3, 1)],
    generators: [Generator { ..huge_plant(0), is_off: true }, huge_plant(2)],
    loads: [Load { ..load, is_off: true }, load],
  }

  numbers = number_buses(network)
  expect numbers == [0, 1, 0, 1, 2]

  [first, second, third] = split(network, numbers) else panic("there are three islands")
  expect first.buses == [0, 2] and second.buses == [1, 3] and third.buses == [4]
  expect first.generators == [1] and first.network.generators == [huge_plant(1)]
  expect second.loads == [1] and second.network.loads == [Load { ..load, bus: 1 }]
  expect first.network.branches == [line(1, 0)] and second.network.branches == [line(1, 0)]
  expect third.generators.is_empty() and third.network.branches.is_empty()
}
