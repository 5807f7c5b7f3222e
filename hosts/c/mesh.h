// A large grid, which is a SIDE x SIDE mesh with some lines missing. Every sixth bus has a plant,
// and every third feeds a town through a transformer with an automatic tap.

#include "powergrid.h"
#include <stdlib.h>

#define PUSH(list, ...) ((list).data[(list).size++] = (__typeof__(*(list).data))__VA_ARGS__)

static void add_line(powergrid_Network *network, int from, int to) {
  double reactance = 0.04 + 0.01 * (from % 7);
  PUSH(network->branches, {.from = from, .to = to, .resistance = reactance / 8, .reactance = reactance,
                           .charging = 0.03, .rating_mva = 120});
}

static void add_town(powergrid_Network *network, int bus) {
  int town = network->buses.size;
  PUSH(network->buses, {.min_voltage = 0.95, .max_voltage = 1.06});
  PUSH(network->loads, {.bus = town, .mw = 30 + bus % 23, .mvar = 12});
  PUSH(network->branches, {.from = bus, .to = town, .reactance = 0.15, .rating_mva = 80,
                           .transformer = {true, {.ratio = 1, .step = 0.0125, .min_position = -8,
                                                  .max_position = 8, .is_automatic = true,
                                                  .target_voltage = 1.02, .deadband = 0.01}}});
}

// Its lists have room for a breaker at both ends of each branch.
static powergrid_Network mesh(int side) {
  int count = side * side;
  powergrid_Network network = {
      .base_mva = 100,
      .buses.data = calloc(8 * count, sizeof(powergrid_Bus)),
      .branches.data = calloc(9 * count, sizeof(powergrid_Branch)),
      .generators.data = calloc(count, sizeof(powergrid_Generator)),
      .loads.data = calloc(count, sizeof(powergrid_Load)),
  };
  for (int bus = 0; bus < count; bus++) PUSH(network.buses, {.min_voltage = 0.95, .max_voltage = 1.06});
  for (int bus = 0; bus < count; bus++) {
    if (bus % side + 1 < side) add_line(&network, bus, bus + 1);
    if (bus + side < count && (bus % side + bus / side) % 2 == 0) add_line(&network, bus, bus + side);
    if (bus % 3 == 1) add_town(&network, bus);
    if (bus % 6 == 0) {
      PUSH(network.generators, {.bus = bus, .scheduled_mw = 80, .min_mw = 20, .max_mw = 120, .min_mvar = -20,
                                .max_mvar = 15 + bus % 37, .target_voltage = 1.02 + 0.002 * (bus % 5)});
    }
  }
  return network;
}

static void free_mesh(powergrid_Network network) {
  free(network.buses.data);
  free(network.branches.data);
  free(network.generators.data);
  free(network.loads.data);
}
