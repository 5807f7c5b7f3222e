// A made-up grid for the lesson and the tests.
//
//   Dam ==== Junction ==== City 230 --(tap)-- City 69 ---- Village
//     \_______________________/  |
//                             Gas plant

#include "powergrid.h"

#define COUNT(array) (sizeof(array) / sizeof *(array))
#define LIST(array) {.data = (array), .size = COUNT(array)}

enum { DAM, JUNCTION, CITY_230, CITY_69, VILLAGE, GAS_PLANT };
enum { DAM_A, DAM_B, CITY_A, CITY_B, LONG_LINE, TRANSFORMER_A, TRANSFORMER_B, SPUR, GAS_LINE };
enum { CITY_LOAD, VILLAGE_LOAD, MILL_LOAD };

#define BUS {.min_voltage = 0.95, .max_voltage = 1.06}
#define LINE(a, b, x, rating) \
  {.from = a, .to = b, .resistance = (x) / 8, .reactance = x, .charging = (x) / 2, .rating_mva = rating}
#define TRANSFORMER(a, b)                                                                         \
  {.from = a, .to = b, .resistance = 0.002, .reactance = 0.06, .rating_mva = 220,                 \
   .transformer = {true, {.ratio = 1, .step = 0.00625, .min_position = -16, .max_position = 16,   \
                          .is_automatic = true, .target_voltage = 1.02, .deadband = 0.008}}}
#define FEEDER(order) {.bus = CITY_69, .mw = 30, .mvar = 8.4, .shed_order = order}

static powergrid_Network valley(void) {
  static powergrid_Bus buses[] = {BUS, BUS, BUS, BUS, BUS, BUS};
  static powergrid_Branch branches[] = {
      [DAM_A] = LINE(DAM, JUNCTION, 0.08, 150),
      [DAM_B] = LINE(DAM, JUNCTION, 0.08, 150),
      [CITY_A] = LINE(JUNCTION, CITY_230, 0.10, 150),
      [CITY_B] = LINE(JUNCTION, CITY_230, 0.10, 150),
      [LONG_LINE] = LINE(DAM, CITY_230, 0.30, 100),
      [TRANSFORMER_A] = TRANSFORMER(CITY_230, CITY_69),
      [TRANSFORMER_B] = TRANSFORMER(CITY_230, CITY_69),
      [SPUR] = LINE(CITY_69, VILLAGE, 0.20, 40),
      [GAS_LINE] = LINE(GAS_PLANT, CITY_230, 0.04, 150),
  };
  static powergrid_Generator generators[] = {
      {.bus = DAM, .scheduled_mw = 170, .min_mw = 30, .max_mw = 400,
       .min_mvar = -100, .max_mvar = 200, .target_voltage = 1.04},
      {.bus = GAS_PLANT, .scheduled_mw = 40, .min_mw = 20, .max_mw = 70,
       .min_mvar = -20, .max_mvar = 45, .target_voltage = 1.02},
  };
  static powergrid_Load loads[] = {
      [CITY_LOAD] = {.bus = CITY_69, .mw = 150, .mvar = 40},
      [VILLAGE_LOAD] = {.bus = VILLAGE, .mw = 15, .mvar = 5},
      [MILL_LOAD] = {.bus = JUNCTION, .mw = 40, .mvar = 15},
  };
  return (powergrid_Network){.base_mva = 100, .buses = LIST(buses), .branches = LIST(branches),
                             .generators = LIST(generators), .loads = LIST(loads)};
}

static powergrid_Action open_branch(int branch) {
  return (powergrid_Action){.kind = powergrid_Action_open_branch, .open_branch = branch};
}

static powergrid_Action city_demand(double mw, double mvar) {
  return (powergrid_Action){.kind = powergrid_Action_set_demand,
                            .set_demand = {.load = CITY_LOAD, .mw = mw, .mvar = mvar}};
}

// A copy of the grid as it stands, with a shedding order. The city's 250 MW are split into a
// protected center and five feeders.
static inline powergrid_GridOrInvalid with_feeders(const powergrid_Grid *grid) {
  static powergrid_Load loads[] = {
      [CITY_LOAD] = {.bus = CITY_69, .mw = 100, .mvar = 28},
      [VILLAGE_LOAD] = {.bus = VILLAGE, .mw = 15, .mvar = 5, .shed_order = 4},
      [MILL_LOAD] = {.bus = JUNCTION, .mw = 40, .mvar = 15, .shed_order = 1},
      FEEDER(2), FEEDER(2), FEEDER(3), FEEDER(3), FEEDER(4),
  };
  powergrid_Network snapshot = powergrid_Grid_snapshot(grid), network = snapshot;
  network.loads = (powergrid_LoadList)LIST(loads);
  powergrid_GridOrInvalid made = powergrid_Grid_new(&network);
  powergrid_drop_Network(&snapshot);
  return made;
}
