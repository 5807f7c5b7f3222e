// The plants that could trip for a surplus, which are those with a minimum above 0.

import ../network { Generator, Network }

pub data Candidate {
  // Its position among the generators that are still running.
  index: Int,
  plant: Generator,
  // What the others could make without it.
  others_min_mw: F64,
  others_max_mw: F64,
}

pub fn of(generators: [Generator]) -> List<Candidate> {
  minimums = sums_of_others(generators.map(generator => generator.min_mw))
  maximums = sums_of_others(generators.map(generator => generator.max_mw))
  var candidates = List<Candidate>()
  for index, plant in generators {
    if plant.min_mw == 0.0 { continue }
    (others_min_mw, others_max_mw) = (minimums[index], maximums[index])
    candidates.push(Candidate { index, plant, others_min_mw, others_max_mw })
  }

  candidates
}

// The island after its trip.
pub fn Candidate.removed_from(self, island: Network) -> Network {
  var rest = copy island
  rest.generators.remove(@index)
  rest
}

// Nothing is subtracted from a total, since a huge number that stands for no limit would swamp it.
fn sums_of_others(numbers: [F64]) -> List<F64> {
  var sums = List<F64>(), earlier = 0.0, later = 0.0
  for number in numbers {
    sums.push(earlier)
    earlier += number
  }

  for i, number in reverse numbers {
    sums[i] += later
    later += number
  }

  sums
}
