// Decides models in one storm by routing them exactly.
import /src/fit { Standard, Storm }
import /src/models { Candidates }
import /src/rows { lanes }
import /src/wadi { Wadi }
import ./evidence { has_passed, is_ruled_out }
import ./pool { Pool }

// Returns the fit of each of these models that reaches the standard. The rest are ruled out.
pub fn passing(
  valley: Wadi,
  storm: Storm,
  indexes: [u32],
  candidates: Candidates,
  standard: Standard,
) -> Map<u32, F64> {
  claim every index in indexes {
    result.has(index) or is_ruled_out(valley, storm, candidates, standard, index)
  }

  claim every index, exact in result {
    exact >= standard.min_fit and has_passed(valley, storm, candidates, standard, index)
  }

  models = indexes.map(index => candidates.at(index))
  var passed = Map<u32, F64>()
  for place, exact in fit.measure(valley, storm, models, standard.gauge_error) {
    if exact.is_nan() { panic("a fit isn't a number") }
    if exact >= standard.min_fit { passed[indexes[place]] = exact }
  }

  passed
}

// An exact sample goes through the whole wadi, and only has to tell a majority from a minority. So
// it's smaller than a screen's, with one batch for each of four cores.
const exact_sample_size = 4 * lanes

// From here on, a sample adds no more than a sixteenth to the work of measuring the whole pool.
const least_sampled_pool = 16 * exact_sample_size

// Going by a sample. A small pool isn't worth one.
pub fn most_would_miss(
  valley: Wadi,
  storm: Storm,
  pool: Pool,
  candidates: Candidates,
  standard: Standard,
) -> Bool {
  if pool.size() < least_sampled_pool { return false }
  sample = pool.sample(exact_sample_size)
  2 * passing(valley, storm, sample, candidates, standard).size < sample.size
}
