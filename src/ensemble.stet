// Keeps the models that reproduce every past storm.
import ./fit { Standard, Storm }
import ./models { Candidates, Model }
import ./rows { lanes }
import ./sieve
import ./sieve/evidence
import ./sieve/shortlist
import ./wadi { Wadi }

// `fit` is the model's worst, at any gauge in any storm.
pub data Member { model: Model, fit: F64 }

// Only `calibrate` makes an Ensemble, and a forecast can't be made without one.
pub type Ensemble {
  pub readonly members: List<Model>,    // With like models side by side.
  pub readonly fits: List<F64>,         // Each member's worst, at any gauge in any storm.
  pub readonly left_after: List<Size>,  // How many models were left after each storm.
  pub readonly is_by_depth: Bool,
}
  claim @members.size > 0
  claim @fits.size == @members.size

pub type Refusal = no_flood | no_model_fits(Rejection)

// The storm that ruled out the last models, how many of them there were, and how close they came.
pub data Rejection { storm_name: Text, tried: Size, best_fit: F64 }

pub fn calibrate(
  valley: Wadi,
  storms: [Storm],
  candidates: Candidates,
  standard: Standard,
) -> Ensemble {
  require candidates.size() > 0

  // Some gauge really did read a flood.
  claim if succeeds {
    any storm in storms {
      any gauge in storm.gauges {
        any reading in gauge.readings { reading.flow_m3_s > standard.gauge_error }
      }
    }
  }

  claim if fails :no_flood {
    every storm in storms {
      every gauge in storm.gauges {
        every reading in gauge.readings { not reading.flow_m3_s > standard.gauge_error }
      }
    }
  }

  // Every kept model reaches the minimum in every storm when it's routed exactly, whatever the
  // sieve made of it. By depth, that's done a storm at a time, among the models that were left.
  claim if succeeds and candidates.is_by_depth() {
    every storm in storms {
      every member in result.members { evidence.is_measured_in(valley, storm, standard, member) }
    }
  }

  claim if succeeds and not candidates.is_by_depth() {
    every storm in storms {
      every exact in fit.measure(valley, storm, result.members, standard.gauge_error) {
        exact >= standard.min_fit
      }
    }
  }

  claim if succeeds {
    every worst in result.fits { worst >= standard.min_fit }
  }

  // A model is only left out if some storm has ruled it out, and a refusal means that they all
  // were.
  claim every index: u32 {
    if index < candidates.size()
        and not (any storm in storms {
          evidence.is_ruled_out(valley, storm, candidates, standard, index)
        }) {
      fails :no_flood
        or (succeeds and any member in result.members { identical(member, candidates.at(index)) })
    }
  }

  // With no flood to reproduce, a model that never floods would pass every test.
  if not storms.any(storm => has_flood(storm, standard.gauge_error)) { fail Refusal.no_flood }

  is_by_depth = candidates.is_by_depth()
  found = if is_by_depth {
    sieve.measure_in_turn(valley, storms, candidates, standard)
  } else {
    sieve.screen_and_confirm(valley, storms, candidates, standard)
  }

  if found.models.is_empty() {
    fail Refusal.no_model_fits(rejection(valley, storms, candidates, standard, found.left_after))
  }

  Ensemble {
    members: found.models,
    fits: found.worst_fits,
    left_after: found.left_after,
    is_by_depth,
  }
}

fn rejection(
  valley: Wadi,
  storms: [Storm],
  candidates: Candidates,
  standard: Standard,
  left_after: [Size],
) -> Rejection {
  last = left_after.find(0) else panic("some storm ruled out the last model")
  tried = shortlist.of(valley, storms[..last], candidates, standard).indexes
  best_fit = best_fit_of(valley, storms[last], standard.gauge_error, tried, candidates)
  Rejection { storm_name: storms[last].name, tried: tried.size, best_fit }
}

// The members in the order of their numbers.
pub fn Ensemble.with_fits(self) -> List<Member> {
  List
    .filled_by(@members.size, index => Member { model: @members[index], fit: @fits[index] })
    .sorted_by(member => member.model.number)
}

// The first part has no bar, and is measured whole, so parts should be small. But each sets up its
// screens again, so it needs enough batches to be worth that and to keep the cores busy.
const part_size = 128 * lanes

// The best of each part of the pool sets a bar that few of the rest pass, and only those are
// measured.
fn best_fit_of(
  valley: Wadi,
  storm: Storm,
  gauge_error: fit.GaugeError,
  pool: [u32],
  candidates: Candidates,
) -> F64 {
  var best = -F64.infinity()
  alone = [storm]
  for part in pool.chunks(part_size) {
    var rivals = part.map(index => candidates.at(index))
    if fit.MinFit.of(best) is some(min_fit) {
      passed = shortlist.of(valley, alone, :given(copy rivals), Standard { min_fit, gauge_error })
      rivals = passed.indexes.map(index => rivals[index])
    }

    for exact in fit.measure(valley, storm, rivals, gauge_error) { best = max(best, exact) }
  }

  best
}

fn has_flood(storm: Storm, gauge_error: F64) -> Bool {
  storm.gauges.any(gauge => gauge.readings.any(reading => reading.flow_m3_s > gauge_error))
}
