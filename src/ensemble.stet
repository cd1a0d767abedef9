// Keeps the models that reproduce every past storm.
import parallel
import ./fit { Standard, Storm }
import ./likeness
import ./models { Candidates, Model }
import ./rows { lanes }
import ./sieve
import ./sieve/evidence
import ./sieve/shortlist
import ./wadi { Wadi }

// `fit` is the model's worst, at any gauge in any storm.
pub data Member { model: Model, fit: F64 }

// Only `calibrate` makes an Ensemble, and a forecast can't be made without one.
pub type Ensemble {
  pub readonly members: List<Model>,    // With like models side by side.
  pub readonly fits: List<F64>,         // Each member's worst, at any gauge in any storm.
  pub readonly left_after: List<Size>,  // How many models were left after each storm.
  pub readonly is_by_depth: Bool,
}
  claim @members.size > 0
  claim @fits.size == @members.size

pub type Refusal = no_flood | no_model_fits(Rejection)

// The storm that ruled out the last models, how many of them there were, and how close they came.
pub data Rejection { storm_name: Text, tried: Size, best_fit: F64 }

pub fn calibrate(
  valley: Wadi,
  storms: [Storm],
  candidates: Candidates,
  standard: Standard,
) -> Ensemble {
  require candidates.size() > 0

  // Some gauge really did read a flood.
  claim if succeeds {
    any storm in storms {
      any gauge in storm.gauges {
        any reading in gauge.readings { reading.flow_m3_s > standard.gauge_error }
      }
    }
  }

  claim if fails :no_flood {
    every storm in storms {
      every gauge in storm.gauges {
        every reading in gauge.readings { not reading.flow_m3_s > standard.gauge_error }
      }
    }
  }

  // Every kept model reaches the minimum in every storm when it's routed exactly, whatever the
  // sieve made of it. By depth, that's done a storm at a time, among the models that were left.
  claim if succeeds and candidates.is_by_depth() {
    every storm in storms {
      every member in result.members { evidence.is_measured_in(valley, storm, standard, member) }
    }
  }

  claim if succeeds and not candidates.is_by_depth() {
    every storm in storms {
      every exact in fit.measure(valley, storm, result.members, standard.gauge_error) {
        exact >= standard.min_fit
      }
    }
  }

  claim if succeeds {
    every worst in result.fits { worst >= standard.min_fit }
  }

  // A model is only left out if some storm has ruled it out, and a refusal means that they all
  // were.
  claim every index: u32 {
    if index < candidates.size()
        and not (any storm in storms {
          evidence.is_ruled_out(valley, storm, candidates, standard, index)
        }) {
      fails :no_flood
        or (succeeds and any member in result.members { identical(member, candidates.at(index)) })
    }
  }

  // With no flood to reproduce, a model that never floods would pass every test.
  if not storms.any(storm => has_flood(storm, standard.gauge_error)) { fail Refusal.no_flood }

  is_by_depth = candidates.is_by_depth()
  if is_by_depth {
    measured = sieve.measure_in_turn(valley, storms, candidates, standard)
    members = measured.worst_fits.keys().map(index => candidates.at(index))
    if members.is_empty() {
      fail Refusal.no_model_fits(
        rejection(valley, storms, candidates, standard, measured.left_after)
      )
    }

    return Ensemble {
      members,
      fits: measured.worst_fits.values(),
      left_after: measured.left_after,
      is_by_depth,
    }
  }

  var kept = shortlist.of(valley, storms, candidates, standard)
  if kept.indexes.size > 0 {
    likeness.regroup(edit kept.indexes, candidates)
    members = kept.indexes.map(index => candidates.at(index))
    fits = confirm(valley, storms, members, standard)
    return Ensemble { members, fits, left_after: kept.left_after, is_by_depth }
  }

  fail Refusal.no_model_fits(rejection(valley, storms, candidates, standard, kept.left_after))
}

fn rejection(
  valley: Wadi,
  storms: [Storm],
  candidates: Candidates,
  standard: Standard,
  left_after: [Size],
) -> Rejection {
  last = left_after.find(0) else panic("some storm ruled out the last model")
  tried = shortlist.of(valley, storms[..last], candidates, standard).indexes
  best_fit = best_fit_of(valley, storms[last], standard.gauge_error, tried, candidates)
  Rejection { storm_name: storms[last].name, tried: tried.size, best_fit }
}

// Enough storms to keep the cores busy with a few models, without holding the fits in them all.
const storms_at_once = 8

// Routes these models exactly through every storm, and returns each one's worst fit. It panics if
// one is below the minimum, since only a bug in the sieve could have kept that model.
fn confirm(valley: Wadi, storms: [Storm], models: [Model], standard: Standard) -> List<F64> {
  claim result.size == models.size
  claim every worst in result { worst >= standard.min_fit }
  claim every storm in storms {
    every exact in fit.measure(valley, storm, models, standard.gauge_error) {
      exact >= standard.min_fit
    }
  }

  var worst = List.filled(models.size, 1.0)
  for first in 0..storms.size by storms_at_once {
    group = storms[first..min(first + storms_at_once, storms.size)]
    by_storm =
      parallel.map(group, storm => fit.measure(valley, storm, models, standard.gauge_error))
    if not by_storm.all(fits => fits.all(exact => exact >= standard.min_fit)) {
      panic("a model was kept that doesn't fit")
    }

    for fits in by_storm {
      for index, edit least in worst {
        if fits[index] < least { least = fits[index] }
      }
    }
  }

  worst
}

// The members in the order of their numbers.
pub fn Ensemble.with_fits(self) -> List<Member> {
  List
    .filled_by(@members.size, index => Member { model: @members[index], fit: @fits[index] })
    .sorted_by(member => member.model.number)
}

// The first part has no bar, and is measured whole, so parts should be small. But each sets up its
// screens again, so it needs enough batches to be worth that and to keep the cores busy.
const part_size = 128 * lanes

// The best of each part of the pool sets a bar that few of the rest pass, and only those are
// measured.
fn best_fit_of(
  valley: Wadi,
  storm: Storm,
  gauge_error: fit.GaugeError,
  pool: [u32],
  candidates: Candidates,
) -> F64 {
  var best = -F64.infinity()
  alone = [storm]
  for part in pool.chunks(part_size) {
    var rivals = part.map(index => candidates.at(index))
    if fit.MinFit.of(best) is some(min_fit) {
      passed = shortlist.of(valley, alone, :given(copy rivals), Standard { min_fit, gauge_error })
      rivals = passed.indexes.map(index => rivals[index])
    }

    for exact in fit.measure(valley, storm, rivals, gauge_error) { best = max(best, exact) }
  }

  best
}

fn has_flood(storm: Storm, gauge_error: F64) -> Bool {
  storm.gauges.any(gauge => gauge.readings.any(reading => reading.flow_m3_s > gauge_error))
}
