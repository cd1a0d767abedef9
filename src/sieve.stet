// Finds the models that reproduce past storms, and their exact fits, with as little routing as it
// can. There are two ways, which give the same answer. Which is faster depends on whether speed
// goes by depth.
import parallel
import ./course
import ./fit { Standard, Storm }
import ./likeness
import ./models { Candidates, Model }
import ./sieve/evidence { has_passed, is_measured_in, is_ruled_out }
import ./sieve/pool { Pool }
import ./sieve/shortlist
import ./sieve/thinning { screen_out }
import ./sieve/trial { most_would_miss, passing }
import ./wadi { Wadi }

pub data Survivors {
  models: List<Model>,     // Those that fit every storm, with like ones side by side.
  worst_fits: List<F64>,   // Each one's, at any gauge in any storm.
  left_after: List<Size>,  // How many models were left after each storm.
}

// With one speed, a screen routes roughly, which is much cheaper than measuring. So the models are
// screened through all the storms first, and only those that are left are measured.
pub fn screen_and_confirm(
  valley: Wadi,
  storms: [Storm],
  candidates: Candidates,
  standard: Standard,
) -> Survivors {
  var found = shortlist.of(valley, storms, candidates, standard)
  likeness.regroup(edit found.indexes, candidates)
  models = found.indexes.map(index => candidates.at(index))
  worst_fits = confirm(valley, storms, models, standard)
  Survivors { models, worst_fits, left_after: found.left_after }
}

// Enough storms to keep the cores busy with a few models, without holding the fits in them all.
const storms_at_once = 8

// Routes these models exactly through every storm, and returns each one's worst fit. It panics if
// one is below the minimum, since only a bug in the sieve could have kept that model.
fn confirm(valley: Wadi, storms: [Storm], models: [Model], standard: Standard) -> List<F64> {
  claim result.size == models.size
  claim every worst in result { worst >= standard.min_fit }
  claim every storm in storms {
    every exact in fit.measure(valley, storm, models, standard.gauge_error) {
      exact >= standard.min_fit
    }
  }

  var worst = List.filled(models.size, 1.0)
  for first in 0..storms.size by storms_at_once {
    group = storms[first..min(first + storms_at_once, storms.size)]
    by_storm =
      parallel.map(group, storm => fit.measure(valley, storm, models, standard.gauge_error))
    if not by_storm.all(fits => fits.all(exact => exact >= standard.min_fit)) {
      panic("a model was kept that doesn't fit")
    }

    for fits in by_storm {
      for index, edit least in worst {
        if fits[index] < least { least = fits[index] }
      }
    }
  }

  worst
}

// By depth, a screen takes as long as a measurement for each model that passes it. So each storm
// measures the models that reach it, and they needn't be confirmed.
pub fn measure_in_turn(
  valley: Wadi,
  storms: [Storm],
  candidates: Candidates,
  standard: Standard,
) -> Survivors {
  require storms.any(storm => storm.has_readings())
  claim every index: u32 {
    if index < candidates.size() {
      (any model in result.models { identical(model, candidates.at(index)) })
        or any storm in storms { is_ruled_out(valley, storm, candidates, standard, index) }
    }
  }

  claim result.worst_fits.size == result.models.size
  claim every worst in result.worst_fits { worst >= standard.min_fit }
  claim every storm in storms {
    every model in result.models { is_measured_in(valley, storm, standard, model) }
  }

  // A storm with no readings can't thin the pool, so it's never routed for a model that another
  // storm would rule out.
  claim before fit.measure(_, routed, batch, _) {
    routed.has_readings() or every model in batch {
      every storm in storms {
        if storm.has_readings() { is_measured_in(valley, storm, standard, model) }
      }
    }
  }

  stops = course.through(valley)
  var pool = Pool.whole(candidates.size()), worst_fits = Map<u32, F64>()
  var is_first = true, left_after = List<Size>()
  for place, storm in storms {
    invariant every index: u32 {
      if index < candidates.size() {
        pool.has(index)
          or any past in storms { is_ruled_out(valley, past, candidates, standard, index) }
      }
    }

    invariant is_first == every past in 0..place { not storms[past].has_readings() }
    invariant every index: u32 {
      if not is_first and pool.has(index) { worst_fits.has(index) }
    }

    invariant every index, worst in worst_fits {
      worst >= standard.min_fit and every past in 0..place {
        if storms[past].has_readings() {
          has_passed(valley, storms[past], candidates, standard, index)
        }
      }
    }

    if storm.has_readings() {
      // A screen still pays if it stops most models early. Its doubts need no settling, since every
      // model that it leaves is about to be measured.
      if most_would_miss(valley, storm, pool, candidates, standard) {
        _ = screen_out(edit pool, valley, stops, storm, standard, candidates)
      }

      var indexes = pool.filter(_ => true)
      likeness.regroup(edit indexes, candidates)
      var passed = passing(valley, storm, indexes, candidates, standard)
      if not is_first { lower(edit passed, worst_fits) }

      (worst_fits, is_first) = (passed, false)
      pool = :listed(worst_fits.keys())
    }

    left_after.push(pool.size())
  }

  models = worst_fits.keys().map(index => candidates.at(index))
  check_unread_storms(valley, storms, models, standard)
  Survivors { models, worst_fits: worst_fits.values(), left_after }
}

// Lowers each model's fit to its worst in the earlier storms, which it has to have passed.
fn lower(edit fits: Map<u32, F64>, earlier: Map<u32, F64>) {
  claim every index: u32 { fits.has(index) == (old fits).has(index) }
  claim every index, least in fits {
    earlier.has(index)
      and (identical(earlier.get(index), some(least))
        or identical((old fits).get(index), some(least)))
  }

  for index, edit least in fits {
    worst = earlier.get(index) else panic("a model came back after it was ruled out")
    if worst < least { least = worst }
  }
}

// Routes the models through each storm that has no readings. They all fit it perfectly, so that's
// only done to check their water balance.
fn check_unread_storms(valley: Wadi, storms: [Storm], models: [Model], standard: Standard) {
  claim every storm in storms {
    storm.has_readings() or every model in models { is_measured_in(valley, storm, standard, model) }
  }

  for storm in storms {
    if not storm.has_readings() { _ = fit.measure(valley, storm, models, standard.gauge_error) }
  }
}
