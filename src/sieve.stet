// Finds the models that reproduce past storms, with as little routing as it can.
//
// Only what drains to a gauge is routed, and roughly. The few models whose bounds leave it in doubt
// are then routed exactly, so the answer is the one that `fit.measure` would give.
import parallel
import ./course
import ./fit { Standard, Storm }
import ./likeness
import ./models { Candidates, Model }
import ./rows { lanes }
import ./sieve/evidence { has_passed, is_measured_in, is_ruled_out }
import ./sieve/pool { Pool }
import ./sieve/thinning { screen_out }
import ./wadi { Wadi }

// Fewer doubts than this wouldn't keep every core busy. So those models go on to the next storm as
// if they had passed, and the doubts of all such storms are settled together at the end.
const many_doubts = 16 * lanes

// The indexes of the models that fit every storm, in order, and how many were left after each.
pub data Survivors { indexes: List<u32>, left_after: List<Size> }

// It's fastest if like models are side by side.
pub fn survivors(
  valley: Wadi,
  storms: [Storm],
  candidates: Candidates,
  standard: Standard,
) -> Survivors {
  // No model is dropped unless some storm has ruled it out.
  claim every index: u32 {
    if index < candidates.size() {
      result.indexes.has(index)
        or any storm in storms { is_ruled_out(valley, storm, candidates, standard, index) }
    }
  }

  stops = course.through(valley)
  var pool = Pool.whole(candidates.size()), rounds = List<Round>(), doubted = Set<u32>()
  for storm in storms {
    invariant every index: u32 {
      if index < candidates.size() {
        pool.has(index)
          or any past in storms { is_ruled_out(valley, past, candidates, standard, index) }
      }
    }

    var doubts = screen_out(edit pool, valley, stops, storm, standard, candidates)
    if doubts.size >= many_doubts {
      failed = Set.of(failing(valley, storm, doubts, candidates, standard))
      pool = :listed(pool.filter(index => not failed.has(index)))
      doubts.clear()
    }

    doubted.extend(doubts)
    rounds.push(Round { left: pool.size(), doubts, on_trial: pool.among(doubted) })
  }

  failures = parallel.filled_by(storms.size, place => {
    failing(valley, storms[place], rounds[place].doubts, candidates, standard)
  })

  var failed = Set<u32>(), left_after = List<Size>()
  for place, round in rounds {
    invariant every index in failed {
      any past in storms { is_ruled_out(valley, past, candidates, standard, index) }
    }

    failed.extend(failures[place])
    left_after.push(round.left - round.on_trial.count(index => failed.has(index)))
  }

  Survivors { indexes: pool.filter(index => not failed.has(index)).sorted(), left_after }
}

// The worst fit of each model that fits every storm, by its index, with like models side by side.
pub data Measured { worst_fits: Map<u32, F64>, left_after: List<Size> }

// Finds the same models as `survivors`, and their exact fits too, so they needn't be confirmed.
// When speed goes by depth, a screen takes as long as a measurement for each model that passes it.
pub fn measure_in_turn(
  valley: Wadi,
  storms: [Storm],
  candidates: Candidates,
  standard: Standard,
) -> Measured {
  require storms.size > 0
  claim every index: u32 {
    if index < candidates.size() {
      result.worst_fits.has(index)
        or any storm in storms { is_ruled_out(valley, storm, candidates, standard, index) }
    }
  }

  claim every index, worst in result.worst_fits {
    worst >= standard.min_fit
      and every storm in storms { has_passed(valley, storm, candidates, standard, index) }
  }

  // A storm with no readings can't thin the pool, so it's never routed for a model that another
  // storm would rule out.
  claim before fit.measure(_, routed, batch, _) {
    routed.has_readings() or every model in batch {
      every storm in storms {
        if storm.has_readings() { is_measured_in(valley, storm, standard, model) }
      }
    }
  }

  // So those storms go last, where they only check the kept models' water balance.
  places = List.filled_by(storms.size, place => place)
  turns = places.sorted_by(place => not storms[place].has_readings())

  stops = course.through(valley)
  var pool = Pool.whole(candidates.size()), worst_fits = Map<u32, F64>()
  var left_after = List.filled(storms.size, Size(0))
  for round, place in turns {
    invariant every index: u32 {
      if index < candidates.size() {
        pool.has(index)
          or any past in storms { is_ruled_out(valley, past, candidates, standard, index) }
      }
    }

    invariant every index: u32 {
      if round > 0 and pool.has(index) { worst_fits.has(index) }
    }

    invariant every index, worst in worst_fits {
      worst >= standard.min_fit and every past in 0..round {
        has_passed(valley, storms[turns[past]], candidates, standard, index)
      }
    }

    storm = storms[place]
    if storm.has_readings() and most_would_miss(valley, storm, pool, candidates, standard) {
      _ = screen_out(edit pool, valley, stops, storm, standard, candidates)
    }

    var indexes = pool.filter(_ => true)
    likeness.regroup(edit indexes, candidates)

    // By the turn of a storm with no readings, all those that have some have had theirs.
    prove if not storm.has_readings() {
      every index in indexes {
        every other in storms {
          if other.has_readings() { has_passed(valley, other, candidates, standard, index) }
        }
      }
    }

    var passed = passing(valley, storm, indexes, candidates, standard)
    if round > 0 { lower(edit passed, worst_fits) }

    worst_fits = passed
    pool = :listed(worst_fits.keys())
    left_after[place] = pool.size()
  }

  // In its own place, a storm with no readings leaves every model that reached it.
  for place, storm in storms {
    if storm.has_readings() { continue }
    left_after[place] = if place == 0 { candidates.size() } else { left_after[place - 1] }
  }

  Measured { worst_fits, left_after }
}

// An exact sample goes through the whole wadi, and only has to tell a majority from a minority. So
// it's smaller than a screen's, with one batch for each of four cores.
const exact_sample_size = 4 * lanes

// From here on, a sample adds no more than a sixteenth to the work of measuring the whole pool.
const least_sampled_pool = 16 * exact_sample_size

// Going by a sample. A small pool isn't worth one.
fn most_would_miss(
  valley: Wadi,
  storm: Storm,
  pool: Pool,
  candidates: Candidates,
  standard: Standard,
) -> Bool {
  if pool.size() < least_sampled_pool { return false }
  sample = pool.sample(exact_sample_size)
  2 * failing(valley, storm, sample, candidates, standard).size > sample.size
}

// Routes these models exactly, and returns the fit of each that reaches the standard.
fn passing(
  valley: Wadi,
  storm: Storm,
  indexes: [u32],
  candidates: Candidates,
  standard: Standard,
) -> Map<u32, F64> {
  claim every index in indexes {
    result.has(index) or is_ruled_out(valley, storm, candidates, standard, index)
  }

  claim every index, exact in result {
    exact >= standard.min_fit and has_passed(valley, storm, candidates, standard, index)
  }

  models = indexes.map(index => candidates.at(index))
  var passed = Map<u32, F64>()
  for place, exact in fit.measure(valley, storm, models, standard.gauge_error) {
    if exact.is_nan() { panic("a fit isn't a number") }
    if exact >= standard.min_fit { passed[indexes[place]] = exact }
  }

  passed
}

// Lowers each model's fit to its worst in the earlier storms, which it has to have passed.
fn lower(edit fits: Map<u32, F64>, earlier: Map<u32, F64>) {
  claim every index: u32 { fits.has(index) == (old fits).has(index) }
  claim every index, least in fits {
    earlier.has(index)
      and (identical(earlier.get(index), some(least))
        or identical((old fits).get(index), some(least)))
  }

  for index, edit least in fits {
    worst = earlier.get(index) else panic("a model came back after it was ruled out")
    if worst < least { least = worst }
  }
}

// Routes these models exactly, and returns those that miss the standard.
fn failing(
  valley: Wadi,
  storm: Storm,
  indexes: [u32],
  candidates: Candidates,
  standard: Standard,
) -> List<u32> {
  claim every index in result { is_ruled_out(valley, storm, candidates, standard, index) }

  models = indexes.map(index => candidates.at(index))
  var failed = List<u32>()
  for place, exact in fit.measure(valley, storm, models, standard.gauge_error) {
    if exact < standard.min_fit { failed.push(indexes[place]) }
  }

  failed
}

// The models that a storm left, before any doubt is settled.
data Round {
  left: Size,
  doubts: List<u32>,    // Those that are in doubt in this storm.
  on_trial: List<u32>,  // Those that are in doubt in this storm or an earlier one.
}
