// Finds the models that reproduce past storms, with as little routing as it can.
//
// Only what drains to a gauge is routed, and roughly. The few models whose bounds leave it in doubt
// are then routed exactly, so the answer is the one that `fit.measure` would give.
import ./course
import ./fit { Standard, Storm }
import ./likeness
import ./models { Candidates, Model }
import ./sieve/evidence { has_passed, is_measured_in, is_ruled_out }
import ./sieve/pool { Pool }
import ./sieve/thinning { screen_out }
import ./sieve/trial { most_would_miss, passing }
import ./wadi { Wadi }

// The worst fit of each model that fits every storm, by its index, with like models side by side.
pub data Measured { worst_fits: Map<u32, F64>, left_after: List<Size> }

// Finds the same models as `shortlist.of`, and their exact fits too, so they needn't be confirmed.
// When speed goes by depth, a screen takes as long as a measurement for each model that passes it.
pub fn measure_in_turn(
  valley: Wadi,
  storms: [Storm],
  candidates: Candidates,
  standard: Standard,
) -> Measured {
  require storms.size > 0
  claim every index: u32 {
    if index < candidates.size() {
      result.worst_fits.has(index)
        or any storm in storms { is_ruled_out(valley, storm, candidates, standard, index) }
    }
  }

  claim every index, worst in result.worst_fits {
    worst >= standard.min_fit
      and every storm in storms { has_passed(valley, storm, candidates, standard, index) }
  }

  // A storm with no readings can't thin the pool, so it's never routed for a model that another
  // storm would rule out.
  claim before fit.measure(_, routed, batch, _) {
    routed.has_readings() or every model in batch {
      every storm in storms {
        if storm.has_readings() { is_measured_in(valley, storm, standard, model) }
      }
    }
  }

  // So those storms go last, where they only check the kept models' water balance.
  places = List.filled_by(storms.size, place => place)
  turns = places.sorted_by(place => not storms[place].has_readings())

  stops = course.through(valley)
  var pool = Pool.whole(candidates.size()), worst_fits = Map<u32, F64>()
  var left_after = List.filled(storms.size, Size(0))
  for round, place in turns {
    invariant every index: u32 {
      if index < candidates.size() {
        pool.has(index)
          or any past in storms { is_ruled_out(valley, past, candidates, standard, index) }
      }
    }

    invariant every index: u32 {
      if round > 0 and pool.has(index) { worst_fits.has(index) }
    }

    invariant every index, worst in worst_fits {
      worst >= standard.min_fit and every past in 0..round {
        has_passed(valley, storms[turns[past]], candidates, standard, index)
      }
    }

    storm = storms[place]
    if storm.has_readings() and most_would_miss(valley, storm, pool, candidates, standard) {
      _ = screen_out(edit pool, valley, stops, storm, standard, candidates)
    }

    var indexes = pool.filter(_ => true)
    likeness.regroup(edit indexes, candidates)

    // By the turn of a storm with no readings, all those that have some have had theirs.
    prove if not storm.has_readings() {
      every index in indexes {
        every other in storms {
          if other.has_readings() { has_passed(valley, other, candidates, standard, index) }
        }
      }
    }

    var passed = passing(valley, storm, indexes, candidates, standard)
    if round > 0 { lower(edit passed, worst_fits) }

    worst_fits = passed
    pool = :listed(worst_fits.keys())
    left_after[place] = pool.size()
  }

  // In its own place, a storm with no readings leaves every model that reached it.
  for place, storm in storms {
    if storm.has_readings() { continue }
    left_after[place] = if place == 0 { candidates.size() } else { left_after[place - 1] }
  }

  Measured { worst_fits, left_after }
}

// Lowers each model's fit to its worst in the earlier storms, which it has to have passed.
fn lower(edit fits: Map<u32, F64>, earlier: Map<u32, F64>) {
  claim every index: u32 { fits.has(index) == (old fits).has(index) }
  claim every index, least in fits {
    earlier.has(index)
      and (identical(earlier.get(index), some(least))
        or identical((old fits).get(index), some(least)))
  }

  for index, edit least in fits {
    worst = earlier.get(index) else panic("a model came back after it was ruled out")
    if worst < least { least = worst }
  }
}
