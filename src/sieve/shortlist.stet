// Finds which models fit every storm, without working out most of their fits.
//
// Only what drains to a gauge is screened. The few models whose bounds leave them in doubt are then
// routed exactly, so the answer is the one that `fit.measure` would give.
import parallel
import /src/course
import /src/fit { Standard, Storm }
import /src/models { Candidates }
import /src/rows { lanes }
import /src/wadi { Wadi }
import ./evidence { is_ruled_out }
import ./pool { Pool }
import ./thinning { screen_out }
import ./trial { passing }

// Fewer doubts than this wouldn't keep every core busy. So those models go on to the next storm as
// if they had passed, and the doubts of all such storms are settled together at the end.
const many_doubts = 16 * lanes

// The indexes of the models that fit every storm, in order, and how many were left after each.
pub data Shortlist { indexes: List<u32>, left_after: List<Size> }

// The models that a storm left, before any doubt is settled.
data Round {
  left: Size,
  doubts: List<u32>,    // Those that are in doubt in this storm.
  on_trial: List<u32>,  // Those that are in doubt in this storm or an earlier one.
}

// It's fastest if like models are side by side.
pub fn of(valley: Wadi, storms: [Storm], candidates: Candidates, standard: Standard) -> Shortlist {
  // No model is dropped unless some storm has ruled it out.
  claim every index: u32 {
    if index < candidates.size() {
      result.indexes.has(index)
        or any storm in storms { is_ruled_out(valley, storm, candidates, standard, index) }
    }
  }

  stops = course.through(valley)
  var pool = Pool.whole(candidates.size()), rounds = List<Round>(), doubted = Set<u32>()
  for storm in storms {
    invariant every index: u32 {
      if index < candidates.size() {
        pool.has(index)
          or any past in storms { is_ruled_out(valley, past, candidates, standard, index) }
      }
    }

    var doubts = screen_out(edit pool, valley, stops, storm, standard, candidates)
    if doubts.size >= many_doubts {
      failed = Set.of(settle(valley, storm, doubts, candidates, standard))
      pool = :listed(pool.filter(index => not failed.has(index)))
      doubts.clear()
    }

    doubted.extend(doubts)
    rounds.push(Round { left: pool.size(), doubts, on_trial: pool.among(doubted) })
  }

  failures = parallel.filled_by(storms.size, place => {
    settle(valley, storms[place], rounds[place].doubts, candidates, standard)
  })

  var failed = Set<u32>(), left_after = List<Size>()
  for place, round in rounds {
    invariant every index in failed {
      any past in storms { is_ruled_out(valley, past, candidates, standard, index) }
    }

    failed.extend(failures[place])
    left_after.push(round.left - round.on_trial.count(index => failed.has(index)))
  }

  Shortlist { indexes: pool.filter(index => not failed.has(index)).sorted(), left_after }
}

// Those of the doubtful models that miss the standard.
fn settle(
  valley: Wadi,
  storm: Storm,
  doubts: [u32],
  candidates: Candidates,
  standard: Standard,
) -> List<u32> {
  claim every index in result { is_ruled_out(valley, storm, candidates, standard, index) }

  passed = passing(valley, storm, doubts, candidates, standard)
  doubts.filter(index => not passed.has(index))
}
