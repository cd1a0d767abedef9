// Finds the models that reproduce one past storm, with as little routing as it can.
//
// Only what drains to a gauge is routed, and roughly. The few models whose bounds leave it in doubt
// are then routed exactly, so the answer is the one that `fit.measure` would give.
import parallel
import ./course { Stop }
import ./fit { Standard, Storm }
import ./models { Model }
import ./rows { lanes }
import ./screen { Bounds, Screen }
import ./wadi { Wadi }

type Verdict = fits | misses | unsure

fn verdict(bounds: Bounds, min_fit: F64) -> Verdict {
  // Whatever the fit is within its bounds, a verdict that's sure is right.
  claim every exact: F64 {
    if bounds.low <= exact <= bounds.high {
      (result is not :fits or exact >= min_fit) and (result is not :misses or exact < min_fit)
    }
  }

  if bounds.high < min_fit { :misses } else if bounds.low >= min_fit { :fits } else { :unsure }
}

// Returns those of the `pool` that meet the standard at every gauge, in the same order.
pub fn passing(
  valley: Wadi,
  storm: Storm,
  standard: Standard,
  take pool: List<u32>,
  model_at: pure fn(Size) -> Model,
) -> List<u32> {
  var left = pool, doubted = Set<u32>()
  for stops in outermost_catchments(valley, storm) {
    screen = Screen.new(valley, stops, storm, standard)
    tallies = parallel.map(left.chunks(lanes).list(), batch => {
      tally(screen.bounds(storm, batch.map(index => model_at(index))), standard.min_fit)
    })

    var kept: Size = 0
    for place in 0..left.size {
      (marks, lane) = (tallies[place / lanes], u32(1) << (place % lanes))
      if (marks.unsure & lane) != 0 { doubted.add(left[place]) }
      left[kept] = left[place]
      kept += Int((marks.misses & lane) == 0)
    }

    left.truncate(kept)
  }

  doubts = left.filter(index => doubted.has(index))
  fits = fit.measure(valley, storm, doubts.map(index => model_at(index)), standard.gauge_error)
  var failed = Set<u32>()
  for place, index in doubts {
    if fits[place] < standard.min_fit { failed.add(index) }
  }

  left.retain(index => not failed.has(index))
  left
}

// A bit for each lane that has that verdict.
data Tally { misses: u32 = 0, unsure: u32 = 0 }

fn tally(bounds: [Bounds; lanes], min_fit: F64) -> Tally {
  var marks = Tally {}
  for lane, range in bounds {
    match verdict(range, min_fit) {
      :fits => {}
      :misses => marks.misses |= u32(1) << lane
      :unsure => marks.unsure |= u32(1) << lane
    }
  }

  marks
}

// The catchment of each gauge that has no other below it, smallest first.
fn outermost_catchments(valley: Wadi, storm: Storm) -> List<List<Stop>> {
  gauged =
    Set.of(storm.gauges.filter(gauge => not gauge.readings.is_empty()).map(gauge => gauge.branch))
  stops = course.through(valley)
  var found = List<List<Stop>>(), covered_from = stops.size
  for foot, stop in reverse stops {
    if foot >= covered_from or not gauged.has(stop.branch) { continue }
    found.push(stops[stop.first..=foot])
    covered_from = stop.first
  }

  found.sorted_by(above => above.size)
}
