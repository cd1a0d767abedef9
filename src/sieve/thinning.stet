// Thins a pool in one storm, by screening it at the gauged catchments, cheapest first.
import /src/cells
import /src/course { Stop }
import /src/fit { Standard, Storm }
import /src/likeness
import /src/models { Candidates }
import /src/rows { lanes }
import /src/screen { Screen }
import /src/wadi { Wadi }
import ./evidence { is_index_screened_out, is_ruled_out }
import ./pool { Pool }
import ./tally { marked, tallies }

// Enough models to tell roughly what part of the pool a pass would rule out.
const sample_size = 8 * lanes

// A wadi may have hundreds of gauges whose samples all come to nothing. So sampling stops at one
// part in this many of the passes that have to be made anyway, which limits the waste to 4%.
const work_per_sampling = 25

// Any pass takes about this many cells' time, for its hillsides and readings.
const setup_cost = 30

// For a pass of this many cells, regrouping the models saves more time than it takes.
const regrouping_cost = 400

// Removes the models that are sure to miss the standard, and returns those left that are in doubt.
pub fn screen_out(
  edit pool: Pool,
  valley: Wadi,
  stops: [Stop],
  storm: Storm,
  standard: Standard,
  candidates: Candidates,
) -> List<u32> {
  proved require course.through(valley) returns _ and course.through(valley) == stops
  claim every index: u32 {
    if (old pool).has(index) {
      pool.has(index) or is_ruled_out(valley, storm, candidates, standard, index)
    }
  }

  catchments = gauged_catchments(valley, stops, storm)
  var cost_ahead = catchments.filter(land => land.is_outermost).sum(land => land.cost), sampled = 0
  var doubted = Set<u32>()
  for land in catchments {
    invariant every index: u32 {
      if (old pool).has(index) {
        pool.has(index) or is_ruled_out(valley, storm, candidates, standard, index)
      }
    }

    if pool.size() == 0 { break }

    // A gauge further down will route this catchment again, so it's only worth a pass of its own if
    // it rules out enough of a sample.
    if not land.is_outermost {
      sampling = (sampled + land.cost) * sample_size
      if sampling * work_per_sampling > cost_ahead * pool.size() { continue }
      sampled += land.cost
    }

    screen = Screen.new(valley, stops[land.first..=land.foot], storm, standard)
    if not land.is_outermost {
      sample = Pool.listed(pool.sample(sample_size))
      missed =
        tallies(screen, storm, sample, candidates).sum(tally => Int(tally.misses.count_ones()))
      if missed * cost_ahead <= sample_size * land.cost { continue }
    }

    spec before = pool
    if land.cost >= regrouping_cost {
      if pool is :whole(_) { pool = :listed(pool.filter(_ => true)) }
      if edit pool is :listed(indexes) { likeness.regroup(edit indexes, candidates) }
    }

    prove every index: u32 {
      if before.has(index) { pool.has(index) }
    }

    found = tallies(screen, storm, pool, candidates)
    if land.is_outermost {
      doubted.extend(marked(pool, found, tally => tally.unsure))
      cost_ahead -= land.cost
    }

    left = marked(pool, found, tally => ~tally.misses)
    prove every place in 0..pool.size() {
      left.has(pool.at(place)) or is_index_screened_out(screen, storm, candidates, pool.at(place))
    }

    prove every index: u32 {
      if pool.has(index) {
        left.has(index) or is_index_screened_out(screen, storm, candidates, index)
      }
    }

    pool = :listed(left)
  }

  pool.among(doubted)
}

// What drains through a gauge, from the stop `first` to the stop `foot`.
data GaugedCatchment {
  first: Size,
  foot: Size,
  cost: Int,           // About how long it takes to route, in cells.
  is_outermost: Bool,  // Whether there's no gauge below it.
}

// Cheapest first.
fn gauged_catchments(valley: Wadi, stops: [Stop], storm: Storm) -> List<GaugedCatchment> {
  claim every land in result {
    land.foot < stops.size and land.first == stops[land.foot].first
  }

  claim storm.has_readings() or result.is_empty()

  var is_gauged = List.filled(valley.branches.size, false), cost_before: List<Int> = [0]
  for gauge in storm.gauges { is_gauged[gauge.branch] = not gauge.readings.is_empty() }
  for at, stop in stops {
    cost_before.push(cost_before[at] + cells.of(valley.branches[stop.branch]).count + 1)
  }

  var found = List<GaugedCatchment>(), covered_from = stops.size
  for foot, stop in reverse stops {
    if not is_gauged[stop.branch] { continue }
    cost = setup_cost + cost_before[foot + 1] - cost_before[stop.first]
    found.push(GaugedCatchment { first: stop.first, foot, cost, is_outermost: foot < covered_from })
    covered_from = min(covered_from, stop.first)
  }

  found.sorted_by(land => land.cost)
}
