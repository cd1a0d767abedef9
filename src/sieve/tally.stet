// One pass of a pool through a screen, with each model's verdict kept as a bit.
import masks
import parallel
import /src/fit { Storm }
import /src/models { Candidates, Model }
import /src/rows { Mask, lanes, lanes_where }
import /src/screen { Screen }
import ./evidence { is_index_screened_out, is_screened_out }
import ./pool { Pool }

// The first batch of each pass accounts for its water, and so does one in this many after it.
const audit_interval = 64

type Verdict = fits | misses | unsure

fn verdict(low: F64, high: F64, min_fit: F64) -> Verdict {
  // Whatever the fit is within its bounds, a verdict that's sure is right.
  claim every exact: F64 {
    if low <= exact <= high {
      (result is not :fits or exact >= min_fit) and (result is not :misses or exact < min_fit)
    }
  }

  if high < min_fit { :misses } else if low >= min_fit { :fits } else { :unsure }
}

// For a batch of models, a bit for each that has that verdict. A spare lane counts as a miss.
pub data Tally { misses: Mask, unsure: Mask }

spec fn is_set(mask: Mask, lane: Int) -> Bool { has_bit(u64(mask), lane) }

pub fn tallies(screen: Screen, storm: Storm, pool: Pool, candidates: Candidates) -> List<Tally> {
  claim result.size * lanes >= pool.size()
  claim every place in 0..pool.size() {
    if is_set(result[place / lanes].misses, place % lanes) {
      is_index_screened_out(screen, storm, candidates, pool.at(place))
    }
  }

  parallel.filled_by(pool.size().ceil_div(lanes), batch => {
    first = batch * lanes
    tried =
      List.filled_by(min(lanes, pool.size() - first), lane => candidates.at(pool.at(first + lane)))
    tally_of(screen, storm, tried, is_audited: batch % audit_interval == 0)
  })
}

fn tally_of(screen: Screen, storm: Storm, tried: [Model], is_audited: Bool) -> Tally {
  require tried.size <= lanes
  claim every lane, model in tried {
    if is_set(result.misses, lane) { is_screened_out(screen, storm, model) }
  }

  bounds = screen.bounds(storm, tried, is_audited)
  found = List.filled_by(
    tried.size,
    lane => verdict(bounds.low[lane], bounds.high[lane], screen.standard.min_fit),
  )
  Tally {
    misses: lanes_where(lane => lane >= tried.size or found[lane] is :misses),
    unsure: lanes_where(lane => lane < tried.size and found[lane] is :unsure),
  }
}

spec fn has_marked(chosen: [u32], pool: Pool, marks: [Mask]) -> Bool {
  every place in 0..min(pool.size(), marks.size * lanes) {
    if is_set(marks[place / lanes], place % lanes) { chosen.has(pool.at(place)) }
  }
}

// Those of the pool whose bit is set.
pub fn marked(pool: Pool, found: [Tally], bits: fn(Tally) -> Mask) -> List<u32> {
  claim has_marked(result, pool, found.map(tally => bits(tally)))

  var chosen = List<u32>()
  chosen.reserve(found.sum(tally => Int(bits(tally).count_ones())))
  for batch, tally in found {
    var left = u64(bits(tally))
    while left != 0 {
      invariant every lane in 0..lanes {
        if batch * lanes + lane < pool.size()
            and is_set(bits(tally), lane)
            and not has_bit(left, lane) {
          chosen.has(pool.at(batch * lanes + lane))
        }
      }

      chosen.push(pool.at(batch * lanes + masks.first_set_bit(left)))
      left = masks.clear_first_set_bit(left)
    }
  }

  chosen
}
