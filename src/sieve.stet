// Finds the models that reproduce past storms, with as little routing as it can.
//
// Only what drains to a gauge is routed, and roughly. The few models whose bounds leave it in doubt
// are then routed exactly, so the answer is the one that `fit.measure` would give.
import masks
import parallel
import ./cells
import ./course { Stop }
import ./fit { Standard, Storm }
import ./likeness
import ./models { Candidates }
import ./rows { Mask, lanes }
import ./screen { Screen }
import ./wadi { Wadi }

const sample_size = 8 * lanes

// Any pass takes about this many cells' time, for its hillsides and readings.
const setup_cost = 30

// For a pass of this many cells, regrouping the models saves more time than it takes.
const regrouping_cost = 400

// Fewer doubts than this wouldn't keep every core busy. So those models go on to the next storm as
// if they had passed, and the doubts of all such storms are settled together at the end.
const many_doubts = 16 * lanes

// The first batch of each pass accounts for its water, and so does one in this many after it.
const audit_interval = 64

type Verdict = fits | misses | unsure

fn verdict(low: F64, high: F64, min_fit: F64) -> Verdict {
  // Whatever the fit is within its bounds, a verdict that's sure is right.
  claim every exact: F64 {
    if low <= exact <= high {
      (result is not :fits or exact >= min_fit) and (result is not :misses or exact < min_fit)
    }
  }

  if high < min_fit { :misses } else if low >= min_fit { :fits } else { :unsure }
}

// The indexes of the models that fit every storm, in order, and how many were left after each.
pub data Survivors { indexes: List<u32>, left_after: List<Size> }

// It's fastest if like models are side by side.
pub fn survivors(
  valley: Wadi,
  storms: [Storm],
  candidates: Candidates,
  standard: Standard,
) -> Survivors {
  stops = course.through(valley)
  var pool = Pool.whole(candidates.size()), rounds = List<Round>(), doubted = Set<u32>()
  for storm in storms {
    var doubts = narrow(edit pool, valley, stops, storm, standard, candidates)
    if doubts.size >= many_doubts {
      failed = Set.of(failing(valley, storm, doubts, candidates, standard))
      pool = :listed(pool.filter(index => not failed.has(index)))
      doubts.clear()
    }

    doubted.extend(doubts)
    rounds.push(Round { left: pool.size(), doubts, on_trial: pool.among(doubted) })
  }

  failures = parallel.filled_by(storms.size, storm => {
    failing(valley, storms[storm], rounds[storm].doubts, candidates, standard)
  })

  var failed = Set<u32>(), left_after = List<Size>()
  for storm, round in rounds {
    failed.extend(failures[storm])
    left_after.push(round.left - round.on_trial.count(index => failed.has(index)))
  }

  Survivors { indexes: pool.filter(index => not failed.has(index)).sorted(), left_after }
}

// Routes these models exactly, and returns those that miss the standard.
fn failing(
  valley: Wadi,
  storm: Storm,
  indexes: [u32],
  candidates: Candidates,
  standard: Standard,
) -> List<u32> {
  models = indexes.map(index => candidates.at(index))
  var failed = List<u32>()
  for place, exact in fit.measure(valley, storm, models, standard.gauge_error) {
    if exact < standard.min_fit { failed.push(indexes[place]) }
  }

  failed
}

// The indexes of the models that are left. Most go in the first pass, so until then there's no
// list.
type Pool = whole(count: Size) | listed(List<u32>)

fn Pool.size(self) -> Size {
  match self {
    :whole(count) => count
    :listed(indexes) => indexes.size
  }
}

fn Pool.at(self, place: Size) -> u32 {
  if self is :listed(indexes) { indexes[place] } else { u32(place) }
}

fn Pool.filter(self, keep: fn(u32) -> Bool) -> List<u32> {
  var kept = List<u32>()
  for place in 0..@size() {
    if keep(@at(place)) { kept.push(@at(place)) }
  }

  kept
}

fn Pool.among(self, wanted: Set<u32>) -> List<u32> {
  if wanted.is_empty() { [] } else { @filter(index => wanted.has(index)) }
}

// The models that a storm left, before any doubt is settled.
data Round {
  left: Size,
  doubts: List<u32>,    // Those that are in doubt in this storm.
  on_trial: List<u32>,  // Those that are in doubt in this storm or an earlier one.
}

// Removes the models that are sure to miss the standard, and returns those left that are in doubt.
fn narrow(
  edit pool: Pool,
  valley: Wadi,
  stops: [Stop],
  storm: Storm,
  standard: Standard,
  candidates: Candidates,
) -> List<u32> {
  catchments = gauged_catchments(valley, stops, storm)
  var cost_ahead = catchments.filter(land => land.is_outermost).sum(land => land.cost), sampled = 0
  var doubted = Set<u32>()
  for land in catchments {
    if pool.size() == 0 { break }

    // A gauge further down will route this catchment again, so it's only worth a pass of its own if
    // it rules out enough of a sample. The samples are kept to a small part of the work.
    if not land.is_outermost {
      if (sampled + land.cost) * sample_size * 25 > cost_ahead * pool.size() { continue }
      sampled += land.cost
    }

    screen = Screen.new(valley, stops[land.first..=land.foot], storm, standard)
    if not land.is_outermost {
      sample = Pool.listed(List.filled_by(sample_size, n => pool.at(n * pool.size() / sample_size)))
      missed =
        tallies(screen, storm, sample, candidates).sum(tally => Int(tally.misses.count_ones()))
      if missed * cost_ahead <= sample_size * land.cost { continue }
    }

    if land.cost >= regrouping_cost {
      if pool is :whole(_) { pool = :listed(pool.filter(_ => true)) }
      if edit pool is :listed(indexes) { likeness.regroup(edit indexes, candidates) }
    }

    found = tallies(screen, storm, pool, candidates)
    if land.is_outermost {
      doubted.extend(marked(pool, found, tally => tally.unsure))
      cost_ahead -= land.cost
    }

    pool = :listed(marked(pool, found, tally => ~tally.misses))
  }

  pool.among(doubted)
}

// What drains through a gauge, from the stop `first` to the stop `foot`.
data GaugedCatchment {
  first: Size,
  foot: Size,
  cost: Int,           // About how long it takes to route, in cells.
  is_outermost: Bool,  // Whether there's no gauge below it.
}

// Cheapest first.
fn gauged_catchments(valley: Wadi, stops: [Stop], storm: Storm) -> List<GaugedCatchment> {
  var is_gauged = List.filled(valley.branches.size, false), cost_before: List<Int> = [0]
  for gauge in storm.gauges { is_gauged[gauge.branch] = not gauge.readings.is_empty() }
  for at, stop in stops {
    cost_before.push(cost_before[at] + cells.of(valley.branches[stop.branch]).count + 1)
  }

  var found = List<GaugedCatchment>(), covered_from = stops.size
  for foot, stop in reverse stops {
    if not is_gauged[stop.branch] { continue }
    cost = setup_cost + cost_before[foot + 1] - cost_before[stop.first]
    found.push(GaugedCatchment { first: stop.first, foot, cost, is_outermost: foot < covered_from })
    covered_from = min(covered_from, stop.first)
  }

  found.sorted_by(land => land.cost)
}

// For a batch of models, a bit for each that has that verdict. A spare lane counts as a miss.
data Tally { misses: Mask, unsure: Mask }

fn tallies(screen: Screen, storm: Storm, pool: Pool, candidates: Candidates) -> List<Tally> {
  parallel.filled_by(pool.size().ceil_div(lanes), batch => {
    first = batch * lanes
    tried =
      List.filled_by(min(lanes, pool.size() - first), lane => candidates.at(pool.at(first + lane)))
    bounds = screen.bounds(storm, tried, is_audited: batch % audit_interval == 0)
    var tally = Tally { misses: Mask.max_value(), unsure: 0 }
    for lane in 0..tried.size {
      found = verdict(bounds.low[lane], bounds.high[lane], screen.standard.min_fit)
      if found is not :misses { tally.misses ^= Mask(1) << lane }
      if found is :unsure { tally.unsure |= Mask(1) << lane }
    }

    tally
  })
}

// Those of the pool whose bit is set.
fn marked(pool: Pool, found: [Tally], bits: fn(Tally) -> Mask) -> List<u32> {
  var chosen = List<u32>()
  chosen.reserve(found.sum(tally => Int(bits(tally).count_ones())))
  for batch, tally in found {
    var left = u64(bits(tally))
    while left != 0 {
      chosen.push(pool.at(batch * lanes + masks.first_set_bit(left)))
      left = masks.clear_first_set_bit(left)
    }
  }

  chosen
}
