// Puts like models in the same batch. They flood and dry out together, and fail together, so the
// batch has less to route. No answer depends on this.
import ./models { Candidates, Model }
import ./rows { lanes, larger, smaller }

// Enough models to find close company among, and few enough to stay in the cache.
const part_size = 128 * lanes

// Where a model is on five axes. A step along any of them changes its floods about as much.
//
// `speed_power` isn't one of them. With one speed it's 0 in every model, and by depth, a sixth axis
// for it made slow/load.py no faster.
data Point { index: u32, place: [F32; 5] }

// Reorders the models' indexes, which should already be roughly in order.
pub fn regroup(edit indexes: [u32], candidates: Candidates) {
  claim every index in old indexes { indexes.has(index) }
  claim every index in indexes { (old indexes).has(index) }

  indexes.parallel_chunks(part_size, (_, edit part) => regroup_part(edit part, candidates))
}

fn regroup_part(edit part: [u32], candidates: Candidates) {
  claim every index in old part { part.has(index) }
  claim every index in part { (old part).has(index) }

  var points = part.map(index => Point { index, place: place_of(candidates.at(index)) })
  split(edit points)
  for place, point in points { part[place] = point.index }
}

// A small change matters more to a quick hillside, a slow flood or a bed that takes little.
fn place_of(model: Model) -> [F32; 5] {
  [
    model.soil_mm / 30.0,
    model.soak_mm_h / 30.0,
    model.hill_minutes.sqrt() / 4.0,
    model.speed_m_s.sqrt() / 1.4,
    model.bed_mm_h.sqrt() / 14.0,
  ]
}

// Halves the points across their widest axis, again and again, until each part is one batch.
fn split(edit points: [Point]) {
  claim is_permutation(points, old points)

  if points.size <= lanes { return }

  var low = [F32.infinity(); 5], high = [-F32.infinity(); 5]
  for point in points {
    for axis in 0..5 {
      low[axis] = smaller(low[axis], point.place[axis])
      high[axis] = larger(high[axis], point.place[axis])
    }
  }

  var widest = 0
  for axis in 1..5 {
    if high[axis] - low[axis] > high[widest] - low[widest] { widest = axis }
  }

  half = points.size.ceil_div(lanes) / 2 * lanes

  // No place is negative, so its top bits are in the same order.
  points.sort_by_int(point => Int(point.place[widest].bits() >> 16))
  split(edit points[..half])
  split(edit points[half..])
}
