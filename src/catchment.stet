// All that drains through one branch, laid out for rough.stet to route.
import ./cells { Cells }
import ./course { Stop }
import ./wadi { Run, Wadi }

// As many cells as fit in a core's registers.
pub const max_piece_cells = 12
pub type PieceCells = Int where 1 <= it <= max_piece_cells

// Some of a channel's cells. A long channel is cut into several pieces.
pub data Piece {
  count: PieceCells,
  cell: Cells,
  m3_per_mm: F32,   // What each cell gets from a millimeter of runoff.
  hillside: Size,   // An index into the catchment's `rain_gauges`.
  level: Size,      // Where its flow is on a stack, which is 0 at the catchment's foot.
  joins: Bool,      // Whether its outflow is added to the flow below it on the stack.
  is_source: Bool,  // Whether no channel flows into it.
  lookout: Size?,   // The lookout at its foot, if there's one.
}

// A branch whose outflow is wanted, and the facts about its own catchment that limit rounding.
pub data Lookout {
  branch: Size,
  branches: Size,
  m3_per_mm: List<F64>,  // For each of the catchment's `rain_gauges`.
  longest_run: Run,      // Down to this branch's foot.
}

pub type Catchment {
  pub readonly pieces: List<Piece>,
  pub readonly lookouts: List<Lookout>,
  pub readonly rain_gauges: List<Size>,
  pub readonly m3_per_mm: List<F64>,  // For each of those.
  pub readonly longest_run: Run,      // The whole wadi's.
  pub readonly cell_count: Size,
  pub readonly height: Size,
}

// `stops` are all those that drain through the last of them.
pub fn of(valley: Wadi, stops: [Stop], is_watched: fn(Size) -> Bool) -> Catchment {
  foot = stops.last() else panic("a catchment has a branch")
  var rain_gauges = List<Size>()
  for stop in stops {
    rain_gauges.push_unique(valley.branches[stop.branch].rain_gauge)
  }

  // The order of a sum doesn't matter here, so each tributary joins the flow as soon as it's
  // routed.
  var level: Size = 0, height: Size = 0
  var pieces = List<Piece>(), lookouts = List<Lookout>()
  for at, stop in stops {
    branch = valley.branches[stop.branch]
    cell = cells.of(branch)
    var lookout: Size? = none
    if is_watched(stop.branch) {
      lookout = lookouts.size
      own = stops[stop.first - foot.first..=at]
      lookouts.push(Lookout {
        branch: stop.branch,
        branches: own.size,
        m3_per_mm: areas_by_gauge(valley, own, rain_gauges),
        longest_run: valley.runs[stop.branch],
      })
    }

    if at > 0 and branch.tributaries.is_empty() { level += 1 }
    height = max(height, level + 1)
    joins = stop.is_side_branch and at < stops.size - 1
    parts = cell.count.ceil_div(max_piece_cells)
    for part in 0..parts {
      is_last = part == parts - 1
      pieces.push(Piece {
        count: (cell.count + part) / parts,
        cell,
        m3_per_mm: F32(branch.area_km2 * 1000.0 / F64(cell.count)),
        hillside: place_of(branch.rain_gauge, rain_gauges),
        level,
        joins: is_last and joins,
        is_source: part == 0 and branch.tributaries.is_empty(),
        lookout: if is_last { lookout } else { none },
      })
    }

    if joins { level -= 1 }
  }

  cell_count = pieces.sum(piece => piece.count)
  m3_per_mm = areas_by_gauge(valley, stops, rain_gauges)
  longest_run = valley.longest_run
  Catchment { pieces, lookouts, rain_gauges, m3_per_mm, longest_run, cell_count, height }
}

fn areas_by_gauge(valley: Wadi, stops: [Stop], rain_gauges: [Size]) -> List<F64> {
  var m3_per_mm = List.filled(valley.rain_gauges.size, 0.0)
  for stop in stops {
    branch = valley.branches[stop.branch]
    m3_per_mm[branch.rain_gauge] += branch.area_km2 * 1000.0
  }

  rain_gauges.map(gauge => m3_per_mm[gauge])
}

fn place_of(gauge: Size, rain_gauges: [Size]) -> Size {
  rain_gauges.find(gauge) else panic("every stop's gauge was listed")
}
