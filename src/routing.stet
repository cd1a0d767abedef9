// Turns rain into flow for many models at once, with one model in each SIMD lane.
//
// Time moves in steps of a minute, and water is counted in cubic meters. Rain that the soil doesn't
// take collects on a branch's hillsides, and drains evenly into the cells of its channel. Each
// cell loses some water to its bed, and passes a share of the rest to the next.
//
// plain.tests does the same sums for one model, and has to get the same bits. So the order of the
// arithmetic here matters.
import ./balance { Ledger }
import ./models { Model }
import ./rain { Hour, Rain }
import ./wadi { Branch, Wadi }

// Each cell waits for the one above it, so it takes four AVX-512 vectors to keep a core busy.
pub const lanes = 64

// One number for each model.
pub type Row = [F32; lanes]

// Totals over many hours need more digits than a Row has.
type Totals = [F64; lanes]

const zeros: Row = [F32(0); lanes]
const max_cell_km = 0.5

// A bed takes at least a liter a minute, and a hillside gives up its last liter at once. So every
// flood ends, and never dwindles into the subnormal floats that are slow to compute with.
const liter: F32 = 0.001

// Up to `lanes` models, partway through a storm that began on a dry wadi.
pub type Batch {
  pub readonly hours_done: Size = 0,
  models: List<Model>,
  reaches: List<Reach>,  // One for each branch.
}

// One branch, in every model.
type Reach {
  hillside: Hillside,
  channel: Channel,
  holds_water: Bool = false,
  outflow: List<Row> = List.filled(60, zeros),  // For each minute of the last hour.
  has_outflow: Bool = false,
  total_outflow: Totals = [0.0; lanes],
  total_soil_mm: Totals = [0.0; lanes],
  total_bed: Totals = [0.0; lanes],
}

type Hillside {
  m3_per_mm: F32,
  soak_mm: Row,  // In a minute.
  share: Row,    // The part of its water that leaves in a minute.
  soil_room_mm: Row,
  water: Row = zeros,
}

type Channel {
  bed_loss: Row,  // The most that one cell loses in a minute.
  share: Row,
  cells: List<Row>,
}

pub fn Batch.new(valley: Wadi, models: [Model]) -> Batch {
  require 1 <= models.size <= lanes

  Batch { models, reaches: valley.branches.map(branch => Reach.new(branch, models)) }
}

// Spare lanes repeat the last model.
fn row_of(models: [Model], value: fn(Model) -> F32) -> Row {
  var row = zeros
  for k in 0..lanes { row[k] = value(models[min(k, models.size - 1)]) }
  row
}

fn Reach.new(branch: Branch, models: [Model]) -> Reach {
  count = (branch.length_km / max_cell_km).ceil().to_int() else panic("a length has a limit")
  cell_m = F32(branch.length_km * 1000.0 / F64(count))
  bed_m2 = cell_m * F32(branch.width_m)
  Reach {
    hillside: Hillside {
      m3_per_mm: F32(branch.area_km2 * 1000.0),
      soak_mm: row_of(models, model => model.soak_mm_h / 60.0),
      share: row_of(models, model => share_for_delay(model.hill_minutes)),
      soil_room_mm: row_of(models, model => model.soil_mm),
    },
    channel: Channel {
      bed_loss: row_of(models, model => max(bed_m2 * model.bed_mm_h / 60_000.0, liter)),
      share: row_of(models, model => share_for_delay(cell_m / (model.speed_m_s * 60.0))),
      cells: List.filled(count, zeros),
    },
  }
}

// A store that lets this share go each minute holds water for `minutes` on average. The share is
// never above 1, so the routing is stable however short the cell or fast the flood.
fn share_for_delay(minutes: F32) -> F32 { 1.0 / (1.0 + minutes) }

// The mean flow out of a branch during a minute of the last hour, in cubic meters a second.
pub inline fn Batch.flow(self, branch: Size, minute: Size) -> Row {
  var flow = @reaches[branch].outflow[minute]
  for k in 0..lanes { flow[k] /= 60.0 }
  flow
}

// Whether any model had water leave the branch in the last hour.
pub fn Batch.has_flow(self, branch: Size) -> Bool { @reaches[branch].has_outflow }

pub fn Batch.holds_water(self) -> Bool { @reaches.any(reach => reach.holds_water) }

// Takes each branch through the whole hour in turn, which keeps its cells in the nearest cache.
pub fn Batch.run_hour(edit self, valley: Wadi, storm: Rain) {
  for index, branch in valley.branches {
    depths = storm.during(@hours_done, branch.rain_gauge)
    run_reach(edit @reaches[index], @reaches[..index], branch, depths)
  }

  @hours_done += 1
}

// Panics if any model has gained or lost water, since only a bug could make it do so.
pub fn Batch.check_balance(self, valley: Wadi, storm: Rain) {
  require @hours_done >= storm.hours()

  rain_m3 = balance.rain_m3(valley, storm)
  for lane, ledger in @ledgers(valley) {
    if not ledger.accounts_for(rain_m3, balance.tolerance(valley, @models[lane])) {
      panic("a model's outflow, losses and stored water don't add up to the rain")
    }
  }
}

fn Batch.ledgers(self, valley: Wadi) -> List<Ledger> {
  var ledgers = List.filled(@models.size, Ledger { outflow: 0.0, soil: 0.0, bed: 0.0, stored: 0.0 })
  for index, reach in @reaches {
    var stored = [0.0; lanes]
    add_to_totals(edit stored, reach.hillside.water)
    for cell in reach.channel.cells { add_to_totals(edit stored, cell) }

    for lane, edit ledger in ledgers {
      if valley.branches[index].is_outlet { ledger.outflow += reach.total_outflow[lane] }
      ledger.soil += reach.total_soil_mm[lane] * F64(reach.hillside.m3_per_mm)
      ledger.bed += reach.total_bed[lane]
      ledger.stored += stored[lane]
    }
  }

  ledgers
}

simd fn run_reach(edit reach: Reach, upstream: [Reach], branch: Branch, depths: Hour) {
  if reach.has_outflow { reach.outflow.fill(zeros) }
  reach.has_outflow = false

  // Each minute's row holds the inflow, until the channel replaces it with the outflow.
  var has_inflow = false
  for above in branch.tributaries {
    if not upstream[above].has_outflow { continue }
    has_inflow = true
    for minute in 0..60 {
      add(edit reach.outflow[minute], upstream[above].outflow[minute])
    }
  }

  // Most of a wadi is dry for most of the time, and stays just as it is.
  if not has_inflow and not reach.holds_water and depths.all(depth => depth == 0.0) { return }

  var left = zeros, soaked_mm = zeros, sunk = zeros
  for minute, depth in depths {
    runoff = reach.hillside.step(depth, edit soaked_mm)
    reach.channel.step(edit reach.outflow[minute], runoff, edit sunk)
    add(edit left, reach.outflow[minute])
  }

  add_to_totals(edit reach.total_outflow, left)
  add_to_totals(edit reach.total_soil_mm, soaked_mm)
  add_to_totals(edit reach.total_bed, sunk)
  reach.has_outflow = has_water(left)
  reach.holds_water = has_water(reach.hillside.water) or reach.channel.cells.any(has_water)
}

// Takes a minute's rain, and returns what drains into the channel.
inline fn Hillside.step(edit self, depth_mm: F32, edit soaked_mm: Row) -> Row {
  var drained = zeros
  for k in 0..lanes {
    wetting = smaller(depth_mm, @soil_room_mm[k])
    @soil_room_mm[k] -= wetting
    soaking = smaller(depth_mm - wetting, @soak_mm[k])
    soaked_mm[k] += wetting + soaking
    water = @water[k] + (depth_mm - wetting - soaking) * @m3_per_mm
    drained[k] = if water < liter { water } else { water * @share[k] }
    @water[k] = water - drained[k]
  }

  drained
}

// Takes a minute's `flow` in at the head, and leaves there what comes out at the foot.
inline fn Channel.step(edit self, edit flow: Row, runoff: Row, edit sunk: Row) {
  var moving = flow, side = zeros, bed_loss = zeros, share = zeros, lost = zeros
  for k in 0..lanes {
    side[k] = runoff[k] / F32(@cells.size)
    bed_loss[k] = @bed_loss[k]
    share[k] = @share[k]
  }

  for edit cell in @cells {
    for k in 0..lanes {
      water = cell[k] + side[k] + moving[k]
      loss = smaller(water, bed_loss[k])
      lost[k] += loss
      kept = water - loss
      moving[k] = kept * share[k]
      cell[k] = kept - moving[k]
    }
  }

  flow = moving
  add(edit sunk, lost)
}

// Unlike `min`, this has no rule for NaN, and so is one instruction.
inline fn smaller(a: F32, b: F32) -> F32 {
  if a < b { a } else { b }
}

inline fn add(edit total: Row, row: Row) {
  for k in 0..lanes { total[k] += row[k] }
}

inline fn add_to_totals(edit totals: Totals, row: Row) {
  for k in 0..lanes { totals[k] += F64(row[k]) }
}

inline fn has_water(row: Row) -> Bool {
  var wet: u32 = 0
  for k in 0..lanes {
    wet |= if row[k] > 0.0 { 1 } else { 0 }
  }

  wet != 0
}
