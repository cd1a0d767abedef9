// Turns rain into flow for many models at once, with one model in each SIMD lane.
//
// Time moves in steps of a minute, and water is counted in cubic meters. Rain that the soil doesn't
// take collects on a branch's hillsides, and drains evenly into the cells of its channel. Each
// cell loses some water to its bed, and passes a share of the rest to the next.
//
// plain.tests does the same sums for one model, and has to get the same bits. So the order of the
// arithmetic here matters.
import ./balance { Ledger }
import ./course { Stop }
import ./models { Model }
import ./rain { Hour, Rain }
import ./wadi { Branch, Wadi }

// Each cell waits for the one above it, so it takes four AVX-512 vectors to keep a core busy.
pub const lanes = 64

// One number for each model.
pub type Row = [F32; lanes]

// Totals over many hours need more digits than a Row has.
type Totals = [F64; lanes]

const zeros: Row = [F32(0); lanes]
const max_cell_km = 0.5

// A bed takes at least a liter a minute, and a hillside gives up its last liter at once. So every
// flood ends, and never dwindles into the subnormal floats that are slow to compute with.
const liter: F32 = 0.001

// Up to `lanes` models, partway through a storm that began on a dry wadi.
pub type Batch {
  pub readonly hours_done: Size = 0,
  models: List<Model>,
  stops: List<Stop>,
  reaches: List<Reach>,  // One for each branch.
  stack: List<Flow>,
}

// The cubic meters that pass some point in each minute of an hour. While it's dry, `minutes` is
// stale.
type Flow { minutes: List<Row> = List.filled(60, zeros), is_wet: Bool = false }

// One branch, in every model.
type Reach {
  hillside: Hillside,
  channel: Channel,
  holds_water: Bool = false,
  total_outflow: Totals = [0.0; lanes],
  total_soil_mm: Totals = [0.0; lanes],
  total_bed: Totals = [0.0; lanes],
}

type Hillside {
  m3_per_mm: F32,
  soak_mm: Row,  // In a minute.
  share: Row,    // The part of its water that leaves in a minute.
  soil_room_mm: Row,
  water: Row = zeros,
}

type Channel {
  bed_loss: Row,  // The most that one cell loses in a minute.
  share: Row,
  cells: List<Row>,
}

pub fn Batch.new(valley: Wadi, models: [Model]) -> Batch {
  require 1 <= models.size <= lanes

  stops = course.through(valley)
  reaches = valley.branches.map(branch => Reach.new(branch, models))
  Batch { models, stops, reaches, stack: List.filled(course.height(stops), Flow {}) }
}

// Spare lanes repeat the last model.
fn row_of(models: [Model], value: fn(Model) -> F32) -> Row {
  var row = zeros
  for k in 0..lanes { row[k] = value(models[min(k, models.size - 1)]) }
  row
}

fn Reach.new(branch: Branch, models: [Model]) -> Reach {
  count = (branch.length_km / max_cell_km).ceil().to_int() else panic("a length has a limit")
  cell_m = F32(branch.length_km * 1000.0 / F64(count))
  bed_m2 = cell_m * F32(branch.width_m)
  Reach {
    hillside: Hillside {
      m3_per_mm: F32(branch.area_km2 * 1000.0),
      soak_mm: row_of(models, model => model.soak_mm_h / 60.0),
      share: row_of(models, model => share_for_delay(model.hill_minutes)),
      soil_room_mm: row_of(models, model => model.soil_mm),
    },
    channel: Channel {
      bed_loss: row_of(models, model => max(bed_m2 * model.bed_mm_h / 60_000.0, liter)),
      share: row_of(models, model => share_for_delay(cell_m / (model.speed_m_s * 60.0))),
      cells: List.filled(count, zeros),
    },
  }
}

// A store that lets this share go each minute holds water for `minutes` on average. The share is
// never above 1, so the routing is stable however short the cell or fast the flood.
fn share_for_delay(minutes: F32) -> F32 { 1.0 / (1.0 + minutes) }

// The mean flow, in cubic meters a second, of what passed in a minute.
pub inline fn per_second(volume: Row) -> Row {
  var flow = volume
  for k in 0..lanes { flow[k] /= 60.0 }
  flow
}

pub fn Batch.holds_water(self) -> Bool { @reaches.any(reach => reach.holds_water) }

// Takes each branch through the whole hour in turn, which keeps its cells in the nearest cache.
// If any model has water leave a branch, `watch` gets the branch and what left it in each minute.
pub fn Batch.run_hour(edit self, valley: Wadi, storm: Rain, watch: fn(Size, [Row])) {
  for stop in @stops {
    branch = valley.branches[stop.branch]
    edit flow = @stack[stop.level]
    if branch.tributaries.is_empty() { flow.is_wet = false }
    run_reach(edit @reaches[stop.branch], edit flow, storm.during(@hours_done, branch.rain_gauge))
    if flow.is_wet { watch(stop.branch, flow.minutes) }

    for level in reverse stop.level - stop.joins..stop.level {
      join(edit @stack[level], edit @stack[level + 1])
    }
  }

  @hours_done += 1
}

simd fn join(edit flow: Flow, edit tributary: Flow) {
  if not tributary.is_wet { return }
  if not flow.is_wet { return swap(edit flow, edit tributary) }
  for minute, row in tributary.minutes { add(edit flow.minutes[minute], row) }
}

// Panics if any model has gained or lost water, since only a bug could make it do so.
pub fn Batch.check_balance(self, valley: Wadi, storm: Rain) {
  require @hours_done >= storm.hours()

  rain_m3 = balance.rain_m3(valley, storm)
  for lane, ledger in @ledgers(valley) {
    if not ledger.accounts_for(rain_m3, balance.tolerance(valley, @models[lane])) {
      panic("a model's outflow, losses and stored water don't add up to the rain")
    }
  }
}

fn Batch.ledgers(self, valley: Wadi) -> List<Ledger> {
  var ledgers = List.filled(@models.size, Ledger { outflow: 0.0, soil: 0.0, bed: 0.0, stored: 0.0 })
  for index, reach in @reaches {
    var stored = [0.0; lanes]
    add_to_totals(edit stored, reach.hillside.water)
    for cell in reach.channel.cells { add_to_totals(edit stored, cell) }

    for lane, edit ledger in ledgers {
      if valley.branches[index].is_outlet { ledger.outflow += reach.total_outflow[lane] }
      ledger.soil += reach.total_soil_mm[lane] * F64(reach.hillside.m3_per_mm)
      ledger.bed += reach.total_bed[lane]
      ledger.stored += stored[lane]
    }
  }

  ledgers
}

// Turns `flow` from the branch's inflow into its outflow.
simd fn run_reach(edit reach: Reach, edit flow: Flow, depths: Hour) {
  // Most of a wadi is dry for most of the time, and stays just as it is.
  if not flow.is_wet and not reach.holds_water and depths.all(depth => depth == 0.0) { return }
  if not flow.is_wet { flow.minutes.fill(zeros) }

  var left = zeros, soaked_mm = zeros, sunk = zeros
  for minute, depth in depths {
    runoff = reach.hillside.step(depth, edit soaked_mm)
    reach.channel.step(edit flow.minutes[minute], runoff, edit sunk)
    add(edit left, flow.minutes[minute])
  }

  add_to_totals(edit reach.total_outflow, left)
  add_to_totals(edit reach.total_soil_mm, soaked_mm)
  add_to_totals(edit reach.total_bed, sunk)
  flow.is_wet = has_water(left)
  reach.holds_water = has_water(reach.hillside.water) or reach.channel.cells.any(has_water)
}

// Takes a minute's rain, and returns what drains into the channel.
inline fn Hillside.step(edit self, depth_mm: F32, edit soaked_mm: Row) -> Row {
  var drained = zeros
  for k in 0..lanes {
    wetting = smaller(depth_mm, @soil_room_mm[k])
    @soil_room_mm[k] -= wetting
    soaking = smaller(depth_mm - wetting, @soak_mm[k])
    soaked_mm[k] += wetting + soaking
    water = @water[k] + (depth_mm - wetting - soaking) * @m3_per_mm
    drained[k] = if water < liter { water } else { water * @share[k] }
    @water[k] = water - drained[k]
  }

  drained
}

// Takes a minute's `flow` in at the head, and leaves there what comes out at the foot.
inline fn Channel.step(edit self, edit flow: Row, runoff: Row, edit sunk: Row) {
  var moving = flow, side = zeros, bed_loss = zeros, share = zeros, lost = zeros
  for k in 0..lanes {
    side[k] = runoff[k] / F32(@cells.size)
    bed_loss[k] = @bed_loss[k]
    share[k] = @share[k]
  }

  for edit cell in @cells {
    for k in 0..lanes {
      water = cell[k] + side[k] + moving[k]
      loss = smaller(water, bed_loss[k])
      lost[k] += loss
      kept = water - loss
      moving[k] = kept * share[k]
      cell[k] = kept - moving[k]
    }
  }

  flow = moving
  add(edit sunk, lost)
}

// Unlike `min`, this has no rule for NaN, and so is one instruction.
inline fn smaller(a: F32, b: F32) -> F32 {
  if a < b { a } else { b }
}

inline fn add(edit total: Row, row: Row) {
  for k in 0..lanes { total[k] += row[k] }
}

inline fn add_to_totals(edit totals: Totals, row: Row) {
  for k in 0..lanes { totals[k] += F64(row[k]) }
}

inline fn has_water(row: Row) -> Bool {
  var wet: u32 = 0
  for k in 0..lanes {
    wet |= if row[k] > 0.0 { 1 } else { 0 }
  }

  wet != 0
}
