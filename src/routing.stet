// Turns rain into flow for many models at once, with one model in each SIMD lane.
//
// Time moves in steps of a minute, and water is counted in cubic meters. Rain that the soil doesn't
// take collects on a branch's hillsides, and drains evenly into the cells of its channel. Each
// cell loses some water to its bed, and passes a share of the rest to the next. If speed goes by
// depth, that share is worked out again for every cell in every minute.
//
// plain.tests does the same sums for one model, and has to get the same bits. So the order of the
// arithmetic here matters.
import cpu/simd512
import ./balance { Gone, Ledger }
import ./cells { liter }
import ./course { Stop }
import ./depth
import ./models { Model, any_goes_by_depth }
import ./rain { Rain }
import ./rows {
  Row, Totals, above_zero, add, add_to_totals, lanes, lanes_where, larger, row_of, zeros,
}
import ./stores { is_amount, is_share }
import ./wadi { Branch, Wadi }

// Up to `lanes` models, partway through a storm that began on a dry wadi.
pub type Batch {
  pub readonly hours_done: Size = 0,
  is_flowing: Bool = false,  // Whether any channel kept or passed on water in the last hour.
  models: List<Model>,
  stops: List<Stop>,
  reaches: List<Reach>,  // One for each branch.
  cells: List<Row>,      // The water in every channel's cells, in the order of `stops`.
  stack: List<Flow>,
  ground: Ground,
  gone: Gone = Gone {},
  lingering: Totals?,  // If speed goes by depth, the sum of the channels' water at each hour's end.
}

// What's the same on every hillside.
type Ground {
  soak_mm: Row,  // In a minute.
  share: Row,    // The part of a hillside's water that leaves in a minute.
}

// The cubic meters that pass some point in each minute of an hour. While it's dry, `minutes` is
// stale.
type Flow { minutes: List<Row> = List.filled(60, zeros), is_wet: Bool = false }

// One branch, in every model.
type Reach { hillside: Hillside, channel: Channel }

type Hillside { m3_per_mm: F32, soil_room_mm: Row, water: Row = zeros }

type Channel {
  bed_loss: Row,  // The most that one cell loses in a minute.
  pace: Pace,
  cell_count: Size,
  is_wet: Bool = false,  // Whether any cell holds water.
}

// A lane whose power is 0 gets the same share either way.
type Pace = steady(share: Row) | by_depth(Rating)

// `delay` is a cell's at a depth of one meter, and `per_m2` is 1 over the area of its bed.
data Rating { delay: Row, power: Row, per_m2: F32 }

pub fn Batch.new(valley: Wadi, models: [Model]) -> Batch {
  require 1 <= models.size <= lanes

  stops = course.through(valley)
  soil_mm = row_of(models, model => model.soil_mm)
  speed_m_s = row_of(models, model => model.speed_m_s)
  bed_mm_h = row_of(models, model => model.bed_mm_h)
  power: Row? = if any_goes_by_depth(models) {
    row_of(models, model => model.speed_power)
  } else {
    none
  }

  reaches = valley.branches.map(branch => Reach.new(branch, soil_mm, speed_m_s, bed_mm_h, power))
  Batch {
    models,
    cells: List.filled(reaches.sum(reach => reach.channel.cell_count), zeros),
    reaches,
    stack: List.filled(course.height(stops), Flow {}),
    stops,
    ground: Ground {
      soak_mm: row_of(models, model => model.soak_mm_h / 60.0),
      share: row_of(models, model => cells.share_for_delay(model.hill_minutes)),
    },
    lingering: power.map(_ => [0.0; lanes]),
  }
}

simd fn Reach.new(
  branch: Branch,
  soil_mm: Row,
  speed_m_s: Row,
  bed_mm_h: Row,
  speed_power: Row?,
) -> Reach {
  cell = cells.of(branch)
  var bed_loss = zeros, delay = zeros, share = zeros
  for k in 0..lanes {
    bed_loss[k] = cell.bed_loss(bed_mm_h[k])
    delay[k] = cell.delay(speed_m_s[k])
    share[k] = cell.share(speed_m_s[k])
  }

  pace: Pace = match speed_power {
    some(power) => :by_depth(Rating { delay, power, per_m2: 1.0 / cell.bed_m2 })
    none => :steady(share)
  }

  Reach {
    hillside: Hillside { m3_per_mm: F32(branch.area_km2 * 1000.0), soil_room_mm: soil_mm },
    channel: Channel { bed_loss, pace, cell_count: cell.count },
  }
}

// The mean flow, in cubic meters a second, of what passed in a minute.
pub inline fn per_second(volume: Row) -> Row {
  var flow = volume
  for k in 0..lanes { flow[k] /= 60.0 }
  flow
}

// Whether no water will ever leave a branch again. Without rain, runoff only dwindles, so a bed
// that took all of it for an hour will go on doing so.
pub fn Batch.is_spent(self, rainfall: Rain) -> Bool {
  @hours_done > rainfall.wet_hours and not @is_flowing
}

// The same, but found from the water that's left, and proved by the claim on `run_hour`.
pub fn Batch.is_dry_for_good(self, rainfall: Rain) -> Bool {
  @hours_done >= rainfall.wet_hours
    and @cells.all(cell => cell.all(water => water == 0.0))
    and @stack.all(flow => not flow.is_wet)
    and @reaches.all(reach => reach.is_settled(@ground))
}

// Whether the channel is dry, and its bed can take all that the hillside will give it next.
fn Reach.is_settled(self, ground: Ground) -> Bool {
  not @channel.is_wet and 1 <= @channel.cell_count <= 2000 and every k in 0..lanes {
    0.0 <= @hillside.water[k] <= 1e30
      and 0.0 <= ground.share[k] <= 1.0
      and liter <= @channel.bed_loss[k] <= 1e30
      and @hillside.water[k] * ground.share[k] / F32(@channel.cell_count) <= @channel.bed_loss[k]
  }
}

// Takes each branch through the whole hour in turn, which keeps its cells in the nearest cache.
// If any model has water leave a branch, `watch` gets the branch and what left it in each minute.
pub fn Batch.run_hour(edit self, valley: Wadi, rainfall: Rain, watch: fn(Size, [Row])) {
  // Once it's dry for good, no water leaves any branch in the next hour, or in any after that.
  spec was_dry = (old self).is_dry_for_good(rainfall)
  claim if was_dry { show never called }
  claim if was_dry { @is_dry_for_good(rainfall) }

  @is_flowing = false
  var first_cell: Size = 0
  for stop in @stops {
    invariant if was_dry { show never called and @is_dry_for_good(rainfall) }

    branch = valley.branches[stop.branch]
    edit flow = @stack[stop.level]
    if branch.tributaries.is_empty() { flow.is_wet = false }
    depths = rainfall.wet_spell(@hours_done * 60, 60, branch.rain_gauge)
    edit reach = @reaches[stop.branch]
    edit water = @cells[first_cell..first_cell + reach.channel.cell_count]
    if reach.run_hour(edit water, edit flow, depths, @ground, edit @gone) { @is_flowing = true }
    first_cell += water.size

    if flow.is_wet {
      show(watch, stop.branch, flow.minutes)
      if branch.is_outlet { add_to_totals(edit @gone.outflow, sum(flow.minutes)) }
    }

    for level in reverse stop.level - stop.joins..stop.level {
      join(edit @stack[level], edit @stack[level + 1])
    }
  }

  if edit @lingering is some(total) { add_all(edit total, @cells) }
  @hours_done += 1
}

simd fn add_all(edit totals: Totals, rows: [Row]) { add_to_totals(edit totals, sum(rows)) }

// A claim can name this, and not `watch` itself.
fn show(watch: fn(Size, [Row]), branch: Size, volumes: [Row]) { watch(branch, volumes) }

simd fn join(edit flow: Flow, edit tributary: Flow) {
  if not tributary.is_wet { return }
  if not flow.is_wet { return swap(edit flow, edit tributary) }
  for minute, row in tributary.minutes { add(edit flow.minutes[minute], row) }
}

// Panics if any model has gained or lost water, since only a bug could make it do so.
pub fn Batch.check_balance(self, valley: Wadi, rainfall: Rain) {
  rain_m3 = balance.rain_m3_by(valley, rainfall, @hours_done)
  for lane, ledger in @ledgers() {
    tolerance = balance.tolerance(valley.longest_run, @models[lane], @seen_minutes(lane, rain_m3))
    if not ledger.accounts_for(rain_m3, tolerance) {
      panic("a model's outflow, losses and stored water don't add up to the rain")
    }
  }
}

// A limit on the mean time that the rain has spent in the channels. In any minute, they hold no
// more than they did as that hour began, plus that hour's runoff.
fn Batch.seen_minutes(self, lane: Size, rain_m3: F64) -> F64 {
  total = @lingering else return 0.0
  if rain_m3 > 0.0 { 60.0 * (total[lane] / rain_m3 + 1.0) } else { 0.0 }
}

simd fn Batch.ledgers(self) -> List<Ledger> {
  var stored = [0.0; lanes]
  for reach in @reaches { add_to_totals(edit stored, reach.hillside.water) }
  for cell in @cells { add_to_totals(edit stored, cell) }

  List.filled_by(@models.size, lane => @gone.ledger(lane, stored))
}

// Turns `flow` from the branch's inflow into its outflow. Returns false if the channel stayed dry.
// `water` is what its cells hold, and `depths` is empty if no rain falls in the hour.
simd fn Reach.run_hour(
  edit self,
  edit water: [Row],
  edit flow: Flow,
  depths: [F32],
  ground: Ground,
  edit gone: Gone,
) -> Bool {
  claim if (old self).is_settled(ground) and not (old flow).is_wet and depths.is_empty() {
    not result and @is_settled(ground) and not flow.is_wet and identical(water, old water)
  }

  simd512.enable()
  is_dry = not flow.is_wet and not @channel.is_wet
  if is_dry and depths.is_empty() and above_zero(@hillside.water) == 0 { return false }

  var runoff = [zeros; 60]
  soaked_mm = @hillside.run_hour(depths, ground, edit runoff)
  prove if (old self).is_settled(ground) and depths.is_empty() {
    every k in 0..lanes {
      every row in runoff {
        is_amount(row[k]) and row[k] / F32(@channel.cell_count) <= @channel.bed_loss[k]
      }
    }
  }

  prove if (old self).is_settled(ground) and depths.is_empty() { @is_settled(ground) }

  for k in 0..lanes { gone.soil[k] += F64(soaked_mm[k]) * F64(@hillside.m3_per_mm) }

  // Most of a wadi is dry for most of the time, and what little runs off sinks where it lands.
  if is_dry and @channel.can_take(runoff) {
    add_to_totals(edit gone.bed, sum(runoff))
    return false
  }

  if not flow.is_wet { flow.minutes.fill(zeros) }
  add_to_totals(edit gone.bed, @channel.run_hour(edit water, edit flow.minutes, runoff))
  flow.is_wet = above_zero(sum(flow.minutes)) != 0
  true
}

// Whether a hillside that holds `held` could give this in some later minute, with no more rain.
spec fn is_runoff_of(runoff: F32, held: F32, share: F32) -> Bool {
  runoff >= 0.0 and (runoff < liter or runoff <= held * share)
}

// Sets what drains into the channel in each minute, and returns the millimeters that the soil took.
inline fn Hillside.run_hour(edit self, depths: [F32], ground: Ground, edit runoff: [Row]) -> Row {
  claim every k in 0..lanes {
    before = (old @water)[k]
    if depths.is_empty() and is_amount(before) and is_share(ground.share[k]) {
      0.0 <= @water[k] <= before
        and every row in runoff { is_runoff_of(row[k], before, ground.share[k]) }
    }
  }

  var room_mm = @soil_room_mm, held = @water, soaked_mm = zeros
  m3_per_mm = @m3_per_mm
  for minute, depth_mm in depths {
    invariant if depths.is_empty() { identical(held, @water) }

    for k in 0..lanes {
      soaking = stores.soak(depth_mm, room_mm[k], ground.soak_mm[k])
      room_mm[k] = soaking.room
      soaked_mm[k] += soaking.soaked
      held[k] = stores.collect(held[k], soaking.excess, m3_per_mm)
    }

    runoff[minute] = drain(edit held, ground)
  }

  for minute in depths.size..runoff.size {
    invariant every k in 0..lanes {
      if depths.is_empty() and is_amount(@water[k]) and is_share(ground.share[k]) {
        0.0 <= held[k] <= @water[k]
          and every done in 0..minute { is_runoff_of(runoff[done][k], @water[k], ground.share[k]) }
      }
    }

    spec last = held
    drained = drain(edit held, ground)
    prove every k in 0..lanes {
      if depths.is_empty() and is_amount(@water[k]) and is_share(ground.share[k]) {
        last[k] * ground.share[k] <= @water[k] * ground.share[k]
          and is_runoff_of(drained[k], @water[k], ground.share[k])
      }
    }

    runoff[minute] = drained
  }

  @soil_room_mm = room_mm
  @water = held
  soaked_mm
}

inline fn drain(edit held: Row, ground: Ground) -> Row {
  claim every k in 0..lanes {
    if is_amount((old held)[k]) and is_share(ground.share[k]) {
      0.0 <= held[k] <= (old held)[k] and is_runoff_of(result[k], (old held)[k], ground.share[k])
    }
  }

  var drained = zeros
  for k in 0..lanes {
    parting = stores.drain(held[k], ground.share[k])
    drained[k] = parting.passed
    held[k] = parting.kept
  }

  drained
}

// Whether a dry bed would take all of this runoff, in every model.
inline fn Channel.can_take(self, runoff: [Row]) -> Bool {
  claim every k in 0..lanes {
    if result
        and 1 <= @cell_count <= 2000
        and is_amount(@bed_loss[k])
        and every row in runoff { is_amount(row[k]) } {
      every row in runoff { row[k] / F32(@cell_count) <= @bed_loss[k] }
    }
  }

  claim if 1 <= @cell_count <= 2000 and every k in 0..lanes {
    is_amount(@bed_loss[k]) and every row in runoff {
      is_amount(row[k]) and row[k] / F32(@cell_count) <= @bed_loss[k]
    }
  } {
    result
  }

  var most = zeros
  for minute, row in runoff {
    invariant every k in 0..lanes {
      if every any_row in runoff { is_amount(any_row[k]) } {
        is_amount(most[k]) and every done in runoff[..minute] { done[k] <= most[k] }
      }
    }

    invariant every k in 0..lanes {
      identical(most[k], F32(0)) or any done in 0..minute { identical(most[k], runoff[done][k]) }
    }

    for k in 0..lanes { most[k] = larger(most[k], row[k]) }
  }

  lanes_where(k => most[k] / F32(@cell_count) > @bed_loss[k]) == 0
}

// Takes each minute's `flow` in at the head, and leaves there what comes out at the foot. Returns
// what the bed took.
inline fn Channel.run_hour(edit self, edit held: [Row], edit flow: [Row], runoff: [Row]) -> Row {
  sunk = match @pace {
    :steady(share) => run_steadily(edit held, edit flow, runoff, @bed_loss, share)
    :by_depth(rating) => run_by_depth(edit held, edit flow, runoff, @bed_loss, rating)
  }

  @is_wet = above_zero(sum(held)) != 0
  sunk
}

inline fn run_steadily(
  edit held: [Row],
  edit flow: [Row],
  runoff: [Row],
  bed_loss: Row,
  share: Row,
) -> Row {
  var sides = [zeros; 60], sunk = zeros
  count = held.size

  // Each cell is a minute behind the one above it, so that none has to wait for another.
  for step in 0..count + 59 {
    if step < 60 {
      for k in 0..lanes { sides[step][k] = runoff[step][k] / F32(count) }
    }

    var lost = zeros
    for index in max(step - 59, 0)..min(step + 1, count) {
      minute = step - index
      run_cell(edit held[index], edit flow[minute], edit lost, sides[minute], bed_loss, share)
    }

    add(edit sunk, lost)
  }

  sunk
}

// The cells go in the same order. But a share takes a long chain of arithmetic, and a core only
// overlaps short ones. So each part of the chain is done for all of a step's cells before the next.
simd fn run_by_depth(
  edit held: [Row],
  edit flow: [Row],
  runoff: [Row],
  bed_loss: Row,
  rating: Rating,
) -> Row {
  require flow.size == 60, runoff.size == 60

  simd512.enable()
  var sides = [zeros; 60]
  var depths = [zeros; 60]
  var logs = [zeros; 60]
  var slowings = [zeros; 60]
  var sunk = zeros
  count = held.size
  for step in 0..count + 59 {
    if step < 60 {
      for k in 0..lanes { sides[step][k] = runoff[step][k] / F32(count) }
    }

    (first, end) = (max(step + 1 - count, 0), min(step + 1, 60))
    for minute in first..end {
      (cell, moving) = (held[step - minute], flow[minute])
      for k in 0..lanes {
        left = stores.after_loss(cell[k], sides[minute][k], moving[k], bed_loss[k])
        depths[minute][k] = depth.of(left, rating.per_m2)
      }
    }

    for minute in first..end {
      for k in 0..lanes { logs[minute][k] = depth.log2(depths[minute][k]) }
    }

    for minute in first..end {
      for k in 0..lanes {
        slowings[minute][k] = depth.slowing(logs[minute][k], rating.power[k])
      }
    }

    var lost = zeros
    for minute in first..end {
      var share = zeros
      for k in 0..lanes {
        share[k] = cells.share_for_delay(rating.delay[k] * slowings[minute][k])
      }

      run_cell(
        edit held[step - minute],
        edit flow[minute],
        edit lost,
        sides[minute],
        bed_loss,
        share,
      )
    }

    add(edit sunk, lost)
  }

  sunk
}

// Turns `moving` from what comes into a cell in a minute into what leaves it.
inline fn run_cell(
  edit cell: Row,
  edit moving: Row,
  edit lost: Row,
  side: Row,
  bed_loss: Row,
  share: Row,
) {
  var kept = zeros, passed = zeros
  for k in 0..lanes {
    parting = stores.flow(cell[k], side[k], moving[k], bed_loss[k], share[k])
    lost[k] += parting.lost
    passed[k] = parting.passed
    kept[k] = parting.kept
  }

  (cell, moving) = (kept, passed)
}

inline fn sum(rows: [Row]) -> Row {
  var total = zeros
  for row in rows { add(edit total, row) }
  total
}
