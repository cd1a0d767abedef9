// Routes the same water as routing.stet in under half the arithmetic, but rounds it differently.
// `Batch.slack` says how far apart the two can be.
//
// Branches that share a rain gauge share one hillside, which is counted in millimeters. A cell is
// counted before it passes its water on, so that its minute is two multiply-adds and a maximum.
import cpu/simd512
import ./audit { Audit }
import ./catchment { Catchment, Piece }
import ./cells { liter }
import ./models { Model }
import ./rain { Rain }
import ./rows {
  Row, Totals, above_zero, add, add_to_totals, lanes, lanes_where, larger, row_of, smaller, zeros,
}
import ./stores { is_amount, is_share }

// The minutes that each piece is taken through in turn. It has to divide an hour.
pub const span = 30

// This is a liter on the largest branch. Less is dropped, before it becomes a subnormal float.
const trace_mm: F32 = 1e-12

// Up to `lanes` models, partway through a storm that began on a dry catchment.
pub type Batch {
  pub readonly minutes_done: Size = 0,
  is_flowing: Bool = false,  // Whether any channel was routed in the last span.
  soak_mm: Row,
  hill_minutes: Row,
  hill_share: Row,
  speed_m_s: Row,
  hillsides: List<Hillside>,
  channels: List<Row>,      // For each piece, its share, its bed loss and then its cells.
  holds_water: List<Bool>,  // For each piece.
  flows: List<Row>,         // A span for each level of the stack, and then one that's always dry.
  is_wet: List<Bool>,       // For each level. While it's false, that level's span is stale.
  audit: Audit?,
}

// The ground under one rain gauge, as it was in the last span.
type Hillside {
  soil_room_mm: Row,
  held_mm: [Row; span] = [zeros; span],  // In each minute, before any drained.
  most_mm: Row = zeros,
  least_mm: Row = zeros,
  has_risen: Bool = false,         // Whether any model held more than it did before the span.
  squares: Totals = [0.0; lanes],  // The sum of the squares of `held_mm`, since the storm began.
}

// An audited batch has the same flows, and also keeps an account of its water, which is slower.
pub fn Batch.new(land: Catchment, models: [Model], is_audited: Bool) -> Batch {
  require 1 <= models.size <= lanes

  speed_m_s = row_of(models, model => model.speed_m_s)
  hillside = Hillside { soil_room_mm: row_of(models, model => model.soil_mm) }
  Batch {
    soak_mm: row_of(models, model => model.soak_mm_h / 60.0),
    hill_minutes: row_of(models, model => model.hill_minutes),
    hill_share: row_of(models, model => cells.share_for_delay(model.hill_minutes)),
    speed_m_s,
    hillsides: List.filled(land.rain_gauges.size, hillside),
    channels: dry_channels(land, speed_m_s, row_of(models, model => model.bed_mm_h)),
    holds_water: List.filled(land.pieces.size, false),
    flows: List.filled((land.height + 1) * span, zeros),
    is_wet: List.filled(land.height, false),
    audit: if is_audited { Audit.new() } else { none },
  }
}

simd fn dry_channels(land: Catchment, speed_m_s: Row, bed_mm_h: Row) -> List<Row> {
  var channels = List.filled(2 * land.pieces.size + land.cell_count, zeros), at: Size = 0
  for piece in land.pieces {
    var share = zeros, bed_loss = zeros
    for k in 0..lanes {
      share[k] = piece.cell.share(speed_m_s[k])
      bed_loss[k] = piece.cell.bed_loss(bed_mm_h[k])
    }

    (channels[at], channels[at + 1]) = (share, bed_loss)
    at += 2 + piece.count
  }

  channels
}

// Whether no water will ever leave a branch again, as in routing.stet.
pub fn Batch.is_spent(self, rainfall: Rain) -> Bool {
  @minutes_done > rainfall.wet_hours * 60 and not @is_flowing
}

// If any model may have water pass a lookout, `watch` gets the lookout's index and the cubic meters
// that passed in each minute.
pub simd fn Batch.run_span(edit self, land: Catchment, rainfall: Rain, watch: fn(Size, [Row])) {
  simd512.enable()
  for index, edit hillside in @hillsides {
    depths = rainfall.wet_spell(@minutes_done, span, land.rain_gauges[index])
    if edit @audit is some(account) {
      account.add_soil(depths, hillside.soil_room_mm, @soak_mm, land.m3_per_mm[index])
      account.allow(F64(trace_mm) * land.m3_per_mm[index])
    }

    hillside.run_span(depths, @soak_mm, @hill_share)
  }

  @is_flowing = false
  var at: Size = 0
  for index, piece in land.pieces {
    if piece.is_source { @is_wet[piece.level] = false }

    // Unless it's watched, a tributary's outflow is added to the flow that it joins as it's made.
    outlet = if piece.joins and piece.lookout is none { piece.level - 1 } else { piece.level }
    @run_piece(piece, index, at, outlet)
    at += 2 + piece.count
    if piece.lookout is some(lookout) and @is_wet[outlet] {
      watch(lookout, @flows[outlet * span..][..span])
    }

    if piece.joins and piece.lookout is not none { @join(piece.level - 1) }
  }

  if @is_wet[0] and edit @audit is some(account) { account.add_outflow(@flows[..span]) }
  @minutes_done += span
}

// If the batch is audited, this panics unless each model's water adds up to the rain so far.
pub fn Batch.check_balance(self, land: Catchment, rainfall: Rain, models: [Model]) {
  account = @audit else return
  account.check(land, rainfall, @minutes_done, models, @stored(land))
}

// What the hillsides and the cells will hold once they've passed on this minute's water.
simd fn Batch.stored(self, land: Catchment) -> Totals {
  var stored = [0.0; lanes], at: Size = 0
  for index, hillside in @hillsides {
    for k in 0..lanes {
      held_m3 = F64(hillside.held_mm[span - 1][k]) * land.m3_per_mm[index]
      stored[k] += held_m3 * (1.0 - F64(@hill_share[k]))
    }
  }

  for piece in land.pieces {
    for cell in @channels[at + 2..][..piece.count] {
      for k in 0..lanes { stored[k] += F64(cell[k]) * (1.0 - F64(@channels[at][k])) }
    }

    at += 2 + piece.count
  }

  stored
}

spec fn are_amounts(minutes: [Row], lane: Int) -> Bool {
  0 <= lane < lanes and every row in minutes { is_amount(row[lane]) }
}

// `depths` is empty if no rain falls in the span.
inline fn Hillside.run_span(edit self, depths: [F32], soak_mm: Row, share: Row) {
  // The shortcuts can go by these in place of every minute.
  claim every k in 0..lanes {
    if is_share(share[k])
        and is_amount((old @held_mm)[span - 1][k])
        and are_amounts(@held_mm, k)
        and (depths.is_empty() or depths.size == span) {
      every held in @held_mm {
        @least_mm[k] <= held[k] <= @most_mm[k]
          and (@has_risen or held[k] <= (old @held_mm)[span - 1][k])
      }
    }
  }

  before = copy @held_mm[span - 1]
  var held = zeros, stay = zeros, squares = zeros
  for k in 0..lanes {
    held[k] = if before[k] < trace_mm { 0.0 } else { before[k] }
    stay[k] = 1.0 - share[k]
  }

  prove every k in 0..lanes {
    if is_share(share[k]) { is_share(stay[k]) }
  }

  if depths.is_empty() {
    for minute in 0..span {
      invariant every k in 0..lanes {
        if is_share(share[k]) and is_amount(before[k]) {
          0.0 <= held[k] <= before[k] and every done in 0..minute {
            held[k] <= @held_mm[done][k] <= @held_mm[0][k] <= before[k]
          }
        }
      }

      for k in 0..lanes {
        held[k] = stores.rough_hillside(held[k], stay[k], 0.0)
        squares[k] = held[k].mul_add(held[k], squares[k])
      }

      @held_mm[minute] = held
    }

    (@most_mm, @least_mm, @has_risen) = (@held_mm[0], held, false)
    return add_to_totals(edit @squares, squares)
  }

  var room_mm = @soil_room_mm, most = zeros, least = [F32.infinity(); lanes]
  for minute, depth_mm in depths {
    invariant every k in 0..lanes {
      if every done in 0..minute { is_amount(@held_mm[done][k]) } {
        is_amount(most[k])
          and least[k] >= 0.0
          and every done in 0..minute { least[k] <= @held_mm[done][k] <= most[k] }
      }
    }

    for k in 0..lanes {
      soaking = stores.soak(depth_mm, room_mm[k], soak_mm[k])
      room_mm[k] = soaking.room
      held[k] = stores.rough_hillside(held[k], stay[k], soaking.excess)
      most[k] = larger(most[k], held[k])
      least[k] = smaller(least[k], held[k])
      squares[k] = held[k].mul_add(held[k], squares[k])
    }

    @held_mm[minute] = held
  }

  (@soil_room_mm, @most_mm, @least_mm) = (room_mm, most, least)
  @has_risen = lanes_where(k => most[k] > before[k]) != 0
  add_to_totals(edit @squares, squares)
}

// Where in `flows` a piece's inflow is, what its outflow is added to, and where that sum goes.
data Plumbing { inflow: Size, joined: Size, outflow: Size }

// `at` is where the piece is in `channels`, and `outlet` is the level that its outflow goes to.
inline fn Batch.run_piece(edit self, piece: Piece, index: Size, at: Size, outlet: Size) {
  hillside = @hillsides[piece.hillside]
  has_inflow = @is_wet[piece.level]

  // A dry bed took all of the last minute's runoff, so it stays dry unless there's more than that.
  is_dry = not has_inflow and not @holds_water[index]
  if is_dry and not hillside.has_risen { return @skip_piece(piece, at) }

  edit channel = @channels[at..at + 2 + piece.count]
  var m3_per_mm = zeros, best_gain = zeros
  for k in 0..lanes {
    m3_per_mm[k] = @hill_share[k] * piece.m3_per_mm
    best_gain[k] = stores.rough_gain(hillside.most_mm[k], m3_per_mm[k], channel[1][k])
  }

  if is_dry and above_zero(best_gain) == 0 { return @skip_piece(piece, at) }

  dry = @flows.size - span
  plumbing = Plumbing {
    inflow: if has_inflow { piece.level * span } else { dry },
    joined: if outlet != piece.level and @is_wet[outlet] { outlet * span } else { dry },
    outflow: outlet * span,
  }

  @holds_water[index] = match piece.count {
    1 => route<1>(edit channel, hillside, m3_per_mm, edit @flows, plumbing, edit @audit)
    2 => route<2>(edit channel, hillside, m3_per_mm, edit @flows, plumbing, edit @audit)
    3 => route<3>(edit channel, hillside, m3_per_mm, edit @flows, plumbing, edit @audit)
    4 => route<4>(edit channel, hillside, m3_per_mm, edit @flows, plumbing, edit @audit)
    5 => route<5>(edit channel, hillside, m3_per_mm, edit @flows, plumbing, edit @audit)
    6 => route<6>(edit channel, hillside, m3_per_mm, edit @flows, plumbing, edit @audit)
    7 => route<7>(edit channel, hillside, m3_per_mm, edit @flows, plumbing, edit @audit)
    8 => route<8>(edit channel, hillside, m3_per_mm, edit @flows, plumbing, edit @audit)
    9 => route<9>(edit channel, hillside, m3_per_mm, edit @flows, plumbing, edit @audit)
    10 => route<10>(edit channel, hillside, m3_per_mm, edit @flows, plumbing, edit @audit)
    11 => route<11>(edit channel, hillside, m3_per_mm, edit @flows, plumbing, edit @audit)
    12 => route<12>(edit channel, hillside, m3_per_mm, edit @flows, plumbing, edit @audit)
  }

  @is_wet[outlet] = true
  @is_flowing = true
}

inline fn Batch.skip_piece(edit self, piece: Piece, at: Size) {
  edit account = @audit else return
  var m3_per_mm = zeros
  for k in 0..lanes { m3_per_mm[k] = @hill_share[k] * piece.m3_per_mm }
  account.add_dry_bed(@hillsides[piece.hillside].held_mm, m3_per_mm, @channels[at + 1], piece.count)
}

// Takes a piece of `n` cells through a span, and returns whether it still holds water.
simd fn route<n>(
  edit channel: [Row],
  hillside: Hillside,
  m3_per_mm: Row,
  edit flows: [Row],
  plumbing: Plumbing,
  edit audit: Audit?,
) -> Bool {
  require channel.size == n + 2
  require plumbing.inflow + span <= flows.size
  require plumbing.joined + span <= flows.size
  require plumbing.outflow + span <= flows.size

  simd512.enable()
  var water = [zeros; n]
  for cell in 0..n {
    for k in 0..lanes { water[cell][k] = channel[cell + 2][k] }
  }

  var rates = Rates { share: channel[0], stay: zeros, bed_loss: channel[1], m3_per_mm }
  for k in 0..lanes { rates.stay[k] = 1.0 - rates.share[k] }
  is_ample = stays_wet(water, rates, hillside.least_mm, flows[plumbing.inflow..][..span])
  if edit audit is some(account) {
    var unmet = zeros
    run_cells(edit water, rates, hillside.held_mm, edit flows, plumbing, (k, left) => {
      unmet[k] -= smaller(left, 0.0)
      larger(left, 0.0)
    })

    if is_ample and above_zero(unmet) != 0 { panic("a cell ran dry that was sure to stay wet") }
    account.add_wet_bed(rates.bed_loss, n * span, unmet)
  } else if is_ample {
    run_cells(edit water, rates, hillside.held_mm, edit flows, plumbing, (_, left) => left)
  } else {
    run_cells(
      edit water,
      rates,
      hillside.held_mm,
      edit flows,
      plumbing,
      (_, left) => larger(left, 0.0),
    )
  }

  var total = zeros
  for cell in 0..n {
    for k in 0..lanes {
      channel[cell + 2][k] = water[cell][k]
      total[k] += water[cell][k]
    }
  }

  above_zero(total) != 0
}

data Rates { share: Row, stay: Row, bed_loss: Row, m3_per_mm: Row }

// Whether no cell can run dry in this span, in any model. That's so if the runoff always makes up
// for the bed, or if the inflow and every cell's flow are enough for all the cells' shortfall. One
// more cell's is asked for, to cover rounding.
inline fn stays_wet<n>(water: [Row; n], rates: Rates, least_mm: Row, inflow: [Row]) -> Bool {
  // So `stores.wet_cell_stays_wet` applies to each cell, with a level that's lower than the last's.
  claim every k in 0..lanes {
    enough = -stores.rough_gain(least_mm[k], rates.m3_per_mm[k], rates.bed_loss[k]) * F32(n + 1)
    if result
        and enough > 0.0
        and is_amount(enough)
        and is_share(rates.share[k])
        and are_amounts(water, k)
        and are_amounts(inflow, k) {
      (every cell in water { cell[k] * rates.share[k] >= enough })
        and every volume in inflow { volume[k] >= enough }
    }
  }

  var needed = zeros
  for k in 0..lanes {
    needed[k] = -stores.rough_gain(least_mm[k], rates.m3_per_mm[k], rates.bed_loss[k]) * F32(n + 1)
  }

  above_zero(needed) == 0
    or (lanes_where(k => inflow[span - 1][k] < needed[k]) == 0
      and all_pass_on(water, rates.share, needed)
      and all_pass_on(inflow, [F32(1); lanes], needed))
}

// Whether `share` of each row is at least what's needed, in every model.
inline fn all_pass_on(amounts: [Row], share: Row, needed: Row) -> Bool {
  claim every k in 0..lanes {
    if result and is_share(share[k]) and is_amount(needed[k]) and are_amounts(amounts, k) {
      every amount in amounts { amount[k] * share[k] >= needed[k] }
    }
  }

  var least = [F32(1e30); lanes]
  for at, amount in amounts {
    invariant every k in 0..lanes {
      if are_amounts(amounts, k) {
        is_amount(least[k]) and every done in 0..at { least[k] <= amounts[done][k] }
      }
    }

    for k in 0..lanes { least[k] = smaller(least[k], amount[k]) }
  }

  lanes_where(k => least[k] * share[k] < needed[k]) == 0
}

// Each cell is a minute behind the one above it, so that none has to wait for another. `floor` gets
// a lane and what's left in a cell after the bed has taken its fill, which may be less than none.
inline fn run_cells<n>(
  edit water: [Row; n],
  rates: Rates,
  held_mm: [Row],
  edit flows: [Row],
  plumbing: Plumbing,
  floor: fn(Size, F32) -> F32,
) {
  var gains = [zeros; n]
  for tick in 0..n - 1 {
    advance(edit water, edit gains, rates, held_mm, edit flows, plumbing, floor, tick, 0, tick)
  }

  // A `for` would be unrolled.
  var tick: Size = n - 1
  while tick < span {
    advance(edit water, edit gains, rates, held_mm, edit flows, plumbing, floor, tick, 0, n - 1)
    tick += 1
  }

  for done in 0..n - 1 {
    late = span + done
    advance(
      edit water,
      edit gains,
      rates,
      held_mm,
      edit flows,
      plumbing,
      floor,
      late,
      done + 1,
      n - 1,
    )
  }
}

// Takes each cell from `first` to `last` through its minute, which is `tick - cell`. Its gain is
// what it gets from the hillside in that minute, less what the bed can take.
inline fn advance<n>(
  edit water: [Row; n],
  edit gains: [Row; n],
  rates: Rates,
  held_mm: [Row],
  edit flows: [Row],
  plumbing: Plumbing,
  floor: fn(Size, F32) -> F32,
  tick: Size,
  first: Size,
  last: Size,
) {
  for cell in reverse 1..n {
    if cell < first or cell > last { continue }
    for k in 0..lanes {
      gains[cell][k] = gains[cell - 1][k]
      (held, above) = (water[cell][k], water[cell - 1][k])
      water[cell][k] =
        floor(k, stores.rough_cell(held, above, gains[cell][k], rates.share[k], rates.stay[k]))
    }
  }

  if first == 0 {
    inflow = flows[plumbing.inflow + tick]
    for k in 0..lanes {
      gains[0][k] = stores.rough_gain(held_mm[tick][k], rates.m3_per_mm[k], rates.bed_loss[k])
      water[0][k] = floor(k, stores.rough_head(water[0][k], inflow[k], gains[0][k], rates.stay[k]))
    }
  }

  if last == n - 1 {
    minute = tick - (n - 1)
    var outflow = flows[plumbing.joined + minute]
    for k in 0..lanes {
      outflow[k] = water[n - 1][k].mul_add(rates.share[k], outflow[k])
    }

    flows[plumbing.outflow + minute] = outflow
  }
}

// Adds the flow that's above this level to the one that's at it.
inline fn Batch.join(edit self, level: Size) {
  if not @is_wet[level + 1] { return }
  joined = if @is_wet[level] { level * span } else { @flows.size - span }
  for minute in 0..span {
    var total = @flows[joined + minute]
    add(edit total, @flows[(level + 1) * span + minute])
    @flows[level * span + minute] = total
  }

  @is_wet[level] = true
}

// The most that rounding to an F32 changes a number by, as a part of it.
const rounding = 1.0 / F64(1 << 24)

// Take any `count` minutes that have been routed, at least `gap` apart. Over those, the root of the
// sum of the squared differences between a model's flow here and in routing.stet is at most this,
// in m³/s. Once the batch is spent, that goes for later minutes too.
//
// Both versions are close to what exact arithmetic would give, and a difference from that travels
// downstream as water does, without growing. A bed can only shrink it. So it's enough to add up:
//
// - Rounding. Each minute, a cell's water is rounded four times there and three times here, and a
//   hillside's less often. A store that delays water by T minutes holds 1 + T minutes of its flow.
//   So the flow can be off by 7 roundings for each minute of delay, and by under 10 more for each
//   cell and tributary. No flow is above what the runoff would give with no bed, whose root sum of
//   squares is at most the sum of the hillsides' own, since routing only averages a flow over time.
// - A liter a minute for each branch there, where a hillside gives up its last liter at once, and
//   another here, where it drops a trace.
//
// The margin covers the rounding of the errors themselves, and of this sum.
pub simd fn Batch.slack(self, land: Catchment, lookout: Size, count: Size, gap: Int) -> Totals {
  simd512.enable()
  above = land.lookouts[lookout]
  var runoff = [0.0; lanes]
  for index, hillside in @hillsides {
    for k in 0..lanes {
      // What it still holds will add at most `held² / share` to its squares as it drains.
      (share, held) = (F64(@hill_share[k]), F64(hillside.held_mm[span - 1][k]))
      squares = share * (share * hillside.squares[k] + held * held)

      // Runoff falls no faster than by `share` a minute, so each minute that's taken is followed by
      // `gap - 1` that are nearly as large, and that aren't.
      taken = 1.0 / F64(gap) + 2.0 * share
      runoff[k] += above.m3_per_mm[index] * (squares * if taken < 1.0 { taken } else { 1.0 }).sqrt()
    }
  }

  liters = 2.0 * F64(liter) * F64(above.branches) * F64(count).sqrt()
  var slack = [0.0; lanes]
  for k in 0..lanes {
    delay = F64(@hill_minutes[k]) + above.longest_run.km * 1000.0 / (F64(@speed_m_s[k]) * 60.0)
    part = rounding * (7.0 * delay + 10.0 * F64(above.longest_run.steps) + 20.0)
    margin = if part < 0.25 { 1.01 + 2.0 * part } else { F64.infinity() }
    slack[k] = (part * runoff[k] + liters) * margin / 60.0
  }

  slack
}
