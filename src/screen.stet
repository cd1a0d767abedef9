// Bounds models' fits at the gauges of one catchment, by routing them roughly.
//
// The root of a model's error is its distance from the flows that the readings allow. So if two
// versions of its flow are within some slack of each other, their roots are too.
//
// There's no slack for a speed that goes by depth, so such models are routed exactly. Then the
// saving comes from leaving out the rest of the wadi, and from stopping early.
import cpu/simd512
import ./catchment { Catchment }
import ./course { Stop }
import ./fit { Errors, Standard, Storm, fit_for }
import ./gauges { Gauge }
import ./models { Model, any_goes_by_depth }
import ./rough { Batch, span }
import ./routing
import ./rows { Mask, Row, Totals, lanes, lanes_where }
import ./wadi { Wadi }

// Each model's exact fit, at the gauge where it does worst, is between these.
pub data Bounds { low: [F64; lanes], high: [F64; lanes] }

pub type Screen {
  pub readonly land: Catchment,
  part: Wadi,                  // The same land, for exact routing.
  target_at: Map<Size, Size>,  // For each of the part's branches that has a lookout.
  targets: List<Target>,       // One for each of the catchment's lookouts.
  last_minute: Size,           // That of the last reading.
  pub readonly standard: Standard,
}

// `gauge` is an index into the storm's, and `gap` is the least time between two of its readings.
data Target { gauge: Size, dry_error: F64, gap: Int }

// `stops` are all those that drain through the last of them.
pub fn Screen.new(valley: Wadi, stops: [Stop], storm: Storm, standard: Standard) -> Screen {
  var gauge_at = Map<Size, Size>()
  for index, gauge in storm.gauges {
    if not gauge.readings.is_empty() { gauge_at[gauge.branch] = index }
  }

  land = catchment.of(valley, stops, branch => gauge_at.has(branch))
  var targets = List<Target>(), last_minute: Size = 0
  for lookout in land.lookouts {
    index = gauge_at.get(lookout.branch) else panic("only gauges are watched")
    gauge = storm.gauges[index]
    dry_error = fit.dry_error(gauge, standard.gauge_error)
    targets.push(Target { gauge: index, dry_error, gap: least_gap(gauge) })
    last_minute = max(last_minute, gauge.readings.last()?.minute else 0)
  }

  var target_at = Map<Size, Size>()
  for place, stop in stops {
    if gauge_at.has(stop.branch) { target_at.put(place, target_at.size) }
  }

  part = valley.part(stops.map(stop => stop.branch))
  Screen { land, part, target_at, targets, last_minute, standard }
}

fn least_gap(gauge: Gauge) -> Int {
  var gap = Int.max_value()
  for next in 1..gauge.readings.size {
    gap = min(gap, gauge.readings[next].minute - gauge.readings[next - 1].minute)
  }

  gap
}

// Each model's misses at one gauge, over the readings before `next`. Each is less the gauge's
// error.
type Misses {
  squares: Totals = [0.0; lanes],  // Of those that are above 0.
  worst: Totals = [-F64.infinity(); lanes],
  next: Size = 0,
}

// An error only grows, so this stops as soon as every model is sure to be below the standard.
pub fn Screen.bounds(self, storm: Storm, models: [Model], is_audited: Bool) -> Bounds {
  claim if any_goes_by_depth(models) {
    routing.Batch.check_balance returned _
  } else {
    Batch.check_balance returned _
  }

  if any_goes_by_depth(models) { return @exact_bounds(storm, models) }

  gauge_error = @standard.gauge_error
  var batch = Batch.new(@land, models, is_audited), misses = List.filled(@targets.size, Misses {})
  var bounds = Bounds { low: [1.0; lanes], high: [1.0; lanes] }, hopeful = Mask.max_value()
  while batch.minutes_done < @last_minute and not batch.is_spent(storm.rain) {
    start = batch.minutes_done
    batch.run_span(@land, storm.rain, (lookout, volumes) => {
      misses[lookout].add_span(start, volumes, storm.gauges[@targets[lookout].gauge], gauge_error)
    })

    for lookout, target in @targets {
      misses[lookout].add_dry_spell(batch.minutes_done, storm.gauges[target.gauge], gauge_error)
      allowed = target.dry_error * (1.0 - @standard.min_fit)
      if (misses[lookout].above(allowed) & hopeful) != 0 {
        hopeful &= @tighten(edit bounds, batch, lookout, misses[lookout])
      }
    }

    if hopeful == 0 { break }
  }

  batch.check_balance(@land, storm.rain, models)
  for lookout, target in @targets {
    if hopeful == 0 { break }
    misses[lookout].add_dry_spell(@last_minute, storm.gauges[target.gauge], gauge_error)
    hopeful &= @tighten(edit bounds, batch, lookout, misses[lookout])
  }

  if hopeful == 0 { bounds.low = [-F64.infinity(); lanes] }
  bounds
}

// Both bounds are the exact fit, unless it stops early.
fn Screen.exact_bounds(self, storm: Storm, models: [Model]) -> Bounds {
  gauge_error = @standard.gauge_error
  var batch = routing.Batch.new(@part, models), errors = List.filled(@targets.size, Errors.new())
  var fits = [1.0; lanes], is_hopeless = false
  for hour in 0..storm.rain.hours() {
    if not batch.is_spent(storm.rain) {
      batch.run_hour(@part, storm.rain, (branch, volumes) => {
        index = @target_at.get(branch) else return
        errors[index].add_hour(hour, volumes, storm.gauges[@targets[index].gauge], gauge_error)
      })
    }

    for index, target in @targets {
      errors[index].add_dry_spell(hour * 60 + 60, storm.gauges[target.gauge], gauge_error)
      for k in 0..lanes {
        fits[k] = min(fits[k], fit_for(errors[index].totals[k], target.dry_error))
      }
    }

    is_hopeless = fits.all(best => best < @standard.min_fit)
    if is_hopeless or hour * 60 + 60 >= @last_minute { break }
  }

  batch.check_balance(@part, storm.rain)
  Bounds { low: if is_hopeless { [-F64.infinity(); lanes] } else { fits }, high: fits }
}

// An F64 sum of a year's readings is off by far less than this part of it.
const sum_rounding = 1e-9

// Lowers the bounds to what one gauge allows so far, and returns the lanes that could still fit.
simd fn Screen.tighten(
  self,
  edit bounds: Bounds,
  batch: Batch,
  lookout: Size,
  misses: Misses,
) -> Mask {
  simd512.enable()
  slack = batch.slack(@land, lookout, misses.next, @targets[lookout].gap)
  dry_error = @targets[lookout].dry_error
  var low = [0.0; lanes], high = [0.0; lanes]
  for k in 0..lanes {
    // With no miss at all, the distance is negative: it's how far a flow could move without one.
    distance = if misses.worst[k] > 0.0 { misses.squares[k].sqrt() } else { misses.worst[k] }
    (least, most) = fits_near(distance, slack[k], dry_error)
    low[k] = least
    high[k] = most
  }

  for k in 0..lanes {
    bounds.low[k] = if low[k] < bounds.low[k] { low[k] } else { bounds.low[k] }
    bounds.high[k] = if high[k] < bounds.high[k] { high[k] } else { bounds.high[k] }
  }

  lanes_where(k => high[k] >= @standard.min_fit)
}

// The lowest and the highest fit of a model whose error has a root within `slack` of `distance`.
inline fn fits_near(distance: F64, slack: F64, dry_error: F64) -> (F64, F64) {
  spec least = max(distance - slack, 0.0)
  spec most = max(distance + slack, 0.0)
  spec is_valid = distance.abs() <= 1e25
    and 0.0 <= slack <= 1e25
    and (0.0 < dry_error <= 1e50 or identical(dry_error, 0.0))
  claim every error: F64 {
    if is_valid and least * least <= error <= most * most {
      result.0 <= fit_for(error, dry_error) <= result.1
    }
  }

  margin = slack + distance.abs() * sum_rounding
  (nearest, furthest) = (distance - margin, distance + margin)
  least_error = if nearest > 0.0 { nearest * nearest } else { 0.0 }
  most_error = if furthest > 0.0 { furthest * furthest } else { 0.0 }
  prove if is_valid {
    nearest <= distance - slack and distance + slack <= furthest <= 4e25
  }

  prove if is_valid { 0.0 <= least_error <= least * least }
  prove if is_valid { most * most <= most_error <= 1e55 }
  prove every error: F64 {
    if is_valid and least * least <= error <= most * most {
      fit_for(most_error, dry_error) <= fit_for(error, dry_error) <= fit_for(least_error, dry_error)
    }
  } by {
    fit.fit_falls(least_error, error, dry_error)
    fit.fit_falls(error, most_error, dry_error)
  }

  (fit_for(most_error, dry_error), fit_for(least_error, dry_error))
}

simd fn Misses.above(self, allowed: F64) -> Mask {
  simd512.enable()
  lanes_where(k => @squares[k] > allowed)
}

// `volumes` passed the gauge in the minutes from `start` on.
fn Misses.add_span(edit self, start: Size, volumes: [Row], gauge: Gauge, gauge_error: F64) {
  claim gauge.is_counted_to(start + span, old @next, @next)

  // A span that has no reading changes nothing, whatever flowed in it.
  claim if @next == old @next { identical(self, old self) }

  @add_dry_spell(start, gauge, gauge_error)
  @add_flows(start, volumes, gauge, gauge_error)
}

// One model's squares and its worst miss.
data Sum { squares: F64, worst: F64 }

// Adds a model's miss at each of the readings from `first` up to `next`, and at no other time.
// `volumes` passed in the minutes from `start` on, and nothing passed before those.
spec fn with_misses(
  sum: Sum,
  gauge: Gauge,
  first: Int,
  next: Int,
  start: Int,
  volumes: [Row],
  lane: Int,
  gauge_error: F64,
) -> Sum {
  decreases next - first

  if next <= first or not 0 < next <= gauge.readings.size or not 0 <= lane < lanes { return sum }
  reading = gauge.readings[next - 1]
  minute = reading.minute - 1 - start
  distance = if 0 <= minute < volumes.size {
    F64(volumes[minute][lane]).mul_add(1.0 / 60.0, -reading.flow_m3_s).abs()
  } else {
    reading.flow_m3_s
  }

  miss = distance - gauge_error
  before = with_misses(sum, gauge, first, next - 1, start, volumes, lane, gauge_error)
  Sum {
    squares: before.squares + if miss > 0.0 { miss * miss } else { 0.0 },
    worst: if miss > before.worst { miss } else { before.worst },
  }
}

spec fn Misses.sum(self, lane: Int) -> Sum {
  require 0 <= lane < lanes

  Sum { squares: @squares[lane], worst: @worst[lane] }
}

simd fn Misses.add_flows(edit self, start: Size, volumes: [Row], gauge: Gauge, gauge_error: F64) {
  // Each reading counts once. A minute that has none adds nothing, whatever flowed in it.
  claim gauge.is_counted_to(start + span, old @next, @next)
  claim if @next == old @next { identical(self, old self) }
  claim every k in 0..lanes {
    identical(
      @sum(k),
      with_misses((old self).sum(k), gauge, old @next, @next, start, volumes, k, gauge_error),
    )
  }

  simd512.enable()
  while gauge.readings.get(@next) is some(reading) and reading.minute <= start + span {
    volume = volumes[reading.minute - 1 - start]
    for k in 0..lanes {
      miss = F64(volume[k]).mul_add(1.0 / 60.0, -reading.flow_m3_s).abs() - gauge_error
      @add(k, if miss > 0.0 { miss * miss } else { 0.0 }, miss)
    }

    @next += 1
  }
}

// Counts the readings up to the minute `end`, at which no model had any flow.
simd fn Misses.add_dry_spell(edit self, end: Size, gauge: Gauge, gauge_error: F64) {
  // Only the readings that were taken count, and they're added up once for all the models.
  claim gauge.is_counted_to(end, old @next, @next)
  claim if @next == old @next { identical(self, old self) }
  spec none_yet = Sum { squares: 0.0, worst: -F64.infinity() }
  claim if @next > old @next {
    every k in 0..lanes {
      dry = with_misses(none_yet, gauge, old @next, @next, end, [], 0, gauge_error)
      identical(@squares[k], (old @squares)[k] + dry.squares)
        and identical(
          @worst[k],
          if dry.worst > (old @worst)[k] { dry.worst } else { (old @worst)[k] },
        )
    }
  }

  simd512.enable()
  var squares = 0.0, worst = -F64.infinity(), next = @next
  while gauge.readings.get(next) is some(reading) and reading.minute <= end {
    invariant identical(
      Sum { squares, worst },
      with_misses(none_yet, gauge, @next, next, end, [], 0, gauge_error),
    )

    miss = reading.flow_m3_s - gauge_error
    squares += if miss > 0.0 { miss * miss } else { 0.0 }
    if miss > worst { worst = miss }
    next += 1
  }

  if next == @next { return }
  @next = next
  for k in 0..lanes { @add(k, squares, worst) }
}

inline fn Misses.add(edit self, lane: Size, squares: F64, worst: F64) {
  @squares[lane] += squares
  @worst[lane] = if worst > @worst[lane] { worst } else { @worst[lane] }
}
