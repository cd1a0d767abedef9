// How well models reproduce one past storm.
//
// A model's fit at a gauge is 1 - error / dry error, where the dry error is that of predicting no
// flow at all. So 1 is perfect, and 0 is no better than saying that the wadi stayed dry.
import parallel
import ./gauges { Gauge }
import ./models { Model }
import ./rain { Rain }
import ./routing { Batch }
import ./rows { Row, batch_of, lanes, zeros }
import ./wadi { Wadi }

pub data Storm { name: Text, rain: Rain, gauges: List<Gauge> }

// A gauge that was lost has none.
pub fn Storm.has_readings(self) -> Bool { @gauges.any(gauge => not gauge.readings.is_empty()) }

// A model that stays dry scores 0, so that can't be enough.
pub type MinFit = F64 where 0.0 < it <= 1.0, "must be above 0, and at most 1"
pub type GaugeError = F64 where it >= 0.0, "can't be negative"

// What a model has to do to be kept.
pub data Standard { min_fit: MinFit, gauge_error: GaugeError }

// Returns each model's fit at the gauge where it does worst.
pub fn measure(valley: Wadi, storm: Storm, models: [Model], gauge_error: F64) -> List<F64> {
  claim result.size == models.size

  // If every reading is missing, nothing counts against any model.
  claim if storm.gauges.all(gauge => gauge.readings.is_empty()) {
    every fit in result { fit == 1.0 }
  }

  var gauge_at = Map<Size, Size>()
  for index, gauge in storm.gauges { gauge_at[gauge.branch] = index }

  batches = parallel.filled_by(models.size.ceil_div(lanes), batch => {
    measure_batch(valley, storm, gauge_at, batch_of(models, batch), gauge_error)
  })

  List.filled_by(models.size, index => batches[index / lanes][index % lanes])
}

// Each model's error at one gauge, over the readings before `next`.
pub type Errors { pub readonly totals: [F64; lanes] = [0.0; lanes], next: Size = 0 }

pub fn Errors.new() -> Errors { Errors {} }

// `gauge_at` has the index of the gauge on each branch that has one.
fn measure_batch(
  valley: Wadi,
  storm: Storm,
  gauge_at: Map<Size, Size>,
  models: [Model],
  gauge_error: F64,
) -> List<F64> {
  spec is_unread = storm.gauges.all(gauge => gauge.readings.is_empty())
  claim result.size == models.size
  claim Batch.check_balance returned _
  claim if is_unread {
    every fit in result { fit == 1.0 }
  }

  var batch = Batch.new(valley, models), errors = List.filled(storm.gauges.size, Errors {})
  for hour in 0..storm.rain.hours() {
    if batch.is_spent(storm.rain) { break }
    batch.run_hour(valley, storm.rain, (branch, volumes) => {
      index = gauge_at.get(branch) else return
      errors[index].add_hour(hour, volumes, storm.gauges[index], gauge_error)
    })
  }

  batch.check_balance(valley, storm.rain)

  var fits = List.filled(models.size, 1.0)
  for index, gauge in storm.gauges {
    invariant if is_unread {
      every gauge in errors {
        every total in gauge.totals { total == 0.0 }
      }
    }

    invariant if is_unread {
      every fit in fits { fit == 1.0 }
    }

    errors[index].add_dry_spell(storm.rain.minutes, gauge, gauge_error)
    dry = dry_error(gauge, gauge_error)
    for lane, edit fit in fits { fit = min(fit, fit_for(errors[index].totals[lane], dry)) }
  }

  fits
}

// Adds a model's miss at each of the readings from `first` up to `next`, and at no other time.
// `volumes` passed in the minutes from `start` on, and nothing passed before those.
spec fn with_misses(
  total: F64,
  gauge: Gauge,
  first: Int,
  next: Int,
  start: Int,
  volumes: [Row],
  lane: Int,
  gauge_error: F64,
) -> F64 {
  decreases next - first

  if next <= first or not 0 < next <= gauge.readings.size or not 0 <= lane < lanes { return total }
  reading = gauge.readings[next - 1]
  minute = reading.minute - 1 - start
  flow = if 0 <= minute < volumes.size { F64(volumes[minute][lane] / 60.0) } else { 0.0 }
  miss = (flow - reading.flow_m3_s).abs() - gauge_error
  with_misses(total, gauge, first, next - 1, start, volumes, lane, gauge_error)
    + if miss > 0.0 { miss * miss } else { 0.0 }
}

// A reading is compared with the minute that ends at its time.
pub simd fn Errors.add_hour(edit self, hour: Size, volumes: [Row], gauge: Gauge, gauge_error: F64) {
  // Each reading counts once. A minute that has none adds nothing, whatever flowed in it.
  claim gauge.is_counted_to(hour * 60 + 60, old @next, @next)
  claim every k in 0..lanes {
    identical(
      @totals[k],
      with_misses((old @totals)[k], gauge, old @next, @next, hour * 60, volumes, k, gauge_error),
    )
  }

  hour_start = hour * 60
  while gauge.readings.get(@next) is some(reading) and reading.minute <= hour_start + 60 {
    // The hours before this one that weren't counted were dry.
    flow = if reading.minute <= hour_start {
      zeros
    } else {
      routing.per_second(volumes[reading.minute - 1 - hour_start])
    }

    for k in 0..lanes {
      @totals[k] += squared_miss(F64(flow[k]), reading.flow_m3_s, gauge_error)
    }

    @next += 1
  }
}

// Counts the readings up to the minute `end`, at which no model had any flow.
pub simd fn Errors.add_dry_spell(edit self, end: Size, gauge: Gauge, gauge_error: F64) {
  claim gauge.is_counted_to(end, old @next, @next)
  claim every k in 0..lanes {
    identical(
      @totals[k],
      with_misses((old @totals)[k], gauge, old @next, @next, end, [], k, gauge_error),
    )
  }

  while gauge.readings.get(@next) is some(reading) and reading.minute <= end {
    miss = squared_miss(0.0, reading.flow_m3_s, gauge_error)
    for k in 0..lanes { @totals[k] += miss }
    @next += 1
  }
}

// Only the part of a miss that the gauge's own error can't explain counts against a model.
inline fn squared_miss(flow: F64, reading: F64, gauge_error: F64) -> F64 {
  miss = (flow - reading).abs() - gauge_error
  if miss > 0.0 { miss * miss } else { 0.0 }
}

pub fn dry_error(gauge: Gauge, gauge_error: F64) -> F64 {
  gauge.readings.sum(reading => squared_miss(0.0, reading.flow_m3_s, gauge_error))
}

// A larger error never gives a better fit.
pub proof fn fit_falls(less: F64, more: F64, dry_error: F64) {
  require 0.0 <= less <= more <= 1e55, 0.0 < dry_error <= 1e50 or identical(dry_error, 0.0)
  claim fit_for(less, dry_error) >= fit_for(more, dry_error)
}

// Where the gauge stayed dry, a model that didn't has a fit of minus infinity.
pub inline fn fit_for(error: F64, dry_error: F64) -> F64 {
  if error == 0.0 { 1.0 } else { 1.0 - error / dry_error }
}
