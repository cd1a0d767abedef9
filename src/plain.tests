// The plain version: one model at a time, a minute at a time, with nothing skipped. It's written
// from README.md's account of the model, and mustn't call the code that it checks.
import ./fit { Storm }
import ./models { Model }
import ./rain { Rain }
import ./wadi { Wadi }

// For each branch, its flow in m³/s during each of the first `minutes` minutes.
pub fn flows(valley: Wadi, rainfall: Rain, model: Model, minutes: Size) -> List<List<F32>> {
  var volumes = List<List<F32>>()
  for branch in valley.branches {
    var count = 1
    while F64(count) * 0.5 < branch.length_km { count += 1 }
    cell_m = F32(branch.length_km * 1000.0 / F64(count))
    bed_loss = max(cell_m * F32(branch.width_m) * model.bed_mm_h / 60_000.0, 0.001)
    hill_share = 1.0 / (1.0 + model.hill_minutes)
    cell_minutes = cell_m / (model.speed_m_s * 60.0)
    per_m2 = 1.0 / (cell_m * F32(branch.width_m))

    var soil_room = model.soil_mm, hill = F32(0), cells = List.filled(count, F32(0))
    var outflow = List<F32>()
    for minute in 0..minutes {
      hours = rainfall.records[branch.rain_gauge].hours
      depth = if minute / 60 < hours.size { hours[minute / 60][minute % 60] } else { 0.0 }
      wetting = min(depth, soil_room)
      soil_room -= wetting
      excess = max(depth - wetting - model.soak_mm_h / 60.0, 0.0)
      hill += excess * F32(branch.area_km2 * 1000.0)
      runoff = if hill < 0.001 { hill } else { hill * hill_share }
      hill -= runoff

      var moving = F32(0)
      for above in branch.tributaries { moving += volumes[above][minute] }
      for edit cell in cells {
        cell = max(cell + runoff / F32(count) + moving - bed_loss, 0.0)
        var delay = cell_minutes
        if model.speed_power > 0.0 and cell > 0.0 {
          delay *= raise((cell * per_m2).clamp(0.01, 10.0), -model.speed_power)
        }

        moving = cell * (1.0 / (1.0 + delay))
        cell -= moving
      }

      outflow.push(moving)
    }

    volumes.push(outflow)
  }

  volumes.map(outflow => outflow.map(volume => volume / 60.0))
}

// A depth to a power from -1 to 0. The last digit depends on how that's worked out, so this has to
// use the same two polynomials as the program. A test below compares it with `F64.pow`.
fn raise(depth_m: F32, power: F32) -> F32 {
  var fraction = depth_m, twos = F32(0)
  while fraction < 0.70710677 { (fraction, twos) = (fraction * 2.0, twos - 1.0) }
  while fraction >= 2.0 * 0.70710677 { (fraction, twos) = (fraction / 2.0, twos + 1.0) }

  log2 = polynomial(log2_terms, fraction - 1.0).mul_add(fraction - 1.0, twos)
  fourth_root = polynomial(fourth_root_terms, log2 * power)
  (fourth_root * fourth_root) * (fourth_root * fourth_root)
}

const log2_terms: [F32; 8] = [
  -0.1457358, 0.23688697, -0.25007055, 0.28670798, -0.36008713, 0.48093942, -0.72135715, 1.4426948,
]

const fourth_root_terms: [F32; 8] = [
  1.211421e-9, 3.734243e-8, 1.2960715e-6, 3.7579948e-5, 0.000867294, 0.0150141186, 0.1732867, 1.0,
]

// The highest power's term comes first.
fn polynomial(terms: [F32], x: F32) -> F32 {
  var total = F32(0)
  for term in terms { total = total.mul_add(x, term) }
  total
}

test "a power is within 2 millionths of the true one" (along: u16, drawn: u8) {
  (depth_m, power) = (F32(0.01 * F64(1000).pow(F64(along) / 65_535.0)), -F32(drawn) / 255.0)
  expect (F64(raise(depth_m, power)) / F64(depth_m).pow(F64(power)) - 1.0).abs() < 2e-6
}

// The first minute from which a road's flow stays below `arrival_m3_s`, if it ever reached that.
pub fn clear_minute(flow: [F32], arrival_m3_s: F64) -> Int? {
  var minute = flow.size
  while minute > 0 and F64(flow[minute - 1]) < arrival_m3_s { minute -= 1 }
  if minute == 0 { return none }
  if minute == flow.size { panic("the flows end while the road is still flooded") }
  minute
}

// Whether a gauge is lost, from all the cells of its column. A missing one is none.
pub fn is_lost(cells: [F64?], gauge_error: F64) -> Bool {
  read = cells.filter_map(cell => cell)
  if read.is_empty() or cells[cells.size - 1] is not none { return false }
  if read.size == 1 and read[0] > gauge_error { return false }
  read.last() == read.max()
}

// The model's fit at the gauge where it does worst.
pub fn worst_fit(valley: Wadi, storm: Storm, model: Model, gauge_error: F64) -> F64 {
  modeled = flows(valley, storm.rain, model, storm.rain.minutes)
  var worst = 1.0
  for gauge in storm.gauges {
    var error = 0.0, dry_error = 0.0
    for reading in gauge.readings {
      flow = if reading.minute == 0 { 0.0 } else { F64(modeled[gauge.branch][reading.minute - 1]) }
      miss = max((flow - reading.flow_m3_s).abs() - gauge_error, 0.0)
      dry_miss = max(reading.flow_m3_s - gauge_error, 0.0)
      error += miss * miss
      dry_error += dry_miss * dry_miss
    }

    if error > 0.0 { worst = min(worst, 1.0 - error / dry_error) }
  }

  worst
}
