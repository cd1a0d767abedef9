// The plain version: one model at a time, a minute at a time, with nothing skipped. It's written
// from README.md's account of the model, and mustn't call the code that it checks.
import ./fit { Storm }
import ./models { Model }
import ./rain { Rain }
import ./wadi { Wadi }

// For each branch, its flow in m³/s during each of the first `minutes` minutes.
pub fn flows(valley: Wadi, storm: Rain, model: Model, minutes: Size) -> List<List<F32>> {
  var volumes = List<List<F32>>()
  for branch in valley.branches {
    var count = 1
    while F64(count) * 0.5 < branch.length_km { count += 1 }
    cell_m = F32(branch.length_km * 1000.0 / F64(count))
    bed_loss = max(cell_m * F32(branch.width_m) * model.bed_mm_h / 60_000.0, 0.001)
    hill_share = 1.0 / (1.0 + model.hill_minutes)
    cell_share = 1.0 / (1.0 + cell_m / (model.speed_m_s * 60.0))

    var soil_room = model.soil_mm, hill = F32(0), cells = List.filled(count, F32(0))
    var outflow = List<F32>()
    for minute in 0..minutes {
      hours = storm.records[branch.rain_gauge].hours
      depth = if minute / 60 < hours.size { hours[minute / 60][minute % 60] } else { 0.0 }
      wetting = min(depth, soil_room)
      soil_room -= wetting
      excess = max(depth - wetting - model.soak_mm_h / 60.0, 0.0)
      hill += excess * F32(branch.area_km2 * 1000.0)
      runoff = if hill < 0.001 { hill } else { hill * hill_share }
      hill -= runoff

      var moving = F32(0)
      for above in branch.tributaries { moving += volumes[above][minute] }
      for edit cell in cells {
        cell = max(cell + runoff / F32(count) + moving - bed_loss, 0.0)
        moving = cell * cell_share
        cell -= moving
      }

      outflow.push(moving)
    }

    volumes.push(outflow)
  }

  volumes.map(outflow => outflow.map(volume => volume / 60.0))
}

// Whether a gauge is lost, from all the cells of its column. A missing one is none.
pub fn is_lost(cells: [F64?], gauge_error: F64) -> Bool {
  read = cells.filter_map(cell => cell)
  if read.is_empty() or cells[cells.size - 1] is not none { return false }
  if read.size == 1 and read[0] > gauge_error { return false }
  read.last() == read.max()
}

// The model's fit at the gauge where it does worst.
pub fn worst_fit(valley: Wadi, storm: Storm, model: Model, gauge_error: F64) -> F64 {
  modeled = flows(valley, storm.rain, model, storm.rain.minutes)
  var worst = 1.0
  for gauge in storm.gauges {
    var error = 0.0, dry_error = 0.0
    for reading in gauge.readings {
      flow = if reading.minute == 0 { 0.0 } else { F64(modeled[gauge.branch][reading.minute - 1]) }
      miss = max((flow - reading.flow_m3_s).abs() - gauge_error, 0.0)
      dry_miss = max(reading.flow_m3_s - gauge_error, 0.0)
      error += miss * miss
      dry_error += dry_miss * dry_miss
    }

    if error > 0.0 { worst = min(worst, 1.0 - error / dry_error) }
  }

  worst
}
