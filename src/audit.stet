// The account that a sample of rough batches keep of their water.
import ./balance { Gone }
import ./catchment { Catchment }
import ./models { Model }
import ./rain { Rain }
import ./rows { Row, Totals, add, add_to_totals, lanes, smaller, zeros }

pub type Audit {
  gone: Gone = Gone {},
  unseen_m3: Totals = [0.0; lanes],  // What may be missing, beyond the usual tolerance.
}

pub fn Audit.new() -> Audit { Audit {} }

// Counts what the soil takes of some minutes' rain, given the room that it had before them.
pub inline fn Audit.add_soil(edit self, depths: [F32], room_mm: Row, soak_mm: Row, m3_per_mm: F64) {
  var left_mm = room_mm, soaked_mm = zeros
  for depth_mm in depths {
    for k in 0..lanes {
      wetting = smaller(depth_mm, left_mm[k])
      left_mm[k] -= wetting
      soaked_mm[k] += wetting + smaller(depth_mm - wetting, soak_mm[k])
    }
  }

  for k in 0..lanes { @gone.soil[k] += F64(soaked_mm[k]) * m3_per_mm }
}

// Counts what the bed takes in cells that weren't routed. That's no more than it can take, so if
// they should have been routed, water goes missing.
pub inline fn Audit.add_dry_bed(
  edit self,
  held_mm: [Row],
  m3_per_mm: Row,
  bed_loss: Row,
  cells: Size,
) {
  var sunk = zeros
  for held in held_mm {
    for k in 0..lanes { sunk[k] += smaller(held[k] * m3_per_mm[k], bed_loss[k]) }
  }

  for k in 0..lanes { @gone.bed[k] += F64(sunk[k]) * F64(cells) }
}

// Counts a bed that could take `bed_loss` so many `times`, and fell short of that by `unmet`.
pub inline fn Audit.add_wet_bed(edit self, bed_loss: Row, times: Size, unmet: Row) {
  // `unmet` is a sum of F32s as large as `bed_loss`, however little water there was.
  rounding = F64(times + 4) / F64(1 << 24)
  for k in 0..lanes {
    most = F64(bed_loss[k]) * F64(times)
    @gone.bed[k] += most - F64(unmet[k])
    @unseen_m3[k] += most * rounding
  }
}

pub inline fn Audit.add_outflow(edit self, volumes: [Row]) {
  var total = zeros
  for volume in volumes { add(edit total, volume) }
  add_to_totals(edit @gone.outflow, total)
}

// Allows for water that the routing drops on purpose.
pub inline fn Audit.allow(edit self, dropped_m3: F64) {
  for k in 0..lanes { @unseen_m3[k] += dropped_m3 }
}

// Panics if any model has gained or lost water in the storm's first `minutes`, since only a bug
// could make it do so.
pub fn Audit.check(
  self,
  land: Catchment,
  rainfall: Rain,
  minutes: Size,
  models: [Model],
  stored: Totals,
) {
  var rain_m3 = 0.0
  for index, gauge in land.rain_gauges {
    rain_m3 += rainfall.depth_mm(gauge, minutes) * land.m3_per_mm[index]
  }

  for lane, model in models {
    tolerance = balance.tolerance(land.longest_run, model)
    if not @gone.ledger(lane, stored).accounts_for(rain_m3, tolerance, @unseen_m3[lane]) {
      panic("a roughly routed model's outflow, losses and stored water don't add up to the rain")
    }
  }
}
