// How a branch's channel is cut into cells, and what a model's values come to in a minute.
import ./wadi { Branch }

const max_cell_km = 0.5

// A bed takes at least a liter a minute, and a hillside gives up its last liter at once. So every
// flood ends, and never dwindles into the subnormal floats that are slow to compute with.
pub const liter: F32 = 0.001

// The equal cells of one channel. The length and the bed are each cell's.
pub data Cells { count: Size, length_m: F32, bed_m2: F32 }

pub fn of(branch: Branch) -> Cells {
  count = (branch.length_km / max_cell_km).ceil().to_int() else panic("a length has a limit")
  length_m = F32(branch.length_km * 1000.0 / F64(count))
  Cells { count, length_m, bed_m2: length_m * F32(branch.width_m) }
}

// The most that a cell loses in a minute.
pub inline fn Cells.bed_loss(self, bed_mm_h: F32) -> F32 {
  loss = @bed_m2 * bed_mm_h / 60_000.0
  if loss > liter { loss } else { liter }
}

// The minutes that water takes to pass a cell.
pub inline fn Cells.delay(self, speed_m_s: F32) -> F32 { @length_m / (speed_m_s * 60.0) }

// The part of a cell's water that leaves in a minute.
pub inline fn Cells.share(self, speed_m_s: F32) -> F32 { share_for_delay(@delay(speed_m_s)) }

// A store that lets this share go each minute holds water for `minutes` on average. The share is
// never above 1, so the routing is stable however short the cell or fast the flood.
pub inline fn share_for_delay(minutes: F32) -> F32 {
  claim if minutes >= 0.0 { 0.0 <= result <= 1.0 }

  1.0 / (1.0 + minutes)
}
