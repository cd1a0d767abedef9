// Numbers for many models at once, with one model in each SIMD lane.
import masks

// One AVX-512 vector. The fewer models a batch has, the more alike they are.
pub const lanes = 16

// One bit for each model.
pub type Mask = u16

// One number for each model.
pub type Row = [F32; lanes]

// Totals over many hours need more digits than a Row has.
pub type Totals = [F64; lanes]

pub const zeros: Row = [F32(0); lanes]

// Only the last batch may have fewer than `lanes` items.
pub fn batch_of<T>(items: [T], batch: Size) -> [T] {
  // Every item is in its own lane of its own batch.
  claim every index, item in items {
    if index / lanes == batch {
      index % lanes < result.size and identical(result[index % lanes], item)
    }
  }

  items[batch * lanes..min((batch + 1) * lanes, items.size)]
}

// Spare lanes repeat the last item.
pub fn row_of<T>(items: [T], value: fn(T) -> F32) -> Row {
  var row = zeros
  for k in 0..lanes { row[k] = value(items[min(k, items.size - 1)]) }
  row
}

// Unlike `min` and `max`, these have no rule for NaN, and so are one instruction.
pub inline fn smaller(a: F32, b: F32) -> F32 {
  if a < b { a } else { b }
}

pub inline fn larger(a: F32, b: F32) -> F32 {
  if a > b { a } else { b }
}

pub inline fn add(edit total: Row, row: Row) {
  for k in 0..lanes { total[k] += row[k] }
}

pub inline fn add_to_totals(edit totals: Totals, row: Row) {
  for k in 0..lanes { totals[k] += F64(row[k]) }
}

pub inline fn lanes_where(is_set: fn(Size) -> Bool) -> Mask { masks.bitmask_x16(k => is_set(k)) }

pub inline fn above_zero(row: Row) -> Mask { lanes_where(k => row[k] > 0.0) }
