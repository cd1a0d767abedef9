import ./models { Ranges }
import ./samples { truth }

test "no model is lost or repeated" {
  count = each(0, 1, lanes, lanes + 1, part_size + 77)
  all = List.filled_by(count, index => u32(index))
  var indexes = copy all
  regroup(edit indexes, Ranges.defaults().first(u32(count)))
  expect indexes.sorted() == all
}

test "four kinds of model end up in a batch each" {
  var indexes = List.filled_by(4 * lanes, index => u32(index))
  models = List.filled_by(4 * lanes, index => {
    Model { ..truth, soil_mm: F32(index % 2) * 9.0, bed_mm_h: F32(index / 2 % 2) * 90.0 }
  })

  regroup(edit indexes, :given(models))
  for batch in indexes.chunks(lanes) { expect batch.all(index => index % 4 == batch[0] % 4) }
}
