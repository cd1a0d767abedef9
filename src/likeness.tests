import ./models { Ranges }
import ./samples { truth }

test "no model is lost or repeated" {
  count = each(0, 1, lanes, lanes + 1, part_size + 77)
  all = List.filled_by(count, index => u32(index + 1))
  var numbers = copy all
  regroup(edit numbers, number => Ranges.defaults().model(number))
  expect numbers.sorted() == all
}

test "four kinds of model end up in a batch each" {
  var numbers = List.filled_by(4 * lanes, index => u32(index))
  regroup(edit numbers, number => {
    Model { ..truth, soil_mm: F32(number % 2) * 9.0, bed_mm_h: F32(number / 2 % 2) * 90.0 }
  })

  for batch in numbers.chunks(lanes) { expect batch.all(number => number % 4 == batch[0] % 4) }
}
