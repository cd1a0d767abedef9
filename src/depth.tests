// Depths from the least to the most, about a thousandth apart.
fn depths() -> List<F32> {
  List.filled_by(7001, step => F32(0.01 * F64(1000).pow(F64(step) / 7000.0)))
}

test "at any depth and power, the slowing is within 2 millionths of the true one" (drawn: u16) {
  power = each(F32(drawn) / 65_535.0, 1.0 - F32(drawn) / 65_535.0)
  for depth_m in depths() {
    expect (F64(slowing(log2(depth_m), power)) * F64(depth_m).pow(F64(power)) - 1.0).abs() < 2e-6
  }
}

test "water isn't slowed at all at a depth of one meter, or with a power of 0" {
  expect slowing(log2(1.0), each(F32(0.3), 1.0)) == 1.0
  expect depths().all(depth_m => slowing(log2(depth_m), 0.0) == 1.0)
}

test "a depth counts as at least a centimeter, and at most ten meters" {
  expect [F32(0), 0.03, 2.0, 41.0].map(water => of(water, 0.25)) == [0.01, 0.01, 0.5, 10.0]
  expect [F32(0), 1e-9].map(water => of(water, F32.infinity())) == [0.01, 10.0]
}

test "the logarithm of any depth is in the range that the proofs ask for" (drawn: u32) {
  (first, last) = (least_m.bits(), most_m.bits())
  depth_m = F32.from_bits(each(first, last, first + drawn % (last - first)))
  expect log2(depth_m).abs() <= 7.0
  expect (F64(log2(depth_m)) - F64(depth_m).log2()).abs() < 1e-6
}
