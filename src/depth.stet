// How the depth of a cell's water changes its speed.
//
// `F32.pow` would make the routing six times as slow. So the power is raised here, by two
// polynomials that only cover the depths and powers that can occur. Their coefficients were fitted
// for the least worst error, and the result is within 2 parts in a million of the true power.
import ./rows { larger, smaller }

// A depth outside these counts as the nearer of them.
pub const least_m: F32 = 0.01
const most_m: F32 = 10.0

// The depth that counts, for some cubic meters of water. `per_m2` is 1 over the area of the bed.
pub inline fn of(water: F32, per_m2: F32) -> F32 {
  claim least_m <= result <= most_m

  // A bed that's too narrow for an F32 makes a dry cell's depth NaN, which `larger` passes over.
  smaller(larger(water * per_m2, least_m), most_m)
}

// The bits of the root of a half.
const root_half: u32 = 0x3f35_04f3

// The prover can't follow a float that's built from its bits, so this is only tested.
pub inline fn log2(depth_m: F32) -> F32 {
  // The depth is 2^whole times 1 + rest, which is within a factor of root 2 of 1.
  bits = depth_m.bits() -% root_half
  whole = F32(i32.wrap(bits) >> 23)
  rest = F32.from_bits((bits & 0x7f_ffff) + root_half) - 1.0
  rest
    .mul_add(-0.1457358, 0.23688697)
    .mul_add(rest, -0.25007055)
    .mul_add(rest, 0.28670798)
    .mul_add(rest, -0.36008713)
    .mul_add(rest, 0.48093942)
    .mul_add(rest, -0.72135715)
    .mul_add(rest, 1.4426948)
    .mul_add(rest, whole)
}

// How many times as long water takes to pass as it would at a depth of one meter. That's 1 over the
// depth to this power.
pub inline fn slowing(log2_depth: F32, power: F32) -> F32 {
  claim if log2_depth.abs() <= 7.0 and 0.0 <= power <= 1.0 { 0.0 <= result <= 1000.0 }
  claim if log2_depth.abs() <= 7.0 and power == 0.0 { result == 1.0 }

  exponent = log2_depth * -power
  fourth_root = exponent
    .mul_add(1.211421e-9, 3.734243e-8)
    .mul_add(exponent, 1.2960715e-6)
    .mul_add(exponent, 3.7579948e-5)
    .mul_add(exponent, 0.000867294)
    .mul_add(exponent, 0.0150141186)
    .mul_add(exponent, 0.1732867)
    .mul_add(exponent, 1.0)
  root = fourth_root * fourth_root
  root * root
}
