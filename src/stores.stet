// What happens to one model's water in one minute, on a hillside or in a cell. Both routings are
// made of these steps, and the claims say that none makes or loses any, beyond rounding.
import ./cells { liter }
import ./depth { slowing }
import ./rows { larger, smaller }

// The limits on the inputs keep every depth, area and volume far below this.
pub spec fn is_amount(value: F32) -> Bool { 0.0 <= value <= 1e30 }

pub spec fn is_share(value: F32) -> Bool { 0.0 <= value <= 1.0 }

// Whether these are equal but for a few roundings, of numbers that come to `size` in all.
spec fn is_close(after: F64, before: F64, size: F64) -> Bool {
  (after - before).abs() <= 4e-7 * size + 1e-35
}

// Where a minute's rain goes, in millimeters, and the room that's then left in the soil.
pub data Soaking { soaked: F32, excess: F32, room: F32 }

pub inline fn soak(depth: F32, room: F32, rate: F32) -> Soaking {
  claim if is_amount(depth) and is_amount(room) and is_amount(rate) {
    is_close(F64(result.soaked) + F64(result.excess), F64(depth), F64(depth))
      and result.soaked >= 0.0
      and is_amount(result.excess)
      and is_amount(result.room)
  }

  wetting = smaller(depth, room)
  soaking = smaller(depth - wetting, rate)
  Soaking { soaked: wetting + soaking, excess: depth - wetting - soaking, room: room - wetting }
}

// What a hillside holds once the rain that the soil didn't take has been added.
pub inline fn collect(held: F32, excess_mm: F32, m3_per_mm: F32) -> F32 {
  spec total = F64(held) + F64(excess_mm) * F64(m3_per_mm)
  claim if is_amount(held) and 0.0 <= excess_mm <= 1e15 and 0.0 <= m3_per_mm <= 1e15 {
    is_close(F64(result), total, total) and result >= 0.0
  }

  held + excess_mm * m3_per_mm
}

// Where the water that was on a hillside or in a cell goes.
pub data Parting { passed: F32, kept: F32, lost: F32 = 0.0 }

// All of it goes one way or another, and no part is negative.
spec fn is_parting_of(parting: Parting, water: F64) -> Bool {
  is_close(F64(parting.passed) + F64(parting.kept) + F64(parting.lost), water, water)
    and parting.passed >= 0.0
    and parting.kept >= 0.0
    and parting.lost >= 0.0
}

pub inline fn drain(held: F32, share: F32) -> Parting {
  claim if is_amount(held) and is_share(share) { is_parting_of(result, F64(held)) }

  // Without rain, runoff only dwindles, but for the last liter.
  claim if is_amount(held) and is_share(share) {
    result.kept <= held and (result.passed < liter or result.passed == held * share)
  }

  // The next minute waits for `kept`, which is ready sooner if it doesn't wait for the choice.
  (passed, is_last) = (held * share, held < liter)
  Parting {
    passed: if is_last { held } else { passed },
    kept: if is_last { 0.0 } else { held - passed },
  }
}

// A cell that holds some water gets more from its side and from above.
pub inline fn flow(held: F32, side: F32, above: F32, bed_loss: F32, share: F32) -> Parting {
  spec is_valid = is_amount(held)
    and is_amount(side)
    and is_amount(above)
    and is_amount(bed_loss)
    and is_share(share)
  claim if is_valid {
    is_parting_of(result, F64(held) + F64(side) + F64(above)) and result.lost <= bed_loss
  }

  // So a dry channel needn't be routed if its bed can take all the runoff.
  claim if is_valid and held == 0.0 and above == 0.0 and side <= bed_loss {
    result.passed == 0.0 and result.kept == 0.0 and result.lost == side
  }

  total = held + side + above
  lost = smaller(total, bed_loss)
  left = total - lost
  passed = left * share
  kept = left - passed
  spec had = F64(held) + F64(side) + F64(above)
  prove if is_valid { 0.0 <= lost <= total <= 4e30 }
  prove if is_valid { 0.0 <= left <= total }
  prove if is_valid { 0.0 <= passed <= left }
  prove if is_valid { (F64(total) - had).abs() <= 1.3e-7 * had + 1e-36 }
  prove if is_valid {
    (F64(left) + F64(lost) - F64(total)).abs() <= 7e-8 * F64(total) + 1e-36
  }

  prove if is_valid {
    (F64(kept) + F64(passed) - F64(left)).abs() <= 7e-8 * F64(left) + 1e-36
  }

  Parting { passed, kept, lost }
}

// What's left in that cell once its bed has had its fill, and before any is passed on.
pub inline fn after_loss(held: F32, side: F32, above: F32, bed_loss: F32) -> F32 {
  total = held + side + above
  total - smaller(total, bed_loss)
}

// Why a cell conserves its water at any depth and power. `delay` is the cell's at one meter.
pub proof fn flow_by_depth(
  held: F32,
  side: F32,
  above: F32,
  bed_loss: F32,
  delay: F32,
  log2_depth: F32,
  power: F32,
) {
  require is_amount(held), is_amount(side), is_amount(above), is_amount(bed_loss)
  require is_amount(delay), log2_depth.abs() <= 7.0, 0.0 <= power <= 1.0

  spec share = cells.share_for_delay(delay * slowing(log2_depth, power))
  claim is_parting_of(flow(held, side, above, bed_loss, share), F64(held) + F64(side) + F64(above))

  // That's all that `flow` asks of a share.
  prove is_share(share)
}

// The rough versions count a store before it passes its water on. So each begins by giving up
// `share` of what it held, and keeping `stay`.
spec fn is_rest_of(stay: F32, share: F32) -> Bool { is_share(share) and stay == 1.0 - share }

// What a hillside holds, in millimeters.
pub inline fn rough_hillside(held: F32, stay: F32, excess: F32) -> F32 {
  spec before = F64(held) + F64(excess)
  claim every share: F32 {
    if is_amount(held) and is_amount(excess) and is_rest_of(stay, share) {
      is_close(F64(result) + F64(held) * F64(share), before, before) and result >= 0.0
    }
  }

  // Without rain, it only dwindles.
  claim if is_amount(held) and is_share(stay) and excess == 0.0 { 0.0 <= result <= held }

  held.mul_add(stay, excess)
}

// What a cell gets from its hillside, less the most that its bed can take.
pub inline fn rough_gain(held_mm: F32, m3_per_mm: F32, bed_loss: F32) -> F32 {
  spec runoff = F64(held_mm) * F64(m3_per_mm)
  claim if 0.0 <= held_mm <= 1e15 and 0.0 <= m3_per_mm <= 1e15 and is_amount(bed_loss) {
    is_close(F64(result) + F64(bed_loss), runoff, runoff + F64(bed_loss))
  }

  held_mm.mul_add(m3_per_mm, -bed_loss)
}

// What's left in a cell that gets `share` of the one above it. If that's negative, the bed found
// that much less than it could have taken.
pub inline fn rough_cell(held: F32, above: F32, gain: F32, share: F32, stay: F32) -> F32 {
  spec water = F64(held) + F64(above) * F64(share)
  claim if is_amount(held)
      and is_amount(above)
      and is_amount(gain.abs())
      and is_rest_of(stay, share) {
    is_close(F64(result) + F64(held) * F64(share), water + F64(gain), water + F64(gain).abs())
  }

  above.mul_add(share, held.mul_add(stay, gain))
}

// The same for a piece's first cell, which gets all of `inflow`.
pub inline fn rough_head(held: F32, inflow: F32, gain: F32, stay: F32) -> F32 {
  spec water = F64(held) + F64(inflow)
  claim every share: F32 {
    if is_amount(held) and is_amount(inflow) and is_amount(gain.abs()) and is_rest_of(stay, share) {
      is_close(F64(result) + F64(held) * F64(share), water + F64(gain), water + F64(gain).abs())
    }
  }

  held.mul_add(stay, gain + inflow)
}

// Why a dry channel can be skipped. If the most that a hillside holds gives a cell no gain, then
// nothing less does, and a cell that's dry and has no inflow stays dry.
pub proof fn dry_cell_stays_dry(
  held_mm: F32,
  most_mm: F32,
  m3_per_mm: F32,
  bed_loss: F32,
  share: F32,
) {
  require 0.0 <= held_mm <= most_mm <= 1e15,
    0.0 <= m3_per_mm <= 1e15,
    is_amount(bed_loss),
    is_share(share)
  require rough_gain(most_mm, m3_per_mm, bed_loss) <= 0.0

  spec gain = rough_gain(held_mm, m3_per_mm, bed_loss)
  claim rough_head(0.0, 0.0, gain, 1.0 - share) <= 0.0
  claim rough_cell(0.0, 0.0, gain, share, 1.0 - share) <= 0.0

  prove gain <= rough_gain(most_mm, m3_per_mm, bed_loss)
}

// Why a cell's maximum can be left out. Say that no gain is below `-shortfall`. A cell that passes
// on at least `level` goes on doing so, as long as what comes in is a little over one shortfall
// more. The limits on a cell's length and the speed keep `share` in this range.
pub proof fn wet_cell_stays_wet(
  held: F32,
  above: F32,
  gain: F32,
  share: F32,
  shortfall: F64,
  level: F64,
) {
  require is_amount(held), is_amount(above), is_amount(gain.abs()), 0.01 <= share <= 0.999
  require 1e-25 <= shortfall <= 1e30, F64(gain) >= -shortfall
  require 0.0 <= level <= 13.0 * shortfall, F64(held) * F64(share) >= level
  claim if F64(above) * F64(share) >= level + 1.01 * shortfall {
    F64(rough_cell(held, above, gain, share, 1.0 - share)) * F64(share) >= level
  }

  claim if F64(above) >= level + 1.01 * shortfall {
    F64(rough_head(held, above, gain, 1.0 - share)) * F64(share) >= level
  }

  cell = F64(rough_cell(held, above, gain, share, 1.0 - share))
  head = F64(rough_head(held, above, gain, 1.0 - share))
  (h, s, g) = (F64(held), F64(share), F64(gain))
  prove cell >= h * (1.0 - s - 5e-7) + F64(above) * s * (1.0 - 5e-7) - 1.00001 * shortfall by {
    cases g >= 0.0
  }

  prove head >= h * (1.0 - s - 5e-7) + F64(above) * (1.0 - 5e-7) - 1.00001 * shortfall by {
    cases g >= 0.0
  }

  if F64(above) * s >= level + 1.01 * shortfall {
    level_holds(cell, h, F64(above) * s, s, shortfall, level)
  }

  if F64(above) >= level + 1.01 * shortfall {
    level_holds(head, h, F64(above), s, shortfall, level)
  }
}

proof fn level_holds(next: F64, held: F64, inflow: F64, share: F64, shortfall: F64, level: F64) {
  require 0.0 <= held <= 2e30, 0.0 <= inflow <= 2e30, next.abs() <= 1e39, 0.009 <= share <= 0.9991
  require 1e-25 <= shortfall <= 1e30, 0.0 <= level <= 13.0 * shortfall
  require held * share >= level, inflow >= level + 1.01 * shortfall
  require next >= held * (1.0 - share - 5e-7) + inflow * (1.0 - 5e-7) - 1.00001 * shortfall
  claim next * share >= level

  kept = held * (1.0 - share - 6e-7)
  prove 0.0 <= kept <= 2e30
  prove next >= kept + level + 0.009 * shortfall
  prove kept * share >= level * (1.0 - share - 7e-7) - 1e-40
  prove next * share >= kept * share * (1.0 - 1e-12) + (level + 0.008 * shortfall) * share
  prove 0.008 * shortfall * share >= 7e-5 * shortfall
}
