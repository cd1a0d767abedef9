// The water balance: rain equals outflow plus losses plus stored water.
import ./depth
import ./models { Model }
import ./rain { Rain }
import ./rows { Totals, lanes }
import ./wadi { Run, Wadi }

// Where one model's water has gone, in cubic meters. Each part is counted where it happens, and
// none is worked out from the others.
pub data Ledger { outflow: F64, soil: F64, bed: F64, stored: F64 }

// The cubic meters that have gone each way so far, in a batch of models.
pub data Gone {
  outflow: Totals = [0.0; lanes],
  soil: Totals = [0.0; lanes],
  bed: Totals = [0.0; lanes],
}

pub fn Gone.ledger(self, lane: Size, stored: Totals) -> Ledger {
  Ledger { outflow: @outflow[lane], soil: @soil[lane], bed: @bed[lane], stored: stored[lane] }
}

// This comes from the depths in the rain file, and not from anything that the routing saw.
pub fn rain_m3(valley: Wadi, rainfall: Rain) -> F64 {
  valley.branches.sum(branch => {
    rainfall.records[branch.rain_gauge].total_mm * branch.area_km2 * 1000.0
  })
}

// The rain of the storm's first `hours`. Only once it's over can that come from the file's totals.
pub fn rain_m3_by(valley: Wadi, rainfall: Rain, hours: Size) -> F64 {
  if hours >= rainfall.wet_hours { return rain_m3(valley, rainfall) }
  valley.branches.sum(
    branch => rainfall.depth_mm(branch.rain_gauge, hours * 60) * branch.area_km2 * 1000.0
  )
}

// The part of the rain that may go unaccounted for. Water is rounded four times for each minute
// that it's stored, by up to 2^-24 of it, which comes to 0.035% for each day that it travels.
// It's also rounded as often for each cell or tributary that it passes, however quickly. The least
// tolerance covers 800 of those.
//
// Water that's shallower than a meter may be slower than `speed_m_s`. That only counts as far as it
// was seen: `seen_minutes` is a limit on the mean time that the rain spent in the channels.
pub fn tolerance(run: Run, model: Model, seen_minutes: F64 = 0.0) -> F64 {
  at_one_meter = run.km * 1000.0 / (F64(model.speed_m_s) * 60.0)
  at_least_depth = at_one_meter / F64(depth.least_m).pow(F64(model.speed_power))
  channel_minutes = max(at_one_meter, min(seen_minutes, at_least_depth))
  days = (F64(model.hill_minutes) + channel_minutes) / 1440.0
  max(0.0002, 2.5e-7 * F64(run.steps)) + 0.0004 * days
}

pub fn Ledger.total(self) -> F64 { @outflow + @soil + @bed + @stored }

// A milliliter is always allowed, for rain that's too slight for an F32.
pub fn Ledger.accounts_for(self, rain_m3: F64, tolerance: F64, unseen_m3: F64 = 0.0) -> Bool {
  (@total() - rain_m3).abs() <= rain_m3 * tolerance + unseen_m3 + 1e-6
}
