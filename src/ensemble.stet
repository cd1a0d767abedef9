// Keeps the models that reproduce every past storm.
import ./fit { Standard, Storm }
import ./models { Model }
import ./sieve
import ./wadi { Wadi }

// `fit` is the model's worst, at any gauge in any storm.
pub data Member { model: Model, fit: F64 }

// Only `calibrate` makes an Ensemble, and a forecast can't be made without one.
pub type Ensemble {
  pub readonly members: List<Model>,
  pub readonly kept_after: List<Size>,  // How many models were left after each storm.
}
  claim @members.size > 0

pub type Refusal = no_flood | no_model_fits(Rejection)

// The storm that ruled out the last models, how many of them there were, and how close they came.
pub data Rejection { storm: Text, tried: Size, best_fit: F64 }

// Tries the models that have these numbers, in any order. Those that are kept are put in order.
pub fn calibrate(
  valley: Wadi,
  storms: [Storm],
  take numbers: List<u32>,
  model_at: pure fn(Size) -> Model,
  standard: Standard,
) -> Ensemble {
  require numbers.size > 0

  // Some gauge really did read a flood.
  claim if succeeds {
    any storm in storms {
      any gauge in storm.gauges {
        any reading in gauge.readings { reading.flow_m3_s > standard.gauge_error }
      }
    }
  }

  // With no flood to reproduce, a model that never floods would pass every test.
  if not storms.any(storm => has_flood(storm, standard.gauge_error)) { fail Refusal.no_flood }

  var pool = numbers, kept_after = List<Size>()
  for storm in storms {
    // Only the models that are left run, so each storm after the first usually costs far less.
    left = sieve.passing(valley, storm, standard, pool, model_at)
    if left.is_empty() {
      best_fit = best_fit_of(valley, storm, standard.gauge_error, pool, model_at)
      fail Refusal.no_model_fits(Rejection { storm: storm.name, tried: pool.size, best_fit })
    }

    kept_after.push(left.size)
    pool = left
  }

  Ensemble { members: pool.sorted().map(number => model_at(number)), kept_after }
}

// Routes the kept models exactly, to find out just how well each fits. `storms` and `standard` have
// to be the ones that they were kept by.
pub fn Ensemble.with_fits(self, valley: Wadi, storms: [Storm], standard: Standard) -> List<Member> {
  claim every member in result { member.fit >= standard.min_fit }

  var members = @members.map(model => Member { model, fit: 1.0 })
  for storm in storms {
    fits = fit.measure(valley, storm, @members, standard.gauge_error)
    for index, edit member in members { member.fit = min(member.fit, fits[index]) }
  }

  if not members.all(member => member.fit >= standard.min_fit) {
    panic("a model was kept that doesn't fit")
  }

  members
}

// The best of each part of the pool sets a bar that few of the rest pass, and only those are
// measured.
fn best_fit_of(
  valley: Wadi,
  storm: Storm,
  gauge_error: fit.GaugeError,
  pool: [u32],
  model_at: pure fn(Size) -> Model,
) -> F64 {
  var best = -F64.infinity()
  for part in pool.chunks(2048) {
    rivals = match fit.MinFit.of(best) {
      some(min_fit) =>
        sieve.passing(valley, storm, Standard { min_fit, gauge_error }, part, model_at)
      none => copy part
    }

    for exact in fit.measure(valley, storm, rivals.map(number => model_at(number)), gauge_error) {
      best = max(best, exact)
    }
  }

  best
}

fn has_flood(storm: Storm, gauge_error: F64) -> Bool {
  storm.gauges.any(gauge => gauge.readings.any(reading => reading.flow_m3_s > gauge_error))
}
