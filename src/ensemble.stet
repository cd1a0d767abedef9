// Keeps the models that reproduce every past storm.
import ./fit { Standard, Storm }
import ./models { Candidates, Model }
import ./sieve
import ./wadi { Wadi }

// `fit` is the model's worst, at any gauge in any storm.
pub data Member { model: Model, fit: F64 }

// Only `calibrate` makes an Ensemble, and a forecast can't be made without one.
pub type Ensemble {
  pub readonly members: List<Model>,
  pub readonly kept_after: List<Size>,  // How many models were left after each storm.
}
  claim @members.size > 0

pub type Refusal = no_flood | no_model_fits(Rejection)

// The storm that ruled out the last models, how many of them there were, and how close they came.
pub data Rejection { storm: Text, tried: Size, best_fit: F64 }

// The models that are kept are in the order of their numbers.
pub fn calibrate(
  valley: Wadi,
  storms: [Storm],
  candidates: Candidates,
  standard: Standard,
) -> Ensemble {
  require candidates.size() > 0

  // Some gauge really did read a flood.
  claim if succeeds {
    any storm in storms {
      any gauge in storm.gauges {
        any reading in gauge.readings { reading.flow_m3_s > standard.gauge_error }
      }
    }
  }

  // With no flood to reproduce, a model that never floods would pass every test.
  if not storms.any(storm => has_flood(storm, standard.gauge_error)) { fail Refusal.no_flood }

  kept = sieve.survivors(valley, storms, candidates, standard)
  members = kept.indexes.map(index => candidates.at(index)).sorted_by(model => model.number)
  if members.size > 0 { return Ensemble { members, kept_after: kept.left_after } }

  last = kept.left_after.find(0) else panic("some storm ruled out the last model")
  tried = sieve.survivors(valley, storms[..last], candidates, standard).indexes
  best_fit = best_fit_of(valley, storms[last], standard.gauge_error, tried, candidates)
  fail Refusal.no_model_fits(Rejection { storm: storms[last].name, tried: tried.size, best_fit })
}

// Routes the kept models exactly, to find out just how well each fits. `storms` and `standard` have
// to be the ones that they were kept by.
pub fn Ensemble.with_fits(self, valley: Wadi, storms: [Storm], standard: Standard) -> List<Member> {
  claim every member in result { member.fit >= standard.min_fit }

  var members = @members.map(model => Member { model, fit: 1.0 })
  for storm in storms {
    fits = fit.measure(valley, storm, @members, standard.gauge_error)
    for index, edit member in members { member.fit = min(member.fit, fits[index]) }
  }

  if not members.all(member => member.fit >= standard.min_fit) {
    panic("a model was kept that doesn't fit")
  }

  members
}

// The best of each part of the pool sets a bar that few of the rest pass, and only those are
// measured.
fn best_fit_of(
  valley: Wadi,
  storm: Storm,
  gauge_error: fit.GaugeError,
  pool: [u32],
  candidates: Candidates,
) -> F64 {
  var best = -F64.infinity()
  alone = [storm]
  for part in pool.chunks(2048) {
    var rivals = part.map(index => candidates.at(index))
    if fit.MinFit.of(best) is some(min_fit) {
      passed =
        sieve.survivors(valley, alone, :given(copy rivals), Standard { min_fit, gauge_error })
      rivals = passed.indexes.map(index => rivals[index])
    }

    for exact in fit.measure(valley, storm, rivals, gauge_error) { best = max(best, exact) }
  }

  best
}

fn has_flood(storm: Storm, gauge_error: F64) -> Bool {
  storm.gauges.any(gauge => gauge.readings.any(reading => reading.flow_m3_s > gauge_error))
}
