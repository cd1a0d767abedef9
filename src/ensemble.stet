// Keeps the models that reproduce every past storm.
import ./fit { Standard, Storm }
import ./models { Model }
import ./wadi { Wadi }

// `fit` is the model's worst, at any gauge in any storm.
pub data Member { model: Model, fit: F64 }

// Only `calibrate` makes an Ensemble, and a forecast can't be made without one.
pub type Ensemble {
  pub readonly members: List<Member>,
  pub readonly kept_after: List<Size>,  // How many models were left after each storm.
}
  claim @members.size > 0

pub type Refusal = no_flood | no_model_fits(Rejection)

// The storm that ruled out the last models, how many of them there were, and how close they came.
pub data Rejection { storm: Text, tried: Size, best_fit: F64 }

pub fn calibrate(valley: Wadi, storms: [Storm], models: [Model], standard: Standard) -> Ensemble {
  require models.size > 0

  claim if succeeds {
    every member in result.members { member.fit >= standard.min_fit }
  }

  // Some gauge really did read a flood.
  claim if succeeds {
    any storm in storms {
      any gauge in storm.gauges {
        any reading in gauge.readings { reading.flow_m3_s > standard.gauge_error }
      }
    }
  }

  // With no flood to reproduce, a model that never floods would pass every test.
  if not storms.any(storm => has_flood(storm, standard.gauge_error)) { fail Refusal.no_flood }

  var members = models.map(model => Member { model, fit: 1.0 }), kept_after = List<Size>()
  for storm in storms {
    // Only the models that are left run, so each storm after the first usually costs far less.
    fits = fit.measure(valley, storm, members.map(member => member.model), standard.gauge_error)
    for index, edit member in members { member.fit = min(member.fit, fits[index]) }

    members.retain(member => member.fit >= standard.min_fit)
    if members.is_empty() {
      best_fit = fits.max() else panic("some models were tried")
      fail Refusal.no_model_fits(Rejection { storm: storm.name, tried: fits.size, best_fit })
    }

    kept_after.push(members.size)
  }

  Ensemble { members, kept_after }
}

fn has_flood(storm: Storm, gauge_error: F64) -> Bool {
  storm.gauges.any(gauge => gauge.readings.any(reading => reading.flow_m3_s > gauge_error))
}
