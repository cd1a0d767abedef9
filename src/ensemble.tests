import sim
import tasks
import ./models { Ranges }
import ./plain
import ./rows { lanes }
import ./samples { any_storm, any_wadi, first_models, gauged_storm, rain_of, truth, wadi_of }

const usual = Standard { min_fit: 0.8, gauge_error: 0.5 }

fn forked_wadi() -> Wadi {
  wadi_of("a,c,30,1,20,hill\nb,c,9,1,9,coast\nc,,5,2,40,coast")
}

fn storm_of(depth_mm: F64, cell: fn(F64) -> Text) -> Storm {
  rainfall = rain_of(forked_wadi(), [(30, depth_mm, 0.9 * depth_mm), (90, 0.0, 0.0)])
  gauged_storm(forked_wadi(), rainfall, 10, (_, _, flow) => cell(flow))
}

// Runs every model on every storm, whether or not it has already failed one.
fn plain_members(
  valley: Wadi,
  storms: [Storm],
  models: [Model],
  standard: Standard,
) -> List<Member> {
  var members = List<Member>()
  for model in models {
    fits = storms.map(storm => plain.worst_fit(valley, storm, model, standard.gauge_error))
    if fits.all(fit => fit >= standard.min_fit) {
      members.push(Member { model, fit: fits.min() else 1.0 })
    }
  }

  members.sorted_by(member => member.model.number)
}

test "of a thousand models, those kept are the plain version's, whatever the storms' order" {
  var storms: List<Storm> = [storm_of(60.0, flow => "{flow}"), storm_of(25.0, flow => "{flow}")]
  models = first_models(1000)
  expected = plain_members(forked_wadi(), storms, models, usual)
  ensemble = calibrate(forked_wadi(), storms, Ranges.defaults().first(1000), usual)
  expect ensemble.with_fits() == expected
  expect 1000 > ensemble.kept_after[0] > lanes
  expect ensemble.kept_after[0] > ensemble.kept_after[1] == expected.size

  storms.reverse()
  expect calibrate(forked_wadi(), storms, :given(models), usual).with_fits() == expected
}

test "on any wadi, the models kept are the plain version's" (count: u8) {
  valley = any_wadi()
  storms = List.filled_by(1 + Sim.below(3), _ => any_storm(valley))
  var models = first_models(1 + count % 140)
  if Sim.below(2) == 0 { models.insert(Sim.below(models.size), truth) }
  standard = Standard {
    min_fit: sim.one_of([0.8, 0.01, 1.0]),
    gauge_error: sim.one_of([0.5, 30.0]),
  }

  expected = plain_members(valley, storms, models, standard)
  ensemble = calibrate(valley, storms, :given(models), standard) catch refusal {
    match refusal {
      :no_model_fits(_) => expect expected.is_empty()
      :no_flood => {
        sponge = Model { ..truth, soil_mm: 1000.0 }
        expect plain_members(valley, storms, [sponge], standard).size == 1
      }
    }

    return
  }

  expect ensemble.with_fits() == expected
}

test "a fit that equals the minimum is enough" {
  exact = Standard { min_fit: 1.0, gauge_error: 0.0 }
  storm = storm_of(60.0, flow => "{flow}")
  ensemble = calibrate(forked_wadi(), [storm], :given([truth]), exact)
  expect ensemble.with_fits() == [Member { model: truth, fit: 1.0 }]
}

test "a kept model that misses in any storm stops the run" {
  sim.allow_panics(1)
  var storms = List.filled(storms_at_once + 1, storm_of(60.0, flow => "{flow}"))
  models = List.filled(lanes + 1, truth)
  expect confirm(forked_wadi(), storms, models, usual) == List.filled(lanes + 1, 1.0)

  storms[each(0..storms.size)] = storm_of(60.0, flow => "{2.0 * flow}")
  expect tasks.isolated(
    () => confirm(forked_wadi(), storms, models, usual)
  ) fails tasks.StopReport { .. }
}

test "a model's fit is its worst, however many storms there are" {
  var storms = List.filled(2 * storms_at_once + 1, storm_of(60.0, flow => "{flow}"))
  hard = storm_of(60.0, flow => "{1.2 * flow}")
  storms[each(0..storms.size)] = hard
  expect confirm(forked_wadi(), storms, [truth], usual)
    == [plain.worst_fit(forked_wadi(), hard, truth, usual.gauge_error)]
}

test "one storm that no model fits leaves no ensemble" {
  odd = Storm { ..storm_of(60.0, flow => "{flow * 10.0}"), name: "odd" }
  expect calibrate(
    forked_wadi(),
    [storm_of(60.0, flow => "{flow}"), odd],
    :given([truth]),
    usual,
  ) fails Refusal.no_model_fits(Rejection { storm: "odd", tried: 1, .. })
}

test "a refusal gives the best fit of all the models that were left" {
  storm = storm_of(60.0, flow => "{flow * 1.5}")
  models = first_models(2500)
  best_fit = fit.measure(forked_wadi(), storm, models, 0.5).max() else panic("there are models")
  perfect = Standard { ..usual, min_fit: 1.0 }
  expect calibrate(forked_wadi(), [storm], :given(models), perfect) fails Refusal.no_model_fits(
    Rejection { storm: "storm", tried: 2500, best_fit }
  )
}

test "readings that are all missing, dry or within the gauge's error leave no ensemble" {
  cell = each("", "0", "0.5")
  models = first_models(10)
  expect calibrate(forked_wadi(), [storm_of(1.0, _ => cell)], :given(models), usual) fails :no_flood
  expect calibrate(forked_wadi(), [], :given(models), usual) fails :no_flood
}
