import sim
import ./models { Ranges }
import ./plain
import ./samples {
  any_models_by_depth, any_storm, any_wadi, any_wadi_with_widths, first_models, forked_storm,
  forked_wadi, truth, usual,
}

// The members in the order of their numbers, and how many models each storm left.
fn plain_ensemble(
  valley: Wadi,
  storms: [Storm],
  models: [Model],
  standard: Standard,
) -> (List<Member>, List<Size>) {
  var members = models.map(model => Member { model, fit: 1.0 }), left_after = List<Size>()
  for storm in storms {
    for edit member in members {
      member.fit =
        min(member.fit, plain.worst_fit(valley, storm, member.model, standard.gauge_error))
    }

    members.retain(member => member.fit >= standard.min_fit)
    left_after.push(members.size)
  }

  (members.sorted_by(member => member.model.number), left_after)
}

fn expect_plain_ensemble(valley: Wadi, storms: [Storm], models: [Model], standard: Standard) {
  (members, left_after) = plain_ensemble(valley, storms, models, standard)
  ensemble = calibrate(valley, storms, :given(models), standard) catch refusal {
    match refusal {
      :no_model_fits(last) => expect left_after.find(0) is some(place)
        and last.tried == ([models.size] + left_after)[place]
      :no_flood => {
        expect storms.all(
          storm => storm.gauges.all(gauge => fit.dry_error(gauge, standard.gauge_error) == 0.0)
        )

        sponge = Model { ..truth, soil_mm: 1000.0 }
        expect plain_ensemble(valley, storms, [sponge], standard).0.size == 1
      }
    }

    return
  }

  expect (ensemble.with_fits(), ensemble.left_after) == (members, left_after)
}

test "of a thousand models, those kept are the plain version's, whatever the storms' order" {
  var storms: List<Storm> = [
    forked_storm(60.0, flow => "{flow}"),
    forked_storm(25.0, flow => "{flow}"),
  ]
  models = first_models(1000)
  (expected, _) = plain_ensemble(forked_wadi(), storms, models, usual)
  ensemble = calibrate(forked_wadi(), storms, Ranges.defaults().first(1000), usual)
  expect ensemble.with_fits() == expected
  expect 1000 > ensemble.left_after[0] > lanes
  expect ensemble.left_after[0] > ensemble.left_after[1] == expected.size

  storms.reverse()
  expect calibrate(forked_wadi(), storms, :given(models), usual).with_fits() == expected
}

test "on any wadi, the models kept are the plain version's" (count: u8) {
  valley = any_wadi()
  storms = List.filled_by(1 + Sim.below(3), _ => any_storm(valley))
  var models = first_models(1 + count % 140)
  if Sim.below(2) == 0 { models.insert(Sim.below(models.size), truth) }
  standard = Standard {
    min_fit: sim.one_of([0.8, 0.01, 1.0]),
    gauge_error: sim.one_of([0.5, 30.0]),
  }

  expect_plain_ensemble(valley, storms, models, standard)
}

test "by depth, on any wadi, the models kept are the plain version's" (count: u8) {
  valley = any_wadi_with_widths()
  storms = List.filled_by(1 + Sim.below(3), _ => any_storm(valley))
  near = Model { ..truth, speed_power: 0.05 }
  models = any_models_by_depth(count % 40) + [near]
  exact = plain.worst_fit(valley, storms[0], near, usual.gauge_error)
  min_fit = fit.MinFit.of(sim.one_of([0.01, exact, exact + F64.epsilon()])) else 0.8
  expect_plain_ensemble(valley, storms, models, Standard { ..usual, min_fit })
}

test "wherever storms with no readings come, each leaves as many models as reached it" (count: u8) {
  valley = any_wadi_with_widths()
  storms = List.filled_by(1 + Sim.below(5), _ => {
    var storm = any_storm(valley)
    match Sim.below(4) {
      0 => storm.gauges.clear()
      1 => for edit gauge in storm.gauges { gauge.readings.clear() }
      else => {}
    }

    storm
  })

  others = if Sim.below(3) > 0 { any_models_by_depth(count % 40) } else { first_models(count % 40) }
  models = others + [Model { ..truth, soil_mm: sim.one_of([F32(10), 1000.0]) }]
  expect_plain_ensemble(valley, storms, models, Standard {
    ..usual,
    min_fit: sim.one_of([0.01, 0.8]),
  })
}

test "by depth, a pool that's large enough to be screened gives the plain version's models" {
  // The first storm rules out no model, and the next rules out most.
  storms = [
    forked_storm(9.0, _ => ""),
    forked_storm(25.0, flow => "{flow}"),
    forked_storm(60.0, flow => "{flow}"),
  ]
  ranges = models.read_ranges("parameter,low,high\nspeed_power,0,0.8")
  expect_plain_ensemble(
    forked_wadi(),
    storms,
    List.filled_by(1500, index => ranges.model(index + 1)),
    usual,
  )
}

test "with a power of 0, going by depth gives the same ensemble" {
  storms = [forked_storm(60.0, flow => "{flow}"), forked_storm(25.0, flow => "{flow}")]
  count = each(u32(300), 3000)
  ranges = models.read_ranges("parameter,low,high\nspeed_power,0,0")
  by_depth = calibrate(forked_wadi(), storms, ranges.first(count), usual)
  steady = calibrate(forked_wadi(), storms, Ranges.defaults().first(count), usual)
  expect (by_depth.with_fits(), by_depth.left_after) == (steady.with_fits(), steady.left_after)
}

test "a fit that equals the minimum is enough" {
  exact = Standard { min_fit: 1.0, gauge_error: 0.0 }
  storm = forked_storm(60.0, flow => "{flow}")
  ensemble = calibrate(forked_wadi(), [storm], :given([truth]), exact)
  expect ensemble.with_fits() == [Member { model: truth, fit: 1.0 }]
}

test "one storm that no model fits leaves no ensemble" {
  odd = Storm { ..forked_storm(60.0, flow => "{flow * 10.0}"), name: "odd" }
  expect calibrate(
    forked_wadi(),
    [forked_storm(60.0, flow => "{flow}"), odd],
    :given([truth]),
    usual,
  ) fails Refusal.no_model_fits(Rejection { storm_name: "odd", tried: 1, .. })
}

test "a refusal gives the best fit of all the models that were left" {
  storm = forked_storm(60.0, flow => "{flow * 1.5}")
  models = first_models(2500)
  best_fit = fit.measure(forked_wadi(), storm, models, 0.5).max() else panic("there are models")
  perfect = Standard { ..usual, min_fit: 1.0 }
  expect calibrate(forked_wadi(), [storm], :given(models), perfect) fails Refusal.no_model_fits(
    Rejection { storm_name: "storm", tried: 2500, best_fit }
  )
}

test "readings that are all missing, dry or within the gauge's error leave no ensemble" {
  cell = each("", "0", "0.5")
  models = first_models(10)
  expect calibrate(
    forked_wadi(),
    [forked_storm(1.0, _ => cell)],
    :given(models),
    usual,
  ) fails :no_flood
  expect calibrate(forked_wadi(), [], :given(models), usual) fails :no_flood
}
