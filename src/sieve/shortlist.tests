import sim
import /src/models { Model }
import /src/plain
import /src/samples {
  any_models_by_depth, any_rain, any_storm, any_wadi, any_wadi_with_widths, first_models,
  gauged_storm, rain_of, truth, wadi_of,
}
import /src/screen { Screen }

fn expect_plain_answer(valley: Wadi, storms: [Storm], standard: Standard, models: [Model]) {
  var indexes = List.filled_by(models.size, index => u32(index)), left_after = List<Size>()
  for storm in storms {
    indexes.retain(index => {
      plain.worst_fit(valley, storm, models[index], standard.gauge_error) >= standard.min_fit
    })

    left_after.push(indexes.size)
  }

  expect of(valley, storms, :given(models), standard) == Shortlist { indexes, left_after }
}

// A storm in which only some of the branches have gauges.
fn any_sparse_storm(valley: Wadi) -> Storm {
  var storm = any_storm(valley)
  storm.gauges.retain(_ => Sim.below(3) > 0)
  storm
}

test "with gauges anywhere, the models that pass are the plain version's" (count: u8) {
  valley = any_wadi()
  standard = Standard {
    min_fit: sim.one_of([0.8, 0.01]),
    gauge_error: sim.one_of([0.5, 0.0, 30.0]),
  }

  storms = List.filled_by(Sim.below(4), _ => any_sparse_storm(valley))
  models = first_models(count % 70) + [truth]
  expect_plain_answer(valley, storms, standard, models)
}

test "by depth, the models that pass are the plain version's, even at just the minimum" (
  count: u8,
) {
  valley = any_wadi_with_widths()
  storms = List.filled_by(1 + Sim.below(3), _ => any_sparse_storm(valley))
  near = Model { ..truth, speed_power: 0.05 }
  models = any_models_by_depth(count % 50) + [near, truth]
  gauge_error = sim.one_of([0.5, 0.0, 30.0])
  exact = plain.worst_fit(valley, storms[0], near, gauge_error)
  for bar in [0.01, exact, exact + F64.epsilon()] {
    min_fit = fit.MinFit.of(bar) else continue
    expect_plain_answer(valley, storms, Standard { min_fit, gauge_error }, models)
  }
}

test "a pool that's large enough to be tried at an upper gauge first gives the same answer" {
  valley = wadi_of("top,mouth,30,0.5,20,hill\nmouth,,5,40,10,coast")
  storm = gauged_storm(valley, rain_of(valley, [(20, 40.0, 60.0)]), 5, (_, _, flow) => "{flow}")
  expect_plain_answer(
    valley,
    [storm],
    Standard { min_fit: 0.8, gauge_error: 0.5 },
    first_models(1000),
  )
}

test "a fit that's exactly the minimum passes, and one that's a hair below it doesn't" (count: u8) {
  valley = any_wadi()
  storms = List.filled_by(1 + Sim.below(3), _ => any_sparse_storm(valley))
  storm = storms[Sim.below(storms.size)]
  models = first_models(count % 8) + [truth]
  gauge_error = sim.one_of([0.5, 0.0])
  for model in models {
    exact = plain.worst_fit(valley, storm, model, gauge_error)
    for bar in [exact, exact + F64.epsilon()] {
      min_fit = fit.MinFit.of(bar) else continue
      expect_plain_answer(valley, storms, Standard { min_fit, gauge_error }, models)
    }
  }
}

test "a model whose doubt goes against it isn't counted in any later storm" {
  valley = wadi_of("mouth,,30,2,20,hill")
  rainfall = rain_of(valley, [(30, 40.0, 0.0), (90, 0.0, 0.0)])
  easy = gauged_storm(valley, rainfall, 10, (_, _, flow) => "{flow}")
  hard = gauged_storm(valley, rainfall, 10, (_, _, flow) => "{2.0 * flow}")
  exact = plain.worst_fit(valley, hard, truth, 0.5)
  count = each(1, many_doubts)
  for (min_fit, left) in [(exact, count), (exact + F64.epsilon(), 0)] {
    standard = Standard { min_fit, gauge_error: 0.5 }
    found = of(valley, [easy, hard, easy, hard], :given(List.filled(count, truth)), standard)
    expect found.left_after == [count, left, left, left]
  }
}

test "whichever readings are missing, the true model is kept, and both fits are perfect" (
  missing: u8,
) {
  valley = any_wadi()
  storm = gauged_storm(valley, any_rain(valley), sim.one_of([10, 1, 61]), (_, _, flow) => {
    if Sim.below(255) < missing { sim.one_of(["", "NA"]) } else { "{flow}" }
  })

  perfect = Standard { min_fit: 1.0, gauge_error: sim.one_of([0.5, 0.0]) }
  expect fit.measure(valley, storm, [truth], perfect.gauge_error) == [1.0]
  expect of(valley, [storm], :given([truth]), perfect).indexes == [0]

  stops = course.through(valley)
  for foot, stop in stops {
    screen = Screen.new(valley, stops[stop.first..=foot], storm, perfect)
    expect screen.bounds(storm, [truth], false).high[0] == 1.0
  }
}
