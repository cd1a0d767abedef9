import sim
import ./course
import ./plain
import ./samples {
  any_models_by_depth, any_storm, any_wadi, any_wadi_with_widths, first_models, gauged_storm,
  rain_of, truth, wadi_of,
}

// Screens the models in any storm, at the gauges of any catchment. Returns the minimum fit that was
// drawn, their bounds and the plain version's fits.
fn screen_anywhere(valley: Wadi, models: [Model]) -> (F64, Bounds, List<F64>) {
  storm = any_storm(valley)
  standard = Standard {
    min_fit: sim.one_of([0.8, 0.01, 1.0]),
    gauge_error: sim.one_of([0.5, 0.0, 20.0]),
  }

  stops = course.through(valley)
  foot = Sim.below(stops.size)
  above = stops[stops[foot].first..=foot]
  gauges = storm.gauges.filter(gauge => above.any(stop => stop.branch == gauge.branch))

  bounds = Screen.new(valley, above, storm, standard).bounds(storm, models, false)
  fits = models.map(
    model => plain.worst_fit(valley, Storm { ..storm, gauges }, model, standard.gauge_error)
  )
  (standard.min_fit, bounds, fits)
}

test "the bounds hold the plain version's fit" (count: u8) {
  (_, bounds, fits) = screen_anywhere(any_wadi(), first_models(count % lanes) + [truth])
  for lane, exact in fits { expect bounds.low[lane] <= exact <= bounds.high[lane] }
}

test "by depth, the bounds are the plain version's fit, unless every model misses" (count: u8) {
  models = any_models_by_depth(count % lanes) + [Model { ..truth, speed_power: 0.05 }]
  (min_fit, bounds, fits) = screen_anywhere(any_wadi_with_widths(), models)
  for lane, exact in fits {
    if fits.all(other => other < min_fit) {
      expect bounds.low[lane] <= exact <= bounds.high[lane] < min_fit
    } else {
      expect bounds.low[lane] == exact == bounds.high[lane]
    }
  }
}

fn bounds_of(model: Model, cell: fn(F64) -> Text) -> (F64, F64) {
  valley = wadi_of("top,mouth,30,2,20,hill\nmouth,,5,3,40,coast")
  rainfall = rain_of(valley, [(30, 40.0, 0.0), (150, 0.0, 0.0)])
  storm = gauged_storm(valley, rainfall, 10, (_, _, flow) => cell(flow))
  standard = Standard { min_fit: 0.5, gauge_error: 0.5 }
  bounds = Screen.new(valley, course.through(valley), storm, standard).bounds(storm, [model], false)
  (bounds.low[0], bounds.high[0])
}

test "the bounds are close, for a model that fits" {
  (low, high) = bounds_of(truth, flow => "{2.0 * flow}")
  expect 0.75 < low < high < low + 0.001
}

test "there's no doubt at a gauge that stayed dry, or that a model matches" {
  expect bounds_of(Model { ..truth, soil_mm: 1000.0 }, _ => "0") == (1.0, 1.0)
  expect bounds_of(truth, flow => "{flow}") == (1.0, 1.0)
  expect bounds_of(truth, _ => "0").1 == -F64.infinity()
}
