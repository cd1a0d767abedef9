import sim
import ./plain
import ./samples { any_storm, any_wadi, first_models, gauged_storm, rain_of, truth, wadi_of }

// Soaks up all of the rain.
const sponge = Model { ..truth, soil_mm: 1000.0 }

// The fits of the true model and of the sponge, when `cell` writes the readings.
fn fits(cell: fn(Int, Int, F64) -> Text) -> List<F64> {
  valley = wadi_of("top,mouth,30,2,20,hill\nmouth,,5,3,40,coast")
  rainfall = rain_of(valley, [(30, 40.0, 0.0), (150, 0.0, 0.0)])
  measure(valley, gauged_storm(valley, rainfall, 10, cell), [truth, sponge], 0.5)
}

test "the true model scores 1, and one that stays dry scores 0" {
  expect fits((_, _, flow) => "{flow}") == [1.0, 0.0]
}

test "a miss within the gauge's error doesn't count" {
  expect fits((_, _, flow) => "{flow + 0.49}")[0] == 1.0
  expect fits((_, _, flow) => "{flow + 0.51}")[0] < 1.0
}

test "the worst gauge decides" {
  doubled = each(0, 1)
  fit = fits((branch, _, flow) => "{if branch == doubled { 2.0 * flow } else { flow }}")[0]
  expect (fit - 0.75).abs() < 0.01
}

test "a record that stops in the flood isn't held against the true model, as zeros would be" {
  expect fits((_, minute, flow) => if minute <= 30 { "{flow}" } else { "" }) == [1.0, 0.0]
  expect fits((_, minute, flow) => if minute <= 30 { "{flow}" } else { "0" })[0] < 0.0
}

test "a gauge that stayed dry rules out a model that floods, and one with no readings doesn't" {
  expect fits((_, _, _) => "0") == [-F64.infinity(), 1.0]
  expect fits((branch, _, flow) => if branch == 0 { "{flow}" } else { "" }) == [1.0, 0.0]
}

test "every fit is the plain version's" (count: u8) {
  valley = any_wadi()
  models = first_models(count % 140)
  storm = any_storm(valley)
  gauge_error = sim.one_of([0.5, 0.0, 20.0])
  expect measure(valley, storm, models, gauge_error)
    == models.map(model => plain.worst_fit(valley, storm, model, gauge_error))
}
