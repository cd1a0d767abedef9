// Generated wadis and storms of the size that's really used, where rounding has room to build up.
import sim
import ./catchment
import ./course
import ./fit { Standard, Storm }
import ./models { Model, Ranges }
import ./plain
import ./rain { Rain }
import ./rough
import ./routing
import ./rows { Row, lanes, zeros }
import ./samples { gauged_storm, rain_of, truth, wadi_of }
import ./screen { Screen }
import ./sieve/shortlist { Shortlist }
import ./wadi { Wadi }

const day = 1440

// 200 to 300 branches of up to 13 km, all draining through b0. Each flows into one of the `reach`
// before it, so the wadi is anything from one long channel to a bush.
fn any_large_wadi(least_width_m: F64 = 0.0) -> Wadi {
  reach = sim.one_of([20, 1, 3, 300])
  var text = ""
  for index in 0..200 + Sim.below(101) {
    target = if index == 0 { "" } else { "b{index - 1 - Sim.below(min(reach, index))}" }
    length_km = 0.01 * F64(1 + Sim.below(sim.one_of([200, 200, 200, 1300])))
    text.add("b{index},{target},{0.1 * F64(Sim.below(200))},{length_km},")
    text.add("{sim.one_of([8.0, least_width_m, 25.0, 90.0])},{sim.one_of(["hill", "coast"])}\n")
  }

  wadi_of(text)
}

// A day of steady rain, in which the same roundings come again and again, or else of bursts.
fn any_day_of_rain(valley: Wadi) -> Rain {
  if Sim.below(3) == 0 {
    return rain_of(valley, [(day, 700.0, sim.one_of([400.0, 0.0]))])
  }

  depths = [14.0, 0.0, 0.0, 0.0, 0.3, 35.0]
  rain_of(valley, List.filled_by(day / 20, row => {
    if row / 12 % 3 == 2 { (20, 0.0, 0.0) } else { (20, sim.one_of(depths), sim.one_of(depths)) }
  }))
}

// Gauges at the outlet and on about one branch in thirty, with a tenth of their readings missing.
fn any_day_long_storm(valley: Wadi) -> Storm {
  is_gauged = valley.branches.map(branch => branch.is_outlet or Sim.below(30) == 29)
  gauged_storm(valley, any_day_of_rain(valley), sim.one_of([15, 5, 60]), (branch, minute, flow) => {
    is_missing = not is_gauged[branch] or (minute / 5 + branch) % 10 == 0
    if is_missing { "" } else { "{flow * (1.0 + 0.1 * F64(minute + branch).sin())}" }
  })
}

// A whole batch. The last model has the slowest water that's allowed, and loses none of it.
fn any_models() -> List<Model> {
  first = 1 + Sim.below(100_000)
  slowest = Model { ..truth, hill_minutes: 1440.0, speed_m_s: 0.1, bed_mm_h: 0.0 }
  List.filled_by(lanes - 2, index => Ranges.defaults().model(first + index)) + [truth, slowest]
}

// What leaves each branch in each minute of the first day.
fn exact_volumes(valley: Wadi, rainfall: Rain, models: [Model]) -> List<List<Row>> {
  var batch = routing.Batch.new(valley, models)
  var volumes = List.filled(valley.branches.size, List.filled(day, zeros))
  for hour in 0..day / 60 {
    batch.run_hour(valley, rainfall, (branch, passed) => {
      volumes[branch][hour * 60..][..60].copy_from(passed)
    })
  }

  batch.check_balance(valley, rainfall)
  volumes
}

test "exact flows are the plain version's, and rough ones are within their slack" (_seed: u8) {
  set_time_limit(120s)
  valley = any_large_wadi()
  rainfall = any_day_of_rain(valley)
  models = any_models()
  exact = exact_volumes(valley, rainfall, models)
  chosen = Sim.below(lanes)
  expect exact.map(volumes => volumes.map(volume => volume[chosen] / 60.0))
    == plain.flows(valley, rainfall, models[chosen], day)

  is_watched = valley.branches.map(branch => branch.is_outlet or Sim.below(8) == 7)
  land = catchment.of(valley, course.through(valley), branch => is_watched[branch])
  var batch = rough.Batch.new(land, models, false), audited = rough.Batch.new(land, models, true)
  var volumes = List.filled(land.lookouts.size, List.filled(day, zeros))
  for start in 0..day by rough.span {
    batch.run_span(land, rainfall, (lookout, passed) => {
      volumes[lookout][start..][..rough.span].copy_from(passed)
    })

    audited.run_span(land, rainfall, (lookout, passed) => {
      expect passed == volumes[lookout][start..][..rough.span]
    })
  }

  audited.check_balance(land, rainfall, models)
  for index, lookout in land.lookouts {
    gap = sim.one_of([1, 5, 60])
    slack = batch.slack(land, index, day / gap, gap)
    for lane in 0..lanes {
      var squares = List.filled(gap, 0.0)
      for minute, volume in exact[lookout.branch] {
        miss = F64(volume[lane] / 60.0) - F64(volumes[index][minute][lane]) / 60.0
        squares[minute % gap] += miss * miss
      }

      expect squares.all(sum => sum.sqrt() <= slack[lane])
    }
  }
}

test "the bounds hold each exact fit, and the sieve keeps one that's just the minimum" (_seed: u8) {
  set_time_limit(120s)
  valley = any_large_wadi()
  storm = any_day_long_storm(valley)
  models = any_models()
  gauge_error = sim.one_of([0.5, 0.0, 20.0])
  fits = fit.measure(valley, storm, models, gauge_error)
  chosen = Sim.below(lanes)
  expect fits[chosen] == plain.worst_fit(valley, storm, models[chosen], gauge_error)

  passing = fits.filter_map(exact => fit.MinFit.of(exact))
  standard = Standard { min_fit: sim.one_of(passing + [0.8]), gauge_error }
  bounds = Screen.new(valley, course.through(valley), storm, standard).bounds(storm, models, false)
  for lane, exact in fits { expect bounds.low[lane] <= exact <= bounds.high[lane] }

  indexes = List.filled_by(lanes, lane => u32(lane)).filter(lane => fits[lane] >= standard.min_fit)
  expect shortlist.of(valley, [storm], :given(models), standard)
    == Shortlist { indexes, left_after: [indexes.size] }
}

test "by depth, exact flows are the plain version's, and the sieve keeps a fit that's just the minimum" (
  _seed: u8,
) {
  set_time_limit(120s)
  valley = any_large_wadi(least_width_m: 0.5)
  storm = any_day_long_storm(valley)
  models = any_models()
    .map(model => Model { ..model, speed_power: sim.one_of([F32(0.05), 0.0, 0.67, 1.0]) })
  chosen = Sim.below(lanes)
  expect exact_volumes(valley, storm.rain, models)
      .map(volumes => volumes.map(volume => volume[chosen] / 60.0))
    == plain.flows(valley, storm.rain, models[chosen], day)

  fits = fit.measure(valley, storm, models, 0.5)
  passing = fits.filter_map(exact => fit.MinFit.of(exact))
  standard = Standard { min_fit: sim.one_of(passing + [0.8]), gauge_error: 0.5 }
  indexes = List.filled_by(lanes, lane => u32(lane)).filter(lane => fits[lane] >= standard.min_fit)
  expect shortlist.of(valley, [storm], :given(models), standard)
    == Shortlist { indexes, left_after: [indexes.size] }
}
