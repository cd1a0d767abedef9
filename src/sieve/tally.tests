import sim
import tasks
import /src/course
import /src/fit { Standard }
import /src/samples { gauged_storm, rain_of, truth, wadi_of }

test "a pass stops if water goes missing in its first batch, or in every 64th after that" {
  sim.allow_panics(1)
  valley = wadi_of("mouth,,30,0.5,20,hill")
  storm = gauged_storm(valley, rain_of(valley, [(30, 40.0, 0.0)]), 10, (_, _, flow) => "{flow}")
  screen =
    Screen.new(valley, course.through(valley), storm, Standard { min_fit: 0.8, gauge_error: 0.5 })

  // No sum adds up once it has a NaN in it.
  var models = List.filled(129 * lanes, truth)
  models[each(0, 64, 128) * lanes + each(0, lanes - 1)].soil_mm = F32.infinity() - F32.infinity()
  pool = Pool.whole(models.size)
  expect tasks.isolated(
    () => tallies(screen, storm, pool, :given(copy models))
  ) fails tasks.StopReport { .. }
}
