import sim
import tasks
import ./plain
import ./rows { lanes }
import ./samples { forked_storm, forked_wadi, truth, usual }

test "a kept model that misses in any storm stops the run" {
  sim.allow_panics(1)
  var storms = List.filled(storms_at_once + 1, forked_storm(60.0, flow => "{flow}"))
  models = List.filled(lanes + 1, truth)
  expect confirm(forked_wadi(), storms, models, usual) == List.filled(lanes + 1, 1.0)

  storms[each(0..storms.size)] = forked_storm(60.0, flow => "{2.0 * flow}")
  expect tasks.isolated(
    () => confirm(forked_wadi(), storms, models, usual)
  ) fails tasks.StopReport { .. }
}

test "a model's fit is its worst, however many storms there are" {
  var storms = List.filled(2 * storms_at_once + 1, forked_storm(60.0, flow => "{flow}"))
  hard = forked_storm(60.0, flow => "{1.2 * flow}")
  storms[each(0..storms.size)] = hard
  expect confirm(forked_wadi(), storms, [truth], usual)
    == [plain.worst_fit(forked_wadi(), hard, truth, usual.gauge_error)]
}
