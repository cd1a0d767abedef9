import ./ensemble
import ./spread { Spread }

test "times are local, and count the days since the rain began" {
  start = LocalTime { moment: Moment.epoch() + 19h, offset: 240 }
  expect [0, 59, 60, 3000].map(minute => clock(start, minute))
    == ["23:00", "23:59", "00:00+1d", "01:00+3d"]
}

test "a flood's row has its range in order" {
  outlook = Outlook {
    reached_in: 1200,
    arrival: Spread { low: 5, median: 6, high: 70 },
    clear: Spread { low: 65, median: 600, high: 1500 },
    peak: Spread { low: 4, median: 125, high: 3000 },
    is_ever_flooded: true,
  }

  start = LocalTime { moment: Moment.epoch(), offset: 0 }
  expect outlook_cells(outlook, 1500, start, shows_clear: false)
    == ["1,200 of 1,500", "00:05", "00:06", "01:10", "0.4", "12.5", "300.0"]
  expect outlook_cells(outlook, 1500, start, shows_clear: true)[3..8]
    == ["01:10", "01:05", "10:00", "01:00+1d", "0.4"]
}

test "a refusal shows the highest minimum, to three places, that the best model would reach" (
  drawn: u16,
) {
  // These are on a thousandth, a hair to either side of it, and well away from it.
  near = F64(drawn % 1000) / 1000.0
  best_fit =
    near * each(1.0, 1.0 - F64.epsilon() / 2.0, 1.0 + F64.epsilon()) + each(0.0, 0.0004, 0.0006)
  message = refusal(:no_model_fits(ensemble.Rejection { storm_name: "march", tried: 1, best_fit }))
  shown = message.words().last()?.to_float() else panic("the message ends with the fit")
  expect shown <= best_fit
  expect ((shown * 1000.0).round() + 1.0) / 1000.0 > best_fit
}
