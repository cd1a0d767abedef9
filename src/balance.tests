import ./samples { first_models, rain_of, wadi_of }

test "each branch gets its own gauge's rain" {
  valley = wadi_of("a,b,2,1,1,hill\nb,,3,1,1,coast")
  expect rain_m3(valley, rain_of(valley, [(5, 10.0, 1.0), (5, 10.0, 0.0)])) == 43_000.0
}

test "the tolerance grows with the slowest route" {
  // The longer fork and the mouth come to 86.4 km, which takes a day.
  valley = wadi_of("long,mouth,1,80,1,hill\nshort,mouth,1,5,1,hill\nmouth,,1,6.4,1,hill")
  model = Model { ..first_models(1)[0], speed_m_s: 1.0, hill_minutes: 0.0 }
  expect (tolerance(valley.longest_run, model) - 0.0006).abs() < 1e-12
}

test "by depth, the tolerance grows with the time that was seen, up to the shallowest water's" {
  // This takes a day at a depth of a meter, and ten days at a centimeter.
  run = Run { km: 86.4 }
  model = Model { ..first_models(1)[0], speed_m_s: 1.0, hill_minutes: 0.0, speed_power: 0.5 }
  (seen_days, days) = each((0.0, 1.0), (3.0, 3.0), (99.0, 10.0))
  expect (tolerance(run, model, 1440.0 * seen_days) - 0.0002 - 0.0004 * days).abs() < 1e-9

  steady = Model { ..model, speed_power: 0.0 }
  expect tolerance(run, steady, 1440.0 * seen_days) == tolerance(run, steady)
}

test "past 800 cells and tributaries, the tolerance grows with those too" {
  valley = wadi_of("long,mouth,1,998.5,1,hill\nshort,mouth,1,5,1,hill\nmouth,,1,0.5,1,hill")
  expect valley.longest_run == Run { km: 999.0, steps: 1997 + 2 + 1 }

  model = Model { ..first_models(1)[0], hill_minutes: 0.0 }
  expect tolerance(Run { steps: 799 }, model) == 0.0002
  expect (tolerance(Run { steps: 2000 }, model) - 0.0005).abs() < 1e-12
}

test "water that appears or vanishes is noticed" {
  ledger = Ledger { outflow: 100.0, soil: 200.0, bed: 300.0, stored: 400.0 }
  expect ledger.accounts_for(each(999.5, 1000.0, 1000.5), 0.001)
  expect not ledger.accounts_for(each(0.0, 998.0, 1002.0), 0.001)
  expect not Ledger { ..ledger, bed: F64.infinity() - F64.infinity() }.accounts_for(1000.0, 0.001)
}
