import sim
import tasks
import ./plain
import ./samples {
  any_models_by_depth, any_rain, any_wadi, any_wadi_with_widths, first_models, rain_of, wadi_of,
}

// Loses nothing but a liter a minute in each cell, and moves 120 m a minute.
const paved = Model {
  number: 1,
  soil_mm: 0.0,
  soak_mm_h: 0.0,
  hill_minutes: 0.0,
  speed_m_s: 2.0,
  bed_mm_h: 0.0,
}

// For each branch, its flow in each minute.
fn run(valley: Wadi, rainfall: Rain, models: [Model], hours: Size) -> List<List<Row>> {
  var batch = Batch.new(valley, models)
  var flows = List.filled(valley.branches.size, List.filled(hours * 60, zeros))
  for hour in 0..hours {
    batch.run_hour(valley, rainfall, (branch, volumes) => {
      for minute, volume in volumes { flows[branch][hour * 60 + minute] = per_second(volume) }
    })
  }

  flows
}

fn expect_plain_flows(valley: Wadi, rainfall: Rain, models: [Model], hours: Size) {
  flows = run(valley, rainfall, models, hours)
  for lane, model in models {
    actual = flows.map(rows => rows.map(row => row[lane]))
    expect actual == plain.flows(valley, rainfall, model, hours * 60)
  }
}

fn outlet_flow(valley: Wadi, periods: [(Int, F64, F64)], model: Model) -> List<F64> {
  flows = run(valley, rain_of(valley, periods), [model], 8)
  flows[flows.size - 1].map(row => F64(row[0]))
}

test "every lane has the plain version's flows" (count: u8) {
  valley = any_wadi()
  expect_plain_flows(valley, any_rain(valley), first_models(1 + count % lanes), 4)
}

test "a branch that dries out is woken by later rain, or by a flood from upstream" {
  valley = wadi_of("top,mouth,5,1,20,hill\nmouth,,5,1,20,coast")
  dry_spell = (200, 0.0, 0.0)
  rainfall = rain_of(valley, [(9, 20.0, 0.0), dry_spell, (9, 20.0, 0.0), dry_spell, (9, 0.0, 20.0)])
  model = Model { ..paved, soil_mm: 25.0, bed_mm_h: 50.0 }
  expect_plain_flows(valley, rainfall, [each(paved, model)], 10)
}

test "steady rain gives the flow that's left after the soil and the bed" {
  // (46 - 10) mm/h on 10 km² is 100 m³/s, and 90 mm/h from 2 km by 40 m of bed is 2 m³/s.
  model = Model { ..paved, soil_mm: 5.0, soak_mm_h: 10.0, hill_minutes: 15.0, bed_mm_h: 90.0 }
  flow = outlet_flow(wadi_of("a,,10,2,40,hill"), [(480, 8.0 * 46.0, 0.0)], model)
  expect (flow[479] - 98.0).abs() < 0.001
}

test "nothing runs off until the soil is full" {
  flow =
    outlet_flow(wadi_of("a,,10,0.5,1,hill"), [(60, 60.0, 0.0)], Model { ..paved, soil_mm: 20.0 })
  expect flow.find_where(each_minute => each_minute > 0.0) == 20
}

test "the mean travel time is the hillside's delay, plus the length over the speed" {
  // The top branch adds 10 m to the 11,990 m below it.
  valley = wadi_of("top,mouth,100,0.01,1,hill\nmouth,,0,11.99,1,hill")
  flow = outlet_flow(valley, [(1, 10.0, 0.0)], Model { ..paved, hill_minutes: 20.0 })
  var weighted = 0.0
  for minute, each_minute in flow { weighted += F64(minute) * each_minute }
  expect (weighted / flow.sum() - 120.0).abs() < 0.01
}

test "a small flood sinks into a long dry bed" {
  valley = wadi_of("top,mouth,1,1,10,hill\nmouth,,0,10,100,hill")
  flow = outlet_flow(valley, [(30, 10.0, 0.0)], Model { ..paved, bed_mm_h: 100.0 })
  expect flow.all(each_minute => each_minute == 0.0)
}

fn after_storm(valley: Wadi, rainfall: Rain, models: [Model]) -> Batch {
  var batch = Batch.new(valley, models)
  for _ in 0..rainfall.hours() {
    batch.run_hour(valley, rainfall, (_, _) => {})
  }

  batch
}

test "rain equals outflow plus losses plus stored water, at every hour until it's gone" (
  count: u8,
) {
  valley = any_wadi()
  rainfall = any_rain(valley)
  var batch = after_storm(valley, rainfall, first_models(1 + count % lanes))
  loop {
    // On a wadi this small, the balance is far closer than the tolerance asks.
    rain_m3 = balance.rain_m3(valley, rainfall)
    expect batch.ledgers().all(ledger => ledger.accounts_for(rain_m3, 1e-5))
    if batch.ledgers().all(ledger => ledger.stored == 0.0) { break }
    batch.run_hour(valley, rainfall, (_, _) => {})
  }
}

test "once a batch is spent, nothing leaves a branch again" (count: u8) {
  valley = any_wadi()
  rainfall = any_rain(valley)
  var batch = Batch.new(valley, first_models(1 + count % lanes))
  while not batch.is_spent(rainfall) {
    batch.run_hour(valley, rainfall, (_, _) => {})
  }

  expect batch.is_dry_for_good(rainfall)
  while batch.ledgers().any(ledger => ledger.stored > 0.0) {
    batch.run_hour(valley, rainfall, (_, _) => panic("a branch flowed"))
  }
}

test "a wadi isn't dry for good before its rain, or while its hillside or its channel can flood" {
  valley = wadi_of("a,,10,20,10,hill")
  rainfall = rain_of(valley, [(60, 60.0, 0.0)])
  expect not Batch.new(valley, [paved]).is_dry_for_good(rainfall)

  var batch = after_storm(valley, rainfall, [Model { ..paved, soil_mm: 1000.0 }])
  expect batch.is_dry_for_good(rainfall)
  if each(true, false) { batch.reaches[0].hillside.water[9] = 1.0 } else { batch.cells[7][9] = 1.0 }
  expect not batch.is_dry_for_good(rainfall)
}

test "each loss goes in its own column" {
  // The soil takes 6 mm and then 12 mm/h of 60 mm/h, and the bed is wet for the last 54 minutes.
  valley = wadi_of("a,,10,0.5,100,hill")
  model = Model { ..paved, soil_mm: 6.0, soak_mm_h: 12.0, bed_mm_h: 60.0 }
  ledger = after_storm(valley, rain_of(valley, [(60, 60.0, 0.0)]), [model]).ledgers()[0]
  expect (ledger.soil - 168_000.0).abs() < 1.0
  expect (ledger.bed - 2700.0).abs() < 1.0
  expect (ledger.stored - 7950.0 * 500.0 / 120.0).abs() < 1.0
}

test "a leak stops the run" {
  sim.allow_panics(1)
  valley = wadi_of("a,,10,2,10,hill")
  rainfall = rain_of(valley, [(60, 60.0, 0.0)])
  var batch = after_storm(valley, rainfall, [paved, paved])
  batch.check_balance(valley, rainfall)
  batch.cells[1][1] = 0.0
  expect tasks.isolated(() => batch.check_balance(valley, rainfall)) fails tasks.StopReport { .. }
}

test "by depth, every lane has the plain version's flows" (count: u8) {
  valley = any_wadi_with_widths()
  expect_plain_flows(valley, any_rain(valley), any_models_by_depth(1 + count % lanes), 4)
}

test "by depth, a channel of over 60 cells has the plain version's flows" {
  valley = wadi_of("top,mouth,90,1,10,hill\nmouth,,5,33,10,coast")
  model = Model { ..paved, speed_power: 0.67 }
  expect_plain_flows(valley, rain_of(valley, [(70, 90.0, 9.0)]), [paved, model], 4)
}

test "a power of 0 gives the steady flows, whichever models share its batch" (count: u8) {
  valley = any_wadi_with_widths()
  rainfall = any_rain(valley)
  models = first_models(1 + count % (lanes - 1))
  steady = run(valley, rainfall, models, 4)
  for branch, flows in run(valley, rainfall, models + [Model { ..paved, speed_power: 1.0 }], 4) {
    for minute, row in flows {
      expect row[..models.size] == steady[branch][minute][..models.size]
    }
  }
}

test "a cell passes on the share that its depth gives, once its bed has had its fill" {
  // One cell of 5,000 m² gets all the rain in its first minute, and its bed takes 5 m³ of that.
  (rain_mm, depth_m) = each((0.01, 0.01), (1.255, 0.25), (5.005, 1.0), (20.005, 4.0), (99.0, 10.0))
  model = Model { ..paved, bed_mm_h: 60.0, speed_power: each(F32(0.5), 1.0) }
  speed_m_s = 2.0 * depth_m.pow(F64(model.speed_power))
  passed_m3 = (rain_mm * 1000.0 - 5.0) / (1.0 + 500.0 / speed_m_s / 60.0)
  flow = outlet_flow(wadi_of("a,,1,0.5,10,hill"), [(1, rain_mm, 0.0)], model)
  expect (flow[0] * 60.0 / passed_m3 - 1.0).abs() < 2e-6
}

test "by depth, the water balances at every hour, and every flood ends for good" (count: u8) {
  valley = any_wadi_with_widths()
  rainfall = any_rain(valley)
  rain_m3 = balance.rain_m3(valley, rainfall)
  var batch = after_storm(valley, rainfall, any_models_by_depth(1 + count % lanes))
  while not batch.is_spent(rainfall) {
    batch.run_hour(valley, rainfall, (_, _) => {})
    expect batch.ledgers().all(ledger => ledger.accounts_for(rain_m3, 1e-5))
  }

  expect batch.is_dry_for_good(rainfall)
  batch.check_balance(valley, rainfall)
}

test "while it's still raining, the water balances against the rain so far" {
  sim.allow_panics(1)
  valley = wadi_of("top,mouth,30,2,20,hill\nmouth,,5,3,40,coast")
  rainfall = rain_of(valley, [(100, 60.0, 0.0), (100, 9.0, 50.0)])
  var batch = Batch.new(valley, [Model { ..paved, speed_power: 0.5 }])
  for _ in 0..each(1, 2, 3) {
    batch.run_hour(valley, rainfall, (_, _) => {})
  }

  batch.check_balance(valley, rainfall)
  batch.cells[1][0] = 0.0
  expect tasks.isolated(() => batch.check_balance(valley, rainfall)) fails tasks.StopReport { .. }
}

test "a small leak stops the run, though the shallowest water would take years" {
  sim.allow_panics(1)
  valley = wadi_of("a,,1000,200,10,hill")
  rainfall = rain_of(valley, [(60, 60.0, 0.0)])
  var batch = after_storm(valley, rainfall, [Model { ..paved, speed_m_s: 0.5, speed_power: 1.0 }])
  batch.check_balance(valley, rainfall)

  // This is one of 400 cells.
  batch.cells[200][0] = 0.0
  expect tasks.isolated(() => batch.check_balance(valley, rainfall)) fails tasks.StopReport { .. }
}

test "the time that water is seen to linger is at most two hours over its real time" {
  // It's never a centimeter deep, so it takes 5,000 minutes to run these 6 km.
  valley = wadi_of("top,mouth,100,0.01,100000,hill\nmouth,,0,5.99,100000,hill")
  rainfall = rain_of(valley, [(1, 1.0, 0.0)])
  var batch = Batch.new(valley, [Model { ..paved, speed_power: 1.0 }])
  while not batch.is_spent(rainfall) {
    batch.run_hour(valley, rainfall, (_, _) => {})
  }

  expect 5000.0 <= batch.seen_minutes(0, 100_000.0) <= 5120.0
}
