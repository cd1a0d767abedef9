import sim
import tasks
import ./fit { Standard }
import ./plain
import ./samples {
  any_models_by_depth, any_rain, any_wadi, any_wadi_with_widths, first_models, gauged_storm,
  rain_of, truth, wadi_of,
}

fn plain_floods(
  valley: Wadi,
  road: Crossing,
  models: [Model],
  rainfall: Rain,
  minutes: Size,
) -> List<Flood> {
  models.map(model => {
    flows = plain.flows(valley, rainfall, model, minutes)
    flow = flows[road.branch].map(each_minute => F64(each_minute))
    Flood {
      arrival: flow.find_where(each_minute => each_minute >= road.arrival_m3_s),
      clear: plain.clear_minute(flows[road.branch], road.arrival_m3_s),
      peak: ((flow.max() else 0.0) * 10.0).round().to_int() else panic("a flow is finite"),
      is_ever_flooded: flow.any(each_minute => each_minute >= road.arrival_m3_s),
    }
  })
}

fn batch_floods(valley: Wadi, road: Crossing, models: [Model], rainfall: Rain) -> List<Flood> {
  watches = run_batch(valley, [road], models, rainfall, from: 0).watches
  List.filled_by(models.size, lane => watches[0].flood(lane))
}

// For any rain and any road. Every flood has to be over within `minutes`.
fn expect_plain_floods(valley: Wadi, models: [Model], minutes: Size) {
  rainfall = any_rain(valley)
  branch = Sim.below(valley.branches.size)
  road = Crossing { name: "ford", branch, arrival_m3_s: sim.one_of([1.0, 0.1, 100.0]) }
  expect batch_floods(valley, road, models, rainfall)
    == plain_floods(valley, road, models, rainfall, minutes)
}

test "each model's arrival, clear time and peak are the plain version's" (count: u8) {
  expect_plain_floods(any_wadi(), first_models(1 + count % lanes), minutes: 1200)
}

test "by depth, each model's arrival, clear time and peak are the plain version's" (count: u8) {
  expect_plain_floods(any_wadi_with_widths(), any_models_by_depth(1 + count % lanes), minutes: 1800)
}

test "a flood that arrives days after the rain has ended is still seen" {
  valley = wadi_of("top,mouth,100,1,10,hill\nmouth,,0,30,10,hill")
  rainfall = rain_of(valley, [(10, 60.0, 0.0)])
  slow = Model { ..truth, speed_m_s: 0.1, bed_mm_h: 0.0 }
  road = Crossing { name: "ford", branch: 1, arrival_m3_s: 1.0 }
  floods = batch_floods(valley, road, [slow], rainfall)
  expect floods == plain_floods(valley, road, [slow], rainfall, 7 * 1440)
  expect floods[0].arrival is some(minute) and minute > 2 * 1440
}

test "a shallow flood that creeps for weeks is still seen" {
  valley = wadi_of("top,mouth,100,0.01,10,hill\nmouth,,0,3,90000,hill")
  rainfall = rain_of(valley, [(10, 20.0, 0.0)])
  slow = Model { ..truth, speed_m_s: 0.1, bed_mm_h: 0.0, speed_power: 1.0 }
  road = Crossing { name: "ford", branch: 1, arrival_m3_s: 0.2 }
  floods = batch_floods(valley, road, [slow], rainfall)
  expect floods == plain_floods(valley, road, [slow], rainfall, 60 * 1440)
  expect floods[0].arrival is some(minute) and minute > 14 * 1440
}

test "a road that floods twice is only clear after the second flood, whichever is higher" {
  valley = wadi_of("mouth,,20,3,15,hill")
  rainfall = rain_of(valley, [(30, 50.0, 0.0), (690, 0.0, 0.0), (30, each(12.0, 90.0), 0.0)])
  road = Crossing { name: "ford", branch: 0, arrival_m3_s: 2.0 }
  expect plain.flows(valley, rainfall, truth, 720)[0][719] == 0.0

  floods = batch_floods(valley, road, [truth], rainfall)
  expect floods == plain_floods(valley, road, [truth], rainfall, 1440)
  expect floods[0].arrival is some(arrival) and arrival < 30
  expect floods[0].clear is some(clear) and clear > 750
}

test "a flood that stops dead is clear in the next minute, even if that's in a dry hour" {
  valley = wadi_of("mouth,,1,0.01,1000,hill")
  minutes = each(1, 59, 60, 61)
  rainfall = rain_of(valley, [(minutes, F64(minutes), 0.0)])
  sudden = Model { ..truth, soil_mm: 0.0, hill_minutes: 0.0, speed_m_s: 20.0, bed_mm_h: 200.0 }
  road = Crossing { name: "ford", branch: 0, arrival_m3_s: 1.0 }
  expect plain.flows(valley, rainfall, sudden, 120)[0][minutes] == 0.0

  flood = batch_floods(valley, road, [sudden], rainfall)[0]
  expect flood.arrival == 0 and flood.clear == minutes
}

test "a flow that only just reaches the crossing's own is clear a minute later" {
  valley = wadi_of("mouth,,20,3,15,hill")
  rainfall = rain_of(valley, [(30, 50.0, 0.0)])
  peak = plain.flows(valley, rainfall, truth, 120)[0].max() else panic("there are flows")
  road = Crossing { name: "ford", branch: 0, arrival_m3_s: F64(peak) }
  flood = batch_floods(valley, road, [truth], rainfall)[0]
  expect flood.arrival is some(minute) and flood.clear == minute + 1
}

test "one flood among dry models is still shown" {
  dry = Flood { arrival: none, clear: none, peak: 0, is_ever_flooded: false }
  wet = Flood { arrival: 40, clear: 75, peak: 90, is_ever_flooded: true }
  expect summarize([dry, wet, dry]) == Outlook {
    reached_in: 1,
    arrival: Spread { low: 40, median: 40, high: 40 },
    clear: Spread { low: 75, median: 75, high: 75 },
    peak: Spread { low: 0, median: 0, high: 90 },
    is_ever_flooded: true,
  }
}

test "an outlook covers every kept model, and the true flood" {
  valley = wadi_of("top,mouth,30,2,20,hill\nmouth,,5,3,40,coast")
  past = gauged_storm(
    valley,
    rain_of(valley, [(30, 50.0, 0.0), (90, 0.0, 0.0)]),
    10,
    (_, _, flow) => "{flow}",
  )
  standard = Standard { min_fit: 0.8, gauge_error: 0.5 }
  kept = ensemble.calibrate(valley, [past], :given(first_models(1000)), standard)
  expect kept.members.size > lanes

  rainfall = rain_of(valley, [(20, 5.0, 0.0), (40, 30.0, 25.0)])
  roads = List.filled_by(2, branch => Crossing { name: "ford", branch, arrival_m3_s: 1.0 })
  outlooks = run(valley, roads, kept, rainfall, from: 0)
  for index, road in roads {
    expect outlooks[index] == summarize(plain_floods(valley, road, kept.members, rainfall, 1200))

    real = plain_floods(valley, road, [truth], rainfall, 1200)[0]
    expect outlooks[index].peak.low < real.peak < outlooks[index].peak.high
    expect outlooks[index].arrival is some(range)
      and real.arrival is some(minute)
      and range.low < minute < range.high
  }
}

// An ensemble that has the true model so many times.
fn ensemble_of(count: Size) -> Ensemble {
  valley = wadi_of("mouth,,30,0.5,20,hill")
  past = gauged_storm(valley, rain_of(valley, [(30, 50.0, 0.0)]), 10, (_, _, flow) => "{flow}")
  standard = Standard { min_fit: 0.8, gauge_error: 0.5 }
  ensemble.calibrate(valley, [past], :given(List.filled(count, truth)), standard)
}

fn wadi_of_outlets(count: Size) -> Wadi {
  wadi_of(List.filled_by(count, index => "b{index},,1,0.5,10,hill").join("\n"))
}

test "8,000 kept models are run on 1,000 branches in 4 MB" {
  valley = wadi_of_outlets(1000)
  rainfall = rain_of(valley, [(30, 0.0, 0.0)])
  roads = [Crossing { name: "ford", branch: 0, arrival_m3_s: 1.0 }]
  kept = ensemble_of(8000)
  limits = tasks.Limits { memory: 4 << 20 }
  expect tasks.isolated(limits: limits, () => run(valley, roads, kept, rainfall, from: 0)) succeeds
}

// The ways in which a wadi's files can be large.
type Plenty = branches | crossings | storms | letters

test "however large the files, a kept model only takes room for its values and its floods" {
  plenty = each(Plenty.all)
  many = 300
  valley = wadi_of_outlets(if plenty is :branches { many } else { 1 })
  rainfall = rain_of(valley, [(30, 50.0, 0.0)])
  past =
    gauged_storm(valley, rainfall, 30, (branch, _, flow) => if branch == 0 { "{flow}" } else { "" })
  storms = List.filled(if plenty is :storms { many } else { 1 }, past)
  name = "ford".repeat(if plenty is :letters { 10 * many } else { 1 })
  road = Crossing { name, branch: 0, arrival_m3_s: 1.0 }
  roads = List.filled(if plenty is :crossings { many } else { 1 }, road)
  models = List.filled(2000, truth)

  one_batch = 100_000 + 1000 * (valley.branches.size + roads.size + storms.size)
  limits = tasks.Limits { memory: one_batch + models.size * (200 + 13 * roads.size) }
  outlooks = tasks.isolated(limits: limits, () => {
    kept = ensemble.calibrate(valley, storms, :given(models), Standard {
      min_fit: 0.8,
      gauge_error: 0.5,
    })

    run(valley, roads, kept, rainfall, from: 0)
  })

  expect outlooks.all(outlook => outlook.reached_in == models.size)
}
