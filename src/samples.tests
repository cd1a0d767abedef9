// Builds inputs for the tests, by way of the real readers.
import sim
import time
import ./fit { Standard, Storm }
import ./gauges
import ./models { Model, Ranges }
import ./plain
import ./rain { Rain }
import ./wadi { Wadi }

pub fn wadi_of(rows: Str) -> Wadi {
  wadi.read("name,flows_into,area_km2,length_km,width_m,rain_gauge\n{rows}")
}

// The time that is this many minutes after every sample storm starts.
pub fn at(minute: Int) -> Text { time.format(Moment.epoch() + 1m * minute) }

// Each period has its length in minutes, and the depths at the gauges named "hill" and "coast".
pub fn rain_file(periods: [(Int, F64, F64)], begins: Int = 0) -> Text {
  var text = "start,end,hill,coast\n", start = begins
  for (minutes, hill, coast) in periods {
    text.add("{at(start)},{at(start + minutes)},{hill},{coast}\n")
    start += minutes
  }

  text
}

pub fn rain_of(valley: Wadi, periods: [(Int, F64, F64)]) -> Rain {
  rain.read(rain_file(periods), valley.rain_gauges)
}

// Up to five branches, named b0 onward, with forks, several outlets, bare channels and lined ones.
pub fn any_wadi(least_width_m: F64 = 0.0) -> Wadi {
  var rows = ""
  for index in 0..1 + Sim.below(5) {
    target = Sim.below(index + 1)
    rows.add("b{index},{if target == index { "" } else { "b{target}" }},")
    rows.add("{sim.one_of([12.0, 0.0, 0.3, 150.0])},{sim.one_of([1.3, 0.01, 0.5, 3.0])},")
    rows.add("{sim.one_of([20.0, least_width_m, 300.0])},{sim.one_of(["hill", "coast"])}\n")
  }

  wadi_of(rows)
}

// Up to four periods, with cloudbursts, drizzle and dry spells.
pub fn any_rain(valley: Wadi) -> Rain {
  depths = [45.0, 0.0, 0.2, 17.0]
  periods = List.filled_by(1 + Sim.below(4), _ => {
    (sim.one_of([25, 1, 60, 95]), sim.one_of(depths), sim.one_of(depths))
  })

  rain_of(valley, periods)
}

pub fn first_models(count: Size) -> List<Model> {
  ranges = Ranges.defaults()
  List.filled_by(count, index => ranges.model(index + 1))
}

// A wadi in which speed can go by depth. Its narrowest channels may be too narrow for an F32.
pub fn any_wadi_with_widths() -> Wadi { any_wadi(sim.one_of([0.5, 1e-50])) }

// The first models, with powers that include both ends of what's allowed.
pub fn any_models_by_depth(count: Size) -> List<Model> {
  first_models(count)
    .map(model => Model { ..model, speed_power: sim.one_of([F32(0.67), 0.0, 1.0, 0.05]) })
}

// The model that made the sample storms' floods.
pub const truth = Model {
  number: 0,
  soil_mm: 10.0,
  soak_mm_h: 10.0,
  hill_minutes: 20.0,
  speed_m_s: 2.0,
  bed_mm_h: 50.0,
}

// A storm with a gauge on every branch, which is read at intervals. `cell` writes the reading for a
// branch, a minute and the true flow.
pub fn gauged_storm(
  valley: Wadi,
  rainfall: Rain,
  interval: Int,
  cell: fn(Int, Int, F64) -> Text,
) -> Storm {
  flows = plain.flows(valley, rainfall, truth, rainfall.minutes)
  var storm = Storm { name: "storm", rain: rainfall, gauges: [] }
  for branch, flow in flows {
    var rows: List<Text> = ["time,{valley.branches[branch].name}"], minute = 0
    while minute <= rainfall.minutes {
      true_flow = if minute == 0 { 0.0 } else { F64(flow[minute - 1]) }
      rows.push("{at(minute)},{cell(branch, minute, true_flow)}")
      minute += interval
    }

    // Each record stops at its last reading, so that no gauge is left out as lost.
    while rows[rows.size - 1].ends_with(",") { _ = rows.pop() }
    storm.gauges.append(gauges.read(rows.join("\n"), valley, rainfall, 0.5))
  }

  storm
}

// A storm whose readings are roughly right, with some missing.
pub fn any_storm(valley: Wadi) -> Storm {
  gauged_storm(valley, any_rain(valley), sim.one_of([10, 1, 61]), (_, _, flow) => {
    if Sim.below(5) == 4 { "" } else { "{flow * sim.one_of([1.0, 0.9, 1.1])}" }
  })
}

// The options' defaults.
pub const usual = Standard { min_fit: 0.8, gauge_error: 0.5 }

pub fn forked_wadi() -> Wadi {
  wadi_of("a,c,30,1,20,hill\nb,c,9,1,9,coast\nc,,5,2,40,coast")
}

// A storm on that wadi. `cell` writes the reading for a true flow.
pub fn forked_storm(depth_mm: F64, cell: fn(F64) -> Text) -> Storm {
  rainfall = rain_of(forked_wadi(), [(30, depth_mm, 0.9 * depth_mm), (90, 0.0, 0.0)])
  gauged_storm(forked_wadi(), rainfall, 10, (_, _, flow) => cell(flow))
}
