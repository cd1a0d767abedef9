// Builds inputs for the tests, by way of the real readers.
import sim
import time
import ./rain { Rain }
import ./wadi { Wadi }

pub fn wadi_of(rows: Str) -> Wadi {
  wadi.read("name,flows_into,area_km2,length_km,width_m,rain_gauge\n{rows}")
}

// The time that is this many minutes after every sample storm starts.
pub fn at(minute: Int) -> Text { time.format(Moment.epoch() + 1m * minute) }

// Each period has its length in minutes, and the depths at the gauges named "hill" and "coast".
pub fn rain_of(valley: Wadi, periods: [(Int, F64, F64)]) -> Rain {
  var text = "start,end,hill,coast\n", start = 0
  for (minutes, hill, coast) in periods {
    text.add("{at(start)},{at(start + minutes)},{hill},{coast}\n")
    start += minutes
  }

  rain.read(text, valley.rain_gauges)
}

// Up to five branches, named b0 onward, with forks, several outlets, bare channels and lined ones.
pub fn any_wadi() -> Wadi {
  var rows = ""
  for index in 0..1 + Sim.below(5) {
    target = Sim.below(index + 1)
    rows.add("b{index},{if target == index { "" } else { "b{target}" }},")
    rows.add("{sim.one_of([12.0, 0.0, 0.3, 150.0])},{sim.one_of([1.3, 0.01, 0.5, 3.0])},")
    rows.add("{sim.one_of([20.0, 0.0, 300.0])},{sim.one_of(["hill", "coast"])}\n")
  }

  wadi_of(rows)
}

// Up to four periods, with cloudbursts, drizzle and dry spells.
pub fn any_rain(valley: Wadi) -> Rain {
  depths = [45.0, 0.0, 0.2, 17.0]
  periods = List.filled_by(1 + Sim.below(4), _ => {
    (sim.one_of([25, 1, 60, 95]), sim.one_of(depths), sim.one_of(depths))
  })

  rain_of(valley, periods)
}
