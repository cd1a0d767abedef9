// Builds inputs for the tests, by way of the real readers.
import time
import ./rain { Rain }
import ./wadi { Wadi }

pub fn wadi_of(rows: Str) -> Wadi {
  wadi.read("name,flows_into,area_km2,length_km,width_m,rain_gauge\n{rows}")
}

// The time that is this many minutes after every sample storm starts.
pub fn at(minute: Int) -> Text { time.format(Moment.epoch() + 1m * minute) }

// Each period has its length in minutes, and the depths at the gauges named "hill" and "coast".
pub fn rain_of(valley: Wadi, periods: [(Int, F64, F64)]) -> Rain {
  var text = "start,end,hill,coast\n", start = 0
  for (minutes, hill, coast) in periods {
    text.add("{at(start)},{at(start + minutes)},{hill},{coast}\n")
    start += minutes
  }

  rain.read(text, valley.rain_gauges)
}
