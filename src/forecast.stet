// Runs the kept models on new rain, to see when and how high the water comes at each crossing.
import parallel
import ./crossings { Crossing }
import ./ensemble { Ensemble }
import ./models { Model }
import ./rain { Rain }
import ./routing { Batch }
import ./rows { Row, lanes }
import ./spread { Spread }
import ./wadi { Wadi }

// What the ensemble expects at one crossing.
pub data Outlook {
  reached_in: Size,  // The number of models in which water arrives.
  arrival: Spread?,  // Among those models, in minutes from the start of the rain's record.
  peak: Spread,      // Among all the models, in tenths of a cubic meter a second.
}

// What one model expects at one crossing, in the same units.
data Flood { arrival: Int?, peak: Int }

// Returns an outlook for each crossing.
pub fn run(valley: Wadi, roads: [Crossing], kept: Ensemble, storm: Rain) -> List<Outlook> {
  batches =
    parallel.map(kept.members.chunks(lanes).list(), batch => run_batch(valley, roads, batch, storm))
  List.filled_by(roads.size, road => {
    summarize(List.filled_by(kept.members.size, model => {
      batches[model / lanes][road].flood(model % lanes)
    }))
  })
}

fn summarize(floods: [Flood]) -> Outlook {
  require floods.size > 0

  // No model's flood comes earlier, later or higher than the outlook says, or where it says none.
  claim every flood in floods {
    if flood.arrival is some(minute) {
      result.arrival is some(arrival) and arrival.low <= minute <= arrival.high
    }
  }

  claim every flood in floods { result.peak.low <= flood.peak <= result.peak.high }
  claim result.reached_in == floods.count(flood => flood.arrival is not none)

  arrivals = floods.filter_map(flood => flood.arrival)
  peak = spread.of(floods.map(flood => flood.peak)) else panic("there's at least one model")
  Outlook { reached_in: arrivals.size, arrival: spread.of(arrivals), peak }
}

// Returns a watch for each crossing.
fn run_batch(valley: Wadi, roads: [Crossing], models: [Model], storm: Rain) -> List<Watch> {
  claim last Batch.is_dry_for_good returned true
  claim Batch.check_balance returned _

  var batch = Batch.new(valley, models), watches = List.filled(roads.size, Watch {})
  var roads_at = List<List<Size>>.filled(valley.branches.size, [])
  for index, road in roads { roads_at[road.branch].push(index) }

  // A fixed horizon could end while a flood was still on its way, and so show its road as dry.
  while not batch.is_spent(storm) {
    hour = batch.hours_done
    batch.run_hour(valley, storm, (branch, volumes) => {
      for index in roads_at[branch] { watches[index].add_hour(hour, volumes, roads[index]) }
    })
  }

  if not batch.is_dry_for_good(storm) { panic("a forecast ended while water could still flow") }
  batch.check_balance(valley, storm)
  watches
}

const not_yet = Int.max_value()

// What each model has done at one crossing so far.
type Watch { arrival: [Int; lanes] = [not_yet; lanes], peak: Row = [F32(0); lanes] }

// An arrival is timed at the start of its minute, so that it errs early.
simd fn Watch.add_hour(edit self, hour: Size, volumes: [Row], road: Crossing) {
  for minute, volume in volumes {
    now = hour * 60 + minute
    flow = routing.per_second(volume)
    for k in 0..lanes { @peak[k] = max(@peak[k], flow[k]) }
    for k in 0..lanes {
      @arrival[k] = min(@arrival[k], if F64(flow[k]) >= road.arrival_m3_s { now } else { not_yet })
    }
  }
}

fn Watch.flood(self, lane: Size) -> Flood {
  Flood {
    arrival: if @arrival[lane] == not_yet { none } else { @arrival[lane] },
    peak: (F64(@peak[lane]) * 10.0).round().to_int() else panic("rain and areas have limits"),
  }
}
