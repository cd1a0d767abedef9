// Runs the kept models on new rain, to see when and how high the water comes at each crossing.
import parallel
import ./crossings { Crossing }
import ./ensemble { Ensemble }
import ./models { Model }
import ./patrol { Flood, Patrol }
import ./rain { Rain }
import ./routing { Batch }
import ./rows { batch_of, lanes }
import ./spread { Spread }
import ./wadi { Wadi }

// What the ensemble expects at one crossing.
pub data Outlook {
  reached_in: Size,       // The number of models in which water arrives.
  arrival: Spread?,       // Among those models, in minutes from the start of the rain's record.
  clear: Spread?,         // The same, for when the last flood has left the road.
  peak: Spread,           // Among all the models, in tenths of a cubic meter a second.
  is_ever_flooded: Bool,  // In any model, even before the first minute that counts.
}

// Whether the outlook's ranges hold this flood, and so don't show a crossing that it reaches as
// dry, or as clear too soon.
spec fn Outlook.covers(self, flood: Flood) -> Bool {
  @peak.low <= flood.peak <= @peak.high
    and (flood.arrival is not some(minute)
      or @arrival is some(range) and range.low <= minute <= range.high)
    and (flood.clear is not some(end) or @clear is some(ends) and ends.low <= end <= ends.high)
    and (not flood.is_ever_flooded or @is_ever_flooded)
}

// Returns an outlook for each crossing. All of the rain is routed, but flows only count toward
// the ranges from the minute `from` of its record on.
pub fn run(
  valley: Wadi,
  roads: [Crossing],
  kept: Ensemble,
  rainfall: Rain,
  from: Size,
) -> List<Outlook> {
  // No kept model is left out at any crossing.
  claim result.size == roads.size
  claim every road, outlook in result {
    every model in 0..kept.members.size {
      outlook.covers(
        run_batch(
          valley,
          roads,
          batch_of(kept.members, model / lanes),
          rainfall,
          from,
        ).watches[road].flood(model % lanes)
      )
    }
  }

  // The rest of a patrol is as large as the wadi, so only its watches are kept.
  watches = parallel.filled_by(kept.members.size.ceil_div(lanes), batch => {
    run_batch(valley, roads, batch_of(kept.members, batch), rainfall, from).watches
  })

  List.filled_by(roads.size, road => {
    summarize(List.filled_by(kept.members.size, model => {
      watches[model / lanes][road].flood(model % lanes)
    }))
  })
}

fn summarize(floods: [Flood]) -> Outlook {
  require floods.size > 0

  // No model's flood comes, clears or peaks outside the outlook's ranges, or where it says none.
  claim every flood in floods {
    if flood.arrival is some(minute) {
      result.arrival is some(arrival) and arrival.low <= minute <= arrival.high
    }
  }

  claim every flood in floods {
    if flood.clear is some(minute) {
      result.clear is some(range) and range.low <= minute <= range.high
    }
  }

  claim every flood in floods { result.peak.low <= flood.peak <= result.peak.high }
  claim result.reached_in == floods.count(flood => flood.arrival is not none)
  claim result.is_ever_flooded == any flood in floods { flood.is_ever_flooded }

  arrivals = floods.filter_map(flood => flood.arrival)
  clear = spread.of(floods.filter_map(flood => flood.clear))
  peak = spread.of(floods.map(flood => flood.peak)) else panic("there's at least one model")
  is_ever_flooded = floods.any(flood => flood.is_ever_flooded)
  Outlook { reached_in: arrivals.size, arrival: spread.of(arrivals), clear, peak, is_ever_flooded }
}

// Whether the patrol has seen the whole of each outflow that the routing showed, at its own branch.
spec fn has_all_shown(found: Patrol) -> Bool {
  every routing.show(_, branch, volumes) returned _ {
    any outflow in found.seen {
      outflow.branch == branch and identical(outflow.volumes[..], volumes)
    }
  }
}

fn run_batch(
  valley: Wadi,
  roads: [Crossing],
  models: [Model],
  rainfall: Rain,
  from: Size,
) -> Patrol {
  claim identical(result.roads, roads) and result.from == from
  claim result.seen.size == routing.show.calls.size
  claim has_all_shown(result)
  claim last Batch.is_dry_for_good returned true
  claim Batch.check_balance returned _

  var batch = Batch.new(valley, models), found = Patrol.new(valley, roads, from)

  // A fixed horizon could end while a flood was still on its way, and so show its road as dry.
  while not batch.is_spent(rainfall) {
    invariant found.seen.size == routing.show.calls.size
    invariant has_all_shown(found)  // No outflow so far has slipped past the patrol.

    hour = batch.hours_done
    batch.run_hour(valley, rainfall, (branch, volumes) => found.add_hour(hour, branch, volumes))
  }

  if not batch.is_dry_for_good(rainfall) { panic("a forecast ended while water could still flow") }
  batch.check_balance(valley, rainfall)
  found
}
