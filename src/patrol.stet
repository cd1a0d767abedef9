// Finds when each crossing floods and clears, and how high it peaks, for a batch of models.
import ./crossings { Crossing }
import ./routing
import ./rows { Row, lanes, larger }
import ./wadi { Wadi }

// What one model expects at one crossing. The times are in minutes from the start of the rain's
// record, and the peak is in tenths of a cubic meter a second.
pub data Flood {
  arrival: Int?,
  clear: Int?,
  peak: Int,
  is_ever_flooded: Bool,  // Even before the first minute that counts.
}

// What left a branch in each minute of an hour.
pub spec data Outflow { hour: Int, branch: Int, volumes: List<Row> }

// A watch on each crossing.
pub type Patrol {
  pub readonly roads: List<Crossing>,
  pub readonly from: Size,     // The first minute that counts for an arrival or a peak.
  roads_at: List<List<Size>>,  // For each branch.
  pub readonly watches: List<Watch>,
  pub readonly seen: ProofOnly<List<Outflow>> = proof_only([]),
}
  claim @watches.size == @roads.size
  claim every index, road in @roads {
    road.branch < @roads_at.size and @roads_at[road.branch].has(index)
  }
  // Each watch covers all that has been seen to leave its crossing's branch.
  claim every outflow in @seen {
    every index, road in @roads {
      if road.branch == outflow.branch {
        @watches[index].covers(outflow.hour, outflow.volumes, road, @from)
      }
    }
  }

pub fn Patrol.new(valley: Wadi, roads: [Crossing], from: Size) -> Patrol {
  claim identical(result.roads, roads) and result.from == from

  var roads_at = List<List<Size>>.filled(valley.branches.size, [])
  for index, road in roads { roads_at[road.branch].push(index) }

  Patrol { roads, from, roads_at, watches: List.filled(roads.size, Watch {}) }
}

pub fn Patrol.add_hour(edit self, hour: Size, branch: Size, volumes: [Row]) {
  claim identical(@seen, old @seen + [Outflow { hour, branch, volumes }])
  claim identical(@roads, old @roads) and @from == old @from

  here = @roads_at[branch]
  for at, index in here {
    invariant every done in here[..at] {
      done < @roads.size and @watches[done].covers(hour, volumes, @roads[done], @from)
    }

    @watches[index].add_hour(hour, volumes, @roads[index], @from)
  }

  @seen = proof_only(@seen + [Outflow { hour, branch, volumes }])
}

const not_yet = u32.max_value()

// What each model has done at one crossing so far. A forecast holds every batch's watches at once,
// so a minute takes only a u32, which is enough for 8,000 years.
pub type Watch {
  arrival: [u32; lanes] = [not_yet; lanes],
  // The minute after the last flooded one, even before `from`.
  clear: [u32; lanes] = [u32(0); lanes],
  peak: Row = [F32(0); lanes],
}
  claim every k in 0..lanes { @arrival[k] == not_yet or @arrival[k] < @clear[k] }

// Whether no model's flow in this hour is above its peak, or floods the road before its arrival or
// once it's clear. The minutes before `from` are let off the first two.
spec fn Watch.covers(self, hour: Int, volumes: [Row], road: Crossing, from: Int) -> Bool {
  every minute, volume in volumes {
    every k in 0..lanes {
      now = hour * 60 + minute
      is_flooded = F64(volume[k] / 60.0) >= road.arrival_m3_s
      (not is_flooded or now < @clear[k])
        and (now < from
          or not volume[k] / 60.0 > @peak[k] and (not is_flooded or @arrival[k] <= now))
    }
  }
}

spec fn Watch.includes(self, earlier: Watch) -> Bool {
  every k in 0..lanes {
    @arrival[k] <= earlier.arrival[k]
      and @clear[k] >= earlier.clear[k]
      and (@peak[k] >= earlier.peak[k] or earlier.peak[k].is_nan() and @peak[k].is_nan())
  }
}

// An arrival is timed at the start of its minute, so that it errs early. A road is only clear
// after its last flood, which may not be its highest. That's timed from the last flooded minute,
// since the next may be in an hour with no flow, which the routing doesn't show.
simd fn Watch.add_hour(edit self, hour: Size, volumes: [Row], road: Crossing, from: Size) {
  claim @covers(hour, volumes, road, from) and @includes(old self)

  // Nor is a flood made up: a new peak or arrival is that of some minute that counts, and a new
  // clear time follows a flooded one.
  claim every k in 0..lanes {
    identical(@peak[k], (old @peak)[k]) or any minute, volume in volumes {
      hour * 60 + minute >= from and @peak[k] == volume[k] / 60.0
    }
  }

  claim every k in 0..lanes {
    @arrival[k] == (old @arrival)[k] or any minute, volume in volumes {
      from <= @arrival[k] == hour * 60 + minute and F64(volume[k] / 60.0) >= road.arrival_m3_s
    }
  }

  claim every k in 0..lanes {
    @clear[k] == (old @clear)[k] or any minute, volume in volumes {
      @clear[k] == hour * 60 + minute + 1 and F64(volume[k] / 60.0) >= road.arrival_m3_s
    }
  }

  for minute, volume in volumes {
    // No minute so far is missed, and no earlier hour's flood is forgotten.
    invariant @covers(hour, volumes[..minute], road, from) and @includes(old self)

    now = hour * 60 + minute
    flow = routing.per_second(volume)
    if now >= from {
      for k in 0..lanes { @peak[k] = larger(flow[k], @peak[k]) }
    }

    (start, end) = (if now >= from { u32(now) } else { not_yet }, u32(now + 1))
    for k in 0..lanes {
      is_flooded = F64(flow[k]) >= road.arrival_m3_s
      @arrival[k] = min(@arrival[k], if is_flooded { start } else { not_yet })
      @clear[k] = max(@clear[k], if is_flooded { end } else { 0 })
    }
  }
}

pub fn Watch.flood(self, lane: Size) -> Flood {
  require lane < lanes
  claim if @arrival[lane] < not_yet {
    result.arrival == Int(@arrival[lane]) and result.clear == Int(@clear[lane])
  } else {
    result.arrival is none and result.clear is none
  }

  claim result.is_ever_flooded == (@clear[lane] > 0)

  // Wherever water arrives, it clears later.
  claim if result.arrival is some(arrival) { result.clear is some(clear) and arrival < clear }

  claim if 0.0 <= @peak[lane] <= 1e12 { (F64(result.peak) - F64(@peak[lane]) * 10.0).abs() <= 0.51 }

  is_reached = @arrival[lane] != not_yet
  Flood {
    arrival: if is_reached { Int(@arrival[lane]) } else { none },
    clear: if is_reached { Int(@clear[lane]) } else { none },
    peak: (F64(@peak[lane]) * 10.0).round().to_int() else panic("rain and areas have limits"),
    is_ever_flooded: @clear[lane] > 0,
  }
}
