import ./plain
import ./samples { at, rain_of, wadi_of }

fn read_flows(text: Str) -> List<Gauge> {
  valley = wadi_of("top,mouth,1,1,1,hill\nmouth,,1,1,1,hill")
  read(text, valley, rain_of(valley, [(30, 1.0, 1.0)]), 0.5)
}

test "a missing reading is left out, and a dry one is kept" {
  missing = each("", " ", "NA")
  text = "mouth,time,top\n0,{at(0)},{missing}\n{missing},{at(7)},{missing}\n2.5,{at(30)},{missing}"
  expect read_flows(text) == [
    Gauge {
      branch: 1,
      readings: [Reading { minute: 0, flow_m3_s: 0.0 }, Reading { minute: 30, flow_m3_s: 2.5 }],
    },
    Gauge { branch: 0, readings: [] },
  ]
}

test "any four cells lose all their readings if the plain version's gauge is lost, or else none" {
  flows: List<F64?> = [none, 0.0, 0.5, 0.6]
  cells = [each(0..4), each(0..4), each(0..4), each(0..4)].map(index => flows[index])
  var text = "time,top\n", readings = List<Reading>()
  for minute, cell in cells {
    text.add("{at(minute)},{if cell is some(flow) { "{flow}" } else { "" }}\n")
    if cell is some(flow_m3_s) { readings.push(Reading { minute, flow_m3_s }) }
  }

  is_lost = plain.is_lost(cells, 0.5)
  expect read_flows(text)
    == [Gauge { branch: 0, readings: if is_lost { [] } else { readings }, is_lost }]
}

test "a file with no rows has no lost gauge" {
  expect read_flows("time,top\n") == [Gauge { branch: 0, readings: [], is_lost: false }]
}

test "a logger's code for no data is refused" {
  expect read_flows("time,top\n{at(5)},{each("-999", "-1", "NaN", "-", "1e30")}") fails Mistake {
    line: 2,
    ..,
  }
}

test "readings have to be in order, and within the rain's record" {
  expect read_flows("time,top\n{at(each(-1, 31))},1") fails Mistake { line: 2, .. }
  expect read_flows("time,top\n{at(5)},1\n{at(each(4, 5))},1") fails Mistake { line: 3, .. }
}

test "a gauge has to be on a branch" {
  expect read_flows("time,tip\n") fails Mistake { message: "there's no branch named tip", .. }
}
