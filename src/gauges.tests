import ./samples { at, rain_of, wadi_of }

fn read_flows(text: Str) -> List<Gauge> {
  valley = wadi_of("top,mouth,1,1,1,hill\nmouth,,1,1,1,hill")
  read(text, valley, rain_of(valley, [(30, 1.0, 1.0)]))
}

test "a missing reading is left out, and a dry one is kept" {
  missing = each("", " ", "NA")
  text = "mouth,time,top\n0,{at(0)},{missing}\n{missing},{at(7)},{missing}\n2.5,{at(30)},{missing}"
  expect read_flows(text) == [
    Gauge {
      branch: 1,
      readings: [Reading { minute: 0, flow_m3_s: 0.0 }, Reading { minute: 30, flow_m3_s: 2.5 }],
    },
    Gauge { branch: 0, readings: [] },
  ]
}

test "a logger's code for no data is refused" {
  expect read_flows("time,top\n{at(5)},{each("-999", "-1", "NaN", "-", "1e30")}") fails Mistake {
    line: 2,
    ..,
  }
}

test "readings have to be in order, and within the rain's record" {
  expect read_flows("time,top\n{at(each(-1, 31))},1") fails Mistake { line: 2, .. }
  expect read_flows("time,top\n{at(5)},1\n{at(each(4, 5))},1") fails Mistake { line: 3, .. }
}

test "a gauge has to be on a branch" {
  expect read_flows("time,tip\n") fails Mistake { message: "there's no branch named tip", .. }
}
