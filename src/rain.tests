import ./samples { at, rain_of, wadi_of }

fn read_rows(rows: Str) -> Rain { read("start,end,hill\n{rows}", ["hill"]) }

fn Rain.during(self, hour: Size, gauge: Size) -> Hour {
  @records[gauge].hours.get(hour) else [F32(0); 60]
}

test "each row's depth is spread over its minutes" {
  valley = wadi_of("a,,1,1,1,coast\nb,,1,1,1,hill")
  rainfall = rain_of(valley, [(50, 0.0, 25.0), (20, 40.0, 5.0)])
  expect (rainfall.minutes, rainfall.hours()) == (70, 2)
  expect rainfall.records.map(record => record.total_mm) == [30.0, 40.0]
  expect rainfall.during(0, gauge: 0)[49..51] == [F32(0.5), 0.25]
  expect rainfall.during(1, gauge: 1)[9..11] == [F32(2), 0.0]
  expect rainfall.during(2, gauge: 1) == [F32(0); 60]
  expect rainfall.wet_spell(49, 2, gauge: 1) == [F32(0), 2.0]
  expect rainfall.wet_spell(each(0, 90, 120), 30, gauge: 1).is_empty()
}

test "the dry hours at the end of a storm aren't counted as wet" {
  valley = wadi_of("a,,1,1,1,coast\nb,,1,1,1,hill")
  rainfall = rain_of(valley, [(30, 0.0, 1.0), (90, 0.0, 0.0), (1, 1.0, 0.0), (200, 0.0, 0.0)])
  expect (rainfall.wet_hours, rainfall.hours()) == (3, 6)
  expect rain_of(valley, [(30, 0.0, 0.0)]).wet_hours == 0
}

test "times may have any offset" {
  expect read_rows("2027-01-07T04:00:00+04:00,2027-01-07T00:30:00Z,1").minutes == 30
}

test "missing rain is never taken for dry weather" {
  message = "the rain at hill is missing: give an estimate, or 0 if it was dry"
  expect read_rows("{at(0)},{at(5)},{each("", " ")}") fails Mistake { line: 2, message }
  expect read_rows("{at(0)},{at(5)},{each("NA", "NaN", "-999")}") fails Mistake { line: 2, .. }
  expect read_rows("{at(0)},{at(5)},1\n{at(each(0, 4, 6))},{at(10)},1") fails Mistake {
    line: 3,
    message: "this row must start when the one above it ends",
  }

  expect read("start,end,coast\n{at(0)},{at(5)},1", ["hill"]) fails Mistake {
    message: "there's no column named hill",
    ..,
  }

  expect read_rows("") fails Mistake { message: "there are no rows", .. }
}

test "a bad time is refused" {
  end = each(at(0), at(-5), at(max_minutes + 1), "1970-01-01T00:05:30Z", "1970-01-01T00:05:00", "")
  expect read_rows("{at(0)},{end},1") fails Mistake { line: 2, .. }
}

test "a lull runs from the end of one wet row to the start of the next, at the gauges in use" {
  valley = wadi_of("a,,1,1,1,hill")
  wet = (500, each(1.0, 1e-50), 0.0)
  dry = (100, 0.0, 0.0)
  elsewhere = (7, 0.0, 9.0)
  expect rain_of(valley, [wet, dry, elsewhere, dry, wet, dry, wet]).longest_lull == 207
  expect rain_of(valley, [wet, dry, wet, dry, dry, wet]).longest_lull == 200
  expect rain_of(valley, [dry, wet, wet, dry]).longest_lull == 0
  expect rain_of(valley, [elsewhere, dry, elsewhere]).longest_lull == 0
}
