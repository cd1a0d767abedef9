import ./spread { Spread }

test "times are local, and count the days since the rain began" {
  start = LocalTime { moment: Moment.epoch() + 19h, offset: 240 }
  expect [0, 59, 60, 3000].map(minute => clock(start, minute))
    == ["23:00", "23:59", "00:00+1d", "01:00+3d"]
}

test "a flood's row has its range in order" {
  outlook = Outlook {
    reached_in: 1200,
    arrival: Spread { low: 5, median: 6, high: 70 },
    clear: Spread { low: 65, median: 600, high: 1500 },
    peak: Spread { low: 4, median: 125, high: 3000 },
    is_ever_flooded: true,
  }

  start = LocalTime { moment: Moment.epoch(), offset: 0 }
  road = Crossing { name: "Ford", branch: 0, arrival_m3_s: 1.0 }
  expect columns_shown(shows_clear: false).map(column => column.cell(road, outlook, 1500, start))
    == ["Ford", "1,200 of 1,500", "00:05", "00:06", "01:10", "0.4", "12.5", "300.0"]
  expect columns_shown(shows_clear: true)[4..9]
      .map(column => column.cell(road, outlook, 1500, start))
    == ["01:10", "01:05", "10:00", "01:00+1d", "0.4"]
}

test "a name under the table has the characters that it has in the table" {
  // Every control character and direction mark is in this range.
  for code in 0..0x2100 {
    name = "a{Char.of(u32(code)) else panic("these are all characters")}z"
    expect "{printable(name)}\n" == unicode.format_table([[name]], [:left])
  }
}
