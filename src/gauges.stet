// What the flow gauges read during a past storm.
import ./rain { Rain }
import ./sheet { Mistake }
import ./wadi { Wadi }

const max_flow_m3_s = 1e7

// `minute` counts from the start of the storm's rain.
pub data Reading { minute: Size, flow_m3_s: F64 }

// A gauge at the foot of a branch. Its readings are in order of time. A missing one isn't in the
// list at all, so nothing that comes later can mistake it for a dry bed.
//
// A gauge that was lost before its flow fell keeps none. Misses are measured against the flow that
// was read, so the mere start of a flood would rule out models that the whole of it would keep.
pub data Gauge { branch: Size, readings: List<Reading>, is_lost: Bool = false }

// Whether counting went on from the reading `first` through all those up to the minute `end`, and
// stopped at `next`.
pub spec fn Gauge.is_counted_to(self, end: Int, first: Int, next: Int) -> Bool {
  first <= next
    and (every at in first..next { 0 <= at < @readings.size and @readings[at].minute <= end })
    and (next >= @readings.size or next >= 0 and @readings[next].minute > end)
}

// Reads flow.csv, which has a time and then a column for each branch that has a gauge.
pub fn read(text: Str, valley: Wadi, rainfall: Rain, gauge_error: F64) -> List<Gauge> {
  file = sheet.read(text)
  minutes = read_minutes(file, rainfall)
  file.columns.filter(column => column.name != "time").map(column => {
    branch = valley.find_branch(column.name)
      else fail Mistake { line: none, message: "there's no branch named {column.name}" }
    read_gauge(file.rows, minutes, column, branch, gauge_error)
  })
}

fn read_gauge(
  rows: [sheet.Row],
  minutes: [Size],
  column: sheet.Column,
  branch: Size,
  gauge_error: F64,
) -> Gauge {
  // A lost gauge keeps no readings, and any other keeps them all.
  claim if succeeds and result.is_lost { result.readings.is_empty() }
  claim if succeeds and not result.is_lost {
    identical(result.readings, read_column(rows, minutes, column))
  }

  // One that stopped early only counts if its flow was seen to fall, or it read just a crest.
  claim if succeeds and result.readings.last() is some(last) {
    rows.last() is some(row) and row.text(column).size > 0 and row.text(column) != "NA"
      or (any reading in result.readings { reading.flow_m3_s > last.flow_m3_s })
      or result.readings.size == 1 and last.flow_m3_s > gauge_error
  }

  readings = read_column(rows, minutes, column)
  ends_missing = rows.last() is some(row) and is_missing(row.text(column))
  is_lost = ends_missing and may_be_rising(readings, gauge_error)
  Gauge { branch, readings: if is_lost { [] } else { readings }, is_lost }
}

// Whether the flood may not have peaked by the last of these readings.
fn may_be_rising(readings: [Reading], gauge_error: F64) -> Bool {
  last = readings.last() else return false
  is_crest = readings.size == 1 and last.flow_m3_s > gauge_error
  not is_crest and readings.all(reading => reading.flow_m3_s <= last.flow_m3_s)
}

fn read_minutes(file: sheet.Sheet, rainfall: Rain) -> List<Size> {
  column = file.column("time")
  var minutes = List<Size>()
  for row in file.rows {
    minute = row.time(column).minutes_since(rainfall.start)
    if minute < 0 or minute > rainfall.minutes {
      fail row.mistake("rain.csv doesn't cover this time: add rows to it, with 0 for dry weather")
    }

    if minutes.last() is some(before) and minute <= before {
      fail row.mistake("this row must be later than the one above it")
    }

    minutes.push(minute)
  }

  minutes
}

fn read_column(rows: [sheet.Row], minutes: [Size], column: sheet.Column) -> List<Reading> {
  require minutes.size == rows.size

  // Each reading is a number that was written in the file, at that row's time.
  claim if succeeds {
    every reading in result {
      any i in 0..rows.size {
        minutes[i] == reading.minute and rows[i].text(column).to_float() == reading.flow_m3_s
      }
    }
  }

  // Only the missing ones are left out.
  claim if succeeds {
    every i, row in rows {
      if row.text(column).size > 0 and row.text(column) != "NA" {
        any reading in result {
          minutes[i] == reading.minute and row.text(column).to_float() == reading.flow_m3_s
        }
      }
    }
  }

  // And none counts twice.
  claim if succeeds {
    result.size == rows.count(row => row.text(column).size > 0 and row.text(column) != "NA")
  }

  var readings = List<Reading>()
  readings.reserve(rows.size)
  for i, row in rows {
    if is_missing(row.text(column)) { continue }
    readings.push(Reading { minute: minutes[i], flow_m3_s: row.number(column, 0.0, max_flow_m3_s) })
  }

  readings
}

fn is_missing(cell: Str) -> Bool { cell.is_empty() or cell == "NA" }
