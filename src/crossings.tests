import ./samples { wadi_of }

fn read_rows(rows: Str) -> List<Crossing> {
  read("name,branch,arrival_m3_s\n{rows}", wadi_of("mouth,,1,1,1,hill\ntop,mouth,1,1,1,hill"))
}

test "a crossing is at the foot of its branch" {
  expect read_rows("Coast road,mouth,2")
    == [Crossing { name: "Coast road", branch: 1, arrival_m3_s: 2.0 }]
}

test "a bad crossing is refused" {
  expect read_rows("") fails Mistake { message: "there are no crossings", .. }
  expect read_rows(each("Ford,tip,1", ",top,1", "Ford,top,0", "Ford,top,")) fails Mistake {
    line: 2,
    ..,
  }
}
