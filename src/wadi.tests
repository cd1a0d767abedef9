fn read_rows(rows: Str) -> Wadi {
  read("name,flows_into,area_km2,length_km,width_m,rain_gauge\n{rows}")
}

test "branches are put upstream first" {
  wadi = read_rows("mouth,,1,2,3,coast\nwest,mouth,4,5,6,hill\neast,mouth,7,8,9,hill\n")
  expect wadi.branches.map(branch => branch.name) == ["west", "east", "mouth"]
  expect wadi.rain_gauges == ["hill", "coast"]
  expect wadi.branches[2] == Branch {
    name: "mouth",
    line: 2,
    area_km2: 1.0,
    length_km: 2.0,
    width_m: 3.0,
    rain_gauge: 1,
    tributaries: [0, 1],
    is_outlet: true,
  }
}

test "any four branches either form a circle or are each drained once, from downstream" {
  targets = [each(0..5), each(0..5), each(0..5), each(0..5)]  // 4 stands for an outlet.
  var rows = "", has_circle = false
  for index, target in targets {
    rows.add("{index},{if target == 4 { "" } else { "{target}" }},1,1,1,g\n")
    var at = index
    for _ in 0..4 { at = targets.get(at) else 4 }
    if at != 4 { has_circle = true }
  }

  if has_circle {
    expect read_rows(rows) fails Mistake { message: "this branch's water flows in a circle", .. }
    return
  }

  wadi = read_rows(rows)
  expect wadi.outlets() == [0, 1, 2, 3].filter(index => targets[index] == 4).map(index => "{index}")
  for index, target in targets {
    at = wadi.find_branch("{index}") else panic("a branch was lost")
    drains = wadi.branches.filter(branch => branch.tributaries.has(at))
    expect wadi.branches[at].is_outlet == (target == 4)
    expect drains.map(branch => branch.name) == if target == 4 { [] } else { ["{target}"] }
    expect wadi.branches[at].tributaries.all(above => above < at)
  }
}

test "mistakes are refused with their line" {
  expect read_rows("") fails Mistake { line: none, message: "there are no branches" }
  expect read_rows("a,,1,1,1,g\na,,1,1,1,g") fails Mistake { line: 3, message: "a is listed twice" }
  expect read_rows("a,b,1,1,1,g") fails Mistake { line: 2, message: "there's no branch named b" }
  expect read_rows("a,,1,1,1,") fails Mistake { line: 2, message: "rain_gauge is blank" }
  expect read_rows(each("a,,-1,1,1,g", "a,,1,0,1,g", "a,,1,1,,g")) fails Mistake { line: 2, .. }
}

test "of the branches that have no width, the first in the file is refused" {
  expect read_rows("a,,1,1,1e-50,g").check_widths() succeeds
  width = each("0", " 0.0", "-0", "1e-999")
  wadi = read_rows("a,,1,1,1,g\nb,a,1,1,{width},g\nc,b,1,1,0,g")
  expect wadi.check_widths() fails Mistake { line: 3, .. }
}
