import ./samples { wadi_of }

test "a catchment has only what drains through its foot, with long channels cut into pieces" {
  valley =
    wadi_of("a,c,1,12.5,1,hill\nb,c,2,1,1,coast\nc,e,4,2,1,hill\nd,e,8,1,1,dune\ne,,16,1,1,dune")
  stops = course.through(valley)
  foot = stops.find_where(stop => valley.branches[stop.branch].name == "c") else panic("no c")
  land = of(valley, stops[stops[foot].first..=foot], branch => branch == stops[foot].branch)

  expect land.pieces.map(piece => piece.count) == [2, 8, 8, 9, 4]
  expect land.pieces.map(piece => piece.is_source) == [true, true, false, false, false]
  expect land.pieces.map(piece => piece.joins) == [false, false, false, true, false]
  expect land.pieces.map(piece => piece.level) == [0, 1, 1, 1, 0]
  expect land.rain_gauges.map(gauge => valley.rain_gauges[gauge]) == ["coast", "hill"]
  expect land.lookouts == [
    Lookout {
      branch: stops[foot].branch,
      branches: 3,
      m3_per_mm: [2000.0, 5000.0],
      longest_run: Run { km: 14.5, steps: 25 + 2 + 4 },
    },
  ]
}
