import sim
import tasks
import ./course
import ./plain
import ./samples { any_rain, any_wadi, first_models, rain_of, truth, wadi_of }
import ./wadi { Wadi }

// Routes a batch until it's spent, and returns it with what passed each lookout. If it's audited,
// its water has to balance after every span.
fn run_until_spent(
  land: Catchment,
  rainfall: Rain,
  models: [Model],
  is_audited: Bool,
) -> (Batch, List<List<Row>>) {
  var batch = Batch.new(land, models, is_audited)
  var volumes = List<List<Row>>.filled(land.lookouts.size, [])
  while not batch.is_spent(rainfall) {
    start = batch.minutes_done
    batch.run_span(land, rainfall, (lookout, passed) => {
      volumes[lookout].grow_to(start, zeros)
      volumes[lookout].extend(passed)
    })

    batch.check_balance(land, rainfall, models)
  }

  (batch, volumes)
}

// Routes all that drains through the last of `stops` until it's spent. At each watched branch, each
// model has to be within its slack of the plain version. Returns the largest slack, as a part of
// that branch's flow.
fn compare(
  valley: Wadi,
  stops: [course.Stop],
  rainfall: Rain,
  models: [Model],
  is_watched: fn(Size) -> Bool,
) -> F64 {
  land = catchment.of(valley, stops, is_watched)
  (batch, volumes) = run_until_spent(land, rainfall, models, is_audited: false)
  expect run_until_spent(land, rainfall, models, is_audited: true).1 == volumes

  minutes = batch.minutes_done + 120
  var loosest = 0.0
  for lane, model in models {
    flows = plain.flows(valley, rainfall, model, minutes)
    for index, lookout in land.lookouts {
      for gap in [1, 5, 60] {
        var misses = List.filled(gap, 0.0), size = 0.0
        for minute, flow in flows[lookout.branch] {
          miss = F64(flow) - F64((volumes[index].get(minute) else zeros)[lane]) / 60.0
          misses[minute % gap] += miss * miss
          size += F64(flow) * F64(flow)
        }

        slack = batch.slack(land, index, minutes.ceil_div(gap), gap)[lane]
        expect misses.all(squares => squares.sqrt() <= slack)
        loosest = max(loosest, slack / size.sqrt())
      }
    }
  }

  loosest
}

test "in any catchment, every lane is within its slack of the plain version" (count: u8) {
  valley = any_wadi()
  stops = course.through(valley)
  foot = Sim.below(stops.size)
  watched = valley.branches.map(_ => Sim.below(2) == 0)
  models = first_models(1 + count % lanes)
  _ = compare(valley, stops[stops[foot].first..=foot], any_rain(valley), models, branch => {
    watched[branch] or branch == stops[foot].branch
  })
}

test "at the ends of the inputs' ranges, every lane is within its slack" (_seed: u8) {
  var text = ""
  for (name, below) in [("a", "c"), ("b", "c"), ("c", "")] {
    text.add("{name},{below},{sim.one_of([1e6, 1e-42, 0.001, 7.0])},{sim.one_of([0.01, 1.1])},")
    text.add("{sim.one_of([0.0, 1e5, 3.0])},{sim.one_of(["hill", "coast"])}\n")
  }

  valley = wadi_of(text)
  depths = [10_000.0, 1e-42, 1e-9, 0.0, 3.0]
  periods = List.filled_by(3, _ => (sim.one_of([1, 70]), sim.one_of(depths), sim.one_of(depths)))
  models = List.filled_by(3, number => Model {
    number,
    soil_mm: sim.one_of([F32(0), 1000.0]),
    soak_mm_h: sim.one_of([F32(0), 1000.0]),
    hill_minutes: sim.one_of([F32(0), 1e-6, 90.0]),
    speed_m_s: sim.one_of([F32(20), 0.1]),
    bed_mm_h: sim.one_of([F32(0), 10_000.0]),
  })

  _ = compare(valley, course.through(valley), rain_of(valley, periods), models, _ => true)
}

test "in a real flood, the slack is under a thousandth of the flow, for pieces of every size" {
  km = 0.5 * F64(each(1..=catchment.max_piece_cells + 1))
  valley = wadi_of("a,d,30,{km},9,hill\nb,d,9,1,9,coast\nc,d,9,1,9,hill\nd,,5,{km},20,coast")
  rainfall = rain_of(valley, [(45, 60.0, 50.0), (50, 0.0, 0.0), (20, 5.0, 30.0)])
  models = first_models(3)
  expect compare(valley, course.through(valley), rainfall, models, branch => branch == 3) < 0.001
}

type Fault = leak | spring | wrong_skip

test "an audit stops the run if water vanishes or appears, or a wet channel is skipped" {
  sim.allow_panics(1)
  valley = wadi_of("a,,10,2,10,hill")
  land = catchment.of(valley, course.through(valley), _ => true)
  rainfall = rain_of(valley, [(30, 60.0, 0.0)])
  models = [truth, truth]
  var batch = Batch.new(land, models, true)
  batch.run_span(land, rainfall, (_, _) => {})
  match each(Fault.all) {
    :leak => batch.channels[3][1] *= 0.99
    :spring => batch.hillsides[0].held_mm[span - 1][1] *= 1.01
    :wrong_skip => batch.holds_water[0] = false
  }

  batch.run_span(land, rainfall, (_, _) => {})
  expect tasks.isolated(() => batch.check_balance(land, rainfall, models)) fails tasks.StopReport {
    ..,
  }
}

// Gives `n` cells with no runoff just enough to be sure of staying wet, until their flow is steady.
fn run_on_the_brink<n>(take water: [Row; n], share: F32, bed_loss: F32) {
  rates = Rates {
    share: [share; lanes],
    stay: [1.0 - share; lanes],
    bed_loss: [bed_loss; lanes],
    m3_per_mm: zeros,
  }

  enough = bed_loss * F32(n + 1)
  water.fill([enough / share * 1.000001; lanes])
  var flows = List.filled(span, [enough; lanes]) + List.filled(2 * span, zeros)
  expect stays_wet(water, rates, zeros, flows[..span])

  // One lane of one cell or of one minute is enough to rule it out.
  var low_water = copy water, low_inflow = copy flows[..span]
  low_water[Sim.below(n)][Sim.below(lanes)] *= 0.999
  low_inflow[Sim.below(span)][Sim.below(lanes)] *= 0.999
  expect not stays_wet(low_water, rates, zeros, flows[..span])
  expect not stays_wet(water, rates, zeros, low_inflow)

  plumbing = Plumbing { inflow: 0, joined: span, outflow: 2 * span }
  for _ in 0..100 {
    run_cells(edit water, rates, [zeros; span], edit flows, plumbing, (_, left) => {
      expect left > 0.0
      left
    })
  }
}

test "no cell runs dry when there's only just enough for it to stay wet" (_seed: u8) {
  share = sim.one_of([F32(0.0118), 0.992, 0.2, 0.5])
  bed_loss = sim.one_of([liter, 8e6, 1.0]) * (1.0 + F32(Sim.below(100)) / 100.0)
  run_on_the_brink([zeros; 1], share, bed_loss)
  run_on_the_brink([zeros; catchment.max_piece_cells], share, bed_loss)
}
