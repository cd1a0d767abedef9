import sim
import ./samples { wadi_of }

// Up to 40 branches, with up to five outlets and many tributaries.
fn any_tangle() -> Wadi {
  var rows = ""
  outlets = 1 + Sim.below(5)
  for index in 0..outlets + Sim.below(36) {
    rows.add("{index},{if index < outlets { "" } else { "{Sim.below(index)}" }},1,1,1,hill\n")
  }

  wadi_of(rows)
}

// Addition gives the same bits either way round, so the two sides are sorted.
fn sum(a: Str, b: Str) -> Text { "({min(a, b)} + {max(a, b)})" }

test "each branch finds its tributaries' flows on top, added up in their order" (_seed: u8) {
  valley = any_tangle()
  stops = through(valley)
  expect stops.map(stop => stop.branch).sorted() == List.filled_by(valley.branches.size, i => i)

  var stack = List<Text>()
  for stop in stops {
    branch = valley.branches[stop.branch]
    if branch.tributaries.first() is some(first) {
      var inflow = "{first}"
      for above in branch.tributaries[1..] { inflow = sum(inflow, "{above}") }
      expect stack.pop() == inflow
    }

    expect stop.level == stack.size < height(stops)
    var flow = "{stop.branch}"
    for _ in 0..stop.joins {
      flow = sum(stack.pop() else panic("there's no flow to join"), flow)
    }

    if not branch.is_outlet { stack.push(flow) }
  }

  expect stack.is_empty()
}

fn drains_through(valley: Wadi, branch: Size, below: Size) -> Bool {
  branch == below
    or valley.branches[below].tributaries.any(above => drains_through(valley, branch, above))
}

test "the branches that drain through a stop come directly before it" (_seed: u8) {
  valley = any_tangle()
  stops = through(valley)
  for last, stop in stops {
    for at, other in stops {
      expect drains_through(valley, other.branch, stop.branch) == (stop.first <= at <= last)
    }
  }
}

test "a long stem with a side branch at every joint holds two flows at once" {
  var rows = "stem0,,1,1,1,hill\n"
  for n in 1..50 {
    rows.add("stem{n},stem{n - 1},1,1,1,hill\nside{n},stem{n - 1},1,1,1,hill\n")
  }

  expect height(through(wadi_of(rows))) == 2
}
