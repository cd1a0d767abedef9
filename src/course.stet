// The order in which branches are routed, so that only a few flows have to be held at once.
//
// Flows are kept on a stack. A branch with no tributaries starts a new one, and any other turns the
// flow on top from its inflow into its outflow. Where branches meet, the top two are added
// together.
import ./wadi { Wadi }

pub data Stop {
  branch: Size,
  level: Size,  // Where its flow is on the stack, which is 0 at an outlet.
  joins: Size,  // How many times the top two flows are added together once it has been routed.
  is_side_branch: Bool = false,  // Whether another tributary of the same branch comes before it.
  first: Size,  // The stops from `first` up to this one are all that drain through the branch.
}

// Each branch has one stop, which comes directly after those of all the branches above it.
//
// Floats have to be added in the order that the tributaries are listed, as in (a + b) + c. But the
// last has the longest way upstream, so the stack stays low if it's routed first: c + (a + b).
pub fn through(valley: Wadi) -> List<Stop> {
  var sizes = List<Size>()
  for branch in valley.branches {
    sizes.push(1 + branch.tributaries.sum(above => sizes[above]))
  }

  var stops = List.filled(sizes.size, Stop { branch: 0, level: 0, joins: 0, first: 0 })
  var pending = List<Stop>(), next_outlet: Size = 0
  for index, branch in valley.branches {
    if not branch.is_outlet { continue }
    pending.push(Stop { branch: index, level: 0, joins: 0, first: next_outlet })
    next_outlet += sizes[index]
  }

  while pending.pop() is some(stop) {
    stops[stop.first + sizes[stop.branch] - 1] = stop
    tributaries = valley.branches[stop.branch].tributaries
    longest = tributaries.last() else continue
    pending.push(Stop { ..stop, branch: longest, joins: 0, is_side_branch: false })

    var first = stop.first + sizes[longest]
    others = tributaries[..tributaries.size - 1]
    for place, branch in others {
      joins = Int(place > 0) + Int(place == others.size - 1)
      level = stop.level + 1 + Int(place > 0)
      pending.push(Stop { branch, level, joins, is_side_branch: true, first })
      first += sizes[branch]
    }
  }

  stops
}

// The most flows that are on the stack at once.
pub fn height(stops: [Stop]) -> Size { 1 + (stops.map(stop => stop.level).max() else 0) }
