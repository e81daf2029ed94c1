// Finds the routes by which two named sections are joined with no boundary between them.
import ./coloring { Coloring }
import ./piping { Joint, is_open_route }

// The route runs from the seed of the section `from` to that of `to`. Their colors meet at `joint`.
pub data Bypass { from: Int, to: Int, joint: Joint, route: List<Int> }

pub fn Bypass.involves(self, section: Int) -> Bool { @from == section or @to == section }

// Pipe of one section is joined to pipe of the other, with no boundary between them.
pub spec fn colors_meet(coloring: Coloring, from: Int, to: Int) -> Bool {
  any a in 0..coloring.piping.segments.size {
    any b in 0..coloring.piping.segments.size {
      coloring.piping.joins(a, b) and coloring.owner(a) == from and coloring.owner(b) == to
    }
  }
}

// Some pipe of the section is joined to pipe that isn't, with no boundary between them.
pub spec fn has_way_out(coloring: Coloring, position: Int) -> Bool {
  any a in 0..coloring.piping.segments.size {
    any b in 0..coloring.piping.segments.size {
      coloring.piping.joins(a, b)
        and coloring.owner(a) == position
        and coloring.owner(b) != position
    }
  }
}

pub spec fn is_real(coloring: Coloring, bypass: Bypass) -> Bool {
  bypass.from < bypass.to
    and colors_meet(coloring, bypass.from, bypass.to)
    and is_open_route(coloring.piping, bypass.route)
    and coloring.is_seed(bypass.route[0], bypass.from)
    and coloring.is_seed(bypass.route[bypass.route.size - 1], bypass.to)
}

// If an earlier section's color in `a` meets a later one's in `b`, the list has a bypass between
// them at that joint.
spec fn is_reported(coloring: Coloring, bypasses: [Bypass], a: Int, b: Int) -> Bool {
  from = coloring.owner(a) else return true
  to = coloring.owner(b) else return true
  from >= to
    or not coloring.piping.joins(a, b)
    or (any bypass in bypasses {
      bypass.from == from
        and bypass.to == to
        and bypass.joint == coloring.piping.joint_between(a, b)
    })
}

// If `a` and `b` each bring their own color up to the joint where they meet, a route runs along
// both.
spec fn is_traced(coloring: Coloring, bypasses: [Bypass], a: Int, b: Int) -> Bool {
  from = coloring.owner(a) else return true
  to = coloring.owner(b) else return true
  from >= to
    or not coloring.piping.joins(a, b)
    or coloring.came_through(a, coloring.piping.joint_between(a, b))
    or coloring.came_through(b, coloring.piping.joint_between(a, b))
    or (any bypass in bypasses {
      bypass.from == from and bypass.to == to and bypass.route.has(a) and bypass.route.has(b)
    })
}

// Returns a bypass for each pair of pipes along which two colors run into each other.
pub fn find(coloring: Coloring) -> List<Bypass> {
  spec count = coloring.piping.segments.size
  claim every bypass in result { is_real(coloring, bypass) }
  claim every a in 0..count {
    every b in 0..count { is_reported(coloring, result, a, b) }
  }

  claim every a in 0..count {
    every b in 0..count { is_traced(coloring, result, a, b) }
  }

  var found = List<Bypass>()
  for a in 0..coloring.piping.segments.size {
    invariant every i in 0..a {
      every j in 0..count { is_traced(coloring, found, i, j) }
    }

    for b in 0..coloring.piping.segments.size {
      invariant every i in 0..a {
        every j in 0..count { is_traced(coloring, found, i, j) }
      }

      invariant every j in 0..b { is_traced(coloring, found, a, j) }

      if trace_through(coloring, a, b) is some(bypass) and not found.has(bypass) {
        found.push(bypass)
      }
    }
  }

  found
}

fn trace_through(coloring: Coloring, a: Int, b: Int) -> Bypass? {
  claim if result is some(bypass) {
    is_real(coloring, bypass) and is_traced(coloring, [bypass], a, b)
  }

  from = try coloring.owner(a)
  to = try coloring.owner(b)
  if from >= to or not coloring.piping.joins(a, b) { return none }

  // A junction's side branch gets its color there, and would only add a detour to the route.
  joint = coloring.piping.joint_between(a, b)
  (first, second) = (coloring.feeder(a, joint), coloring.feeder(b, joint))
  route = coloring.route_to_seed(first).reversed() + coloring.route_to_seed(second)
  Bypass { from, to, joint, route }
}

// The harm to rule out is a section that looks closed and isn't. If any run of pipe leads out of a
// section without passing a boundary, a bypass is reported for that section.
pub proof fn no_way_out_is_missed(coloring: Coloring, section: Int, route: [Int]) {
  require is_open_route(coloring.piping, route)
  require coloring.owner(route[0]) == section and coloring.owner(route[route.size - 1]) != section
  claim if find(coloring) returns found {
    any bypass in found { bypass.involves(section) }
  }

  if coloring.owner(route[1]) == section { no_way_out_is_missed(coloring, section, route[1..]) }
}
