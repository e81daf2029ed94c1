// Finds where a missing operating pressure could hide a pressure break. A gap is a connected
// stretch of pipe that has none, whether it's unassigned, out of scope or in a section.
// unchecked.stet decides which of them are listed.
import ./coloring { Coloring }
import ./drawing { Drawing }
import ./floods { Flood, pressure_in }
import ./review { Review }

// The sections that it meets have an operating pressure, and those that it includes have none.
pub data Gap {
  key segments: List<Int>,
  meets: List<Int>,
  includes: List<Int>,
  could_hide_break: Bool,
}

// The two segments share an end that isn't a boundary at a relief valve.
pub spec fn adjoin(drawing: Drawing, review: Review, coloring: Coloring, a: Int, b: Int) -> Bool {
  coloring.piping.has(a)
    and coloring.piping.has(b)
    and (any end in [coloring.piping.segments[a].from, coloring.piping.segments[a].to] {
      coloring.piping.segments[b].ends_at(end)
        and not (end is :fitting(tag)
          and review.boundaries.has(tag)
          and drawing.fitting(tag)?.kind == :relief_valve)
    })
}

// None of the pipe has an operating pressure, and all other pipe that adjoins it has one.
pub spec fn is_whole(drawing: Drawing, review: Review, coloring: Coloring, pipe: [Int]) -> Bool {
  every a in pipe {
    coloring.piping.has(a)
      and pressure_in(review, coloring, a) is none
      and (every b in 0..coloring.piping.segments.size {
        if adjoin(drawing, review, coloring, a, b) and pressure_in(review, coloring, b) is none {
          pipe.has(b)
        }
      })
  }
}

pub spec fn is_met(
  drawing: Drawing,
  review: Review,
  coloring: Coloring,
  pipe: [Int],
  position: Int,
) -> Bool {
  review.sections.get(position)?.operating_pressure is not none
    and (any a in pipe {
      any b in 0..coloring.piping.segments.size {
        coloring.owner(b) == position and adjoin(drawing, review, coloring, a, b)
      }
    })
}

pub spec fn is_included(review: Review, coloring: Coloring, pipe: [Int], position: Int) -> Bool {
  0 <= position < review.sections.size and (any i in pipe { coloring.owner(i) == position })
}

// It could hide a break if it meets two different pressures, or meets any and includes named pipe.
pub spec fn is_true(drawing: Drawing, review: Review, coloring: Coloring, gap: Gap) -> Bool {
  is_whole(drawing, review, coloring, gap.segments)
    and (every position: Int {
      gap.meets.has(position) == is_met(drawing, review, coloring, gap.segments, position)
        and gap.includes.has(position) == is_included(review, coloring, gap.segments, position)
    })
    and gap.could_hide_break == (any a in gap.meets {
      gap.includes.size > 0
        or (any b in gap.meets {
          review.sections.get(a)?.operating_pressure != review.sections.get(b)?.operating_pressure
        })
    })
}

pub spec fn reports_all(
  drawing: Drawing,
  review: Review,
  coloring: Coloring,
  found: [Gap],
) -> Bool {
  (every gap in found { is_true(drawing, review, coloring, gap) })
    and (every i in 0..coloring.piping.segments.size {
      if pressure_in(review, coloring, i) is none {
        any gap in found { gap.segments.has(i) }
      }
    })
}

pub fn find(drawing: Drawing, review: Review, coloring: Coloring) -> List<Gap> {
  claim reports_all(drawing, review, coloring, result)

  var found = List<Gap>()
  for start in 0..coloring.piping.segments.size {
    if pressure_in(review, coloring, start) is not none { continue }
    if found.any(it => it.segments.has(start)) { continue }
    found.push(gap_at(drawing, review, coloring, start))
  }

  found
}

fn gap_at(drawing: Drawing, review: Review, coloring: Coloring, start: Int) -> Gap {
  proved require coloring.piping.has(start) and pressure_in(review, coloring, start) is none
  claim result.segments.has(start) and is_true(drawing, review, coloring, result)

  segments = Flood.gap.reach(drawing, review, coloring, start)
  prove every a in segments {
    every b in 0..coloring.piping.segments.size {
      Flood.gap.crosses(drawing, review, coloring, a, b) == adjoin(drawing, review, coloring, a, b)
    }
  }

  // It never leaves the pipe that has no pressure.
  spec blank = range_list(0, coloring.piping.segments.size)
    .filter(i => pressure_in(review, coloring, i) is none)
  prove blank.has(start) and Flood.gap.is_held_in(drawing, review, coloring, blank)
  prove is_whole(drawing, review, coloring, segments)

  var meets = List<Int>(), includes = List<Int>()
  for position, section in review.sections {
    invariant every it: Int {
      meets.has(it) == (it < position and is_met(drawing, review, coloring, segments, it))
    }

    invariant every it: Int {
      includes.has(it) == (it < position and is_included(review, coloring, segments, it))
    }

    own = coloring.members(position)
    if section.operating_pressure is none {
      if own.any(i => segments.has(i)) { includes.push(position) }
    } else if own.any(b => segments.any(a => Flood.gap.crosses(drawing, review, coloring, a, b))) {
      meets.push(position)
    }
  }

  pressures = meets.map(position => review.sections[position].operating_pressure)
  could_hide_break = pressures.any(it => it != pressures[0] or not includes.is_empty())
  Gap { segments, meets, includes, could_hide_break }
}

pub fn Gap.sections(self) -> List<Int> { (@meets + @includes).sorted() }

// A gap that has one segment of a route with no pressure has them all.
proof fn is_whole_along(
  drawing: Drawing,
  review: Review,
  coloring: Coloring,
  pipe: [Int],
  route: [Int],
) {
  require is_whole(drawing, review, coloring, pipe) and route.size > 0 and pipe.has(route[0])
  require every i in route { pressure_in(review, coloring, i) is none }
  require every i in 1..route.size { adjoin(drawing, review, coloring, route[i - 1], route[i]) }
  claim pipe.has(route[route.size - 1])

  if route.size > 1 {
    is_whole_along(drawing, review, coloring, pipe, route[..route.size - 1])
  }
}

// The route has no operating pressure, and leads from a segment that has one to a segment that has
// another.
pub spec fn is_between_pressures(
  drawing: Drawing,
  review: Review,
  coloring: Coloring,
  a: Int,
  route: [Int],
  b: Int,
) -> Bool {
  route.size > 0
    and adjoin(drawing, review, coloring, route[0], a)
    and adjoin(drawing, review, coloring, route[route.size - 1], b)
    and (every i in 1..route.size { adjoin(drawing, review, coloring, route[i - 1], route[i]) })
    and (every i in route { pressure_in(review, coloring, i) is none })
    and pressure_in(review, coloring, a) is some(first)
    and pressure_in(review, coloring, b) is some(second)
    and first != second
}

pub proof fn is_found_between_pressures(
  drawing: Drawing,
  review: Review,
  coloring: Coloring,
  found: [Gap],
  a: Int,
  route: [Int],
  b: Int,
) {
  require reports_all(drawing, review, coloring, found)
  require is_between_pressures(drawing, review, coloring, a, route, b)
  claim any gap in found { gap.segments.has(route[0]) and gap.could_hide_break }

  prove every gap in found {
    if gap.segments.has(route[0]) { gap.segments.has(route[route.size - 1]) }
  } by {
    is_whole_along(drawing, review, coloring, gap.segments, route)
  }
}
