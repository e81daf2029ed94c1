// Follows the pipe outward from a pressure break, or through a gap. Unlike color, gas passes most
// boundaries.
import ./coloring { Coloring }
import ./drawing { Drawing, Kind }
import ./pins { Pressure }
import ./piping { Joint }
import ./review { Review }

// Gas at a pressure goes wherever it can, or only as far as the first valve. A leak is gas that
// stops at every normally closed valve. The run of pipe on one side of a fitting goes as far as the
// first tee. A gap goes as far as an operating pressure, or a boundary at a relief valve.
pub type Flood =
  | gas(Pressure)
  | gas_up_to_valves(Pressure)
  | leak(Pressure)
  | run_beside(tag: Text)
  | gap

// The operating pressure of the section that a segment is in.
pub fn pressure_in(review: Review, coloring: Coloring, segment: Int) -> Pressure? {
  (try review.sections.get(try coloring.owner(segment))).operating_pressure
}

table holds_back(kind: Kind, is_with_flow: Bool) -> Bool {
  :closed_valve or :control_valve or :relief_valve | _ => true
  :check_valve | false                                 => true
  _            | _                                     => false
}

fn Flood.passes(self, drawing: Drawing, review: Review, joint: Joint, is_with_flow: Bool) -> Bool {
  :fitting(tag) = joint else return self is not :run_beside(_)
  kind = drawing.fitting(tag)?.kind else return true
  is_held = review.boundaries.has(tag) and holds_back(kind, is_with_flow)
  match self {
    :gas(_) => not is_held
    :gas_up_to_valves(_) => not kind.is_valve()
    :leak(_) => not is_held and kind != :closed_valve
    :run_beside(start) => tag != start
    :gap => not (review.boundaries.has(tag) and kind == :relief_valve)
  }
}

fn Flood.enters(self, operating: Pressure?) -> Bool {
  match self {
    :gas(high) | :gas_up_to_valves(high) | :leak(high) => not (operating is some(it) and it >= high)
    :run_beside(_) => true
    :gap => operating is none
  }
}

// Whether it gets past a joint between two segments, even if it can't enter the second.
pub fn Flood.crosses(
  self,
  drawing: Drawing,
  review: Review,
  coloring: Coloring,
  a: Int,
  b: Int,
) -> Bool {
  if not (coloring.piping.has(a) and coloring.piping.has(b)) { return false }
  first = coloring.piping.segments[a]
  second = coloring.piping.segments[b]
  (second.ends_at(first.to) and @passes(drawing, review, first.to, true))
    or (second.ends_at(first.from) and @passes(drawing, review, first.from, false))
}

// Whether it goes straight from one segment into another.
pub fn Flood.leads(
  self,
  drawing: Drawing,
  review: Review,
  coloring: Coloring,
  a: Int,
  b: Int,
) -> Bool {
  @crosses(drawing, review, coloring, a, b) and @enters(pressure_in(review, coloring, b))
}

// The claims on breaks rest on `leads`, so this holds it to the words of the rule.
pub proof fn gas_goes_as_the_rule_says(
  drawing: Drawing,
  review: Review,
  coloring: Coloring,
  high: Pressure,
  a: Int,
  b: Int,
) {
  require coloring.piping.has(a) and coloring.piping.has(b)

  spec first = coloring.piping.segments[a]
  spec is_as_high = coloring.owner(b) is some(owner)
    and review.sections.get(owner)?.operating_pressure is some(operating)
    and operating >= high
  claim Flood.gas(high).leads(drawing, review, coloring, a, b)
    == (not is_as_high
      and (any is_with_flow: Bool {
        end = if is_with_flow { first.to } else { first.from }
        coloring.piping.segments[b].ends_at(end)
          and not (end is :fitting(tag)
            and review.boundaries.has(tag)
            and drawing.fitting(tag) is some(fitting)
            and (fitting.kind is :closed_valve | :control_valve | :relief_valve
              or (fitting.kind == :check_valve and not is_with_flow)))
      }))
}

// It can't get out of these segments.
pub spec fn Flood.is_held_in(
  self,
  drawing: Drawing,
  review: Review,
  coloring: Coloring,
  fenced: List<Int>,
) -> Bool {
  every a in 0..coloring.piping.segments.size {
    every b in 0..coloring.piping.segments.size {
      if fenced.has(a) and @leads(drawing, review, coloring, a, b) { fenced.has(b) }
    }
  }
}

// However it's fenced in at `start`, the segment is inside with it.
pub spec fn Flood.reaches(
  self,
  drawing: Drawing,
  review: Review,
  coloring: Coloring,
  start: Int,
  segment: Int,
) -> Bool {
  every fenced: List<Int> {
    if fenced.has(start) and @is_held_in(drawing, review, coloring, fenced) { fenced.has(segment) }
  }
}

pub spec fn Flood.runs_along(
  self,
  drawing: Drawing,
  review: Review,
  coloring: Coloring,
  route: [Int],
) -> Bool {
  route.size > 0
    and (every i in 1..route.size { @leads(drawing, review, coloring, route[i - 1], route[i]) })
}

// That takes in the far end of any route that it can run along.
pub proof fn reaches_the_end(
  flood: Flood,
  drawing: Drawing,
  review: Review,
  coloring: Coloring,
  route: [Int],
) {
  require flood.runs_along(drawing, review, coloring, route)
  claim flood.reaches(drawing, review, coloring, route[0], route[route.size - 1])

  if route.size > 1 {
    reaches_the_end(flood, drawing, review, coloring, route[..route.size - 1])
  }
}

// All the segments that it reaches from `start`, in the drawing's order.
pub fn Flood.reach(
  self,
  drawing: Drawing,
  review: Review,
  coloring: Coloring,
  start: Int,
) -> List<Int> {
  proved require coloring.piping.has(start)
  claim terminates
  claim result.has(start)
  claim every i in result { coloring.piping.has(i) }
  claim every i in 0..coloring.piping.segments.size {
    result.has(i) == @reaches(drawing, review, coloring, start, i)
  }

  count = coloring.piping.segments.size
  var is_reached = List.filled_by(count, i => i == start), waiting: List<Int> = [start]
  while not waiting.is_empty() {
    decreases is_reached.count(it => not it) + waiting.size
    invariant is_reached.size == count and is_reached[start]
    invariant every i in waiting { coloring.piping.has(i) and is_reached[i] }
    invariant every i in 0..count {
      if is_reached[i] { @reaches(drawing, review, coloring, start, i) }
    }

    // It has gone on from each segment that's no longer waiting.
    invariant every a in 0..count {
      every b in 0..count {
        if is_reached[a] and @leads(drawing, review, coloring, a, b) {
          is_reached[b] or waiting.has(a)
        }
      }
    }

    from = waiting.remove(0)
    waiting.append(@go_on(drawing, review, coloring, from, edit is_reached))
  }

  var reached = List<Int>()
  for segment in 0..count {
    invariant every i in 0..segment { not is_reached[i] or reached.has(i) }

    if is_reached[segment] { reached.push(segment) }
  }

  prove @is_held_in(drawing, review, coloring, reached)
  reached
}

// Marks each segment that it newly reaches straight from this one, and returns those.
fn Flood.go_on(
  self,
  drawing: Drawing,
  review: Review,
  coloring: Coloring,
  from: Int,
  edit is_reached: List<Bool>,
) -> List<Int> {
  claim is_reached.size == old is_reached.size
  claim is_reached.count(it => not it) + result.size == (old is_reached).count(it => not it)
  claim every i in result { 0 <= i < is_reached.size and is_reached[i] }
  claim every i in 0..is_reached.size {
    if not (old is_reached)[i] and @leads(drawing, review, coloring, from, i) {
      is_reached[i] and result.has(i)
    } else {
      is_reached[i] == (old is_reached)[i]
    }
  }

  var entered = List<Int>()
  for to in 0..is_reached.size {
    if not is_reached[to] and @leads(drawing, review, coloring, from, to) {
      is_reached[to] = true
      entered.push(to)
    }
  }

  entered
}
