// Follows the pipe outward from a pressure break. Unlike color, gas passes most boundaries.
import ./coloring { Coloring }
import ./drawing { Drawing, Kind }
import ./pins { Pressure }
import ./piping { Joint }
import ./review { Review }

// Gas at a pressure goes wherever it can, or only as far as the first valve. The run of pipe on one
// side of a fitting goes as far as the first tee.
pub type Flood = gas(Pressure) | gas_up_to_valves(Pressure) | run_beside(tag: Text)

// The operating pressure of the section that a segment is in.
pub fn pressure_in(review: Review, coloring: Coloring, segment: Int) -> Pressure? {
  (try review.sections.get(try coloring.owner(segment))).operating_pressure
}

table holds_back(kind: Kind, is_with_flow: Bool) -> Bool {
  :closed_valve or :control_valve or :relief_valve | _ => true
  :check_valve | false                                 => true
  _            | _                                     => false
}

fn Flood.passes(self, drawing: Drawing, review: Review, joint: Joint, is_with_flow: Bool) -> Bool {
  :fitting(tag) = joint else return self is not :run_beside(_)
  kind = drawing.fitting(tag)?.kind else return true
  match self {
    :gas(_) => not (review.boundaries.has(tag) and holds_back(kind, is_with_flow))
    :gas_up_to_valves(_) => not kind.is_valve()
    :run_beside(start) => tag != start
  }
}

fn Flood.enters(self, operating: Pressure?) -> Bool {
  match self {
    :gas(high) | :gas_up_to_valves(high) => not (operating is some(it) and it >= high)
    :run_beside(_) => true
  }
}

// Whether it goes straight from one segment into another.
pub fn Flood.leads(
  self,
  drawing: Drawing,
  review: Review,
  coloring: Coloring,
  a: Int,
  b: Int,
) -> Bool {
  if not (coloring.piping.has(a) and coloring.piping.has(b)) { return false }
  first = coloring.piping.segments[a]
  second = coloring.piping.segments[b]
  ((second.ends_at(first.to) and @passes(drawing, review, first.to, true))
      or (second.ends_at(first.from) and @passes(drawing, review, first.from, false)))
    and @enters(pressure_in(review, coloring, b))
}

// All the segments that it reaches from `start`, in the drawing's order.
pub fn Flood.reach(
  self,
  drawing: Drawing,
  review: Review,
  coloring: Coloring,
  start: Int,
) -> List<Int> {
  var is_reached = List.filled_by(coloring.piping.segments.size, i => i == start)
  var waiting: List<Int> = [start]
  while waiting.pop() is some(from) {
    for to in 0..is_reached.size {
      if not is_reached[to] and @leads(drawing, review, coloring, from, to) {
        is_reached[to] = true
        waiting.push(to)
      }
    }
  }

  List.filled_by(is_reached.size, i => i).filter(i => is_reached[i])
}
