// Finds each boundary between two operating pressures, and what protects the pipe on its low side.
// Relief capacity isn't checked.
import ./coloring { Coloring }
import ./drawing { Drawing }
import ./floods { Flood, pressure_in }
import ./pins { Pressure }
import ./piping { Joint }
import ./review { Review }

// Breaks are listed in this order.
pub table Verdict | label: Str        | is_finding: Bool {
  unprotected     | "Unprotected"     | true
  ratings_missing | "Ratings missing" | true
  open_bypass     | "Open bypass"     | false
  protected       | "Protected"       | false
  fully_rated     | "Fully rated"     | false
}

// The segment on one side of a break, with its section and that one's operating pressure.
pub data Side { segment: Int, section: Int, pressure: Pressure }

// The pipe that's at risk, the lowest rating on it, and the fittings that have that rating or none.
pub data Risk { pipe: List<Int>, limit: Pressure?, weakest: List<Text>, unrated: Int }

// Only the vent stack has no set point.
pub data Device { tag: Text, set_point: Pressure? }

pub data Break {
  key tag: Text,
  high: Side,
  low: Side,
  risk: Risk,
  verdict: Verdict,
  devices: List<Device>,
}

pub fn find(drawing: Drawing, review: Review, coloring: Coloring) -> List<Break> {
  var found = List<Break>()
  for fitting in drawing.fittings {
    (high, low) = sides(review, coloring, fitting.tag) else continue
    found.push(judge(drawing, review, coloring, fitting.tag, high, low))
  }

  found.sorted_by(it => Int(it.verdict))
}

// The high side and the low side, if there's a break at this fitting.
fn sides(review: Review, coloring: Coloring, tag: Str) -> (Side, Side)? {
  if not review.boundaries.has(tag) { return none }
  for a in 0..coloring.piping.segments.size {
    high = side(review, coloring, tag, a) else continue
    for b in 0..coloring.piping.segments.size {
      if side(review, coloring, tag, b) is some(low) and low.pressure < high.pressure {
        return (high, low)
      }
    }
  }

  none
}

fn side(review: Review, coloring: Coloring, tag: Str, segment: Int) -> Side? {
  if not coloring.piping.segments[segment].ends_at(:fitting(tag)) { return none }
  Side {
    segment,
    section: try coloring.owner(segment),
    pressure: try pressure_in(review, coloring, segment),
  }
}

fn judge(
  drawing: Drawing,
  review: Review,
  coloring: Coloring,
  tag: Str,
  high: Side,
  low: Side,
) -> Break {
  pipe = Flood.gas(high.pressure).reach(drawing, review, coloring, low.segment)
  risk = assess(drawing, review, coloring, pipe)
  var judged = Break { tag, high, low, risk, verdict: :unprotected, devices: [] }
  if is_open(coloring, low.section) {
    judged.verdict = :open_bypass
  } else if risk.limit is some(limit) and limit < high.pressure {
    judged.devices = devices(drawing, review, coloring, judged, limit)
    if not judged.devices.is_empty() { judged.verdict = :protected }
  } else {
    judged.verdict = if risk.unrated == 0 { :fully_rated } else { :ratings_missing }
  }

  judged
}

fn assess(drawing: Drawing, review: Review, coloring: Coloring, take pipe: List<Int>) -> Risk {
  var risk = Risk { pipe, limit: none, weakest: [], unrated: 0 }
  for fitting in drawing.fittings {
    if not is_on(coloring, risk.pipe, fitting.tag) { continue }
    rating = review.ratings.get(fitting.tag)?.pressure else {
      risk.unrated += 1
      continue
    }

    if risk.limit is some(limit) and limit <= rating {
      if limit == rating { risk.weakest.push(fitting.tag) }
    } else {
      (risk.limit, risk.weakest) = (rating, [fitting.tag])
    }
  }

  risk
}

fn is_on(coloring: Coloring, pipe: [Int], tag: Str) -> Bool {
  joint = Joint.fitting(tag)
  pipe.any(i => coloring.piping.segments[i].ends_at(joint))
}

// Whether the section has an open bypass.
fn is_open(coloring: Coloring, section: Int) -> Bool {
  for inside in coloring.members(section) {
    for other in 0..coloring.piping.segments.size {
      if coloring.owner(other) != section and coloring.piping.joins(inside, other) { return true }
    }
  }

  false
}

fn devices(
  drawing: Drawing,
  review: Review,
  coloring: Coloring,
  at: Break,
  limit: Pressure,
) -> List<Device> {
  high_run = Flood.run_beside(at.tag).reach(drawing, review, coloring, at.high.segment)
  vented = Flood.gas_up_to_valves(at.high.pressure).reach(drawing, review, coloring, at.low.segment)
  var found = List<Device>()
  for fitting in drawing.fittings {
    tag = fitting.tag
    set_point = review.set_points.get(tag)
    is_set = set_point is some(pressure) and pressure <= limit
    protects = match fitting.kind {
      :shutdown_valve => is_set and is_on(coloring, high_run, tag)
      :relief_valve =>
        is_set and at.risk.pipe.any(i => coloring.piping.segments[i].to == :fitting(tag))
      :vent => is_on(coloring, vented, tag)
      else => false
    }

    if protects { found.push(Device { tag, set_point }) }
  }

  found
}

pub fn Break.reaches(self, segments: [Int]) -> Bool { @risk.pipe.any(it => segments.has(it)) }

// The tags of the unprotected breaks that put any of these segments at risk.
pub fn threats(all: [Break], segments: [Int]) -> List<Text> {
  all.filter(it => it.verdict == :unprotected and it.reaches(segments)).map(it => it.tag)
}
