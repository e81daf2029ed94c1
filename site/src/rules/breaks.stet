// Finds each boundary between two operating pressures, and what protects the pipe on its low side.
// Relief capacity isn't checked.
import ./bypasses { has_way_out }
import ./coloring { Coloring }
import ./drawing { Drawing, Fitting }
import ./floods { Flood, pressure_in }
import ./pins { Pressure }
import ./piping { Joint }
import ./review { Review }

// Breaks are listed in this order.
pub table Verdict | label: Str        | is_finding: Bool {
  unprotected     | "Unprotected"     | true
  ratings_missing | "Ratings missing" | true
  open_bypass     | "Open bypass"     | false
  protected       | "Protected"       | false
  fully_rated     | "Fully rated"     | false
}

// The segment on one side of a break, with its section and that one's operating pressure.
pub data Side { segment: Int, section: Int, pressure: Pressure }

// The pipe that's at risk, the lowest rating on it, and the fittings that have that rating or none.
pub data Risk { pipe: List<Int>, limit: Pressure?, weakest: List<Text>, unrated: Int }

// Only the vent stack has no set point.
pub data Device { tag: Text, set_point: Pressure? }

pub data Break {
  key tag: Text,
  high: Side,
  low: Side,
  risk: Risk,
  verdict: Verdict,
  devices: List<Device>,
}

// The segment ends at the fitting, and is in a section that operates at this pressure.
pub spec fn is_side(review: Review, coloring: Coloring, tag: Str, it: Side) -> Bool {
  coloring.piping.has(it.segment)
    and coloring.piping.segments[it.segment].ends_at(:fitting(tag))
    and coloring.owner(it.segment) == it.section
    and review.sections.get(it.section)?.operating_pressure == it.pressure
}

pub spec fn are_sides(review: Review, coloring: Coloring, tag: Str, high: Side, low: Side) -> Bool {
  review.boundaries.has(tag)
    and is_side(review, coloring, tag, high)
    and is_side(review, coloring, tag, low)
    and low.pressure < high.pressure
}

pub spec fn drops_between(review: Review, coloring: Coloring, tag: Str, a: Int, b: Int) -> Bool {
  coloring.piping.segments[a].ends_at(:fitting(tag))
    and coloring.piping.segments[b].ends_at(:fitting(tag))
    and coloring.owner(a) is some(first)
    and coloring.owner(b) is some(second)
    and review.sections.get(first)?.operating_pressure is some(high)
    and review.sections.get(second)?.operating_pressure is some(low)
    and low < high
}

// The fitting is a boundary between two sections whose operating pressures are recorded and differ.
pub spec fn is_break(review: Review, coloring: Coloring, tag: Str) -> Bool {
  review.boundaries.has(tag)
    and (any a in 0..coloring.piping.segments.size {
      any b in 0..coloring.piping.segments.size { drops_between(review, coloring, tag, a, b) }
    })
}

// The fitting is at an end of some segment that the flood reaches.
pub spec fn is_reached(
  drawing: Drawing,
  review: Review,
  coloring: Coloring,
  flood: Flood,
  start: Side,
  tag: Str,
) -> Bool {
  any i, segment in coloring.piping.segments {
    segment.ends_at(:fitting(tag)) and flood.reaches(drawing, review, coloring, start.segment, i)
  }
}

pub spec fn is_at_risk(coloring: Coloring, pipe: [Int], tag: Str) -> Bool {
  any i in pipe {
    coloring.piping.has(i) and coloring.piping.segments[i].ends_at(:fitting(tag))
  }
}

// The pipe at risk is just what gas at the high pressure reaches from the low side.
pub spec fn has_true_pipe(drawing: Drawing, review: Review, coloring: Coloring, at: Break) -> Bool {
  at.risk.pipe.has(at.low.segment)
    and (every i in at.risk.pipe { coloring.piping.has(i) })
    and (every i in 0..coloring.piping.segments.size {
      at.risk.pipe.has(i)
        == Flood.gas(at.high.pressure).reaches(drawing, review, coloring, at.low.segment, i)
    })
}

// The limit is the lowest rating of the fittings at risk, and just those that have it are named.
pub spec fn is_assessed(
  fittings: [Fitting],
  review: Review,
  coloring: Coloring,
  risk: Risk,
) -> Bool {
  (every fitting in fittings {
    if is_at_risk(coloring, risk.pipe, fitting.tag)
        and review.ratings.get(fitting.tag) is some(rating) {
      risk.limit is some(limit)
        and limit <= rating.pressure
        and (limit < rating.pressure or risk.weakest.has(fitting.tag))
    }
  })
    and (risk.limit is none) == risk.weakest.is_empty()
    and (every tag in risk.weakest {
      is_at_risk(coloring, risk.pipe, tag) and review.ratings.get(tag)?.pressure == risk.limit
    })
    and risk.unrated == fittings.count(
      it => is_at_risk(coloring, risk.pipe, it.tag) and not review.ratings.has(it.tag)
    )
}

// The break's leak reaches a fitting that's too weak for it, and not this relief valve's inlet.
pub spec fn is_shut_off(
  drawing: Drawing,
  review: Review,
  coloring: Coloring,
  at: Break,
  tag: Str,
) -> Bool {
  leak = Flood.leak(at.high.pressure)
  (any it in drawing.fittings {
    review.ratings.get(it.tag) is some(rating)
      and rating.pressure < at.high.pressure
      and is_reached(drawing, review, coloring, leak, at.low, it.tag)
  })
    and not (any i, segment in coloring.piping.segments {
      segment.to == :fitting(tag) and leak.reaches(drawing, review, coloring, at.low.segment, i)
    })
}

pub spec fn protects(
  drawing: Drawing,
  review: Review,
  coloring: Coloring,
  at: Break,
  fitting: Fitting,
) -> Bool {
  tag = fitting.tag
  is_set = review.set_points.get(tag) is some(set) and at.risk.limit is some(limit) and set <= limit
  (fitting.kind == :shutdown_valve
      and is_set
      and is_reached(drawing, review, coloring, :run_beside(at.tag), at.high, tag))
    or (fitting.kind == :relief_valve
      and is_set
      and (any i in at.risk.pipe {
        coloring.piping.has(i) and coloring.piping.segments[i].to == :fitting(tag)
      })
      and not is_shut_off(drawing, review, coloring, at, tag))
    or (fitting.kind == :vent
      and is_reached(drawing, review, coloring, :gas_up_to_valves(at.high.pressure), at.low, tag))
}

// The devices are just the fittings that protect the break, with their set points.
pub spec fn are_devices(
  drawing: Drawing,
  review: Review,
  coloring: Coloring,
  at: Break,
  named: [Device],
) -> Bool {
  (every fitting in drawing.fittings {
    if protects(drawing, review, coloring, at, fitting) {
      any it in named { it.tag == fitting.tag }
    }
  })
    and (every it in named {
      it.set_point == review.set_points.get(it.tag)
        and (any fitting in drawing.fittings {
          fitting.tag == it.tag and protects(drawing, review, coloring, at, fitting)
        })
    })
}

// The verdict is the first that fits.
pub spec fn has_true_verdict(
  drawing: Drawing,
  review: Review,
  coloring: Coloring,
  at: Break,
) -> Bool {
  is_weak = at.risk.limit is some(limit) and limit < at.high.pressure
  if has_way_out(coloring, at.low.section) {
    at.verdict == :open_bypass and at.devices.is_empty()
  } else if not is_weak {
    at.devices.is_empty()
      and if at.risk.unrated == 0 {
        at.verdict == :fully_rated
      } else {
        at.verdict == :ratings_missing
      }
  } else {
    are_devices(drawing, review, coloring, at, at.devices)
      and if at.devices.is_empty() { at.verdict == :unprotected } else { at.verdict == :protected }
  }
}

pub spec fn is_true(drawing: Drawing, review: Review, coloring: Coloring, at: Break) -> Bool {
  are_sides(review, coloring, at.tag, at.high, at.low)
    and has_true_pipe(drawing, review, coloring, at)
    and is_assessed(drawing.fittings, review, coloring, at.risk)
    and has_true_verdict(drawing, review, coloring, at)
}

// Each break is reported as often as its fitting is drawn, which is once.
pub spec fn reports_each(
  fittings: [Fitting],
  review: Review,
  coloring: Coloring,
  found: [Break],
) -> Bool {
  every tag: Text {
    found.count(it => it.tag == tag)
      == if is_break(review, coloring, tag) { fittings.count(it => it.tag == tag) } else { 0 }
  }
}

pub fn find(drawing: Drawing, review: Review, coloring: Coloring) -> List<Break> {
  claim reports_each(drawing.fittings, review, coloring, result)
  claim every it in result { is_true(drawing, review, coloring, it) }
  claim every i in 1..result.size {
    if result[i].verdict == :unprotected { result[i - 1].verdict == :unprotected }
  }

  var found = List<Break>()
  for fitting in drawing.fittings {
    (high, low) = sides(review, coloring, fitting.tag) else continue
    found.push(judge(drawing, review, coloring, fitting.tag, high, low))
  }

  found.sorted_by(it => Int(it.verdict))
}

// The high side and the low side, if there's a break at this fitting.
fn sides(review: Review, coloring: Coloring, tag: Str) -> (Side, Side)? {
  claim if result is some((high, low)) {
    are_sides(review, coloring, tag, high, low)
  } else {
    not is_break(review, coloring, tag)
  }

  if not review.boundaries.has(tag) { return none }
  for a in 0..coloring.piping.segments.size {
    high = side(review, coloring, tag, a) else continue
    for b in 0..coloring.piping.segments.size {
      if side(review, coloring, tag, b) is some(low) and low.pressure < high.pressure {
        return (high, low)
      }
    }
  }

  none
}

fn side(review: Review, coloring: Coloring, tag: Str, segment: Int) -> Side? {
  if not coloring.piping.segments[segment].ends_at(:fitting(tag)) { return none }
  Side {
    segment,
    section: try coloring.owner(segment),
    pressure: try pressure_in(review, coloring, segment),
  }
}

fn judge(
  drawing: Drawing,
  review: Review,
  coloring: Coloring,
  tag: Str,
  high: Side,
  low: Side,
) -> Break {
  proved require are_sides(review, coloring, tag, high, low)
  claim result.tag == tag and is_true(drawing, review, coloring, result)

  pipe = Flood.gas(high.pressure).reach(drawing, review, coloring, low.segment)
  risk = assess(drawing, review, coloring, pipe)
  var judged = Break { tag, high, low, risk, verdict: :unprotected, devices: [] }
  if is_open(coloring, low.section) {
    judged.verdict = :open_bypass
  } else if risk.limit is some(limit) and limit < high.pressure {
    judged.devices = devices(drawing, review, coloring, judged, limit)
    if not judged.devices.is_empty() { judged.verdict = :protected }
  } else {
    judged.verdict = if risk.unrated == 0 { :fully_rated } else { :ratings_missing }
  }

  judged
}

fn assess(drawing: Drawing, review: Review, coloring: Coloring, take pipe: List<Int>) -> Risk {
  proved require every i in pipe { coloring.piping.has(i) }
  claim result.pipe == pipe and is_assessed(drawing.fittings, review, coloring, result)

  var risk = Risk { pipe, limit: none, weakest: [], unrated: 0 }
  for fitting in drawing.fittings {
    if not is_on(coloring, risk.pipe, fitting.tag) { continue }
    rating = review.ratings.get(fitting.tag)?.pressure else {
      risk.unrated += 1
      continue
    }

    if risk.limit is some(limit) and limit <= rating {
      if limit == rating { risk.weakest.push(fitting.tag) }
    } else {
      (risk.limit, risk.weakest) = (rating, [fitting.tag])
    }
  }

  risk
}

fn is_on(coloring: Coloring, pipe: [Int], tag: Str) -> Bool {
  joint = Joint.fitting(tag)
  pipe.any(i => coloring.piping.segments[i].ends_at(joint))
}

fn leads_into(coloring: Coloring, pipe: [Int], tag: Str) -> Bool {
  pipe.any(i => coloring.piping.segments[i].to == :fitting(tag))
}

// Whether the section has an open bypass.
fn is_open(coloring: Coloring, section: Int) -> Bool {
  claim result == has_way_out(coloring, section)

  for inside in 0..coloring.piping.segments.size {
    if coloring.owner(inside) != section { continue }
    for other in 0..coloring.piping.segments.size {
      if coloring.owner(other) != section and coloring.piping.joins(inside, other) { return true }
    }
  }

  false
}

fn devices(
  drawing: Drawing,
  review: Review,
  coloring: Coloring,
  at: Break,
  limit: Pressure,
) -> List<Device> {
  proved require are_sides(review, coloring, at.tag, at.high, at.low) and at.risk.limit == limit
  claim are_devices(drawing, review, coloring, at, result)

  high_run = Flood.run_beside(at.tag).reach(drawing, review, coloring, at.high.segment)
  vented = Flood.gas_up_to_valves(at.high.pressure).reach(drawing, review, coloring, at.low.segment)
  leak = Flood.leak(at.high.pressure).reach(drawing, review, coloring, at.low.segment)
  is_leak_harmful = drawing.fittings.any(
    it => review.ratings.get(it.tag) is some(rating)
      and rating.pressure < at.high.pressure
      and is_on(coloring, leak, it.tag)
  )
  var found = List<Device>()
  for index, fitting in drawing.fittings {
    invariant every it in found {
      any earlier in drawing.fittings[..index] {
        earlier.tag == it.tag and protects(drawing, review, coloring, at, earlier)
      }
    }

    tag = fitting.tag
    set_point = review.set_points.get(tag)
    is_set = set_point is some(pressure) and pressure <= limit
    is_named = match fitting.kind {
      :shutdown_valve => is_set and is_on(coloring, high_run, tag)
      :relief_valve => is_set
        and leads_into(coloring, at.risk.pipe, tag)
        and (not is_leak_harmful or leads_into(coloring, leak, tag))
      :vent => is_on(coloring, vented, tag)
      else => false
    }

    prove is_named == protects(drawing, review, coloring, at, fitting)
    if is_named { found.push(Device { tag, set_point }) }
  }

  found
}

// The harm to rule out is gas that can reach a fitting too weak for it, with the break made to look
// safe. It makes no difference whose fitting that is, or how far away.
pub proof fn no_weak_fitting_is_at_risk_unsaid(
  drawing: Drawing,
  review: Review,
  coloring: Coloring,
  at: Break,
  fitting: Fitting,
  rating: Pressure,
  route: [Int],
) {
  require is_true(drawing, review, coloring, at) and drawing.fittings.has(fitting)
  require review.ratings.get(fitting.tag)?.pressure == rating and rating < at.high.pressure
  require Flood.gas(at.high.pressure).runs_along(drawing, review, coloring, route)
  require route[0] == at.low.segment and coloring.piping.has(route[route.size - 1])
  require coloring.piping.segments[route[route.size - 1]].ends_at(:fitting(fitting.tag))
  claim at.verdict is :unprotected | :open_bypass
    or (at.verdict == :protected
      and (any device in at.devices {
        (device.set_point is some(set) and set <= rating)
          or (any it in drawing.fittings { it.tag == device.tag and it.kind == :vent })
      }))

  floods.reaches_the_end(:gas(at.high.pressure), drawing, review, coloring, route)
}

// A leak goes where gas does, but never through a normally closed valve.
pub spec fn leaks_into(
  drawing: Drawing,
  review: Review,
  coloring: Coloring,
  high: Pressure,
  a: Int,
  b: Int,
) -> Bool {
  coloring.piping.has(a)
    and coloring.piping.has(b)
    and not (pressure_in(review, coloring, b) is some(operating) and operating >= high)
    and (any is_with_flow: Bool {
      end = if is_with_flow {
        coloring.piping.segments[a].to
      } else {
        coloring.piping.segments[a].from
      }

      coloring.piping.segments[b].ends_at(end)
        and not (end is :fitting(tag)
          and drawing.fitting(tag)?.kind is some(kind)
          and (kind == :closed_valve
            or (review.boundaries.has(tag)
              and (kind is :control_valve | :relief_valve
                or (kind == :check_valve and not is_with_flow)))))
    })
}

// The harm to rule out is a relief valve that's named, though the break's leak would reach a weak
// fitting along `route`, and be shut in by some pipe that doesn't include that valve's inlet.
pub proof fn no_relief_valve_is_named_while_shut_off(
  drawing: Drawing,
  review: Review,
  coloring: Coloring,
  at: Break,
  weak: Fitting,
  route: [Int],
  shut_in: List<Int>,
) {
  require is_true(drawing, review, coloring, at) and drawing.fittings.has(weak)
  require review.ratings.get(weak.tag) is some(rating) and rating.pressure < at.high.pressure
  require route.first() == at.low.segment
    and route.last() is some(last)
    and is_at_risk(coloring, [last], weak.tag)
  require every i in 1..route.size {
    leaks_into(drawing, review, coloring, at.high.pressure, route[i - 1], route[i])
  }

  require shut_in.has(at.low.segment)
  require every a in shut_in {
    every b in 0..coloring.piping.segments.size {
      if leaks_into(drawing, review, coloring, at.high.pressure, a, b) { shut_in.has(b) }
    }
  }

  claim every device in at.devices {
    (any it in drawing.fittings { it.tag == device.tag and it.kind != :relief_valve })
      or (any i in shut_in {
        coloring.piping.has(i) and coloring.piping.segments[i].to == :fitting(device.tag)
      })
  }

  leak = Flood.leak(at.high.pressure)
  prove every a in 0..coloring.piping.segments.size {
    every b in 0..coloring.piping.segments.size {
      leak.leads(drawing, review, coloring, a, b)
        == leaks_into(drawing, review, coloring, at.high.pressure, a, b)
    }
  }

  floods.reaches_the_end(leak, drawing, review, coloring, route)
  prove is_reached(drawing, review, coloring, leak, at.low, weak.tag)
  prove leak.is_held_in(drawing, review, coloring, shut_in)
}

pub fn Break.reaches(self, segments: [Int]) -> Bool { @risk.pipe.any(it => segments.has(it)) }

// The tags of the unprotected breaks that put any of these segments at risk.
pub fn threats(all: [Break], segments: [Int]) -> List<Text> {
  all.filter(it => it.verdict == :unprotected and it.reaches(segments)).map(it => it.tag)
}

pub spec fn has_pipe_at_risk(coloring: Coloring, at: Break, position: Int) -> Bool {
  any i in at.risk.pipe { coloring.owner(i) == position }
}

pub spec fn threatens(coloring: Coloring, at: Break, position: Int) -> Bool {
  at.verdict == :unprotected and has_pipe_at_risk(coloring, at, position)
}
