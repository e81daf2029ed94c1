// A piping diagram, which is written as lines and cut into segments at their joints.
import codec
import sha256
import ./geometry { Heading, Leg, Point, legs }
import ./piping { Joint, Piping, Segment }

// As on a real drawing, a boundary goes at a valve, a flange or a joint, and not through equipment.
pub table Kind     | label: Str               | can_be_boundary: Bool {
  valve            | "Ball valve"             | true
  closed_valve     | "Valve, normally closed" | true
  shutdown_valve   | "Shutdown valve"         | true
  control_valve    | "Control valve"          | true
  check_valve      | "Check valve"            | true
  relief_valve     | "Relief valve"           | true
  flange           | "Flange"                 | true
  insulating_joint | "Insulating joint"       | true
  meter            | "Flow meter"             | false
  analyzer         | "Analyzer"               | false
  filter           | "Filter"                 | false
  heater           | "Heat exchanger"         | false
  boiler           | "Boiler"                 | false
  tank             | "Tank"                   | false
  vent             | "Vent"                   | false
  tie_in           | "Tie-in"                 | false
}

pub fn Kind.is_valve(self) -> Bool { @can_be_boundary and self is not :flange | :insulating_joint }
pub fn Kind.has_set_point(self) -> Bool { self is :relief_valve | :shutdown_valve }

pub data Fitting { key tag: Text, kind: Kind, name: Text, at: Point, heading: Heading = :east }

// Lines meet only where each has a tee at the same point.
pub type Stop = fitting(Fitting) | tee(Point) | bend(Point)

fn Stop.point(self) -> Point {
  match self {
    :fitting(fitting) => fitting.at
    :tee(at) | :bend(at) => at
  }
}

fn Stop.joint(self) -> Joint? {
  match self {
    :fitting(fitting) => :fitting(fitting.tag)
    :tee(at) => :junction(at)
    :bend(_) => none
  }
}

// A line's stops are in the direction of flow.
pub data Line { number: Text, service: Text, is_bypass: Bool = false, stops: List<Stop> }

// A segment as it's drawn. `line` is a position in the drawing's lines.
pub data Pipe { segment: Segment, line: Int, points: List<Point> }

pub fn Pipe.length(self) -> Int { legs(@points).sum(leg => leg.length()) }

pub data Drawing {
  lines: List<Line>,
  pipes: List<Pipe>,
  fittings: List<Fitting>,
  junctions: Set<Point>,
  fingerprint: Text,
}

pub fn Drawing.new(lines: [Line]) -> Drawing {
  var pipes = List<Pipe>(), junctions = Set<Point>()
  for index, line in lines {
    pipes.append(cut_at_joints(line, index))
    for stop in line.stops {
      if stop is :tee(at) { junctions.add(at) }
    }
  }

  Drawing {
    lines,
    pipes,
    fittings: lines.flat_map(fittings_along),
    junctions,
    fingerprint: fingerprint(pipes),
  }
}

// A segment's id is only its place in its line, so this sums up what each id stands for: the joints
// at its two ends. A junction is known by the segments that meet there, and may move on the paper.
fn fingerprint(pipes: [Pipe]) -> Text {
  segments = pipes.map(pipe => pipe.segment).sorted_by(it => it.id[..])
  rows = segments.map(it => "{it.id}|{joint_name(segments, it.from)}|{joint_name(segments, it.to)}")
  codec.hex(sha256.sha256(rows.join("\n"))[..8])
}

fn joint_name(segments: [Segment], joint: Joint) -> Text {
  match joint {
    :fitting(tag) => tag
    :junction(_) => segments.filter(it => it.ends_at(joint)).map(it => it.id).join("+")
  }
}

fn cut_at_joints(line: Line, index: Int) -> List<Pipe> {
  var pipes = List<Pipe>(), start = 0
  for end in 1..line.stops.size {
    to = line.stops[end].joint() else continue
    from = line.stops[start].joint() else panic("a line begins at a joint")
    pipes.push(Pipe {
      segment: Segment { id: "{line.number}.{pipes.size + 1}", from, to },
      line: index,
      points: line.stops[start..=end].map(stop => stop.point()),
    })

    start = end
  }

  pipes
}

// Each fitting is turned to face the way that its line runs.
fn fittings_along(line: Line) -> List<Fitting> {
  line_legs = legs(line.stops.map(stop => stop.point()))
  var fittings = List<Fitting>()
  for index, stop in line.stops {
    if stop is :fitting(fitting) {
      fittings.push(Fitting { ..fitting, heading: line_legs[max(index - 1, 0)].heading() })
    }
  }

  fittings
}

pub fn Drawing.piping(self, boundaries: [Text]) -> Piping {
  Piping { segments: @pipes.map(pipe => pipe.segment), boundaries }
}

pub fn Drawing.fitting(self, tag: Str) -> read Fitting? {
  @fittings.first_where(it => it.tag == tag)
}

pub fn Drawing.find_segment(self, id: Str) -> Int? { @pipes.find_where(it => it.segment.id == id) }

// Whether a fitting is at an end of one of the segments that have these ids.
pub fn Drawing.is_on(self, segments: [Text], tag: Str) -> Bool {
  @pipes.any(it => it.segment.ends_at(:fitting(tag)) and segments.has(it.segment.id))
}

pub fn Drawing.line_of(self, segment: Int) -> read Line { @lines[@pipes[segment].line] }

pub fn Drawing.longest(self, segments: [Int]) -> Int {
  segments.max_by(segment => @pipes[segment].length()) else panic("there's at least one segment")
}

// Where an upright pipe passes over a level one, without a joint.
pub fn Drawing.crossings(self) -> List<Point> {
  all_legs = @pipes.flat_map(pipe => legs(pipe.points))
  var found = List<Point>()
  for upright in all_legs.filter(leg => leg.is_upright()) {
    for level in all_legs.filter(leg => not leg.is_upright()) {
      at = Point { x: upright.from.x, y: level.from.y }
      is_end = at == upright.from or at == upright.to
      if upright.area().overlaps(level.area()) and not is_end { found.push(at) }
    }
  }

  found
}
