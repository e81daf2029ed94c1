// SVG paths for pipes.
import ../rules/geometry { Leg, Point, legs }
import ../rules/piping { Joint, Piping }
import ../rules/station { alder_fen }

const crossings = alder_fen.crossings()
const hop_radius = 10

// An upright pipe hops over each one that it crosses, so that nobody takes the two for joined.
pub fn through(points: [Point]) -> Text {
  var path = "M{points[0].x} {points[0].y}"
  for leg in legs(points) {
    for at in crossings_along(leg) { path += "V{at.toward(leg.from, hop_radius).y}{hop(leg, at)}" }

    path += "L{leg.to.x} {leg.to.y}"
  }

  path
}

pub fn of_segment(segment: Int) -> Text { through(alder_fen.pipes[segment].points) }

pub fn of_segments(segments: [Int]) -> Text { segments.map(of_segment).join("") }

// One unbroken path along a route of two segments or more, whichever way each was drawn.
pub fn of_route(piping: Piping, route: [Int]) -> Text {
  var points = points_from(route[0], piping.joint_between(route[0], route[1])).reversed()
  for step in 1..route.size {
    entrance = piping.joint_between(route[step - 1], route[step])
    points.extend(points_from(route[step], entrance)[1..])
  }

  through(points)
}

// A segment's points, starting from one of its ends.
pub fn points_from(segment: Int, end: Joint) -> List<Point> {
  pipe = alder_fen.pipes[segment]
  if end == pipe.segment.from { pipe.points } else { pipe.points.reversed() }
}

// Just the hops along a segment.
pub fn hops_of(segment: Int) -> Text {
  var path = ""
  for leg in legs(alder_fen.pipes[segment].points) {
    for at in crossings_along(leg) {
      path += "M{at.x} {at.toward(leg.from, hop_radius).y}{hop(leg, at)}"
    }
  }

  path
}

// The hop bulges to the right, whichever way the path runs.
fn hop(leg: Leg, at: Point) -> Text {
  sweep = if leg.heading() == :south { 1 } else { 0 }
  "A{hop_radius} {hop_radius} 0 0 {sweep} {at.x} {at.toward(leg.to, hop_radius).y}"
}

fn crossings_along(leg: Leg) -> List<Point> {
  area = leg.area()
  crossings
    .filter(at => at.x == area.left and area.top < at.y < area.bottom)
    .sorted_by(at => at.distance_to(leg.from))
}

test "the upright pipe hops at a crossing, and the level one runs straight" {
  expect through([Point { x: 480, y: 190 }, Point { x: 480, y: 365 }])
    == "M480 190V240A10 10 0 0 1 480 260L480 365"
  expect through([Point { x: 480, y: 365 }, Point { x: 480, y: 190 }])
    == "M480 365V260A10 10 0 0 0 480 240L480 190"
  expect through([Point { x: 435, y: 250 }, Point { x: 520, y: 250 }]) == "M435 250L520 250"
}
