// What is connected to what. Two segments are connected only if they end at the same joint, so
// pipes that merely cross on paper have nothing in common here.
import ./geometry { Point }

// A boundary is marked by a fitting's tag. A junction has no tag, so it can never stop the color.
pub type Joint = junction(Point) | fitting(Text)

// A length of pipe between two joints, with no other joint along it.
pub data Segment { id: Text, from: Joint, to: Joint }

pub fn Segment.ends_at(self, joint: Joint) -> Bool { @from == joint or @to == joint }

// The rules refer to a segment by its position in `segments`.
pub data Piping { segments: List<Segment>, boundaries: List<Text> }

pub fn Piping.is_open(self, joint: Joint) -> Bool {
  match joint {
    :junction(_) => true
    :fitting(tag) => not @boundaries.has(tag)
  }
}

pub fn Piping.has(self, segment: Int) -> Bool { 0 <= segment < @segments.size }

// Whether color can pass straight from one segment to another.
pub fn Piping.joins(self, a: Int, b: Int) -> Bool {
  if not (@has(a) and @has(b)) { return false }
  first = @segments[a]
  second = @segments[b]
  (second.ends_at(first.from) and @is_open(first.from))
    or (second.ends_at(first.to) and @is_open(first.to))
}

// Where color passes between two segments that are joined.
pub fn Piping.joint_between(self, a: Int, b: Int) -> Joint {
  require @has(a) and @has(b)
  claim never panics
  claim if @joins(a, b) {
    @segments[a].ends_at(result) and @segments[b].ends_at(result) and @is_open(result)
  }

  first = @segments[a]
  if @segments[b].ends_at(first.from) and @is_open(first.from) { first.from } else { first.to }
}

// Whether the route is one unbroken run of pipe, which passes no boundary.
pub spec fn is_open_route(piping: Piping, route: [Int]) -> Bool {
  route.size > 0
    and (every i in 0..route.size { piping.has(route[i]) })
    and (every i in 1..route.size { piping.joins(route[i - 1], route[i]) })
}

// Every other claim rests on `joins`, so this holds it to the words of the brief.
pub proof fn joins_as_the_brief_says(piping: Piping, a: Int, b: Int, at: Point) {
  require piping.has(a) and piping.has(b)

  spec first = piping.segments[a]
  spec second = piping.segments[b]

  // Color passes through a junction, wherever the boundaries are.
  claim if first.ends_at(:junction(at)) and second.ends_at(:junction(at)) { piping.joins(a, b) }

  // It never passes between pipes that have no end in common.
  claim if not second.ends_at(first.from) and not second.ends_at(first.to) {
    not piping.joins(a, b)
  }

  // Nor does it pass where every end that they share is a boundary.
  claim if piping.joins(a, b) {
    any end in [first.from, first.to] {
      second.ends_at(end) and not (end is :fitting(tag) and piping.boundaries.has(tag))
    }
  }

  // It runs against the flow as readily as with it.
  claim piping.joins(a, b) == piping.joins(b, a)
}
