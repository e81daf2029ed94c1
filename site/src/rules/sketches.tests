// Small pipe networks for the tests of the rules.
import ./geometry { Point }
import ./piping { Joint, Piping, Segment }

// There are few joints, so that generated pipes often meet.
pub type JointNumber = Int where 0 <= it <= 9
pub type SegmentNumber = Int where 0 <= it <= 11

// An even number is a junction, and an odd one is a valve with a tag such as "V3".
fn joint(number: Int) -> Joint {
  if number % 2 == 0 { :junction(Point { x: number, y: 0 }) } else { :fitting("V{number}") }
}

// Each segment's id is its position, as text.
pub fn sketch(pipes: [(JointNumber, JointNumber)], boundaries: [JointNumber]) -> Piping {
  var segments = List<Segment>()
  for index, (from, to) in pipes {
    segments.push(Segment { id: "{index}", from: joint(from), to: joint(to) })
  }

  Piping { segments, boundaries: boundaries.map(number => "V{number}") }
}

// A slow model that shares nothing with the rules: how many steps each segment is from `start`.
pub fn distances(
  pipes: [(JointNumber, JointNumber)],
  boundaries: [JointNumber],
  start: Int,
) -> List<Int?> {
  var found = List<Int?>.filled(pipes.size, none)
  if start >= pipes.size { return found }
  found[start] = 0
  for steps in 0..pipes.size {
    for a, near in pipes {
      if found[a] != steps { continue }
      for b, far in pipes {
        meets = [near.0, near.1].any(
          end => (end == far.0 or end == far.1) and (end % 2 == 0 or not boundaries.has(end))
        )
        if meets and found[b] is none { found[b] = steps + 1 }
      }
    }
  }

  found
}
