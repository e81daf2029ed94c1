// Works out the strokes of the highlighter, so that color is seen to run outward from each seed.
import ../rules/coloring { Coloring }
import ../rules/station { alder_fen }
import ./paths

// `lead` is how much newly colored pipe the color has to run along before it gets here.
pub data Stroke { path: Text, length: Int, lead: Int }

pub fn stroke(before: Coloring, after: Coloring, segment: Int) -> Stroke? {
  if after.owner(segment) is none { return none }
  route = after.route_to_seed(segment)
  pipe = alder_fen.pipes[segment]
  entrance = if route.size > 1 {
    after.piping.joint_between(segment, route[1])
  } else {
    pipe.segment.from
  }

  var lead = 0
  for earlier in route[1..] {
    if seed_of(before, earlier) == seed_of(after, earlier) { break }
    lead += alder_fen.pipes[earlier].length()
  }

  Stroke { path: paths.through(paths.points_from(segment, entrance)), length: pipe.length(), lead }
}

fn seed_of(coloring: Coloring, segment: Int) -> Str? { coloring.seeds[try coloring.owner(segment)] }
