import ./coloring { spread }
import ./sketches { JointNumber, SegmentNumber, distances, sketch }

// A main line runs through the valve V1, and a bypass goes round that through V3.
const looped: List<(JointNumber, JointNumber)> = [(0, 2), (2, 1), (1, 4), (4, 6), (2, 3), (3, 4)]

fn routes(boundaries: [JointNumber], seeds: [Text]) -> List<List<Int>> {
  find(spread(sketch(looped, boundaries), seeds)).map(bypass => bypass.route)
}

test "a bypass round a boundary is traced from one seed to the other" {
  expect routes([1], ["0", "3"]) == [[0, 4, 5, 3]]
  expect routes([1], ["3", "0"]) == [[3, 5, 4, 0]]
}

test "each of two open routes is reported" {
  expect routes([], ["0", "3"]) == [[0, 1, 2, 3], [0, 4, 5, 3]]
}

test "a second boundary closes the bypass" { expect routes([1, 3], ["0", "3"]).is_empty() }

test "a loop inside one section isn't a bypass" { expect routes([1], ["0"]).is_empty() }

test "colors that meet at a junction are reported once, without its side branch" {
  coloring = spread(sketch([(2, 5), (1, 2), (2, 3)], []), ["1", "2"])
  expect find(coloring).map(bypass => bypass.route) == [[1, 2]]
}

test "a section has a bypass exactly when its seed can reach another" (
  pipes: List<(JointNumber, JointNumber)>,
  boundaries: List<JointNumber>,
  chosen: Set<SegmentNumber>,
) {
  var seeds = List<Int>()
  for seed in chosen {
    if seed < pipes.size { seeds.push(seed) }
  }

  found = find(spread(sketch(pipes, boundaries), seeds.map(seed => "{seed}")))
  for section, seed in seeds {
    steps = distances(pipes, boundaries, seed)
    is_joined = seeds.any(other => other != seed and steps[other] is not none)
    expect found.any(bypass => bypass.involves(section)) == is_joined
  }
}
