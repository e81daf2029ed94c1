import ./sketches { JointNumber, SegmentNumber, distances, sketch }

test "color takes every branch of a junction, and stops at a boundary" {
  piping = sketch([(1, 2), (2, 3), (5, 2), (3, 4), (5, 6)], [3])
  expect spread(piping, ["0"]).members(0) == [0, 1, 2, 4]
}

test "with no section, nothing is colored" {
  expect spread(sketch([(1, 2)], []), []).owner(0) is none
}

test "two colors with no boundary between them share the pipe" {
  coloring = spread(sketch([(0, 1), (1, 2), (2, 3), (3, 4)], []), ["3", "0"])
  expect coloring.members(0) == [2, 3] and coloring.members(1) == [0, 1]
}

test "a route leads back round a boundary to the seed" {
  coloring = spread(sketch([(0, 1), (1, 2), (0, 3), (3, 2)], [1]), ["0"])
  expect coloring.route_to_seed(1) == [1, 3, 2, 0]
}

test "a segment belongs to a nearest seed, or to none if none can reach it" (
  pipes: List<(JointNumber, JointNumber)>,
  boundaries: List<JointNumber>,
  seeds: List<SegmentNumber>,
) {
  coloring = spread(sketch(pipes, boundaries), seeds.map(seed => "{seed}"))
  from_seeds = seeds.map(seed => distances(pipes, boundaries, seed))
  for segment in 0..pipes.size {
    nearest = from_seeds.filter_map(steps => steps[segment]).min()
    expect (coloring.owner(segment) is none) == (nearest is none)
    if coloring.owner(segment) is some(section) { expect from_seeds[section][segment] == nearest }
  }
}
