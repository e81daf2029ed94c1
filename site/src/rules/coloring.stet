// How color spreads. Each section has a seed, which is the segment where it was named, and its
// color runs from there until it meets a boundary or another section's color.
import ./piping { Joint, Piping, is_open_route }

// How a color reached a segment: from the segment `previous`, and in `steps` steps from its seed.
data Mark { section: Int, previous: Int, steps: Int }

// A section is known by the position of its seed in `seeds`, which are the ids of segments.
pub type Coloring {
  pub readonly piping: Piping,
  pub readonly seeds: List<Text>,
  marks: List<Mark?>,
}
  claim @marks.size == @piping.segments.size
  claim every i in 0..@marks.size { is_accounted_for(@piping, @seeds, @marks, i) }
  claim every i in 0..@marks.size {
    if @marks[i] is not none { has_spread(@piping, @marks, i) }
  }

// A seed has its own section's color, and any other color came from a neighbor nearer the seed.
spec fn is_accounted_for(piping: Piping, seeds: [Text], marks: [Mark?], segment: Int) -> Bool {
  if seeds.find(piping.segments[segment].id) is some(section) {
    return marks[segment] is some(own) and own.section == section and own.steps == 0
  }

  mark = marks[segment] else return true
  mark.steps > 0
    and 0 <= mark.section < seeds.size
    and piping.joins(mark.previous, segment)
    and marks[mark.previous] is some(before)
    and before.section == mark.section
    and before.steps == mark.steps - 1
}

spec fn has_spread(piping: Piping, marks: [Mark?], from: Int) -> Bool {
  every to in 0..marks.size {
    if piping.joins(from, to) { marks[to] is not none }
  }
}

// All the colors spread at once, a segment at a time. So where a boundary is missing, a segment
// still gets just one color: that of the seed which is the fewest segments away.
pub fn spread(piping: Piping, seeds: [Text]) -> Coloring {
  claim result.piping == piping and result.seeds == seeds
  claim terminates

  var marks = List<Mark?>(), queue = List<Int>()
  for index, segment in piping.segments {
    invariant every i in 0..index { marks[i] is none or queue.has(i) }

    if seeds.find(segment.id) is some(section) {
      marks.push(Mark { section, previous: index, steps: 0 })
      queue.push(index)
    } else {
      marks.push(none)
    }
  }

  while not queue.is_empty() {
    decreases marks.count(it => it is none) + queue.size

    // Each color so far can be followed back to its seed.
    invariant every i in 0..marks.size { is_accounted_for(piping, seeds, marks, i) }
    invariant every i in queue { piping.has(i) and marks[i] is not none }
    invariant every i in 0..marks.size {
      if marks[i] is not none { queue.has(i) or has_spread(piping, marks, i) }
    }

    from = queue.remove(0)
    mark = copy (marks[from] else panic("only a colored segment is queued"))
    onward = Mark { section: mark.section, previous: from, steps: mark.steps + 1 }
    queue.append(color_neighbors(piping, edit marks, onward))
  }

  Coloring { piping, seeds, marks }
}

// Gives the mark to each neighbor of `mark.previous` that has none, and returns those neighbors.
fn color_neighbors(piping: Piping, edit marks: List<Mark?>, mark: Mark) -> List<Int> {
  claim marks.size == old marks.size
  claim marks.count(it => it is none) + result.size == (old marks).count(it => it is none)
  claim every i in result { 0 <= i < marks.size and marks[i] is not none }
  claim every i in 0..marks.size {
    if (old marks)[i] is none and piping.joins(mark.previous, i) {
      marks[i] == mark and result.has(i)
    } else {
      marks[i] == (old marks)[i]
    }
  }

  var reached = List<Int>()
  for to in 0..marks.size {
    if marks[to] is none and piping.joins(mark.previous, to) {
      marks[to] = mark
      reached.push(to)
    }
  }

  reached
}

// The section that a segment belongs to, or none if it's unassigned.
pub fn Coloring.owner(self, segment: Int) -> Int? {
  claim if result is some(section) { 0 <= section < @seeds.size }

  (try @marks.get(segment))?.section
}

pub fn Coloring.members(self, section: Int) -> List<Int> {
  claim every i in result { @piping.has(i) and @owner(i) == section }
  claim every i in 0..@piping.segments.size {
    if @owner(i) == section { result.has(i) }
  }

  var members = List<Int>()
  for segment in 0..@marks.size {
    if @owner(segment) == section { members.push(segment) }
  }

  members
}

pub spec fn Coloring.is_seed(self, segment: Int, section: Int) -> Bool {
  @piping.has(segment) and @seeds.find(@piping.segments[segment].id) == section
}

// Whether a segment got its color from another that ends at this joint. If not, it was named there,
// or its color came from its other end.
pub spec fn Coloring.came_through(self, segment: Int, joint: Joint) -> Bool {
  @marks[segment] is some(mark)
    and mark.steps > 0
    and @piping.segments[mark.previous].ends_at(joint)
}

// The segment that brought this one's color up to one of its joints.
pub fn Coloring.feeder(self, segment: Int, joint: Joint) -> Int {
  proved require @owner(segment) is not none
  claim @owner(result) == @owner(segment)
  claim if @piping.segments[segment].ends_at(joint) { @piping.segments[result].ends_at(joint) }
  claim result == segment or @came_through(segment, joint)
  claim terminates

  var feeder = segment
  loop {
    decreases @marks[feeder]?.steps else 0

    mark = @marks[feeder] else panic("color comes from a colored segment")
    if mark.steps == 0 or not @piping.segments[mark.previous].ends_at(joint) { return feeder }
    feeder = mark.previous
  }
}

// Follows a segment's color back to where its section was named.
pub fn Coloring.route_to_seed(self, segment: Int) -> List<Int> {
  proved require @owner(segment) is not none
  claim is_open_route(@piping, result) and result[0] == segment
  claim @owner(segment) is some(section) and @is_seed(result[result.size - 1], section)
  claim terminates

  var route: List<Int> = [segment]
  loop {
    decreases @marks[route[route.size - 1]]?.steps else 0
    invariant @owner(route[route.size - 1]) == @owner(segment)

    mark = @marks[route[route.size - 1]] else panic("color comes from a colored segment")
    if mark.steps == 0 { return route }
    route.push(mark.previous)
  }
}

// A section always has the segment where it was named, and color never stops short of a boundary.
pub proof fn color_fills_the_pipe(coloring: Coloring, a: Int, b: Int, section: Int) {
  claim if coloring.is_seed(a, section) { coloring.owner(a) == section }
  claim if coloring.owner(a) is not none and coloring.piping.joins(a, b) {
    coloring.owner(b) is not none
  }
}

// However the pipe round a seed is fenced off, its color is never found outside the fence.
pub proof fn color_never_escapes(coloring: Coloring, section: Int, fenced: [Int], segment: Int) {
  require every i in 0..coloring.piping.segments.size {
    if coloring.is_seed(i, section) { fenced.has(i) }
  }

  require every inside in fenced {
    every i in 0..coloring.piping.segments.size {
      if coloring.piping.joins(inside, i) { fenced.has(i) }
    }
  }

  require coloring.owner(segment) == section
  claim fenced.has(segment)
  decreases coloring.marks[segment]?.steps else 0

  if coloring.marks[segment] is some(mark) and mark.steps > 0 {
    color_never_escapes(coloring, section, fenced, mark.previous)
  }
}
