// Lists the pipe that no color has reached, and that nobody has set aside.
import ./coloring { Coloring, spread }
import ./scope { Exclusion }

// The branch has some pipe, and none of it is in a section.
pub spec fn is_bare(coloring: Coloring, branch: [Int]) -> Bool {
  branch.size > 0
    and (every segment in branch {
      coloring.piping.has(segment) and coloring.owner(segment) is none
    })
}

pub spec fn is_left(coloring: Coloring, exclusions: [Exclusion], segment: Int) -> Bool {
  coloring.owner(segment) is none
    and not (any it in exclusions { it.segments.has(coloring.piping.segments[segment].id) })
}

// Each branch is the unassigned pipe that one new section would get.
pub fn unassigned(coloring: Coloring, exclusions: [Exclusion]) -> List<List<Int>> {
  // A segment that's in a section or set aside is in no branch, and any other is in exactly one.
  claim every segment in 0..coloring.piping.segments.size {
    result.count(branch => branch.has(segment))
      == if is_left(coloring, exclusions, segment) { 1 } else { 0 }
  }

  claim every branch in result { is_bare(coloring, branch) }

  count = coloring.piping.segments.size
  var is_waiting = List.filled_by(
    count,
    segment => coloring.owner(segment) is none
      and not scope.covers(exclusions, coloring.piping.segments[segment].id),
  )
  var branches = List<List<Int>>()
  for start in 0..count {
    invariant every i in 0..start { not is_waiting[i] }
    invariant every i in 0..count {
      if is_waiting[i] { is_left(coloring, exclusions, i) }
    }

    invariant every i in 0..count {
      branches.count(branch => branch.has(i))
        == if is_left(coloring, exclusions, i) and not is_waiting[i] { 1 } else { 0 }
    }

    if is_waiting[start] { branches.push(take_branch(coloring, start, edit is_waiting)) }
  }

  branches
}

// Takes the waiting segments that a color would reach from `start`.
fn take_branch(coloring: Coloring, start: Int, edit is_waiting: List<Bool>) -> List<Int> {
  require 0 <= start < is_waiting.size
  claim is_waiting.size == old is_waiting.size and not is_waiting[start]
  claim every i in result { 0 <= i < is_waiting.size }
  claim every i in 0..is_waiting.size {
    if result.has(i) {
      (old is_waiting)[i] and not is_waiting[i]
    } else {
      is_waiting[i] == (old is_waiting)[i]
    }
  }

  trial = spread(coloring.piping, [coloring.piping.segments[start].id])
  var branch = List<Int>()
  for segment in 0..is_waiting.size {
    if is_waiting[segment] and trial.owner(segment) is not none {
      is_waiting[segment] = false
      branch.push(segment)
    }
  }

  branch
}
