// Lists the pipe that no color has reached.
import ./coloring { Coloring, spread }

// The branch has some pipe, and none of it is in a section.
pub spec fn is_bare(coloring: Coloring, branch: [Int]) -> Bool {
  branch.size > 0
    and (every segment in branch {
      coloring.piping.has(segment) and coloring.owner(segment) is none
    })
}

// Each branch is a connected piece of unassigned pipe, which could be named as one section.
pub fn unassigned(coloring: Coloring) -> List<List<Int>> {
  // A segment that's in a section is in no branch, and any other is in exactly one.
  claim every segment in 0..coloring.piping.segments.size {
    result.count(branch => branch.has(segment))
      == if coloring.owner(segment) is none { 1 } else { 0 }
  }

  claim every branch in result { is_bare(coloring, branch) }

  count = coloring.piping.segments.size
  var is_waiting = List.filled_by(count, segment => coloring.owner(segment) is none)
  var branches = List<List<Int>>()
  for start in 0..count {
    invariant every i in 0..start { not is_waiting[i] }
    invariant every i in 0..count {
      if is_waiting[i] { coloring.owner(i) is none }
    }

    invariant every i in 0..count {
      branches.count(branch => branch.has(i))
        == if coloring.owner(i) is none and not is_waiting[i] { 1 } else { 0 }
    }

    if is_waiting[start] { branches.push(take_branch(coloring, start, edit is_waiting)) }
  }

  branches
}

// Takes the waiting segments that a color would reach from `start`.
fn take_branch(coloring: Coloring, start: Int, edit is_waiting: List<Bool>) -> List<Int> {
  require 0 <= start < is_waiting.size
  claim is_waiting.size == old is_waiting.size and not is_waiting[start]
  claim every i in result { 0 <= i < is_waiting.size }
  claim every i in 0..is_waiting.size {
    if result.has(i) {
      (old is_waiting)[i] and not is_waiting[i]
    } else {
      is_waiting[i] == (old is_waiting)[i]
    }
  }

  trial = spread(coloring.piping, [coloring.piping.segments[start].id])
  var branch = List<Int>()
  for segment in 0..is_waiting.size {
    if is_waiting[segment] and trial.owner(segment) is not none {
      is_waiting[segment] = false
      branch.push(segment)
    }
  }

  branch
}
