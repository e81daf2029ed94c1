// Finds what lies beyond each of a section's boundaries, and the boundaries that divide nothing.
import ./branches
import ./coloring { Coloring }
import ./drawing { Drawing }
import ./piping { Joint }
import ./scope { Exclusion }

pub type Beyond = section(Int) | unassigned | out_of_scope | itself

pub data Border { key tag: Text, beyond: Beyond }

// What's beyond has pipe that ends at the fitting, and is the section itself only if nothing else
// has.
pub spec fn is_true(coloring: Coloring, exclusions: [Exclusion], section: Int, it: Border) -> Bool {
  segments = coloring.piping.segments
  match it.beyond {
    :section(other) => other != section
      and (any i, segment in segments {
        segment.ends_at(:fitting(it.tag)) and coloring.owner(i) == other
      })
    :unassigned => any i, segment in segments {
      segment.ends_at(:fitting(it.tag)) and branches.is_left(coloring, exclusions, i)
    }
    :out_of_scope => any i, segment in segments {
      segment.ends_at(:fitting(it.tag)) and scope.is_out_of_scope(coloring, exclusions, i)
    }
    :itself => every i, segment in segments {
      if segment.ends_at(:fitting(it.tag)) { coloring.owner(i) == section }
    }
  }
}

pub fn border(coloring: Coloring, exclusions: [Exclusion], section: Int, tag: Str) -> Border {
  claim result.tag == tag and is_true(coloring, exclusions, section, result)

  for index, segment in coloring.piping.segments {
    if not segment.ends_at(:fitting(tag)) { continue }
    other = coloring.owner(index) else {
      is_set_aside = scope.covers(exclusions, segment.id)
      return Border { tag, beyond: if is_set_aside { :out_of_scope } else { :unassigned } }
    }

    if other != section { return Border { tag, beyond: :section(other) } }
  }

  Border { tag, beyond: :itself }
}

// A boundary that has the same section on both sides, because its color found a way round.
pub data IdleBoundary { key tag: Text, sides: List<Int> }

pub fn idle_boundaries(drawing: Drawing, coloring: Coloring) -> List<IdleBoundary> {
  var found = List<IdleBoundary>()
  for fitting in drawing.fittings.filter(it => coloring.piping.boundaries.has(it.tag)) {
    joint = Joint.fitting(fitting.tag)
    before = coloring.piping.segments.find_where(it => it.to == joint) else continue
    after = coloring.piping.segments.find_where(it => it.from == joint) else continue
    if coloring.owner(before) is some(section) and coloring.owner(after) == section {
      found.push(IdleBoundary { tag: fitting.tag, sides: [before, after] })
    }
  }

  found
}
