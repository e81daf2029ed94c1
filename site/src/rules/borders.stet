// Finds what lies beyond each of a section's boundaries.
import ./coloring { Coloring }

pub type Beyond = section(Int) | unassigned | itself

pub data Border { key tag: Text, beyond: Beyond }

// What's beyond has pipe that ends at the fitting, and is the section itself only if nothing else
// has.
pub spec fn is_true(coloring: Coloring, section: Int, it: Border) -> Bool {
  segments = coloring.piping.segments
  match it.beyond {
    :section(other) => other != section
      and (any i, segment in segments {
        segment.ends_at(:fitting(it.tag)) and coloring.owner(i) == other
      })
    :unassigned => any i, segment in segments {
      segment.ends_at(:fitting(it.tag)) and coloring.owner(i) is none
    }
    :itself => every i, segment in segments {
      if segment.ends_at(:fitting(it.tag)) { coloring.owner(i) == section }
    }
  }
}

pub fn border(coloring: Coloring, section: Int, tag: Str) -> Border {
  claim result.tag == tag and is_true(coloring, section, result)

  for index, segment in coloring.piping.segments {
    if not segment.ends_at(:fitting(tag)) { continue }
    other = coloring.owner(index) else return Border { tag, beyond: :unassigned }
    if other != section { return Border { tag, beyond: :section(other) } }
  }

  Border { tag, beyond: :itself }
}
