// Finds what lies beyond each of a section's boundaries.
import ./coloring { Coloring }

pub type Beyond = section(Int) | unassigned | itself

pub data Border { key tag: Text, beyond: Beyond }

pub fn border(coloring: Coloring, section: Int, tag: Str) -> Border {
  for index, segment in coloring.piping.segments {
    if not segment.ends_at(:fitting(tag)) { continue }
    other = coloring.owner(index) else return Border { tag, beyond: :unassigned }
    if other != section { return Border { tag, beyond: :section(other) } }
  }

  Border { tag, beyond: :itself }
}
