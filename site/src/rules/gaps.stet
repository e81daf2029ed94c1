// Finds where a missing operating pressure could hide a pressure break. A gap is a connected
// stretch of pipe that has none, whether it's unassigned, out of scope or in a section.
import ./coloring { Coloring }
import ./drawing { Drawing }
import ./floods { Flood, pressure_in }
import ./review { Review }

// The sections that it meets have an operating pressure, and those that it includes have none.
pub data Gap { key segments: List<Int>, meets: List<Int>, includes: List<Int> }

// The gaps that meet two different pressures, or meet any and include named pipe.
pub fn find(drawing: Drawing, review: Review, coloring: Coloring) -> List<Gap> {
  var all = List<Gap>()
  for start in 0..coloring.piping.segments.size {
    if pressure_in(review, coloring, start) is not none { continue }
    if all.any(it => it.segments.has(start)) { continue }
    all.push(gap_at(drawing, review, coloring, start))
  }

  all.filter(it => it.may_hide_break(review))
}

fn gap_at(drawing: Drawing, review: Review, coloring: Coloring, start: Int) -> Gap {
  segments = Flood.gap.reach(drawing, review, coloring, start)
  var gap = Gap { segments, meets: [], includes: [] }
  for position, section in review.sections {
    own = coloring.members(position)
    if section.operating_pressure is none {
      if own.any(i => segments.has(i)) { gap.includes.push(position) }
    } else if own.any(b => segments.any(a => Flood.gap.crosses(drawing, review, coloring, a, b))) {
      gap.meets.push(position)
    }
  }

  gap
}

fn Gap.may_hide_break(self, review: Review) -> Bool {
  pressures = @meets.map(position => review.sections[position].operating_pressure)
  pressures.any(it => it != pressures[0] or not @includes.is_empty())
}

pub fn Gap.sections(self) -> List<Int> { (@meets + @includes).sorted() }
