// Finds the weakest fitting in a section.
import ./coloring { Coloring }
import ./pins { Pressure, Rating }

// A valve at a boundary holds back the gas on both of its sides, so it counts in both sections.
pub fn touches(coloring: Coloring, section: Int, tag: Str) -> Bool {
  spec segments = coloring.piping.segments
  claim result == (any i in 0..segments.size {
    coloring.owner(i) == section and segments[i].ends_at(:fitting(tag))
  })

  for index, segment in coloring.piping.segments {
    if coloring.owner(index) == section and segment.ends_at(:fitting(tag)) { return true }
  }

  false
}

// The answer is some fitting's recorded rating, and no fitting in the section has a lower one.
pub spec fn is_lowest(
  coloring: Coloring,
  section: Int,
  ratings: Map<Text, Rating>,
  answer: Pressure?,
) -> Bool {
  (every tag, rating in ratings {
    if touches(coloring, section, tag) { answer is some(pressure) and pressure <= rating.pressure }
  })
    and (answer is none
      or (any tag, rating in ratings {
        touches(coloring, section, tag) and answer == rating.pressure
      }))
}

pub fn lowest(coloring: Coloring, section: Int, ratings: Map<Text, Rating>) -> Pressure? {
  claim is_lowest(coloring, section, ratings, result)

  var found: Pressure? = none
  for tag, rating in ratings {
    if not touches(coloring, section, tag) { continue }
    if found is some(pressure) and pressure <= rating.pressure { continue }
    found = rating.pressure
  }

  found
}
