// Pipe that the meeting has set aside, because another review covers it. Pipe that no section has
// is either out of scope or unassigned, and never both.
import json { Json }
import ./coloring { Coloring }
import ./piping { Joint }
import ./ratings

pub const longest_reason = 200

pub type Reason = Text where not it.is_blank() and it.char_count() <= longest_reason

// The ids of the segments that a branch had when it was set aside.
pub data Exclusion { segments: List<Text>, reason: Reason }

pub Exclusion is Json

pub fn covers(exclusions: [Exclusion], id: Str) -> Bool {
  exclusions.any(it => it.segments.has(id))
}

// Whether no segment has two reasons.
pub fn are_apart(exclusions: [Exclusion]) -> Bool {
  exclusions.all(
    it => it.segments.all(id => exclusions.count(other => other.segments.has(id)) == 1)
  )
}

// The pipe that's out of scope for one reason, which is as much of it as no section has.
pub data Aside { key segments: List<Int>, exclusion: Exclusion }

pub spec fn excludes(coloring: Coloring, exclusion: Exclusion, segment: Int) -> Bool {
  coloring.piping.has(segment)
    and coloring.owner(segment) is none
    and exclusion.segments.has(coloring.piping.segments[segment].id)
}

pub spec fn is_out_of_scope(coloring: Coloring, exclusions: [Exclusion], segment: Int) -> Bool {
  any it in exclusions { excludes(coloring, it, segment) }
}

// Each segment that was set aside and has no section is listed with the reason that it was given,
// and no other is listed.
pub spec fn reports_all(coloring: Coloring, exclusions: [Exclusion], found: [Aside]) -> Bool {
  (every exclusion in exclusions {
    every i in 0..coloring.piping.segments.size {
      if excludes(coloring, exclusion, i) {
        any it in found { it.exclusion == exclusion and it.segments.has(i) }
      }
    }
  })
    and (every it in found {
      exclusions.has(it.exclusion)
        and it.segments.size > 0
        and (every i in it.segments { excludes(coloring, it.exclusion, i) })
    })
}

pub fn asides(coloring: Coloring, exclusions: [Exclusion]) -> List<Aside> {
  claim reports_all(coloring, exclusions, result)
  claim every i in 0..coloring.piping.segments.size {
    result.count(it => it.segments.has(i)) == exclusions.count(it => excludes(coloring, it, i))
  }

  var found = List<Aside>()
  for exclusion in exclusions {
    segments = bare_pipe(coloring, exclusion)
    if not segments.is_empty() { found.push(Aside { segments, exclusion }) }
  }

  found
}

fn bare_pipe(coloring: Coloring, exclusion: Exclusion) -> List<Int> {
  claim every i: Int { result.has(i) == excludes(coloring, exclusion, i) }

  var found = List<Int>()
  for index, segment in coloring.piping.segments {
    if coloring.owner(index) is none and exclusion.segments.has(segment.id) { found.push(index) }
  }

  found
}

// Where a fitting and its pins are listed.
pub type Placement = in_section | unassigned | out_of_scope

// A fitting is in a section if any of its pipe is, and is out of scope only if all of its pipe is.
pub fn placement(coloring: Coloring, exclusions: [Exclusion], tag: Str) -> Placement {
  claim (result == :in_section)
    == (any position in 0..coloring.seeds.size { ratings.touches(coloring, position, tag) })
  claim (result == :out_of_scope) == (every i, segment in coloring.piping.segments {
    if segment.ends_at(:fitting(tag)) { is_out_of_scope(coloring, exclusions, i) }
  })

  joint = Joint.fitting(tag)
  var has_unassigned_pipe = false
  for index, segment in coloring.piping.segments {
    if not segment.ends_at(joint) { continue }
    if coloring.owner(index) is some(position) {
      prove 0 <= position < coloring.seeds.size and ratings.touches(coloring, position, tag)
      return :in_section
    }

    if not covers(exclusions, segment.id) { has_unassigned_pipe = true }
  }

  if has_unassigned_pipe { :unassigned } else { :out_of_scope }
}
