// Pipe that the meeting has set aside, because another review covers it.
import json { Json }
import ./coloring { Coloring }

pub const longest_reason = 200

pub type Reason = Text where not it.is_blank() and it.char_count() <= longest_reason

// The ids of the segments that a branch had when it was set aside.
pub data Exclusion { segments: List<Text>, reason: Reason }

pub Exclusion is Json

pub fn covers(exclusions: [Exclusion], id: Str) -> Bool { exclusions.any(it => it.segments.has(id)) }

// Whether no segment has two reasons.
pub fn are_apart(exclusions: [Exclusion]) -> Bool {
  exclusions.all(it => it.segments.all(id => exclusions.count(other => other.segments.has(id)) == 1))
}

// The pipe that's out of scope for one reason, which is as much of it as no section has.
pub data Aside { key segments: List<Int>, exclusion: Exclusion }

pub fn out_of_scope(coloring: Coloring, exclusions: [Exclusion]) -> List<Aside> {
  var found = List<Aside>()
  for exclusion in exclusions {
    segments = bare_pipe(coloring, exclusion)
    if not segments.is_empty() { found.push(Aside { segments, exclusion }) }
  }

  found
}

fn bare_pipe(coloring: Coloring, exclusion: Exclusion) -> List<Int> {
  var found = List<Int>()
  for index, segment in coloring.piping.segments {
    if coloring.owner(index) is none and exclusion.segments.has(segment.id) { found.push(index) }
  }

  found
}
