// Pipe that the meeting has set aside, because another review covers it.
import json { Json }

pub const longest_reason = 200

pub type Reason = Text where not it.is_blank() and it.char_count() <= longest_reason

// The ids of the segments that a branch had when it was set aside.
pub data Exclusion { segments: List<Text>, reason: Reason }

pub Exclusion is Json

pub fn covers(exclusions: [Exclusion], id: Str) -> Bool { exclusions.any(it => it.segments.has(id)) }

// Whether no segment has two reasons.
pub fn are_apart(exclusions: [Exclusion]) -> Bool {
  exclusions.all(it => it.segments.all(id => exclusions.count(other => other.segments.has(id)) == 1))
}
