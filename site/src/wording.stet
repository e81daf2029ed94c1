// Sentences that the panel, the printed worksheet and the downloaded one all share.
import ./rules/borders { Border }
import ./rules/breaks { Break, Device }
import ./rules/gaps { Gap }
import ./rules/links { Link }
import ./rules/pins { Pressure, barg, figure }
import ./rules/sign_offs { Revision }
import ./rules/station { alder_fen }
import ./rules/summary { Summary }
import ./rules/survey { Survey }

// As in "A, B and C".
pub fn listed(words: [Text]) -> Text {
  last = words.last() else return "None"
  if words.size == 1 { last } else { "{words[..words.size - 1].join(", ")} and {last}" }
}

expect [listed([]), listed(["A"]), listed(["A", "B", "C"])] == ["None", "A", "A, B and C"]

pub fn lowest_tags(summary: Summary) -> Text { listed(summary.tags_where(item => item.is_lowest)) }

// The reasons not to take a section's lowest rating as the last word.
pub fn cautions(survey: Survey, summary: Summary) -> List<Text> {
  var found = List<Text>()
  unrated = summary.unrated_count()
  if unrated > 0 and summary.lowest is not none {
    found.push(
      "{unrated.with_noun("fitting has", "fittings have")} no rating yet, and may be weaker."
    )
  }

  for position, other in survey.summaries {
    is_joined = summary.links.any(link => link.is_open and link.sections.has(position))
    if not is_joined or other.number == summary.number { continue }
    lowest = other.lowest.map(barg) else "not recorded"
    found.push("It's open to {other.title()}, whose lowest rating is {lowest}.")
  }

  found
}

// What's rated below a section's operating pressure, on its own pipe and then beyond it.
pub fn warnings(summary: Summary) -> List<Text> {
  operates = "Operates at {barg(summary.section.operating_pressure else return [])}"
  var found = List<Text>()
  if summary.is_underrated() and summary.lowest is some(lowest) {
    found.push("{operates}, above the {barg(lowest)} recorded for {lowest_tags(summary)}.")
  }

  if summary.exposure is some(it) {
    found.push("{operates}, and is open to pipe rated {barg(it.rating)} at {listed(it.tags)}.")
  }

  found
}

// What has changed, if the section is "Changed since review".
pub fn revisions(summary: Summary) -> Text? {
  if summary.status != :changed { return none }
  summary.revisions.map(revision_sentence).join(" ")
}

fn revision_sentence(revision: Revision) -> Text {
  match revision {
    :operating_pressure(from, to) => "Operating pressure went {from_and_to(from, to)}."
    :rating(tag, from, to) => "{tag} went {from_and_to(from, to)}."
    :threats(tags) => "Its pipe is now at risk from {unprotected_breaks(tags)}."
  }
}

pub fn unprotected_breaks(tags: [Text]) -> Text {
  "the unprotected {if tags.size == 1 { "break" } else { "breaks" }} at {listed(tags)}"
}

fn from_and_to(from: Pressure?, to: Pressure?) -> Text {
  before = from.map(it => if to is none { barg(it) } else { figure(it) })
  "from {before else "not recorded"} to {to.map(barg) else "not recorded"}"
}

pub fn beyond(survey: Survey, border: Border) -> Text {
  match border.beyond {
    :section(position) => {
      other = survey.summaries[position]
      pressure = other.section.operating_pressure.map(it => "at {barg(it)}")
      "{other.title()}, {pressure else "with no operating pressure recorded"}"
    }
    :unassigned => "Unassigned pipe"
    :out_of_scope => "Pipe that's out of scope"
    :itself => "This section itself"
  }
}

// What a complete review has been through.
pub fn every_pipe(survey: Survey) -> Str {
  if survey.asides.is_empty() { "Every pipe" } else { "Every pipe in scope" }
}

pub fn link_title(link: Link) -> Text {
  if link.bypass_lines.is_empty() { "Missing boundary" } else { listed(link.bypass_lines) }
}

pub fn link_detail(link: Link) -> Text {
  tags = listed(link.gates.map(gate => gate.tag))
  if not link.is_open {
    "It has a boundary at {tags}, and joins these sections whenever it's in use."
  } else if link.gates.is_empty() {
    "No valve or flange lies between the pipes where these were named, so remove one of them."
  } else {
    "Joined through {tags}, with no boundary on the way."
  }
}

pub const unchecked = "Not checked as a pressure break"

// Calls a gap after the sections that it includes, if it has any.
pub fn gap_name(survey: Survey, gap: Gap) -> Text {
  if gap.includes.is_empty() { return services(gap.segments) }
  listed(gap.includes.map(position => survey.summaries[position].section.name))
}

pub fn pressures_met(survey: Survey, gap: Gap) -> Text {
  listed(gap.meets.map(position => {
    met = survey.summaries[position]
    pressure = met.section.operating_pressure else panic("a gap meets only pipe with a pressure")
    "{met.title()} at {barg(pressure)}"
  }))
}

pub fn devices(at: Break) -> Text { listed(at.devices.map(device)) }

fn device(it: Device) -> Text {
  if it.set_point is some(pressure) { "{it.tag} (set at {barg(pressure)})" } else { it.tag }
}

pub fn limit(at: Break) -> Text? {
  at.risk.limit.map(pressure => "{barg(pressure)} at {listed(at.risk.weakest)}")
}

// Calls some pipe after the line of its longest segment.
pub fn services(segments: [Int]) -> Text {
  main = alder_fen.line_of(alder_fen.longest(segments)).service
  others = Set.of(segments.map(segment => alder_fen.pipes[segment].line)).size - 1
  if segments.size == alder_fen.pipes.size { return "The whole station" }
  if others == 0 { main } else { "{main} and {others.with_noun("more line", "more lines")}" }
}

// Lists segments in order, and shortens a run along one line, as in "G-100.1–3, G-101.2".
pub fn segment_ids(segments: [Int]) -> Text {
  var runs = List<Text>(), start = 0
  for at, segment in segments {
    pipe = alder_fen.pipes[segment]
    if segments.get(at + 1) == segment + 1 and alder_fen.pipes[segment + 1].line == pipe.line {
      continue
    }

    first = alder_fen.pipes[segments[start]].segment.id
    (_, place) = pipe.segment.id.cut('.')
    runs.push(if at > start and place is some(last) { "{first}–{last}" } else { first })
    start = at + 1
  }

  runs.join(", ")
}

expect segment_ids([0, 1, 2, 5, 6, 7]) == "G-100.1–3, G-100.6, G-101.1–2"
