// What a section's worksheet says. The printed one and the CSV file are both made from this.
import csv
import ../rules/breaks { Break }
import ../rules/drawing { Drawing }
import ../rules/pins { barg }
import ../rules/review { Review }
import ../rules/station
import ../rules/summary { Summary }
import ../rules/survey { Survey }
import ../wording
import ./listings {
  Listing, Topic, listing_on, lists_breaks, lists_concerns, lists_items, lists_reasons,
}

pub data Fact { label: Text, text: Text, is_warning: Bool = false }
pub data Worksheet { title: Text, facts: List<Fact>, listings: List<Listing> }

const capacity = Fact {
  label: "Relief capacity",
  text: "Not checked. A relief valve or vent that protects a break may be too small for the flow.",
}

pub fn Worksheet.new(survey: Survey, summary: Summary) -> Worksheet {
  claim every i in 1..result.listings.size {
    Int(result.listings[i - 1].topic) < Int(result.listings[i].topic)
  }

  // No bypass, pressure break, gap, concern or fitting of the section is left off its worksheet.
  claim any it in result.listings { it.topic == :bypasses and it.rows.size == summary.links.size }
  claim any it in result.listings { it.topic == :breaks and lists_breaks(it, summary.breaks) }
  claim any it in result.listings {
    it.topic == :concerns and lists_concerns(it, summary.concerns)
  }

  claim any it in result.listings { it.topic == :fittings and lists_items(it, summary.items) }
  claim if summary.unchecked_gaps.is_empty() {
    every it in result.listings { it.topic != :gaps }
  } else {
    any it in result.listings {
      it.topic == :gaps and it.rows.size == summary.unchecked_gaps.size
    }
  }

  // Pipe that's out of scope has its reason on every worksheet. With none, there's no such table.
  claim if survey.asides.is_empty() {
    every it in result.listings { it.topic != :asides }
  } else {
    any it in result.listings { it.topic == :asides and lists_reasons(it, survey.asides) }
  }

  Worksheet {
    title: summary.title(),
    facts: rating_facts(survey, summary) + extent_facts(survey, summary) + [capacity],
    listings: Topic.all
      .map(topic => listing_on(survey, summary, topic))
      .filter(it => it.topic.is_always_shown or not it.rows.is_empty()),
  }
}

// No boundary between two operating pressures is missing from the worksheet of either section.
pub proof fn a_break_is_on_both_sheets(drawing: Drawing, review: Review, at: Break, position: Int) {
  require position == at.high.section or position == at.low.section
  claim if Survey(drawing, review) returns survey
      and survey.breaks.has(at)
      and Worksheet(survey, survey.summaries[position]) returns worksheet {
    any it in worksheet.listings {
      it.topic == :breaks and (any row in it.rows { row.has(at.tag) and row.has(at.verdict.label) })
    }
  }

  if Survey(drawing, review) returns survey and survey.breaks.has(at) {
    prove survey.summaries[position].breaks.has(at)
  }
}

fn rating_facts(survey: Survey, summary: Summary) -> List<Fact> {
  section = summary.section
  lowest = summary.lowest.map(pressure => "{barg(pressure)} at {wording.lowest_tags(summary)}")
  var facts: List<Fact> = [
    Fact { label: "Status", text: summary.status.label },
    Fact {
      label: "Design intent",
      text: if section.intent.is_blank() { "Not recorded" } else { section.intent },
    },
    Fact { label: "Operates at", text: section.operating_pressure.map(barg) else "Not recorded" },
    Fact { label: "Lowest rating", text: lowest else "Not recorded" },
  ]
  if wording.revisions(summary) is some(text) {
    facts.push(Fact { label: summary.status.label, text, is_warning: true })
  }

  for text in wording.warnings(summary) {
    facts.push(Fact { label: "Warning", text, is_warning: true })
  }

  for text in wording.cautions(survey, summary) { facts.push(Fact { label: "Caution", text }) }
  facts
}

// Every worksheet lists the unassigned pipe, so that no segment is missing from a full set.
fn extent_facts(survey: Survey, summary: Summary) -> List<Fact> {
  var facts: List<Fact> = [
    Fact { label: "Pipe segments", text: wording.segment_ids(summary.segments) },
  ]
  if summary.status == :grown {
    facts.push(Fact {
      label: "Gained since review",
      text: wording.segment_ids(summary.unreviewed),
      is_warning: true,
    })
  }

  unassigned = survey.unassigned
    .map(branch => "{wording.services(branch)} ({wording.segment_ids(branch)})")
    .join("; ")
  facts.push(Fact {
    label: "Unassigned in station",
    text: if unassigned.is_empty() { "None" } else { unassigned },
  })

  facts
}

pub fn Worksheet.to_csv(self) -> Text {
  var out = csv.Writer.for_people(',')
  out.write_row(["Section", @title])
  out.write_row(["Drawing", "{station.drawing_number} {station.title}"])
  for fact in @facts { out.write_row([fact.label, fact.text]) }
  for listing in @listings {
    out.write_row(["", ""])
    out.write_row([listing.topic.title, if listing.rows.is_empty() { "None" } else { "" }])
    if not listing.rows.is_empty() { out.write_row(listing.columns.map(it => it.heading)) }
    for row in listing.rows { out.write_row(row) }
  }

  // Excel needs the byte-order mark to read the file as UTF-8.
  "\u{feff}{out.take_text()}"
}
