// What a section's worksheet says. The printed sheet and the CSV file are both made from this.
import csv
import ../rules/breaks { Break }
import ../rules/drawing { Drawing }
import ../rules/gaps { Gap }
import ../rules/links { Link }
import ../rules/pins { Concern, barg, figure }
import ../rules/review { Review }
import ../rules/scope { Aside }
import ../rules/sectionless { Pins }
import ../rules/station
import ../rules/summary { Item, Summary }
import ../rules/survey { Survey }
import ../wording

pub data Fact { label: Text, text: Text, is_warning: Bool = false }
pub data Listing { key title: Text, headings: List<Text>, rows: List<List<Text>> }
pub data Worksheet { title: Text, facts: List<Fact>, listings: List<Listing> }

// The headings of the columns that can have text that someone typed, such as a section's name.
pub const typed_columns: List<Text> = [
  "Joins",
  "From",
  "To",
  "No operating pressure in",
  "Meets",
  "Concern",
  "Action by",
  "Beyond it",
  "Reason",
]

const capacity = Fact {
  label: "Relief capacity",
  text: "Not checked. A relief valve or vent that protects a break may be too small for the flow.",
}

pub fn Worksheet.new(survey: Survey, summary: Summary) -> Worksheet {
  // No bypass, pressure break, gap, concern or fitting of the section is left off its sheet.
  spec next = if summary.unchecked_gaps.is_empty() { 2 } else { 3 }
  claim result.listings.size >= next + 2
  claim result.listings[0].title == "Bypasses"
    and result.listings[0].rows.size == summary.links.size
  claim result.listings[1].title == "Pressure breaks"
    and lists_breaks(result.listings[1], summary.breaks)
  claim if summary.unchecked_gaps.size > 0 {
    result.listings[2].title == wording.unchecked
      and result.listings[2].rows.size == summary.unchecked_gaps.size
  }

  claim result.listings[next].title == "Concerns"
    and lists_concerns(result.listings[next], summary.concerns)
  claim result.listings[next + 1].title == "Fittings"
    and lists_items(result.listings[next + 1], summary.items)

  // Pipe that's out of scope has its reason on every sheet. With none, there's no such table.
  claim if survey.asides.is_empty() {
    every listing in result.listings { listing.title != "Out of scope" }
  } else {
    result.listings.last() is some(last)
      and last.title == "Out of scope"
      and lists_reasons(last, survey.asides)
  }

  var listings: List<Listing> = [
    Listing {
      title: "Bypasses",
      headings: ["Route", "Joins", "Detail"],
      rows: summary.links.map(link => link_row(survey, link)),
    },
    Listing {
      title: "Pressure breaks",
      headings: [
        "Tag", "From", "To", "High pressure", "Verdict", "Protected by", "Limit", "Unrated",
      ],
      rows: summary.breaks.map(it => break_row(survey, it)),
    },
    concern_listing("Concerns", summary.concerns),
    item_listing("Fittings", summary.items),
    Listing {
      title: "Boundaries",
      headings: ["Tag", "Beyond it"],
      rows: summary.borders.map(it => [it.tag, wording.beyond(survey, it)]),
    },
  ]
  gaps = summary.unchecked_gaps
  if not gaps.is_empty() {
    listings.insert(2, Listing {
      title: wording.unchecked,
      headings: ["No operating pressure in", "Pipe segments", "Meets"],
      rows: gaps.map(it => gap_row(survey, it)),
    })
  }

  set_points = set_point_listing("Set points", summary.items)
  if not set_points.rows.is_empty() { listings.push(set_points) }
  listings.append(sectionless_listings(survey.unassigned_pins, "unassigned pipe"))
  listings.append(sectionless_listings(survey.out_of_scope_pins, "pipe that's out of scope"))
  if not survey.asides.is_empty() {
    listings.push(Listing {
      title: "Out of scope",
      headings: ["Branch", "Pipe segments", "Reason"],
      rows: survey.asides.map(aside_row),
    })
  }

  Worksheet {
    title: summary.title(),
    facts: rating_facts(survey, summary) + extent_facts(survey, summary) + [capacity],
    listings,
  }
}

// No boundary between two operating pressures is missing from the sheet of either section.
pub proof fn a_break_is_on_both_sheets(drawing: Drawing, review: Review, at: Break, position: Int) {
  require position == at.high.section or position == at.low.section
  claim if Survey(drawing, review) returns survey
      and survey.breaks.has(at)
      and Worksheet(survey, survey.summaries[position]) returns sheet {
    any row in sheet.listings[1].rows { row.has(at.tag) and row.has(at.verdict.label) }
  }
}

pub spec fn lists_breaks(listing: Listing, breaks: [Break]) -> Bool {
  listing.rows.size == breaks.size
    and (every i, row in listing.rows {
      row.has(breaks[i].tag) and row.has(breaks[i].verdict.label)
    })
}

pub spec fn lists_concerns(listing: Listing, concerns: [Concern]) -> Bool {
  listing.rows.size == concerns.size
    and (every i, row in listing.rows { row.has(concerns[i].tag) and row.has(concerns[i].text) })
}

pub spec fn lists_reasons(listing: Listing, asides: [Aside]) -> Bool {
  listing.rows.size == asides.size
    and (every i, row in listing.rows { row.has(asides[i].exclusion.reason) })
}

pub spec fn lists_items(listing: Listing, items: [Item]) -> Bool {
  listing.rows.size == items.size
    and (every i, row in listing.rows { row.has(items[i].fitting.tag) })
}

fn rating_facts(survey: Survey, summary: Summary) -> List<Fact> {
  section = summary.section
  lowest = summary.lowest.map(pressure => "{barg(pressure)} at {wording.lowest_tags(summary)}")
  var facts: List<Fact> = [
    Fact { label: "Status", text: summary.status.label },
    Fact {
      label: "Design intent",
      text: if section.intent.is_blank() { "Not recorded" } else { section.intent },
    },
    Fact { label: "Operates at", text: section.operating_pressure.map(barg) else "Not recorded" },
    Fact { label: "Lowest rating", text: lowest else "Not recorded" },
  ]
  if wording.revisions(summary) is some(text) {
    facts.push(Fact { label: summary.status.label, text, is_warning: true })
  }

  for text in wording.warnings(summary) {
    facts.push(Fact { label: "Warning", text, is_warning: true })
  }

  for text in wording.cautions(survey, summary) { facts.push(Fact { label: "Caution", text }) }
  facts
}

// Every worksheet lists the unassigned pipe, so that no segment is missing from a full set.
fn extent_facts(survey: Survey, summary: Summary) -> List<Fact> {
  var facts: List<Fact> = [
    Fact { label: "Pipe segments", text: wording.segment_ids(summary.segments) },
  ]
  if summary.status == :grown {
    facts.push(Fact {
      label: "Gained since review",
      text: wording.segment_ids(summary.unreviewed),
      is_warning: true,
    })
  }

  unassigned = survey.unassigned
    .map(branch => "{wording.services(branch)} ({wording.segment_ids(branch)})")
    .join("; ")
  facts.push(Fact {
    label: "Unassigned in station",
    text: if unassigned.is_empty() { "None" } else { unassigned },
  })

  facts
}

// These pins have no sheet of their own, so they go on every one, as their pipe does.
fn sectionless_listings(pins: Pins, pipe: Str) -> List<Listing> {
  listings = [
    concern_listing("Concerns on {pipe}", pins.concerns),
    item_listing("Ratings on {pipe}", pins.items.filter(it => it.rating is not none)),
    set_point_listing("Set points on {pipe}", pins.items),
  ]
  listings.filter(it => not it.rows.is_empty())
}

fn concern_listing(title: Str, concerns: [Concern]) -> Listing {
  Listing {
    title,
    headings: ["Tag", "Severity", "Concern", "Action by", "State"],
    rows: concerns.map(concern_row),
  }
}

fn item_listing(title: Str, items: [Item]) -> Listing {
  Listing {
    title,
    headings: ["Tag", "Service", "Rating (barg)", "Taken from", "Notes"],
    rows: items.map(item_row),
  }
}

fn set_point_listing(title: Str, items: [Item]) -> Listing {
  Listing {
    title,
    headings: ["Tag", "Service", "Set at (barg)"],
    rows: items.filter_map(set_point_row),
  }
}

fn set_point_row(item: Item) -> List<Text>? {
  set_point = try item.set_point
  [item.fitting.tag, item.fitting.name, figure(set_point)]
}

fn link_row(survey: Survey, link: Link) -> List<Text> {
  joined = link.sections.map(position => survey.summaries[position].title())
  var detail = wording.link_detail(link)
  if survey.unchecked_links.has(link) { detail += " {wording.unchecked}." }
  [wording.link_title(link), wording.listed(joined), detail]
}

fn break_row(survey: Survey, at: Break) -> List<Text> {
  [
    at.tag,
    survey.summaries[at.high.section].title(),
    survey.summaries[at.low.section].title(),
    barg(at.high.pressure),
    at.verdict.label,
    if at.devices.is_empty() { "" } else { wording.devices(at) },
    wording.limit(at) else "Not recorded",
    "{at.risk.unrated}",
  ]
}

fn gap_row(survey: Survey, gap: Gap) -> List<Text> {
  [
    wording.gap_name(survey, gap),
    wording.segment_ids(gap.segments),
    wording.pressures_met(survey, gap),
  ]
}

fn aside_row(aside: Aside) -> List<Text> {
  [wording.services(aside.segments), wording.segment_ids(aside.segments), aside.exclusion.reason]
}

fn concern_row(concern: Concern) -> List<Text> {
  [
    concern.tag,
    concern.severity.label,
    concern.text,
    concern.owner,
    if concern.is_closed { "Closed" } else { "Open" },
  ]
}

fn item_row(item: Item) -> List<Text> {
  [
    item.fitting.tag,
    item.fitting.name,
    item.rating.map(it => figure(it.pressure)) else "",
    item.rating?.source.label else "",
    notes(item.is_lowest, item.is_boundary),
  ]
}

table notes(is_lowest: Bool, is_boundary: Bool) -> Str {
  true  | true  => "Lowest, boundary"
  true  | false => "Lowest"
  false | true  => "Boundary"
  false | false => ""
}

pub fn Worksheet.to_csv(self) -> Text {
  var out = csv.Writer.for_people(',')
  out.write_row(["Section", @title])
  out.write_row(["Drawing", "{station.drawing_number} {station.title}"])
  for fact in @facts { out.write_row([fact.label, fact.text]) }
  for listing in @listings {
    out.write_row(["", ""])
    out.write_row([listing.title, if listing.rows.is_empty() { "None" } else { "" }])
    if not listing.rows.is_empty() { out.write_row(listing.headings) }
    for row in listing.rows { out.write_row(row) }
  }

  // Excel needs the byte-order mark to read the file as UTF-8.
  "\u{feff}{out.take_text()}"
}
