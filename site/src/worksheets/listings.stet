// The tables on a worksheet.
import ../rules/borders { Border }
import ../rules/breaks { Break }
import ../rules/gaps { Gap }
import ../rules/links { Link }
import ../rules/pins { Concern, barg, figure }
import ../rules/scope { Aside }
import ../rules/summary { Item, Summary }
import ../rules/survey { Survey }
import ../wording

// They come in this order. Most are left out if they have no rows.
pub table Topic           | title: Str                               | is_always_shown: Bool {
  bypasses                | "Bypasses"                               | true
  breaks                  | "Pressure breaks"                        | true
  gaps                    | wording.unchecked                        | false
  concerns                | "Concerns"                               | true
  fittings                | "Fittings"                               | true
  boundaries              | "Boundaries"                             | true
  set_points              | "Set points"                             | false
  unassigned_concerns     | "Concerns on unassigned pipe"            | false
  unassigned_ratings      | "Ratings on unassigned pipe"             | false
  unassigned_set_points   | "Set points on unassigned pipe"          | false
  out_of_scope_concerns   | "Concerns on pipe that's out of scope"   | false
  out_of_scope_ratings    | "Ratings on pipe that's out of scope"    | false
  out_of_scope_set_points | "Set points on pipe that's out of scope" | false
  asides                  | "Out of scope"                           | false
}

// How a column is printed. One that can have text that someone typed, such as a section's name,
// may wrap in the middle of a word. A verbatim one does too, and keeps each space.
pub table Style | classes: Literal {
  plain         | ""
  wide          | "wide"
  typed         | "typed"
  verbatim      | "typed verbatim"
}

pub data Column { heading: Text, style: Style }
pub data Listing { key topic: Topic, columns: List<Column>, rows: List<List<Text>> }

pub spec fn lists_breaks(listing: Listing, breaks: [Break]) -> Bool {
  listing.rows.size == breaks.size
    and (every i, row in listing.rows {
      row.has(breaks[i].tag) and row.has(breaks[i].verdict.label)
    })
}

pub spec fn lists_concerns(listing: Listing, concerns: [Concern]) -> Bool {
  listing.rows.size == concerns.size
    and (every i, row in listing.rows { row.has(concerns[i].tag) and row.has(concerns[i].text) })
}

pub spec fn lists_reasons(listing: Listing, asides: [Aside]) -> Bool {
  listing.rows.size == asides.size
    and (every i, row in listing.rows { row.has(asides[i].exclusion.reason) })
}

pub spec fn lists_items(listing: Listing, items: [Item]) -> Bool {
  listing.rows.size == items.size
    and (every i, row in listing.rows { row.has(items[i].fitting.tag) })
}

// Pins that no section has go on every worksheet, as their pipe does.
pub fn listing_on(survey: Survey, summary: Summary, topic: Topic) -> Listing {
  match topic {
    :bypasses => link_listing(topic, survey, summary.links)
    :breaks => break_listing(topic, survey, summary.breaks)
    :gaps => gap_listing(topic, survey, summary.unchecked_gaps)
    :concerns => concern_listing(topic, summary.concerns)
    :fittings => item_listing(topic, summary.items)
    :boundaries => border_listing(topic, survey, summary.borders)
    :set_points => set_point_listing(topic, summary.items)
    :unassigned_concerns => concern_listing(topic, survey.unassigned_pins.concerns)
    :unassigned_ratings => rating_listing(topic, survey.unassigned_pins.items)
    :unassigned_set_points => set_point_listing(topic, survey.unassigned_pins.items)
    :out_of_scope_concerns => concern_listing(topic, survey.out_of_scope_pins.concerns)
    :out_of_scope_ratings => rating_listing(topic, survey.out_of_scope_pins.items)
    :out_of_scope_set_points => set_point_listing(topic, survey.out_of_scope_pins.items)
    :asides => aside_listing(topic, survey.asides)
  }
}

fn plain(heading: Str) -> Column { Column { heading, style: :plain } }
fn wide(heading: Str) -> Column { Column { heading, style: :wide } }
fn typed(heading: Str) -> Column { Column { heading, style: :typed } }
fn verbatim(heading: Str) -> Column { Column { heading, style: :verbatim } }

fn link_listing(topic: Topic, survey: Survey, links: [Link]) -> Listing {
  Listing {
    topic,
    columns: [plain("Route"), typed("Joins"), plain("Detail")],
    rows: links.map(link => link_row(survey, link)),
  }
}

fn link_row(survey: Survey, link: Link) -> List<Text> {
  joined = link.sections.map(position => survey.summaries[position].title())
  var detail = wording.link_detail(link)
  if survey.unchecked_links.has(link) { detail += " {wording.unchecked}." }
  [wording.link_title(link), wording.listed(joined), detail]
}

fn break_listing(topic: Topic, survey: Survey, breaks: [Break]) -> Listing {
  Listing {
    topic,
    columns: [
      plain("Tag"), typed("From"), typed("To"), plain("High pressure"), plain("Verdict"),
      plain("Protected by"), plain("Limit"), plain("Unrated"),
    ],
    rows: breaks.map(it => break_row(survey, it)),
  }
}

fn break_row(survey: Survey, at: Break) -> List<Text> {
  [
    at.tag,
    survey.summaries[at.high.section].title(),
    survey.summaries[at.low.section].title(),
    barg(at.high.pressure),
    at.verdict.label,
    if at.devices.is_empty() { "" } else { wording.devices(at) },
    wording.limit(at) else "Not recorded",
    "{at.risk.unrated}",
  ]
}

fn gap_listing(topic: Topic, survey: Survey, gaps: [Gap]) -> Listing {
  Listing {
    topic,
    columns: [typed("No operating pressure in"), plain("Pipe segments"), typed("Meets")],
    rows: gaps.map(it => gap_row(survey, it)),
  }
}

fn gap_row(survey: Survey, gap: Gap) -> List<Text> {
  [
    wording.gap_name(survey, gap),
    wording.segment_ids(gap.segments),
    wording.pressures_met(survey, gap),
  ]
}

fn concern_listing(topic: Topic, concerns: [Concern]) -> Listing {
  Listing {
    topic,
    columns: [
      plain("Tag"), plain("Severity"), typed("Concern"), typed("Action by"), plain("State"),
    ],
    rows: concerns.map(concern_row),
  }
}

fn concern_row(concern: Concern) -> List<Text> {
  [
    concern.tag,
    concern.severity.label,
    concern.text,
    concern.owner,
    if concern.is_closed { "Closed" } else { "Open" },
  ]
}

fn item_listing(topic: Topic, items: [Item]) -> Listing {
  Listing {
    topic,
    columns: [
      plain("Tag"), plain("Service"), plain("Rating (barg)"), plain("Taken from"), plain("Notes"),
    ],
    rows: items.map(item_row),
  }
}

fn rating_listing(topic: Topic, items: [Item]) -> Listing {
  item_listing(topic, items.filter(it => it.rating is not none))
}

fn item_row(item: Item) -> List<Text> {
  [
    item.fitting.tag,
    item.fitting.name,
    item.rating.map(it => figure(it.pressure)) else "",
    item.rating?.source.label else "",
    notes(item.is_lowest, item.is_boundary),
  ]
}

table notes(is_lowest: Bool, is_boundary: Bool) -> Str {
  true  | true  => "Lowest, boundary"
  true  | false => "Lowest"
  false | true  => "Boundary"
  false | false => ""
}

fn border_listing(topic: Topic, survey: Survey, borders: [Border]) -> Listing {
  Listing {
    topic,
    columns: [plain("Tag"), typed("Beyond it")],
    rows: borders.map(it => [it.tag, wording.beyond(survey, it)]),
  }
}

fn set_point_listing(topic: Topic, items: [Item]) -> Listing {
  Listing {
    topic,
    columns: [plain("Tag"), plain("Service"), plain("Set at (barg)")],
    rows: items.filter_map(set_point_row),
  }
}

fn set_point_row(item: Item) -> List<Text>? {
  set_point = try item.set_point
  [item.fitting.tag, item.fitting.name, figure(set_point)]
}

fn aside_listing(topic: Topic, asides: [Aside]) -> Listing {
  Listing {
    topic,
    columns: [wide("Branch"), wide("Pipe segments"), verbatim("Reason")],
    rows: asides.map(aside_row),
  }
}

fn aside_row(aside: Aside) -> List<Text> {
  [wording.services(aside.segments), wording.segment_ids(aside.segments), aside.exclusion.reason]
}
