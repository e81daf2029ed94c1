// These export a full set of worksheets for a made-up review, and check the files against the
// review itself. What's expected is worked out without the survey or the page's wording.
import ../rules/by_hand
import ../rules/made_up { all_segments, fittings_on, neighbors, reach, written }
import ../rules/review { Review }
import ../rules/station { alder_fen }
import ./reading { Paper, full_set, segments_in }

// The names in text such as "A, B and C".
fn names_in(text: Str) -> List<Text> {
  if text == "None" { return [] }
  text.replace(" and ", ", ").split_text(", ").list().map(name => Text(name))
}

// The titles of the other sections that gas can enter straight from this one.
fn open_to(review: Review, papers: [Paper], paper: Paper) -> List<Text> {
  near = paper.segments().flat_map(it => neighbors(review.boundaries, it))
  papers
    .filter(other => other != paper and other.segments().any(it => near.has(it)))
    .map(other => other.one("Section"))
}

test "a full set lists each segment once, in a section that reaches it or as unassigned" (
  seed: u32,
) {
  review = made_up.review(seed)
  papers = full_set(review)
  assigned = papers.flat_map(it => it.segments())
  for position, section in review.sections {
    paper = papers[position]
    expect paper.one("Section") == "{position + 1}. {section.name}"
    expect (assigned + paper.unassigned()).sorted() == all_segments

    start = alder_fen.find_segment(section.seed) else panic("it was named on the station")
    reached = reach(review.boundaries, start)
    expect paper.segments().has(start) and paper.segments().all(it => reached.has(it))
    expect reached.all(it => assigned.has(it))
  }
}

test "a full set has every concern and rating that was pinned" (seed: u32) {
  review = made_up.review(seed)
  rows = full_set(review).flat_map(paper => paper.tables.values().flat_map(it => it))
  for it in review.concerns {
    state = if it.is_closed { "Closed" } else { "Open" }
    expect rows.any(row => row == [it.tag, it.severity.label, it.text, it.owner, state])
  }

  for tag, it in review.ratings {
    expect rows.any(
      row => row[0] == tag
        and row.size == 5
        and row[2..4] == [written(it.pressure), it.source.label]
    )
  }
}

test "each worksheet lists as unassigned just the pins that no section has" (seed: u32) {
  review = made_up.review(seed)
  papers = full_set(review)
  assigned = fittings_on(papers.flat_map(it => it.segments())).map(it => it.tag)
  pinned = [
    ("Concerns on unassigned pipe", review.concerns.map(it => it.tag)),
    ("Ratings on unassigned pipe", review.ratings.keys()),
    ("Set points on unassigned pipe", review.set_points.keys()),
  ]
  for paper in papers {
    for (title, tags) in pinned {
      listed = paper.tables.get(title)?.map(row => row[0]) else []
      expect listed.sorted() == tags.filter(tag => not assigned.has(tag)).sorted()
    }
  }
}

test "a worksheet has its section's fittings, lowest rating and warnings" (seed: u32) {
  review = made_up.review(seed)
  for position, paper in full_set(review) {
    fittings = fittings_on(paper.segments())
    tags = fittings.map(it => it.tag)
    recorded = tags.filter_map(tag => review.ratings.get(tag)?.pressure)
    weakest = tags.filter(
      tag => review.ratings.get(tag) is some(own) and recorded.all(it => own.pressure <= it)
    )

    expect paper.tables["Boundaries"].map(row => row[0])
      == tags.filter(tag => review.boundaries.has(tag))
    expect paper.tables["Fittings"].map(row => (row[0], row[1]))
      == fittings.map(it => (it.tag, it.name))
    for row in paper.tables["Fittings"] {
      [tag, _, figure_text, source, remarks] = row else panic("a fitting has five columns")
      rating = review.ratings.get(tag)
      expect figure_text == (rating.map(it => written(it.pressure)) else "")
      expect source == (rating?.source.label else "")
      expect remarks.contains("Lowest") == weakest.has(tag)
      expect remarks.lower_ascii().contains("boundary") == review.boundaries.has(tag)
    }

    operating = review.sections[position].operating_pressure
    expect paper.one("Operates at")
      == (operating.map(it => "{written(it)} barg") else "Not recorded")
    own_warnings = paper.all("Warning").filter(it => not is_from_afar(it))
    lowest = recorded.min() else {
      expect paper.one("Lowest rating") == "Not recorded" and own_warnings.is_empty()
      continue
    }

    stated = paper.one("Lowest rating")
    (pressure, some(places)) = stated.cut_text(" barg at ") else panic("it says where")
    expect pressure == written(lowest) and names_in(places) == weakest
    if operating is some(high) and high > lowest {
      expect own_warnings
        == ["Operates at {written(high)} barg, above the {pressure} barg recorded for {places}."]
    } else {
      expect own_warnings.is_empty()
    }

    caution = paper.all("Caution").first_where(it => it.contains("no rating yet")) else "0 "
    expect caution.starts_with("{tags.size - recorded.size} ")
  }
}

test "a worksheet has the set point of each valve on its pipe" (seed: u32) {
  review = made_up.review(seed)
  for paper in full_set(review) {
    var rows = List<List<Text>>()
    for it in fittings_on(paper.segments()) {
      if review.set_points.get(it.tag) is some(set) { rows.push([it.tag, it.name, written(set)]) }
    }

    expect (paper.tables.get("Set points") else []) == rows
  }
}

test "a worksheet says what's beyond each boundary, as the sheet of that pipe does" (seed: u32) {
  papers = full_set(made_up.review(seed))
  for paper in papers {
    for row in paper.tables["Boundaries"] {
      sides = all_segments.filter(it => made_up.ends(it).has(:fitting(row[0])))
      far = sides.first_where(it => not paper.segments().has(it)) else {
        expect row[1] == "This section itself"
        continue
      }

      other = papers.first_where(it => it.segments().has(far)) else {
        expect row[1] == "Unassigned pipe"
        continue
      }

      expect row[1] == match other.one("Operates at") {
        "Not recorded" => "{other.one("Section")}, with no operating pressure recorded"
        pressure => "{other.one("Section")}, at {pressure}"
      }
    }
  }
}

fn in_words(names: [Text]) -> Text {
  (rest, last) = names.join(", ").cut_last(',')
  if last is some(name) { "{rest} and{name}" } else { rest }
}

fn row_of(at: by_hand.Worked, papers: [Paper]) -> List<Text> {
  devices =
    at.devices.map(((tag, set)) => set.map(it => "{tag} (set at {written(it)} barg)") else tag)
  [
    at.tag,
    papers[at.high_section].one("Section"),
    papers[at.low_section].one("Section"),
    "{written(at.high)} barg",
    at.verdict,
    in_words(devices),
    at.limit.map(it => "{written(it)} barg at {in_words(at.weakest)}") else "Not recorded",
    "{at.unrated}",
  ]
}

test "a break is on the worksheet of its high section, and of each with pipe at risk" (seed: u32) {
  review = by_hand.with_many_breaks(seed)
  papers = full_set(review)
  all_breaks = by_hand.breaks(review)
  for position, paper in papers {
    own = paper.segments()
    here = all_breaks.filter(it => it.high_section == position or it.pipe.any(i => own.has(i)))
    expect paper.tables["Pressure breaks"].sorted() == here.map(it => row_of(it, papers))
  }
}

fn is_from_afar(warning: Text) -> Bool { warning.contains(", and is open to pipe rated ") }

test "a worksheet warns of the weakest fittings that its gas can reach beyond its own" (seed: u32) {
  review = made_up.review(seed)
  for position, paper in full_set(review) {
    operating = review.sections[position].operating_pressure
    own = fittings_on(paper.segments())
    weak = fittings_on(reach(review.boundaries, paper.segments()[0]))
      .filter(it => not own.has(it))
      .filter_map(it => review.ratings.get(it.tag).map(rating => (it.tag, rating.pressure)))
      .filter(it => operating is some(high) and it.1 < high)
    warnings = paper.all("Warning").filter(is_from_afar)
    (some(high), some(low)) = (operating, weak.map(it => it.1).min()) else {
      expect warnings.is_empty()
      continue
    }

    expect warnings.size == 1
    opening = "Operates at {written(high)} barg, and is open to pipe rated {written(low)} barg at "
    places = warnings[0].strip_prefix(opening)?.strip_suffix(".") else warnings[0]
    expect names_in(places) == weak.filter(it => it.1 == low).map(it => it.0)
  }
}

test "a worksheet has its design intent, and each concern on its pipe by urgency" (seed: u32) {
  review = made_up.review(seed)
  for position, paper in full_set(review) {
    intent = review.sections[position].intent
    expect paper.one("Design intent") == if intent.is_empty() { "Not recorded" } else { intent }

    tags = fittings_on(paper.segments()).map(it => it.tag)
    var rows = List<List<Text>>()
    for state in ["Open", "Closed"] {
      for severity in ["High", "Medium", "Low"] {
        for it in review.concerns {
          is_here =
            it.is_closed == (state == "Closed") and it.severity.name == severity.lower_ascii()
          if is_here and tags.has(it.tag) {
            rows.push([it.tag, severity, it.text, it.owner, state])
          }
        }
      }
    }

    expect paper.tables["Concerns"] == rows
  }
}

test "a worksheet has each bypass line that joins it to another across a boundary" (seed: u32) {
  review = each(made_up.review(seed), by_hand.with_many_breaks(seed))
  papers = full_set(review)
  all_breaks = by_hand.breaks(review)
  var wanted = List<(Text, List<Text>, Text)>()
  for (name, ids, valves) in bypass_lines {
    joined = papers.filter(paper => paper.segments().any(it => segments_in(ids).has(it)))
    shut = valves.filter(tag => review.boundaries.has(tag))
    if joined.size < 2 or shut.is_empty() { continue }
    var detail =
      "It has a boundary at {shut.join(" and ")}, and joins these sections whenever it's in use."
    pressures = Set.of(joined.map(it => it.one("Operates at")).filter(it => it != "Not recorded"))
    if pressures.size > 1 and not all_breaks.any(it => valves.has(it.tag)) {
      detail += " Not checked as a pressure break."
    }

    wanted.push((name, joined.map(it => it.one("Section")).sorted(), detail))
  }

  for paper in papers {
    rows = paper.tables["Bypasses"].filter(has_boundary)
    expect rows.map(row => (row[0], names_in(row[1]).sorted(), row[2]))
      == wanted.filter(it => it.1.has(paper.one("Section")))
  }
}

const unchecked = "Not checked as a pressure break"

// Whether a bypass that has all of this pipe says that it isn't checked.
fn is_said_by_bypass(papers: [Paper], pipe: [Int]) -> Bool {
  rows = papers.flat_map(it => it.tables["Bypasses"]).filter(row => row[2].contains(unchecked))
  bypass_lines.any(
    ((name, ids, _)) => rows.any(row => row[0] == name) and pipe.all(it => segments_in(ids).has(it))
  )
}

test "a gap that isn't checked is on the worksheet of each section that it meets or includes" (
  seed: u32,
) {
  set_time_limit(120s)
  review = each(made_up.review(seed), by_hand.with_many_breaks(seed))
  papers = full_set(review)
  gaps = by_hand.stretches(review)
    .filter(it => it.is_unchecked() and not is_said_by_bypass(papers, it.pipe))
  for position, paper in papers {
    here = gaps.filter(it => it.meets.has(position) or it.includes.has(position))
    rows = paper.tables.get(unchecked) else []
    expect rows.map(row => segments_in(row[1])) == here.map(it => it.pipe)
    expect paper.tables.has(unchecked) == (here.size > 0)
    for i, gap in here {
      expect rows[i][2] == in_words(
        gap.meets.map(it => "{papers[it].one("Section")} at {papers[it].one("Operates at")}")
      )
    }
  }
}

test "the made-up reviews include each kind of gap" {
  set_time_limit(120s)
  var seen = Set<Text>()
  for seed in 0..100 {
    review = by_hand.with_many_breaks(u32(seed))
    papers = full_set(review)
    for it in by_hand.stretches(review) {
      seen.add("{min(it.pressures, 2)} {if it.includes.is_empty() { "bare" } else { "named" }}")
      if it.is_unchecked() and is_said_by_bypass(papers, it.pipe) { seen.add("on a bypass") }
    }
  }

  // Pipe that meets no pressure at all is the whole station, which has a section.
  wanted: List<Text> = ["0 named", "1 bare", "1 named", "2 bare", "2 named", "on a bypass"]
  expect seen == Set.of(wanted)
}

// These were read off the drawing by hand.
const bypass_lines: List<(Text, Text, List<Text>)> = [
  ("Inlet pressurizing bypass", "G-101.1–2", ["HV-101"]),
  ("Meter proving crossover", "G-303.1–2", ["HV-305"]),
  ("Heater bypass", "G-401.1–2", ["TCV-401"]),
  ("Regulator bypass", "G-503.1–3", ["HV-505", "HV-506"]),
]

fn has_boundary(row: List<Text>) -> Bool { row[2].starts_with("It has a boundary") }

test "a worksheet names each section that it's open to, with that one's lowest rating" (seed: u32) {
  review = made_up.review(seed)
  papers = full_set(review)
  for paper in papers {
    others = open_to(review, papers, paper)
    var named = Set<Text>()
    for row in paper.tables["Bypasses"].filter(row => not has_boundary(row)) {
      [first, second] = names_in(row[1]) else panic("an open bypass joins two sections")
      expect [first, second].has(paper.one("Section"))
      named.add(if first == paper.one("Section") { second } else { first })
    }

    expect named == Set.of(others)
    cautions = papers.filter(it => others.has(it.one("Section"))).map(other => {
      lowest = other.one("Lowest rating").lower_ascii()
      "It's open to {other.one("Section")}, whose lowest rating is {lowest.cut_text(" at ").0}."
    })

    expect paper.all("Caution").filter(it => it.starts_with("It's open")) == cautions
  }
}

// long_meeting.tests checks which figures a section is marked with, and what's said of them.
fn figures_stand(review: Review, position: Int, paper: Paper) -> Bool {
  operating = review.sections[position].operating_pressure
  marked = review.sections[position].marked_with else panic("it was marked")
  limits = [operating, marked.ratings.values().min()].filter_map(it => it)
  threats = by_hand.threats(review, paper.segments())
  if threats.any(tag => not (marked.threats else []).has(tag)) { return false }
  marked.operating_pressure == operating and fittings_on(paper.segments()).all(fitting => {
    now = review.ratings.get(fitting.tag)?.pressure else return true
    marked.ratings.get(fitting.tag) == now or limits.all(limit => now >= limit)
  })
}

test "a worksheet says Reviewed just if it's closed, and its pipe and figures were seen" (
  seed: u32,
) {
  review = made_up.review(seed)
  papers = full_set(review)
  for position, paper in papers {
    seen = review.sections[position].reviewed
    unseen = paper.segments().filter(it => not seen.has(made_up.id(it)))
    status = if not open_to(review, papers, paper).is_empty() {
      "Open bypass"
    } else if seen.is_empty() {
      "Not reviewed"
    } else if unseen.is_empty() {
      if figures_stand(review, position, paper) { "Reviewed" } else { "Changed since review" }
    } else {
      "Grown since review"
    }

    expect paper.one("Status") == status
    gained = paper.all("Gained since review").flat_map(it => segments_in(it))
    expect if status == "Grown since review" { gained == unseen } else { gained.is_empty() }
  }
}
