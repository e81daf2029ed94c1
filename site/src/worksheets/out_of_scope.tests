// Plays a made-up meeting that sets branches aside while its boundaries and sections move. The
// model remembers the reason for each segment, and doesn't look at what the review stored.
import json
import random
import ../meeting
import ../rules/by_hand
import ../rules/made_up { all_segments, reach }
import ../rules/review { Review }
import ../rules/scope { Reason }
import ../rules/station { alder_fen }
import ../rules/survey { Survey }
import ./reading { full_set, segments_in }

// Segments that were set aside together have the same turn.
data Given { turn: Int, reason: Text }
data Table { review: Review, given: Map<Int, Given> = Map() }

const reasons: List<Reason> = ["Vendor", `Boiler study, "rev B"`, "Über 50 °C; see (OD-114)"]

fn Table.take_step(edit self, edit rng: random.Rng, turn: Int) {
  survey = Survey(alder_fen, @review)
  match rng.below(10) {
    0..=3 => if not survey.unassigned.is_empty() {
      branch = survey.unassigned[rng.below(survey.unassigned.size)]
      reason = reasons[rng.below(reasons.size)]
      expect @review.set_aside(alder_fen, branch, reason)
      for segment in branch { @given[segment] = Given { turn, reason } }
    }
    4 => if not survey.asides.is_empty() {
      aside = survey.asides[rng.below(survey.asides.size)]
      @review.bring_back(aside.exclusion)
      given = copy @given[aside.segments[0]]
      @given.retain((_, it) => it != given)
    }
    5 | 6 => for fitting in alder_fen.fittings {
      if rng.below(8) == 0 { @review.toggle_boundary(fitting) }
    }
    7 => @review.add_section(made_up.id(rng.below(alder_fen.pipes.size)), "Another")
    8 => if survey.summaries.size > 1 {
      @review.remove_section(survey.summaries[rng.below(survey.summaries.size)].section.seed)
    }
    else => @review = meeting.read(json.encode(@review)) else panic("a saved review opens")
  }
}

fn Table.is_all_aside(self, tag: Str) -> Bool {
  all_segments.all(it => @given.has(it) or not made_up.ends(it).has(:fitting(tag)))
}

fn played(seed: u32) -> Table {
  var rng = random.new(seed), table = Table { review: by_hand.with_many_breaks(seed) }
  for turn in 0..8 { table.take_step(edit rng, turn) }
  table
}

test "each segment is in a section, unassigned, or on every worksheet with its reason" (seed: u32) {
  set_time_limit(120s)
  table = played(seed)
  review = table.review
  colored = review.sections
    .filter_map(it => alder_fen.find_segment(it.seed))
    .flat_map(it => reach(review.boundaries, it))
  bare = all_segments.filter(it => not colored.has(it))
  wanted = bare.filter_map(it => table.given.get(it).map(given => (it, given.reason)))
  papers = full_set(review)
  expect (papers.flat_map(it => it.segments()) + bare).sorted() == all_segments
  for paper in papers {
    rows = paper.tables.get("Out of scope") else []
    expect rows.flat_map(row => segments_in(row[1]).map(it => (it, row[2]))).sorted() == wanted
    expect paper.tables.has("Out of scope") == (wanted.size > 0)
    expect paper.unassigned().sorted() == bare.filter(it => not table.given.has(it))
    for row in paper.tables["Boundaries"] {
      expect (row[1] == "Pipe that's out of scope")
        == wanted.any(it => made_up.ends(it.0).has(:fitting(row[0])))
    }
  }

  expect Survey(alder_fen, review).is_complete()
    == (wanted.size == bare.size and papers.all(it => it.one("Status") == "Reviewed"))
}

test "setting pipe aside takes no warning, break or pin off a worksheet" (seed: u32) {
  set_time_limit(120s)
  table = played(seed)
  review = table.review
  var all_back = copy review
  for exclusion in review.exclusions { all_back.bring_back(exclusion) }
  papers = full_set(review)
  for position, plain in full_set(all_back) {
    for fact in plain.facts.filter(it => it.0 != "Unassigned in station") {
      expect papers[position].facts.has(fact)
    }

    for title, rows in plain.tables {
      if title.ends_with(" on unassigned pipe") { continue }
      expect title == "Boundaries" or papers[position].tables[title] == rows
    }

    // A pin changes its heading just if all the pipe at its fitting was set aside.
    for kind in ["Concerns", "Ratings", "Set points"] {
      rows = plain.tables.get("{kind} on unassigned pipe") else []
      for (pipe, is_aside) in [("unassigned pipe", false), ("pipe that's out of scope", true)] {
        wanted = rows.filter(row => table.is_all_aside(row[0]) == is_aside)
        expect papers[position].tables.get("{kind} on {pipe}")
          == if wanted.is_empty() { none } else { some(wanted) }
      }
    }
  }
}

test "the made-up meetings color some pipe that's set aside, join some to more, and put some at risk" {
  set_time_limit(120s)
  var seen = Set<Text>()
  for seed in 0..60 {
    review = played(u32(seed)).review
    survey = Survey(alder_fen, review)
    for aside in survey.asides {
      joined = reach(review.boundaries, aside.segments[0])
      if aside.segments.size < aside.exclusion.segments.size { seen.add("colored") }
      if survey.unassigned.any(branch => joined.has(branch[0])) { seen.add("joined") }
      if survey.breaks.any(it => it.reaches(aside.segments)) { seen.add("at risk") }
      if survey.unassigned.is_empty() { seen.add("none left") }
      beside = made_up.fittings_on(survey.unassigned.flat_map(it => it))
      if made_up.fittings_on(aside.segments)
          .any(it => beside.has(it) and review.ratings.has(it.tag)) {
        seen.add("pinned between")
      }
    }
  }

  expect seen.size == 5
}
