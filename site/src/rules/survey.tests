import ./made_up { toggle }
import ./pins { Pressure, Rating }
import ./piping { Joint }
import ./sign_offs { Figures }
import ./station { alder_fen }

fn marked(boundaries: [Str], seeds: [Str]) -> Review {
  var review = Review(alder_fen)
  for tag in boundaries { toggle(edit review, tag) }
  for seed in seeds { review.add_section(seed, seed) }
  review
}

fn rate(edit review: Review, tag: Str, pressure: Pressure) {
  review.rate(tag, Rating { pressure, source: :nameplate })
}

fn ids(segments: [Int]) -> List<Text> { segments.map(index => alder_fen.pipes[index].segment.id) }

test "a fitting at a boundary counts on both sides, and ties are all named" {
  var review = marked(["FL-101"], ["G-100.1", "G-201.1"])
  rate(edit review, "IJ-101", 100)
  rate(edit review, "FL-101", 80)
  rate(edit review, "ESD-101", 80)
  rate(edit review, "F-202", 80.5)
  summaries = Survey(alder_fen, review).summaries
  expect summaries[0].lowest == 80 and summaries[1].lowest == 80
  expect summaries.map(it => it.tags_where(item => item.is_lowest))
    == [["ESD-101", "FL-101"], ["FL-101"]]
  expect summaries[0].unrated_count() == 2
}

test "a rating beyond the boundary doesn't count" {
  var review = marked(["FL-101"], ["G-100.1"])
  rate(edit review, "HV-201", 5)
  expect Survey(alder_fen, review).summaries[0].lowest is none
}

test "a section may run at its lowest rating, but not above it" {
  var review = marked([], ["G-100.1"])
  rate(edit review, "HV-201", 70)
  review.change_section("G-100.1", :operating_pressure(70))
  expect not Survey(alder_fen, review).summaries[0].is_underrated()
  review.change_section("G-100.1", :operating_pressure(70.01))
  expect Survey(alder_fen, review).summaries[0].is_underrated()
}

test "unassigned pipe is listed a branch at a time" {
  survey = Survey(alder_fen, marked(["HV-308", "NRV-601", "HV-601"], ["G-100.1"]))
  expect survey.unassigned.map(ids) == [["G-305.2"], ["O-602.1"], ["O-602.2"]]
}

test "a bypass is open until it has a boundary, and is still reported after that" {
  var review = marked(["ESD-101"], ["G-100.1", "G-100.5"])
  [open] = Survey(alder_fen, review).links else panic("there's one link")
  expect open.is_open and open.bypass_lines == ["Inlet pressurizing bypass"]
  expect ids(open.route) == ["G-100.1", "G-100.2", "G-101.1", "G-101.2", "G-100.5"]
  expect open.gates.map(it => (it.tag, it.is_on_bypass)) == [("IJ-101", false), ("HV-101", true)]

  toggle(edit review, "HV-101")
  [bounded] = Survey(alder_fen, review).links else panic("there's one link")
  expect not bounded.is_open and bounded.sections == [0, 1]
  expect ids(bounded.route) == ["G-101.1", "G-101.2"]
}

test "a bypass is traced when it meets another section at the same tee as the main line" {
  survey = Survey(alder_fen, marked([], ["G-100.2", "G-100.6"]))
  expect survey.links.map(it => ids(it.route)) == [
    ["G-100.2", "G-100.3", "G-100.4", "G-100.5", "G-100.6"],
    ["G-100.2", "G-101.1", "G-101.2", "G-100.5", "G-100.6"],
  ]
  expect survey.links[1].bypass_lines == ["Inlet pressurizing bypass"]
}

// Parts two sections at these boundaries, and returns the bypass lines that each of them lists.
fn bounded_bypasses(boundaries: [Str], seeds: [Str]) -> List<List<Text>> {
  survey = Survey(alder_fen, marked(boundaries, seeds))
  expect survey.open_links().is_empty()
  survey.summaries.map(summary => summary.links.flat_map(link => link.bypass_lines))
}

test "each of the station's four bypasses is listed by both its sections once it has a boundary" {
  expect bounded_bypasses(["ESD-101", "HV-101"], ["G-100.1", "G-100.5"])
    == [["Inlet pressurizing bypass"], ["Inlet pressurizing bypass"]]
  expect bounded_bypasses(["HV-301", "HV-302", "HV-305", "HV-306"], ["G-301.2", "G-302.2"])
    == [["Meter proving crossover"], ["Meter proving crossover"]]
  expect bounded_bypasses(["HV-401", "TCV-401", "FL-701"], ["G-400.1", "G-400.4"])
    == [["Heater bypass"], ["Heater bypass"]]
  expect bounded_bypasses(["PCV-501", "PCV-502", "HV-506", "FL-701"], ["G-500.1", "G-600.1"])
    == [["Regulator bypass"], ["Regulator bypass"]]
}

test "a bypass with a section between its valves joins three, and isn't listed by a fourth" {
  boundaries = ["PCV-501", "PCV-502", "HV-505", "HV-506", "FL-701", "HV-801"]
  expect bounded_bypasses(boundaries, ["G-500.1", "F-800.2", "G-503.2", "G-600.1"])
    == [["Regulator bypass"], [], ["Regulator bypass"], ["Regulator bypass"]]
}

test "a bypass still joins two sections when the spool between its valves is unassigned" {
  survey = Survey(
    alder_fen,
    marked(["PCV-501", "PCV-502", "HV-505", "HV-506", "PSV-601"], ["G-500.1", "G-600.1"]),
  )
  expect survey.unassigned.map(ids) == [["G-503.2"]]
  expect survey.links.map(it => (it.is_open, it.bypass_lines)) == [(false, ["Regulator bypass"])]
}

test "a bypass with the same section at both ends isn't reported" {
  expect Survey(alder_fen, marked(["HV-101"], ["G-100.1"])).links.is_empty()
}

test "pipe that a section gains after its review is unreviewed" {
  var review = marked(["NRV-601", "HV-601"], ["O-602.1"])
  expect Survey(alder_fen, review).summaries[0].status == :waiting
  review.change_section("O-602.1", :reviewed(["O-602.1"], Figures {}))
  expect Survey(alder_fen, review).summaries[0].status == :reviewed
  toggle(edit review, "HV-601")
  grown = Survey(alder_fen, review).summaries[0]
  expect grown.status == :grown and ids(grown.unreviewed) == ["O-602.2"]
}

test "however the station is marked, each segment is listed once" (
  cuts: List<u8>,
  seeds: List<u8>,
) {
  var review = Review(alder_fen)
  for cut in cuts {
    review.toggle_boundary(alder_fen.fittings[Int(cut) % alder_fen.fittings.size])
  }

  for seed in seeds {
    review.add_section(alder_fen.pipes[Int(seed) % alder_fen.pipes.size].segment.id, "Any")
  }

  survey = Survey(alder_fen, review)
  listed = survey.summaries.flat_map(it => it.segments) + survey.unassigned.flat_map(it => it)
  expect listed.sorted() == List.filled_by(alder_fen.pipes.size, index => index)
}

test "the made-up reviews include each status, each bypass with a boundary, and finished ones" {
  var seen = Set<Text>()
  for seed in 0..40 {
    survey = Survey(alder_fen, made_up.review(u32(seed)))
    if survey.is_complete() { seen.add("finished") }
    for summary in survey.summaries { seen.add(summary.status.name) }
    for link in survey.links.filter(it => not it.is_open) {
      seen.add(alder_fen.line_of(link.route[0]).number)
    }
  }

  wanted: List<Text> = [
    "finished", "open", "waiting", "grown", "changed", "reviewed", "G-101", "G-303", "G-401",
    "G-503",
  ]
  expect seen == Set.of(wanted)
}

test "an unassigned branch is all the pipe that one new section would get" (seed: u32) {
  review = made_up.review(seed)
  for branch in Survey(alder_fen, review).unassigned {
    expect branch == made_up.reach(review.boundaries, branch[0])
  }
}

test "no route is traced twice, or turns into a side branch and back" (seed: u32) {
  routes = Survey(alder_fen, made_up.review(seed)).links.map(it => it.route)
  expect Set.of(routes).size == routes.size
  for route in routes {
    for step in 2..route.size {
      (before, after) = (made_up.ends(route[step - 2]), made_up.ends(route[step]))
      expect made_up.ends(route[step - 1]).all(end => before.has(end) != after.has(end))
    }
  }
}

test "an open bypass offers just the valves and flanges along its route" (seed: u32) {
  for link in Survey(alder_fen, made_up.review(seed)).open_links() {
    var joints = List<Joint>()
    for step in 1..link.route.size {
      behind = made_up.ends(link.route[step - 1])
      joints.append(made_up.ends(link.route[step]).filter(it => behind.has(it)))
    }

    passed =
      alder_fen.fittings.filter(it => it.kind.can_be_boundary and joints.has(:fitting(it.tag)))
    expect link.gates.map(it => it.tag).sorted() == passed.map(it => it.tag).sorted()

    var names = Set<Text>()
    for gate in link.gates {
      expect gate.is_on_bypass == (bypass_through(gate.tag) is not none)
      if bypass_through(gate.tag) is some(name) { names.add(name) }
    }

    expect Set.of(link.bypass_lines) == names and link.bypass_lines.size == names.size
  }
}

table bypass_through(tag: Str) -> Text? {
  "HV-101"             => "Inlet pressurizing bypass"
  "HV-305"             => "Meter proving crossover"
  "TCV-401"            => "Heater bypass"
  "HV-505" or "HV-506" => "Regulator bypass"
  else                 => none
}

test "a boundary divides nothing just if one section is on both its sides" (seed: u32) {
  review = made_up.review(seed)
  survey = Survey(alder_fen, review)
  var idle = List<IdleBoundary>()
  for tag in review.boundaries.sorted() {
    sides = made_up.all_segments.filter(it => made_up.ends(it).has(:fitting(tag)))
    if survey.summaries.any(summary => sides.all(side => summary.segments.has(side))) {
      idle.push(IdleBoundary { tag, sides })
    }
  }

  expect survey.idle_boundaries.sorted_by(it => it.tag[..]) == idle
}

test "a bypass with no break on it is unchecked just if it joins two pressures that differ" {
  (inlet, spool, outlet, is_unchecked): (Pressure?, Pressure?, Pressure?, Bool) = each(
    (70, none, 16, true),
    (16, none, 70, true),
    (70, none, 70, false),
    (70, none, none, false),
    (none, none, none, false),
    (70, 16, 16, false),
    (none, 70, 16, false),
  )
  boundaries = ["PCV-501", "PCV-502", "HV-505", "HV-506", "PSV-601"]
  var review = marked(boundaries, ["G-500.1", "G-503.2", "G-600.1"])
  review.change_section("G-500.1", :operating_pressure(inlet))
  review.change_section("G-503.2", :operating_pressure(spool))
  review.change_section("G-600.1", :operating_pressure(outlet))
  survey = Survey(alder_fen, review)
  expect survey.links.map(link => survey.unchecked_links.has(link)) == [is_unchecked]
}
