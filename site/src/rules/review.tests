import ./by_hand
import ./drawing { Line }
import ./geometry { Point }
import ./made_up { toggle }
import ./station { alder_fen }

fn three_sections() -> Review {
  var review = Review(alder_fen)
  review.add_section("G-100.1", "Inlet")
  review.add_section("G-201.1", "Filters")
  review.add_section("G-301.1", "Meters")
  review
}

test "a boundary can be marked and removed at a valve, but not at a meter" {
  var review = Review(alder_fen)
  for tag in ["HV-201", "FT-301", "FL-101", "HV-201"] { toggle(edit review, tag) }
  expect review.boundaries == ["FL-101"]
}

test "naming the same segment twice makes one section" {
  var review = three_sections()
  review.add_section("G-100.1", "Again")
  expect review == three_sections()
}

test "a new section takes a color that's free" {
  var review = three_sections()
  review.remove_section("G-201.1")
  review.add_section("G-400.1", "Heater")
  expect review.sections.map(it => it.color) == [:yellow, :pink, :blue]
}

test "a name is trimmed, and a blank one is ignored" {
  var review = three_sections()
  review.change_section("G-100.1", :name("\u{a0} "))
  review.change_section("G-201.1", :name(" Filter skid "))
  expect review.sections.map(it => it.name) == ["Inlet", "Filter skid", "Meters"]
}

test "sections can be put in another order" {
  var review = three_sections()
  review.move_section("G-100.1", "G-301.1")
  expect review.sections.map(it => it.name) == ["Filters", "Inlet", "Meters"]
  review.move_section("G-201.1", none)
  expect review.sections.map(it => it.name) == ["Inlet", "Meters", "Filters"]
}

test "a review that names anything off the drawing doesn't fit it" {
  expect three_sections().fits(alder_fen)
  stray = each(
    Review { ..Review(alder_fen), boundaries: ["HV-999"] },
    Review { ..Review(alder_fen), boundaries: ["FT-301"] },
    Review {
      ..Review(alder_fen),
      sections: [Section { seed: "G-999.1", name: "Lost", color: :blue }],
    },
    Review { ..Review(alder_fen), sections: [Section { seed: "G-100.1", name: "", color: :blue }] },
    Review {
      ..Review(alder_fen),
      ratings: Map.of(["HV-999"], tag => (tag, Rating { pressure: 5, source: :nameplate })),
    },
    Review { ..Review(alder_fen), set_points: Map.of(["PSV-999"], tag => (tag, Pressure(5))) },
    Review { ..Review(alder_fen), set_points: Map.of(["HV-506"], tag => (tag, Pressure(5))) },
    Review { ..Review(alder_fen), concerns: [Concern { id: "a", tag: "HV-999" }] },
    Review {
      ..Review(alder_fen),
      concerns: [Concern { id: "a", tag: "HV-201" }, Concern { id: "a", tag: "HV-202" }],
    },
    Review {
      ..Review(alder_fen),
      exclusions: [Exclusion { segments: ["O-602.9"], reason: "Lost" }],
    },
  )
  expect not stray.fits(alder_fen)
}

// The odorant skid has no section, and is cut in two at HV-601.
fn with_bare_skid() -> Review {
  var review = three_sections()
  for tag in ["NRV-601", "HV-601"] { toggle(edit review, tag) }
  review
}

fn pipe(ids: [Str]) -> List<Int> { ids.filter_map(id => alder_fen.find_segment(id)) }

test "pipe can't be set aside if some of it is in a section, or has a reason already" {
  var review = with_bare_skid()
  expect review.set_aside(alder_fen, pipe(["O-602.1"]), "Tank")
  before = copy review
  expect not review.set_aside(alder_fen, pipe(["O-602.2", each("O-602.1", "O-602.3")]), "Skid")
  expect review == before
}

test "bringing one branch back leaves another that has the same reason" {
  var review = with_bare_skid()
  for id in ["O-602.1", "O-602.2"] { expect review.set_aside(alder_fen, pipe([id]), "Vendor") }
  review.bring_back(Exclusion { segments: ["O-602.1"], reason: "Vendor" })
  expect review.exclusions == [Exclusion { segments: ["O-602.2"], reason: "Vendor" }]
}

test "a saved review opens just if each segment that's set aside has one proper reason" {
  var review = with_bare_skid()
  expect review.set_aside(alder_fen, pipe(["O-602.1"]), "Tank")
  expect review.set_aside(alder_fen, pipe(["O-602.2"]), "Skid")
  (from, to, opens): (Text, Text, Bool) = each(
    ("Skid", "é😀".repeat(100), true),
    ("Skid", "x".repeat(201), false),
    ("Skid", "", false),
    ("Skid", " \u{a0}\u{200b}", false),
    (`,"reason":"Skid"`, "", false),
    ("O-602.2", "O-602.1", false),
  )
  opened = json.try_decode<Review>(json.encode(review).replace(from, to))
  expect (opened?.fits(alder_fen) else false) == opens
}

test "a saved review reads back as it was, and fits its drawing" (seed: u32) {
  review = made_up.review(seed)
  expect json.try_decode<Review>(json.encode(review)) == review and review.fits(alder_fen)
}

test "sign-offs that were saved without figures are as if they'd just been given" (seed: u32) {
  var marked_now = made_up.review(seed)
  var completed = Review {
    ..marked_now,
    sections: marked_now.sections.map(it => Section { ..it, marked_with: none }),
  }

  completed.complete_sign_offs(alder_fen)
  for section in marked_now.sections.filter(it => not it.reviewed.is_empty()) {
    made_up.mark(
      edit marked_now,
      section.seed,
      section.reviewed.filter_map(id => alder_fen.find_segment(id)),
    )
  }

  expect completed == marked_now
}

test "sign-offs that were saved without breaks keep their figures, and take the review's breaks" (
  seed: u32,
) {
  saved = by_hand.with_many_breaks(seed)
  var opened = copy saved
  for edit section in opened.sections {
    if edit section.marked_with is some(marked) { marked.threats = none }
  }

  opened.complete_sign_offs(alder_fen)
  unprotected = by_hand.breaks(saved).filter(it => it.verdict == "Unprotected")
  for position, section in saved.sections {
    marked = section.marked_with else continue
    completed = opened.sections[position].marked_with else panic("it's still marked")
    threats = unprotected.filter(it => it.pipe.any(i => section.reviewed.has(made_up.id(i))))
    expect completed.threats?.sorted() == threats.map(it => it.tag)
    expect Figures { ..completed, threats: marked.threats } == marked
  }
}

const first_file = `{"boundaries":["FL-101"],"sections":[{"seed":"G-100.2","name":"Inlet",`
  + `"color":"yellow","intent":"","operating_pressure":70.00,"reviewed":[]}],`
  + `"ratings":{"IJ-101":{"pressure":94.50,"source":"certificate"}},"concerns":[{"id":"a",`
  + `"tag":"ESD-101","text":"Slow","severity":"high","owner":"Ines","is_closed":true}]}`

// If this fails after a change to the station's piping, the reviews that people have saved will no
// longer open. Either convert them, or tell their owners.
test "a file that was saved before there were fingerprints still opens" {
  review = json.try_decode<Review>(first_file) else panic("it can be read")
  expect review.fits(alder_fen)
  expect review.coloring(alder_fen).members(0).map(made_up.id)
    == ["G-100.1", "G-100.2", "G-100.3", "G-100.4", "G-100.5", "G-101.1", "G-101.2"]
  expect review.ratings["IJ-101"].pressure == 94.5 and review.concerns[0].is_closed
}

fn redrawn(change: fn(edit List<Line>)) -> Drawing {
  var lines = copy alder_fen.lines
  change(edit lines)
  Drawing(lines)
}

test "a review doesn't fit once any line has gained a fitting" {
  line = each(0..alder_fen.lines.size)
  added = Fitting { tag: "HV-999", kind: :valve, name: "New valve", at: Point { x: 0, y: 0 } }
  expect not three_sections().fits(redrawn(lines => lines[line].stops.insert(1, :fitting(added))))
}

test "nor once the same ids stand for other pipe" {
  // Run A's inlet valve changes places with its meter, and then its crossover with its vent.
  run_a =
    alder_fen.lines.find_where(it => it.number == "G-301") else panic("the station has that line")
  for (a, b) in [(2, 3), (4, 5)] {
    changed = redrawn(lines => lines[run_a].stops.swap(a, b))
    expect changed.pipes.map(it => it.segment.id) == alder_fen.pipes.map(it => it.segment.id)
    expect not three_sections().fits(changed)
  }
}

test "a review still fits when the drawing is only moved about or reworded" {
  tidied = redrawn(lines => {
    lines.reverse()
    for edit line in lines {
      line.service = "Renamed"
      for edit stop in line.stops {
        if stop is :tee(at) { stop = :tee(Point { x: at.x + 5, y: at.y }) }
      }
    }
  })

  expect three_sections().fits(tidied)
}
