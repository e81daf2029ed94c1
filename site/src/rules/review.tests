import ./station { sheet }

fn fitting(tag: Str) -> Fitting { sheet.fitting(tag) else panic("the station has that tag") }

fn three_sections() -> Review {
  var review = Review()
  review.add_section("G-100.1", "Inlet")
  review.add_section("G-201.1", "Filters")
  review.add_section("G-301.1", "Meters")
  review
}

test "a boundary can be marked and removed at a valve, but not at a meter" {
  var review = Review()
  for tag in ["HV-201", "FT-301", "FL-101", "HV-201"] { review.toggle_boundary(fitting(tag)) }
  expect review.boundaries == ["FL-101"]
}

test "naming the same segment twice makes one section" {
  var review = three_sections()
  review.add_section("G-100.1", "Again")
  expect review == three_sections()
}

test "a new section takes a color that's free" {
  var review = three_sections()
  review.remove_section("G-201.1")
  review.add_section("G-400.1", "Heater")
  expect review.sections.map(it => it.color) == [:yellow, :pink, :blue]
}

test "a name is trimmed, and a blank one is ignored" {
  var review = three_sections()
  review.change_section("G-100.1", :name("\u{a0} "))
  review.change_section("G-201.1", :name(" Filter skid "))
  expect review.sections.map(it => it.name) == ["Inlet", "Filter skid", "Meters"]
}

test "sections can be put in another order" {
  var review = three_sections()
  review.move_section("G-100.1", "G-301.1")
  expect review.sections.map(it => it.name) == ["Filters", "Inlet", "Meters"]
  review.move_section("G-201.1", none)
  expect review.sections.map(it => it.name) == ["Inlet", "Meters", "Filters"]
}

test "a review that names anything off the drawing doesn't fit it" {
  expect three_sections().fits(sheet)
  stray = each(
    Review { ..Review(), boundaries: ["HV-999"] },
    Review { ..Review(), boundaries: ["FT-301"] },
    Review { ..Review(), sections: [Section { seed: "G-999.1", name: "Lost", color: :blue }] },
    Review {
      ..Review(),
      ratings: Map.of(["HV-999"], tag => (tag, Rating { pressure: 5, source: :nameplate })),
    },
    Review { ..Review(), concerns: [Concern { id: "a", tag: "HV-999" }] },
    Review {
      ..Review(),
      concerns: [Concern { id: "a", tag: "HV-201" }, Concern { id: "a", tag: "HV-202" }],
    },
  )
  expect not stray.fits(sheet)
}
