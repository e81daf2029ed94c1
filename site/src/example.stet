// A meeting that's half done, for a first visit. The chair has overlooked the regulators' bypass,
// four branches have no section, and the sample valve is rated too low for its line.
import ./rules/pins { Concern, Pressure, Rating, Source }
import ./rules/review { Review }
import ./rules/sign_offs
import ./rules/station { alder_fen }

pub const half_done = build()

const boundaries = [
  "FL-101", "HV-205", "HV-206", "FL-301", "HV-306", "HV-307", "NRV-301", "FL-501", "PCV-501",
  "PCV-502", "PSV-601", "NRV-601", "HV-801",
]

fn build() -> Review {
  var made = Review(alder_fen)
  for tag in boundaries {
    made.toggle_boundary(alder_fen.fitting(tag) else panic("the station has that tag"))
  }

  name(
    edit made,
    "G-101.1",
    "Station inlet",
    70,
    "Take gas from the pipeline, and shut it off in an emergency.",
  )
  name(edit made, "G-201.2", "Filters", 70, "Remove dust and liquids ahead of the meters.")
  name(
    edit made,
    "G-302.4",
    "Meter runs",
    70,
    "Measure the flow and quality of the gas for billing.",
  )
  name(
    edit made,
    "G-304.3",
    "Preheater",
    70,
    "Warm the gas so that it stays above freezing once it's let down.",
  )
  name(edit made, "G-502.1", "Regulator inlet", 70, "Feed the duty and standby regulators.")
  name(edit made, "G-600.1", "Low-pressure outlet", 16, "Deliver odorized gas to the town main.")
  rate(
    edit made,
    ["ESD-101", "HV-101", "HV-201", "HV-202", "HV-203", "HV-204", "HV-205", "HV-206"],
    102,
    :nameplate,
  )
  rate(edit made, ["TP-100", "FL-101", "FL-301", "FT-301", "FT-302", "PCV-501"], 100, :datasheet)
  rate(edit made, ["IJ-101"], 94, :certificate)
  rate(edit made, ["F-201", "E-401"], 85, :nameplate)
  rate(edit made, ["F-202"], 79.5, :certificate)
  rate(edit made, ["HV-308"], 51, :nameplate)
  rate(edit made, ["ESD-601"], 19.6, :nameplate)
  made.set_at("SSV-501", 18)
  for concern in concerns { made.pin(concern) }
  for position in 0..2 {
    section = copy made.sections[position]
    segments =
      made.coloring(alder_fen).members(position).map(index => alder_fen.pipes[index].segment.id)
    figures = sign_offs.figures(alder_fen, made, section, segments, made.pressure_breaks(alder_fen))
    made.change_section(section.seed, :reviewed(segments, figures))
  }

  made
}

fn name(edit made: Review, seed: Str, title: Str, operating: Pressure, intent: Str) {
  made.add_section(seed, title)
  made.change_section(seed, :operating_pressure(operating))
  made.change_section(seed, :intent(intent))
}

fn rate(edit made: Review, tags: [Str], pressure: Pressure, source: Source) {
  for tag in tags { made.rate(tag, Rating { pressure, source }) }
}

const concerns = [
  Concern {
    id: "1",
    tag: "HV-308",
    severity: :high,
    owner: "Priya",
    text: "A Class 300 valve has been fitted in a Class 600 line. Replace it.",
  },
  Concern {
    id: "2",
    tag: "F-202",
    severity: :medium,
    owner: "Tomas",
    text: "The shell was derated after corrosion was found. When is it next inspected?",
  },
  Concern {
    id: "3",
    tag: "HV-305",
    severity: :low,
    owner: "Priya",
    text: "If the crossover leaks, some gas is metered twice. Add a seat test.",
  },
  Concern {
    id: "4",
    tag: "ESD-101",
    severity: :medium,
    owner: "Ines",
    is_closed: true,
    text: "Confirm that it closes on loss of actuator gas.",
  },
]
