// Reviews of the station that a seed makes up, and a slow model of where its gas can go.
import random
import ./drawing { Fitting }
import ./pins { Concern, Pressure, Rating, Severity, Source }
import ./piping { Joint }
import ./review { Review }
import ./sign_offs { Status }
import ./station { alder_fen }
import ./survey { Survey }

// There are few pressures, so that ties are common. Each is paired with how it should be written.
const pressures: List<(Pressure, Text)> = [
  (0.05, "0.05"), (9, "9"), (19.6, "19.6"), (70, "70"), (70.01, "70.01"), (1000, "1000"),
]

pub fn any_pressure(edit rng: random.Rng) -> Pressure { pressures[rng.below(pressures.size)].0 }

pub fn written(pressure: Pressure) -> Text {
  pressures.first_where(it => it.0 == pressure)?.1 else panic("it's one of the pressures")
}

const remarks: List<Text> = ["Leaks", `A 6" bore, or 8"?`, "Two\nlines", "Über 50 °C"]

// The station's relief and shutdown valves, which were read off the drawing by hand.
pub const settable: List<Text> = ["ESD-101", "SSV-501", "SSV-502", "ESD-601", "PSV-601"]

// A careful chair names each piece of pipe once and reviews it, and a hasty one names pipe at
// random. Either may move a boundary or change a rating afterward.
pub fn review(seed: u32) -> Review {
  var rng = random.new(seed), made = Review(alder_fen)
  density = rng.below(70)
  for fitting in alder_fen.fittings {
    if rng.below(100) < density { made.toggle_boundary(fitting) }
  }

  is_careful = rng.below(3) == 0
  var order = List.filled_by(alder_fen.pipes.size, index => index), named = List<Int>()
  rng.shuffle(edit order)
  if not is_careful { order.truncate(1 + rng.below(10)) }
  for segment in order {
    if named.has(segment) { continue }
    made.add_section(id(segment), "Round {id(segment)}")
    if is_careful { named.append(reach(made.boundaries, segment)) }
  }

  coloring = made.coloring(alder_fen)
  for position, start in coloring.seeds {
    if is_careful or rng.below(2) == 0 { mark(edit made, start, coloring.members(position)) }

    if rng.below(2) == 0 {
      made.change_section(start, :operating_pressure(any_pressure(edit rng)))
      made.change_section(start, :intent(remarks[rng.below(remarks.size)]))
    }
  }

  for _ in 0..rng.below(3) {
    made.toggle_boundary(alder_fen.fittings[rng.below(alder_fen.fittings.size)])
  }

  for fitting in alder_fen.fittings {
    if rng.below(2) == 0 { continue }
    pressure = any_pressure(edit rng)
    made.rate(fitting.tag, Rating { pressure, source: Source.all[rng.below(Source.all.size)] })
  }

  for number in 0..rng.below(25) {
    made.pin(Concern {
      id: "{number}",
      tag: alder_fen.fittings[rng.below(alder_fen.fittings.size)].tag,
      text: remarks[rng.below(remarks.size)],
      severity: Severity.all[rng.below(Severity.all.size)],
      owner: "Engineer {number}",
      is_closed: rng.below(3) == 0,
    })
  }

  // All the figures came after the sign-offs, so most of those are given again.
  for position, section in copy made.sections {
    if not section.reviewed.is_empty() and (is_careful or rng.below(3) > 0) {
      mark(edit made, section.seed, coloring.members(position))
    }
  }

  if rng.below(2) == 0 {
    tag = alder_fen.fittings[rng.below(alder_fen.fittings.size)].tag
    made.rate(tag, Rating { pressure: any_pressure(edit rng), source: :unconfirmed })
  }

  for tag in settable {
    if rng.below(2) == 0 { made.set_at(tag, any_pressure(edit rng)) }
  }

  made
}

pub fn toggle(edit review: Review, tag: Str) {
  review.toggle_boundary(alder_fen.fitting(tag) else panic("the station has that tag"))
}

pub fn mark(edit made: Review, seed: Str, segments: [Int]) {
  section = made.sections.first_where(it => it.seed == seed) else panic("it has that section")
  figures =
    sign_offs.figures(alder_fen, made, section, segments.map(id), made.pressure_breaks(alder_fen))
  made.change_section(seed, :reviewed(segments.map(id), figures))
}

// One review for the page tests, which are too slow to try many.
pub fn varied() -> Review { review(21727) }

test "the varied review has every status and every kind of finding" {
  survey = Survey(alder_fen, varied())
  expect Status.all.all(status => survey.summaries.any(it => it.status == status))
  expect survey.links.any(it => it.is_open) and survey.links.any(it => not it.is_open)
  expect not survey.unassigned.is_empty() and not survey.idle_boundaries.is_empty()
  expect survey.summaries.any(it => it.is_underrated())
  expect survey.summaries.any(it => it.exposure is not none)
  expect survey.summaries.any(it => not it.concerns.is_empty())
}

pub fn id(segment: Int) -> Text { alder_fen.pipes[segment].segment.id }

pub fn ends(segment: Int) -> List<Joint> {
  [alder_fen.pipes[segment].segment.from, alder_fen.pipes[segment].segment.to]
}

pub fn fittings_on(segments: [Int]) -> List<Fitting> {
  joints = segments.flat_map(ends)
  alder_fen.fittings.filter(it => joints.has(:fitting(it.tag)))
}

pub const all_segments = List.filled_by(alder_fen.pipes.size, index => index)

// For each segment, the others that share a joint with it, and that joint.
const beside = all_segments.map(segments_beside)

fn segments_beside(segment: Int) -> List<(Int, Joint)> {
  ends(segment).flat_map(
    joint => all_segments.filter(it => it != segment and ends(it).has(joint)).map(it => (it, joint))
  )
}

// The segments that gas can enter straight from this one.
pub fn neighbors(boundaries: [Text], segment: Int) -> List<Int> {
  beside[segment].filter(it => not (it.1 is :fitting(tag) and boundaries.has(tag))).map(it => it.0)
}

// All the segments that gas can reach from this one, in the drawing's order.
pub fn reach(boundaries: [Text], start: Int) -> List<Int> {
  var found: List<Int> = [start], done = 0
  while done < found.size {
    for next in neighbors(boundaries, found[done]) {
      if not found.has(next) { found.push(next) }
    }

    done += 1
  }

  found.sorted()
}
