// A slow model of the pressure breaks, from the words of their rules. It tells a fitting's kind by
// its tag, and finds the shutdown valves by walking along the line that a break is drawn on.
import random
import ./made_up { all_segments, any_pressure, ends, fittings_on, neighbors }
import ./pins { Pressure, Rating }
import ./review { Review }
import ./station { alder_fen }

pub data Worked {
  tag: Text,
  high_section: Int,
  low_section: Int,
  high: Pressure,
  pipe: List<Int>,
  limit: Pressure?,
  weakest: List<Text>,
  unrated: Int,
  verdict: Text,
  devices: List<(Text, Pressure?)>,
}

const normally_closed: List<Text> = [
  "HV-101", "HV-205", "HV-206", "HV-305", "HV-306", "HV-307", "HV-505", "HV-506",
]

fn is_any_of(tag: Str, letters: [Str]) -> Bool { letters.has(tag.cut('-').0) }

fn gas_from(review: Review, owners: [Int?], start: Int, high: Pressure, shut: [Text]) -> List<Int> {
  var found: List<Int> = [start], done = 0
  while done < found.size {
    here = found[done]
    var stops: List<Text> = copy shut
    if ends(here)[0] is :fitting(tag) and is_any_of(tag, ["NRV"]) and review.boundaries.has(tag) {
      stops.push(tag)
    }

    for next in neighbors(stops, here) {
      is_as_high = operating(review, owners[next]) is some(pressure) and pressure >= high
      if not is_as_high and not found.has(next) { found.push(next) }
    }

    done += 1
  }

  found.sorted()
}

fn operating(review: Review, owner: Int?) -> Pressure? {
  review.sections[try owner].operating_pressure
}

// The fittings from a break to the first tee, going with the flow or against it.
fn up_to_tee(tag: Str, is_with_flow: Bool) -> List<Text> {
  var found = List<Text>()
  for line in alder_fen.lines {
    stops = if is_with_flow { copy line.stops } else { line.stops.reversed() }
    start = stops.find_where(stop => stop is :fitting(it) and it.tag == tag) else continue
    for stop in stops[start..] {
      if stop is :tee(_) { break }
      if stop is :fitting(it) { found.push(it.tag) }
    }
  }

  found
}

fn work_out(review: Review, owners: [Int?], tag: Str) -> Worked? {
  inlet = try all_segments.first_where(it => ends(it)[1] == :fitting(tag))
  outlet = try all_segments.first_where(it => ends(it)[0] == :fitting(tag))
  (before, after) = (try operating(review, owners[inlet]), try operating(review, owners[outlet]))
  if before == after { return none }
  (high_side, low_side) = if before > after { (inlet, outlet) } else { (outlet, inlet) }
  high = if before > after { before } else { after }

  shut =
    review.boundaries.filter(it => normally_closed.has(it) or is_any_of(it, ["PCV", "TCV", "PSV"]))
  pipe = gas_from(review, owners, low_side, high, shut)
  tags = fittings_on(pipe).map(it => it.tag)
  ratings = tags.filter_map(it => review.ratings.get(it)?.pressure)
  limit = ratings.min()

  valves = alder_fen.fittings
    .map(it => it.tag)
    .filter(it => is_any_of(it, ["HV", "ESD", "SSV", "PCV", "TCV", "NRV", "PSV"]))
  is_set = made_up.settable.filter(
    it => review.set_points.get(it) is some(set) and limit is some(lowest) and set <= lowest
  )
  var devices = is_set.filter(it => it != "PSV-601" and up_to_tee(tag, before < after).has(it))
  leak = gas_from(review, owners, low_side, high, shut + normally_closed)
  is_leak_harmful =
    fittings_on(leak).any(it => review.ratings.get(it.tag) is some(own) and own.pressure < high)
  if is_set.has("PSV-601")
      and pipe.map(made_up.id).has("G-601.1")
      and (not is_leak_harmful or leak.map(made_up.id).has("G-601.1")) {
    devices.push("PSV-601")
  }

  if gas_from(review, owners, low_side, high, valves).map(made_up.id).has("V-700.3") {
    devices.push("VS-701")
  }

  is_open = made_up.reach(review.boundaries, low_side).any(it => owners[it] != owners[low_side])
  verdict: Text = if is_open {
    "Open bypass"
  } else if ratings.all(it => it >= high) {
    if ratings.size == tags.size { "Fully rated" } else { "Ratings missing" }
  } else if devices.is_empty() {
    "Unprotected"
  } else {
    "Protected"
  }

  if verdict != "Protected" { devices.clear() }
  Worked {
    tag,
    high_section: try owners[high_side],
    low_section: try owners[low_side],
    high,
    pipe,
    limit,
    weakest: tags.filter(it => limit is not none and review.ratings.get(it)?.pressure == limit),
    unrated: tags.size - ratings.size,
    verdict,
    devices: devices.map(it => (it, review.set_points.get(it))),
  }
}

// They're in order of their tags.
pub fn breaks(review: Review) -> List<Worked> {
  coloring = review.coloring(alder_fen)
  owners = all_segments.map(it => coloring.owner(it))
  review.boundaries.sorted().filter_map(tag => work_out(review, owners, tag))
}

// The unprotected breaks that put any of these segments at risk, in the drawing's order.
pub fn threats(review: Review, segments: [Int]) -> List<Text> {
  found =
    breaks(review).filter(it => it.verdict == "Unprotected" and it.pipe.any(i => segments.has(i)))
  alder_fen.fittings.map(it => it.tag).filter(tag => found.any(it => it.tag == tag))
}

// Connected pipe with no operating pressure, and how many different pressures it meets.
pub data Stretch { pipe: List<Int>, meets: List<Int>, includes: List<Int>, pressures: Int }

pub fn stretches(review: Review) -> List<Stretch> {
  coloring = review.coloring(alder_fen)
  owners = all_segments.map(it => coloring.owner(it))
  shut = review.boundaries.filter(it => is_any_of(it, ["PSV"]))
  blank = all_segments.filter(it => operating(review, owners[it]) is none)
  var found = List<Stretch>()
  for start in blank {
    if found.any(it => it.pipe.has(start)) { continue }
    var pipe: List<Int> = [start], met = Set<Int>(), done = 0
    while done < pipe.size {
      for next in neighbors(shut, pipe[done]) {
        if not blank.has(next) {
          met.add(owners[next] else panic("only a section has a pressure"))
        } else if not pipe.has(next) {
          pipe.push(next)
        }
      }

      done += 1
    }

    positions = List.filled_by(review.sections.size, it => it)
    meets = positions.filter(it => met.has(it))
    found.push(Stretch {
      pipe: pipe.sorted(),
      meets,
      includes: positions.filter(position => pipe.any(it => owners[it] == position)),
      pressures: Set.of(meets.map(it => operating(review, it))).size,
    })
  }

  found
}

pub fn Stretch.is_unchecked(self) -> Bool {
  @pressures >= 2 or (@pressures == 1 and @includes.size > 0)
}

// A made-up review with more breaks, and fewer weak fittings to hide what protects them.
pub fn with_many_breaks(seed: u32) -> Review {
  var rng = random.new(seed), made = made_up.review(seed)
  for section in copy made.sections {
    if rng.below(6) > 0 {
      made.change_section(section.seed, :operating_pressure(any_pressure(edit rng)))
    }
  }

  for it in alder_fen.fittings {
    if rng.below(3) > 0 {
      made.rate(it.tag, Rating { pressure: 70, source: :nameplate })
    }
  }

  for tag in made_up.settable {
    if rng.below(3) == 0 { made.set_at(tag, 0.05) }
  }

  made
}

// One review for the page tests, whose breaks have every verdict.
pub fn every_verdict() -> Review { with_many_breaks(2800) }

expect Set.of(breaks(every_verdict()).map(it => it.verdict)).size == 5
