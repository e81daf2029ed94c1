// Plays a made-up meeting, and reads a section's worksheet after each step. The model remembers the
// whole review as it stood when each section was marked, and doesn't look at what that stored.
import json
import random
import ../meeting
import ../rules/by_hand
import ../rules/made_up { any_pressure, fittings_on, neighbors, toggle, written }
import ../rules/pins { Concern, Pressure, Rating, Source }
import ../rules/review { Review }
import ../rules/station { alder_fen }
import ../rules/survey { Survey }
import ./reading { Paper }
import ./worksheet { Worksheet }

data Marking { review: Review, segments: List<Int> }
data Table { review: Review, markings: List<Marking?> }

// There are two short sections, which share ESD-601. Either can gain pipe or lose it, and that
// valve is a break whenever their pressures differ.
const seeds: List<Text> = ["G-600.6", "G-600.5"]
const first_boundaries: List<Text> = ["FL-601", "HV-801", "PSV-601", "NRV-601", "ESD-601"]
const movable: List<Text> = ["IJ-601", "IJ-601", "NRV-601", "NRV-601", "ESD-601"]
const rated: List<Text> = ["TP-600", "IJ-601", "ESD-601", "NRV-601", "HV-601"]

fn Table.new() -> Table {
  var review = Review(alder_fen)
  for tag in first_boundaries { toggle(edit review, tag) }
  for seed in seeds { review.add_section(seed, seed) }
  Table { review, markings: [none, none] }
}

fn Table.take_step(edit self, edit rng: random.Rng) {
  position = rng.below(seeds.size)
  tag = rated[rng.below(rated.size)]
  pressure: Pressure? = if rng.below(5) == 0 { none } else { any_pressure(edit rng) }
  source = Source.all[rng.below(Source.all.size)]
  match rng.below(18) {
    0..=2 => {
      segments = @review.coloring(alder_fen).members(position)
      @markings[position] = Marking { review: @review, segments }
      made_up.mark(edit @review, seeds[position], segments)
    }
    3 => @review.change_section(seeds[position], :operating_pressure(pressure))
    4 => toggle(edit @review, movable[rng.below(movable.size)])
    5 => {
      @review.pin(Concern { id: tag, tag, severity: :high })
      @review.change_section(seeds[position], :name("Near {tag}"))
      @review.change_section(seeds[position], :intent(tag))
    }
    6 => @review = meeting.read(json.encode(@review)) else panic("a saved review opens")
    7 | 8 => if @markings[position] is some(marking) {
      for put_back in rated { @review.rate(put_back, marking.review.ratings.get(put_back)) }
      was = marking.review.sections[position].operating_pressure
      @review.change_section(seeds[position], :operating_pressure(was))
    }
    9 | 10 => @review.set_at(["ESD-601", "PSV-601"][rng.below(2)], pressure)
    else => @review.rate(tag, pressure.map(it => Rating { pressure: it, source }))
  }
}

fn went(what: Str, from: Pressure?, to: Pressure?) -> Text {
  before = from.map(it => if to is none { "{written(it)} barg" } else { written(it) })
  after = to.map(it => "{written(it)} barg")
  "{what} went from {before else "not recorded"} to {after else "not recorded"}."
}

fn changes(marking: Marking, review: Review, position: Int, segments: [Int]) -> List<Text> {
  var found = List<Text>()
  operating = review.sections[position].operating_pressure
  was = marking.review.sections[position].operating_pressure
  if operating != was { found.push(went("Operating pressure", was, operating)) }

  lowest = fittings_on(marking.segments)
    .filter_map(it => marking.review.ratings.get(it.tag)?.pressure)
    .min()
  for fitting in fittings_on(segments) {
    now = review.ratings.get(fitting.tag)?.pressure else continue
    then = marking.review.ratings.get(fitting.tag)?.pressure
    if now != then and [operating, lowest].any(it => it is some(limit) and now < limit) {
      found.push(went(fitting.tag, then, now))
    }
  }

  accepted = by_hand.threats(marking.review, marking.segments)
  if by_hand.threats(review, segments).any(tag => not accepted.has(tag)) {
    found.push("Its pipe is now at risk from the unprotected break at ESD-601.")
  }

  found
}

fn Table.expect_worksheet(self, survey: Survey, position: Int) {
  paper = Paper(Worksheet(survey, survey.summaries[position]).to_csv())
  segments = paper.segments()
  is_closed = segments.all(it => neighbors(@review.boundaries, it).all(next => segments.has(next)))
  var status = if is_closed { "Not reviewed" } else { "Open bypass" }, said = List<Text>()
  if is_closed and @markings[position] is some(marking) {
    if segments.all(it => marking.segments.has(it)) {
      said = changes(marking, @review, position, segments)
      status = if said.is_empty() { "Reviewed" } else { "Changed since review" }
    } else {
      status = "Grown since review"
    }
  }

  expect paper.one("Status") == status
  expect paper.all("Changed since review").join(" ") == said.join(" ")
}

test "a sign-off stands just while its figures do, and the worksheet says what changed" (
  seed: u32,
) {
  set_time_limit(120s)
  var rng = random.new(seed), table = Table()
  for _ in 0..40 {
    table.take_step(edit rng)
    survey = Survey(alder_fen, table.review)
    for position in 0..seeds.size { table.expect_worksheet(survey, position) }
  }
}
