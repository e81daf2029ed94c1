// All that the meeting has decided, and the only thing that's saved. Which pipe belongs to which
// section is never stored, so it can't fall out of step with the boundaries.
import json { Json }
import unicode
import ./branches
import ./breaks { Break }
import ./coloring { Coloring, spread }
import ./drawing { Drawing, Fitting }
import ./pins { Amendment, Concern, Pressure, Rating }
import ./scope { Exclusion, Reason }
import ./sign_offs { Figures }

pub table Color | label: Str | ink: Literal {
  yellow        | "Yellow"   | "#ffd21f"
  blue          | "Blue"     | "#54b8ff"
  pink          | "Pink"     | "#ff85c2"
  green         | "Green"    | "#5fd873"
  orange        | "Orange"   | "#ff9c42"
  violet        | "Violet"   | "#b394ff"
  teal          | "Teal"     | "#35d6cb"
  lime          | "Lime"     | "#c0e23a"
  tan           | "Tan"      | "#cfa77c"
  slate         | "Slate"    | "#9db1cc"
}

pub data Section {
  key seed: Text,  // The segment where it was named, which also identifies it.
  name: Text,
  color: Color,
  intent: Text = "",
  operating_pressure: Pressure? = none,
  reviewed: List<Text> = [],     // The segments that it had when it was marked as reviewed.
  marked_with: Figures? = none,  // Its figures at that time.
}

// The station's fingerprint at the time when reviews were saved without one.
const first_fingerprint = "a09a3800c9e19541"

// Only the fields that older reviews lack have defaults, or any JSON object at all would read as an
// empty review.
pub type Review {
  pub readonly made_on: Text = first_fingerprint,  // The fingerprint of its drawing.
  pub readonly boundaries: List<Text>,
  pub readonly sections: List<Section>,
  pub readonly ratings: Map<Text, Rating>,
  pub readonly set_points: Map<Text, Pressure> = Map(),
  pub readonly concerns: List<Concern>,
  pub readonly exclusions: List<Exclusion> = [],
}
  // No two sections start from the same segment, so each has some pipe of its own.
  // allow(slow-guard): A review has at most one section for each of about a hundred segments.
  claim every later in 0..@sections.size {
    every earlier in 0..later { @sections[earlier].seed != @sections[later].seed }
  }

pub Review is Json

pub fn Review.new(drawing: Drawing) -> Review {
  claim result.fits(drawing)

  Review {
    made_on: drawing.fingerprint,
    boundaries: [],
    sections: [],
    ratings: Map(),
    concerns: [],
  }
}

pub fn Review.coloring(self, drawing: Drawing) -> Coloring {
  spread(drawing.piping(@boundaries), @sections.map(section => section.seed))
}

pub fn Review.pressure_breaks(self, drawing: Drawing) -> List<Break> {
  breaks.find(drawing, self, @coloring(drawing))
}

// Each change claims this, since a review that stopped fitting would be refused at the next reload.
pub spec fn still_fits(before: Review, after: Review, drawing: Drawing) -> Bool {
  not before.fits(drawing) or after.fits(drawing)
}

pub fn Review.toggle_boundary(edit self, fitting: Fitting) {
  claim every drawing: Drawing {
    if drawing.fitting(fitting.tag) == fitting { still_fits(old self, self, drawing) }
  }

  claim @boundaries.has(fitting.tag)
    == (fitting.kind.can_be_boundary and not (old @boundaries).has(fitting.tag))

  claim every tag: Text {
    tag == fitting.tag or @boundaries.has(tag) == (old @boundaries).has(tag)
  }

  // Moving a boundary never costs a section or a pin.
  claim identical(self, Review { ..old self, boundaries: @boundaries })

  if @boundaries.has(fitting.tag) {
    @boundaries.retain(tag => tag != fitting.tag)
  } else if fitting.kind.can_be_boundary {
    @boundaries.push(fitting.tag)
  }
}

pub fn Review.position_of(self, seed: Str) -> Int? {
  @sections.find_where(section => section.seed == seed)
}

// Does nothing if a section already starts from that segment.
pub fn Review.add_section(edit self, seed: Str, name: Str) {
  claim every drawing: Drawing {
    if drawing.find_segment(seed) is not none and not name.is_empty() {
      still_fits(old self, self, drawing)
    }
  }

  claim identical(self, Review { ..old self, sections: @sections })

  // A new section goes last, and none of its pipe has been reviewed.
  claim if any section in old @sections { section.seed == seed } {
    @sections == old @sections
  } else {
    @sections.last() is some(added)
      and @sections == old @sections + [added]
      and added == Section { seed, name, color: added.color, reviewed: [] }
  }

  if @position_of(seed) is not none { return }
  least_used = Color.all.min_by(color => @sections.count(section => section.color == color))
  @sections.push(Section { seed, name, color: least_used else :yellow })
}

pub fn Review.remove_section(edit self, seed: Str) {
  claim every drawing: Drawing { still_fits(old self, self, drawing) }

  // Pins belong to fittings, so they outlast a section.
  claim identical(self, Review { ..old self, sections: @sections })
  claim @sections == (old @sections).filter(section => section.seed != seed)

  if @position_of(seed) is some(position) { _ = @sections.remove(position) }
}

// Puts a section just before another in the agenda, or else at its end.
pub fn Review.move_section(edit self, seed: Str, before: Text?) {
  claim every drawing: Drawing { still_fits(old self, self, drawing) }
  claim identical(self, Review { ..old self, sections: @sections })
  claim is_permutation(@sections, old @sections)
  claim @sections.filter(it => it.seed != seed) == (old @sections).filter(it => it.seed != seed)
  claim every at, section in @sections {
    if section.seed == seed {
      if before != seed and (any other in @sections { other.seed == before }) {
        at + 1 < @sections.size and @sections[at + 1].seed == before
      } else {
        at + 1 == @sections.size
      }
    }
  }

  moved = @sections.remove(@position_of(seed) else return)
  prove @sections == (old @sections).filter(it => it.seed != seed)
  spec others = @sections
  position = @sections.find_where(section => section.seed == before) else @sections.size
  @sections.insert(position, moved)
  prove @sections.filter(it => it.seed != seed) == others
}

pub type SectionChange =
  | name(Text)
  | color(Color)
  | intent(Text)
  | operating_pressure(Pressure?)
  | reviewed(List<Text>, Figures)
  | reopened

// A change sets its own part of a section and no other. A blank name is ignored.
pub spec fn is_changed(before: Section, change: SectionChange, after: Section) -> Bool {
  match change {
    :name(typed) => after == Section { ..before, name: after.name }
      and after.name
        == if unicode.trim(typed).is_blank() { before.name } else { unicode.trim(typed) }
    :color(color) => after == Section { ..before, color }
    :intent(typed) =>
      after == Section { ..before, intent: after.intent } and after.intent == unicode.trim(typed)
    :operating_pressure(operating_pressure) => after == Section { ..before, operating_pressure }
    :reviewed(reviewed, figures) => after == Section { ..before, reviewed, marked_with: figures }
    :reopened => after == Section { ..before, reviewed: [], marked_with: none }
  }
}

pub fn Review.change_section(edit self, seed: Str, change: SectionChange) {
  claim every drawing: Drawing { still_fits(old self, self, drawing) }
  claim identical(self, Review { ..old self, sections: @sections })
  claim @sections.size == old @sections.size
  claim every at, before in old @sections {
    if before.seed == seed {
      is_changed(before, change, @sections[at])
    } else {
      @sections[at] == before
    }
  }

  edit section = @sections[@position_of(seed) else return]
  match change {
    :name(typed) => if not unicode.trim(typed).is_blank() { section.name = unicode.trim(typed) }
    :color(color) => section.color = color
    :intent(intent) => section.intent = unicode.trim(intent)
    :operating_pressure(pressure) => section.operating_pressure = pressure
    :reviewed(segments, figures) => (section.reviewed, section.marked_with) = (segments, figures)
    :reopened => (section.reviewed, section.marked_with) = ([], none)
  }
}

// Brings the sign-offs in an older review up to date.
pub fn Review.complete_sign_offs(edit self, drawing: Drawing) {
  claim still_fits(old self, self, drawing)
  claim identical(self, Review { ..old self, sections: @sections })
  claim if (old self).pressure_breaks(drawing) returns found {
    @sections
      == (old @sections).map(section => sign_offs.completed(drawing, old self, section, found))
  }

  if not @sections.any(sign_offs.is_incomplete) { return }
  all_breaks = @pressure_breaks(drawing)
  @sections = @sections.map(section => sign_offs.completed(drawing, self, section, all_breaks))
}

pub fn Review.rate(edit self, tag: Str, rating: Rating?) {
  claim every drawing: Drawing {
    if drawing.fitting(tag) is not none { still_fits(old self, self, drawing) }
  }

  claim @ratings.get(tag) == rating
  claim every other: Text {
    other == tag or @ratings.get(other) == (old @ratings).get(other)
  }

  claim identical(self, Review { ..old self, ratings: @ratings })

  if rating is some(recorded) { @ratings[tag] = recorded } else { _ = @ratings.swap_remove(tag) }
}

pub fn Review.set_at(edit self, tag: Str, set_point: Pressure?) {
  claim every drawing: Drawing {
    if drawing.fitting(tag)?.kind.has_set_point() == true { still_fits(old self, self, drawing) }
  }

  claim @set_points.get(tag) == set_point
  claim every other: Text {
    other == tag or @set_points.get(other) == (old @set_points).get(other)
  }

  // It leaves alone the ratings, and the boundaries and sections that the colors follow from.
  claim identical(self, Review { ..old self, set_points: @set_points })

  if set_point is some(pressure) {
    @set_points[tag] = pressure
  } else {
    _ = @set_points.swap_remove(tag)
  }
}

// Adds a concern, or replaces the one that has its id.
pub fn Review.pin(edit self, concern: Concern) {
  claim every drawing: Drawing {
    if drawing.fitting(concern.tag) is not none { still_fits(old self, self, drawing) }
  }

  claim @concerns.has(concern)
  claim every other in old @concerns { other.id == concern.id or @concerns.has(other) }
  claim every other in @concerns { other == concern or (old @concerns).has(other) }
  claim @concerns.size
    == old @concerns.size
      + if any other in old @concerns { other.id == concern.id } { 0 } else { 1 }
  claim identical(self, Review { ..old self, concerns: @concerns })

  match @concerns.find_where(it => it.id == concern.id) {
    some(position) => @concerns[position] = concern
    none => @concerns.push(concern)
  }
}

// Does nothing if the concern has been removed.
pub fn Review.amend(edit self, id: Str, amendment: Amendment) {
  claim every drawing: Drawing { still_fits(old self, self, drawing) }
  claim @concerns == (old @concerns).map(it => if it.id == id { it.amended(amendment) } else { it })
  claim identical(self, Review { ..old self, concerns: @concerns })

  for edit concern in @concerns {
    if concern.id == id { concern = concern.amended(amendment) }
  }
}

pub fn Review.unpin(edit self, id: Str) {
  claim every drawing: Drawing { still_fits(old self, self, drawing) }
  claim @concerns == (old @concerns).filter(concern => concern.id != id)
  claim identical(self, Review { ..old self, concerns: @concerns })

  @concerns.retain(concern => concern.id != id)
}

// Does nothing if there are no sections, or if some of the pipe is in one or has a reason. A change
// in another tab can bring any of those about.
pub fn Review.set_aside(edit self, drawing: Drawing, branch: [Int], reason: Reason) -> Bool {
  claim still_fits(old self, self, drawing)
  claim identical(self, Review { ..old self, exclusions: @exclusions })
  claim if (old self).coloring(drawing) returns before {
    result
      == (@sections.size > 0
        and (every i in branch { branches.is_left(before, old @exclusions, i) }))
  }

  claim if result {
    @exclusions.last() is some(added)
      and @exclusions == old @exclusions + [added]
      and added.reason == reason
      and added.segments == branch.map(i => drawing.pipes[i].segment.id)
  } else {
    identical(self, old self)
  }

  coloring = @coloring(drawing)
  segments = branch.map(i => drawing.pipes[i].segment.id)
  if @sections.is_empty() or branch.any(i => coloring.owner(i) is not none) { return false }
  if segments.any(id => scope.covers(@exclusions, id)) { return false }
  @exclusions.push(Exclusion { segments, reason })
  true
}

pub fn Review.bring_back(edit self, exclusion: Exclusion) {
  claim every drawing: Drawing { still_fits(old self, self, drawing) }
  claim identical(self, Review { ..old self, exclusions: @exclusions })
  claim @exclusions == (old @exclusions).filter(it => it != exclusion)

  @exclusions.retain(it => it != exclusion)
}

// Whether a review that came from a file or from storage was made on this drawing, and is sound.
// A name that only looks empty is no reason to turn away a meeting's work.
pub fn Review.fits(self, drawing: Drawing) -> Bool {
  // On other piping, its segments' ids could mean pipe that the meeting never saw.
  claim if result { @made_on == drawing.fingerprint }

  @made_on == drawing.fingerprint
    and @boundaries.all(
      tag => drawing.fitting(tag) is some(fitting) and fitting.kind.can_be_boundary
    )
    and @sections.all(
      section => drawing.find_segment(section.seed) is not none and not section.name.is_empty()
    )
    and @ratings.all((tag, _) => drawing.fitting(tag) is not none)
    and @set_points.all((tag, _) => drawing.fitting(tag)?.kind.has_set_point() == true)
    and @concerns.all(concern => drawing.fitting(concern.tag) is not none)
    and Set.of(@concerns.map(concern => concern.id)).size == @concerns.size
    and @exclusions.all(it => it.segments.all(id => drawing.find_segment(id) is not none))
    and scope.are_apart(@exclusions)
}
