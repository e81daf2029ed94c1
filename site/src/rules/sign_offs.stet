// When a section's sign-off stands. It holds the pipe and the figures that the meeting saw, and the
// section's status says how those compare with what it has now.
import json { Json }
import ./breaks { Break }
import ./coloring { Coloring }
import ./drawing { Drawing, Fitting }
import ./links { Link }
import ./pins { Pressure }
import ./ratings
import ./review { Review, Section }

// The ratings are those of the fittings on the section's pipe, by tag. The threats are the tags of
// the unprotected breaks that put that pipe at risk, and are none only in an older sign-off.
pub data Figures {
  operating_pressure: Pressure? = none,
  ratings: Map<Text, Pressure> = Map(),
  threats: List<Text>? = none,
}

pub Figures is Json

pub fn Figures.has_threat(self, tag: Str) -> Bool { @threats is some(tags) and tags.has(tag) }

// Whether a fitting's rating is new since these figures, and too low to pass without another look.
pub fn Figures.is_undercut(self, operating: Pressure?, tag: Str, rating: Pressure) -> Bool {
  claim result
    == (@ratings.get(tag) != rating
      and ((operating is some(pressure) and rating < pressure)
        or (@ratings.size > 0 and (every _, accepted in @ratings { rating < accepted }))))

  limits = [operating, @ratings.values().min()]
  @ratings.get(tag) != rating and limits.any(it => it is some(limit) and rating < limit)
}

// A section's figures as they stand, if these segments are its pipe and these are the breaks.
pub fn figures(
  drawing: Drawing,
  review: Review,
  section: Section,
  segments: [Text],
  all_breaks: [Break],
) -> Figures {
  claim result.operating_pressure == section.operating_pressure
  claim every tag: Text {
    result.ratings.get(tag)
      == if drawing.is_on(segments, tag) { review.ratings.get(tag)?.pressure } else { none }
  }

  var ratings = Map<Text, Pressure>()
  for tag, rating in review.ratings {
    if drawing.is_on(segments, tag) { ratings[tag] = rating.pressure }
  }

  threats = breaks.threats(all_breaks, segments.filter_map(id => drawing.find_segment(id)))
  Figures { operating_pressure: section.operating_pressure, ratings, threats }
}

// Sign-offs were once saved without figures, and then without breaks.
pub fn is_incomplete(section: Section) -> Bool {
  not section.reviewed.is_empty() and section.marked_with?.threats is none
}

// Such a sign-off counts as marked with the figures and the breaks that its review has.
pub fn completed(
  drawing: Drawing,
  review: Review,
  section: Section,
  all_breaks: [Break],
) -> Section {
  if not is_incomplete(section) { return section }
  now = figures(drawing, review, section, section.reviewed, all_breaks)
  Section {
    ..section,
    marked_with: Figures { ..(section.marked_with else now), threats: now.threats },
  }
}

pub table Status | label: Str {
  open           | "Open bypass"
  waiting        | "Not reviewed"
  grown          | "Grown since review"
  changed        | "Changed since review"
  reviewed       | "Reviewed"
}

// A change that undoes a sign-off.
pub type Revision =
  | operating_pressure(from: Pressure?, to: Pressure?)
  | rating(tag: Text, from: Pressure?, to: Pressure)
  | threats(tags: List<Text>)

// A section's status, with the pipe and the changes that its sign-off doesn't cover.
pub data Standing { status: Status, unreviewed: List<Int>, revisions: List<Revision> }

pub spec fn was_all_seen(coloring: Coloring, review: Review, position: Int) -> Bool {
  every i, segment in coloring.piping.segments {
    if coloring.owner(i) == position { review.sections[position].reviewed.has(segment.id) }
  }
}

// The section has the operating pressure that it was marked with, no rating that undercuts it, and
// no pipe at risk from an unprotected break that it wasn't marked with.
pub spec fn figures_stand(
  drawing: Drawing,
  coloring: Coloring,
  review: Review,
  all_breaks: [Break],
  position: Int,
) -> Bool {
  section = review.sections[position]
  marked = section.marked_with else Figures {}
  marked.operating_pressure == section.operating_pressure
    and (every fitting in drawing.fittings {
      if ratings.touches(coloring, position, fitting.tag)
          and review.ratings.get(fitting.tag) is some(rating) {
        not marked.is_undercut(section.operating_pressure, fitting.tag, rating.pressure)
      }
    })
    and (every it in all_breaks {
      if breaks.threatens(coloring, it, position) { marked.has_threat(it.tag) }
    })
}

// An open bypass outweighs a review, and a review covers only the pipe and the figures that were
// seen in it.
pub spec fn has_true_status(
  drawing: Drawing,
  coloring: Coloring,
  review: Review,
  all_links: [Link],
  all_breaks: [Break],
  position: Int,
  status: Status,
  unreviewed: [Int],
) -> Bool {
  seen = review.sections[position].reviewed
  is_open = links.has_open_link(all_links, position)
  is_all_seen = was_all_seen(coloring, review, position)
  is_unchanged = figures_stand(drawing, coloring, review, all_breaks, position)
  (status == :open) == is_open
    and (status == :reviewed) == (not is_open and is_all_seen and is_unchanged)
    and (status == :changed) == (not is_open and is_all_seen and not is_unchanged)
    and (status == :grown) == (not is_open and not is_all_seen and seen.size > 0)
    and (every i, segment in coloring.piping.segments {
      unreviewed.has(i) == (coloring.owner(i) == position and not seen.has(segment.id))
    })
}

pub fn judge(
  drawing: Drawing,
  review: Review,
  coloring: Coloring,
  all_links: [Link],
  all_breaks: [Break],
  position: Int,
  fittings: [Fitting],
) -> Standing {
  proved require fittings
    == drawing.fittings.filter(it => ratings.touches(coloring, position, it.tag))
  claim has_true_status(
    drawing, coloring, review, all_links, all_breaks, position, result.status, result.unreviewed,
  )

  section = review.sections[position]
  segments = coloring.members(position)
  unreviewed = segments.filter(i => not section.reviewed.has(coloring.piping.segments[i].id))
  revisions =
    revisions_since_review(review, section, fittings, breaks.threats(all_breaks, segments))
  prove revisions.is_empty() == figures_stand(drawing, coloring, review, all_breaks, position)
  status = status_of(
    all_links.any(link => link.is_open and link.sections.has(position)),
    unreviewed.is_empty(),
    section.reviewed.is_empty(),
    revisions.is_empty(),
  )
  Standing { status, unreviewed, revisions }
}

table status_of(
  is_open: Bool,
  is_all_seen: Bool,
  was_never_seen: Bool,
  is_unchanged: Bool,
) -> Status {
  true  | _     | _     | _     => :open
  false | false | true  | _     => :waiting
  false | false | false | _     => :grown
  false | true  | _     | false => :changed
  false | true  | _     | true  => :reviewed
}

fn revisions_since_review(
  review: Review,
  section: Section,
  fittings: [Fitting],
  threats: [Text],
) -> List<Revision> {
  spec accepted = section.marked_with else Figures {}
  claim result.is_empty()
    == (accepted.operating_pressure == section.operating_pressure
      and (every it in fittings {
        if review.ratings.get(it.tag) is some(rating) {
          not accepted.is_undercut(section.operating_pressure, it.tag, rating.pressure)
        }
      })
      and (every tag in threats { accepted.has_threat(tag) }))

  marked = section.marked_with else Figures {}
  operating = section.operating_pressure
  var found = List<Revision>()
  if operating != marked.operating_pressure {
    found.push(:operating_pressure(from: marked.operating_pressure, to: operating))
  }

  for it in fittings {
    rating = review.ratings.get(it.tag) else continue
    if marked.is_undercut(operating, it.tag, rating.pressure) {
      found.push(:rating(tag: it.tag, from: marked.ratings.get(it.tag), to: rating.pressure))
    }
  }

  new_threats = threats.filter(tag => not marked.has_threat(tag))
  if not new_threats.is_empty() { found.push(:threats(tags: new_threats)) }
  found
}
