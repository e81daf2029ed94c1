// All that the page says of one section.
import ./borders { Border }
import ./breaks { Break }
import ./coloring { Coloring }
import ./drawing { Drawing, Fitting }
import ./exposure { Exposure }
import ./gaps { Gap }
import ./links { Link }
import ./pins { Concern, Pressure, Rating, by_urgency }
import ./ratings
import ./review { Review, Section }
import ./sign_offs { Revision, Status, has_true_status }

// A fitting, as one section lists it.
pub data Item {
  fitting: Fitting,
  rating: Rating?,
  set_point: Pressure?,
  is_boundary: Bool,
  is_lowest: Bool,
}

pub data Summary {
  number: Int,
  section: Section,
  status: Status,
  segments: List<Int>,
  unreviewed: List<Int>,
  revisions: List<Revision>,
  items: List<Item>,
  borders: List<Border>,
  lowest: Pressure?,
  exposure: Exposure?,
  concerns: List<Concern>,
  links: List<Link>,
  breaks: List<Break>,
  unchecked_gaps: List<Gap>,
  threats: List<Text>,  // The unprotected breaks that put its pipe at risk.
}

// A summary lists just the segments that have its color, and gives the lowest rating along them.
pub spec fn is_faithful(
  coloring: Coloring,
  review: Review,
  position: Int,
  summary: Summary,
) -> Bool {
  summary.number == position + 1
    and summary.section == review.sections[position]
    and (every i in summary.segments { coloring.piping.has(i) })
    and (every i in 0..coloring.piping.segments.size {
      summary.segments.has(i) == (coloring.owner(i) == position)
    })
    and ratings.is_lowest(coloring, position, review.ratings, summary.lowest)
}

// A summary lists just the fittings on its pipe, with their figures, and just their concerns.
pub spec fn has_own_pins(
  drawing: Drawing,
  coloring: Coloring,
  review: Review,
  position: Int,
  summary: Summary,
) -> Bool {
  fittings = drawing.fittings.filter(it => ratings.touches(coloring, position, it.tag))
  concerns = review.concerns.filter(it => ratings.touches(coloring, position, it.tag))
  is_permutation(summary.concerns, concerns)
    and summary.items.size == fittings.size
    and (every i, item in summary.items {
      item.fitting == fittings[i]
        and item.rating == review.ratings.get(item.fitting.tag)
        and item.set_point == review.set_points.get(item.fitting.tag)
        and item.is_boundary == review.boundaries.has(item.fitting.tag)
        and item.is_lowest == (item.rating is some(rating) and rating.pressure == summary.lowest)
    })
}

pub spec fn has_true_exposure(
  drawing: Drawing,
  coloring: Coloring,
  review: Review,
  position: Int,
  summary: Summary,
) -> Bool {
  operating = review.sections[position].operating_pressure
  exposure.is_weakest(
    coloring, position, operating, drawing.fittings, review.ratings, summary.exposure,
  )
}

pub spec fn accepted_each_shortfall(summary: Summary) -> Bool {
  operating = summary.section.operating_pressure else return true
  every item in summary.items {
    if item.rating is some(rating) and rating.pressure < operating {
      summary.section.marked_with is some(marked)
        and marked.operating_pressure == operating
        and marked.ratings.get(item.fitting.tag) == rating.pressure
    }
  }
}

// A summary has every link that joins its section to another, with a boundary or without.
pub spec fn has_own_links(all_links: [Link], position: Int, summary: Summary) -> Bool {
  (every link in all_links {
    if link.sections.has(position) { summary.links.has(link) }
  }) and (every link in summary.links { link.sections.has(position) and all_links.has(link) })
}

// A summary has the breaks that it's the high side of or has pipe at risk from, and no others.
pub spec fn has_own_breaks(
  coloring: Coloring,
  all_breaks: [Break],
  position: Int,
  summary: Summary,
) -> Bool {
  (every it in all_breaks {
    summary.breaks.has(it)
      == (it.high.section == position or breaks.has_pipe_at_risk(coloring, it, position))
  })
    and (every it in summary.breaks { all_breaks.has(it) })
    and (every tag: Text {
      summary.threats.has(tag)
        == (any it in all_breaks { it.tag == tag and breaks.threatens(coloring, it, position) })
    })
}

// Of the gaps that aren't checked, a summary has just those that meet or include its section.
pub spec fn has_own_gaps(unchecked_gaps: [Gap], position: Int, summary: Summary) -> Bool {
  every gap: Gap {
    summary.unchecked_gaps.has(gap)
      == (unchecked_gaps.has(gap) and (gap.meets.has(position) or gap.includes.has(position)))
  }
}

pub spec fn has_own_borders(
  coloring: Coloring,
  review: Review,
  position: Int,
  summary: Summary,
) -> Bool {
  boundaries = summary.items.filter(it => it.is_boundary)
  summary.borders.size == boundaries.size
    and (every i, it in summary.borders {
      it.tag == boundaries[i].fitting.tag
        and borders.is_true(coloring, review.exclusions, position, it)
    })
}

pub fn summarize(
  drawing: Drawing,
  review: Review,
  coloring: Coloring,
  all_links: [Link],
  all_breaks: [Break],
  unchecked_gaps: [Gap],
  position: Int,
) -> Summary {
  proved require exposure.has_own_seed(coloring, position)
  claim is_faithful(coloring, review, position, result)
  claim has_true_exposure(drawing, coloring, review, position, result)
  claim has_own_pins(drawing, coloring, review, position, result)
  claim has_own_links(all_links, position, result)
  claim has_own_breaks(coloring, all_breaks, position, result)
  claim has_own_gaps(unchecked_gaps, position, result)
  claim has_own_borders(coloring, review, position, result)
  claim has_true_status(
    drawing, coloring, review, all_links, all_breaks, position, result.status, result.unreviewed,
  )
  claim if result.status == :reviewed { accepted_each_shortfall(result) }

  section = review.sections[position]
  segments = coloring.members(position)
  lowest = ratings.lowest(coloring, position, review.ratings)
  fittings = drawing.fittings.filter(it => ratings.touches(coloring, position, it.tag))
  items = fittings.map(fitting => item(review, fitting, lowest))
  standing = sign_offs.judge(drawing, review, coloring, all_links, all_breaks, position, fittings)
  Summary {
    number: position + 1,
    status: standing.status,
    unreviewed: standing.unreviewed,
    revisions: standing.revisions,
    concerns: by_urgency(review.concerns.filter(it => ratings.touches(coloring, position, it.tag))),
    exposure: exposure.weakest(
      coloring, position, section.operating_pressure, drawing.fittings, review.ratings,
    ),
    borders: items
      .filter(it => it.is_boundary)
      .map(it => borders.border(coloring, review.exclusions, position, it.fitting.tag)),
    links: all_links.filter(link => link.sections.has(position)),
    breaks: all_breaks.filter(it => it.high.section == position or it.reaches(segments)),
    unchecked_gaps: unchecked_gaps.filter(gap => gap.sections().has(position)),
    threats: breaks.threats(all_breaks, segments),
    section,
    segments,
    items,
    lowest,
  }
}

pub fn item(review: Review, fitting: Fitting, lowest: Pressure?) -> Item {
  rating = review.ratings.get(fitting.tag)
  Item {
    fitting,
    rating,
    set_point: review.set_points.get(fitting.tag),
    is_boundary: review.boundaries.has(fitting.tag),
    is_lowest: rating is some(it) and it.pressure == lowest,
  }
}

pub fn Summary.title(self) -> Text { "{@number}. {@section.name}" }

pub fn Summary.tags_where(self, is_wanted: fn(Item) -> Bool) -> List<Text> {
  @items.filter(is_wanted).map(it => it.fitting.tag)
}

pub fn Summary.has_fitting(self, tag: Str) -> Bool { @items.any(it => it.fitting.tag == tag) }

pub fn Summary.is_lowest(self, tag: Str) -> Bool {
  @items.any(it => it.is_lowest and it.fitting.tag == tag)
}

pub fn Summary.unrated_count(self) -> Int { @items.count(it => it.rating is none) }

// How many of its segments count as reviewed.
pub fn Summary.reviewed_count(self) -> Int {
  if @status is :open | :changed { 0 } else { @segments.size - @unreviewed.size }
}

// Whether the section runs at more than its weakest fitting is rated for.
pub fn Summary.is_underrated(self) -> Bool {
  @lowest is some(lowest) and @section.operating_pressure is some(operating) and lowest < operating
}

// A section is underrated just when some fitting on its pipe is rated below its operating pressure.
pub proof fn no_weak_fitting_is_missed(
  coloring: Coloring,
  review: Review,
  position: Int,
  summary: Summary,
) {
  require 0 <= position < review.sections.size and is_faithful(coloring, review, position, summary)
  claim summary.is_underrated() == (any tag, rating in review.ratings {
    ratings.touches(coloring, position, tag)
      and review.sections[position].operating_pressure is some(operating)
      and rating.pressure < operating
  })
}
