// All that follows from a review: what each section holds, what joins it to others, and what's
// left.
import ./borders { IdleBoundary }
import ./branches
import ./breaks { Break }
import ./bypasses { has_way_out }
import ./coloring { Coloring }
import ./drawing { Drawing, Fitting }
import ./exposure
import ./gaps { Gap }
import ./links { Link }
import ./pins { Concern, by_urgency }
import ./piping { is_open_route }
import ./ratings
import ./review { Review }
import ./scope { Aside, Reason }
import ./sign_offs { figures_stand, has_true_status, was_all_seen }
import ./summary {
  Item, Summary, accepted_each_shortfall, has_own_borders, has_own_breaks, has_own_gaps,
  has_own_links, has_own_pins, has_true_exposure, is_faithful, item, summarize,
}
import ./unchecked

pub data Survey {
  coloring: Coloring,
  summaries: List<Summary>,
  links: List<Link>,
  breaks: List<Break>,
  unchecked_links: List<Link>,
  unchecked_gaps: List<Gap>,
  unassigned: List<List<Int>>,
  out_of_scope: List<Aside>,
  unassigned_items: List<Item>,
  unassigned_concerns: List<Concern>,
  idle_boundaries: List<IdleBoundary>,
}

pub fn Survey.new(drawing: Drawing, review: Review) -> Survey {
  claim terminates
  claim result.coloring.piping.segments == drawing.pipes.map(pipe => pipe.segment)
  claim result.coloring.piping.boundaries == review.boundaries
  claim result.coloring.seeds == review.sections.map(section => section.seed)
  claim identical(result.coloring, review.coloring(drawing))
  claim result.summaries.size == review.sections.size
  claim every position in 0..result.summaries.size {
    is_faithful(result.coloring, review, position, result.summaries[position])
  }

  claim every position, summary in result.summaries {
    has_own_pins(drawing, result.coloring, review, position, summary)
  }

  claim every position, summary in result.summaries {
    has_true_exposure(drawing, result.coloring, review, position, summary)
  }

  claim every segment in 0..drawing.pipes.size {
    result.unassigned.count(branch => branch.has(segment))
      == if branches.is_left(result.coloring, review.exclusions, segment) { 1 } else { 0 }
  }

  claim every branch in result.unassigned { branches.is_bare(result.coloring, branch) }

  claim scope.reports_all(result.coloring, review.exclusions, result.out_of_scope)
  claim every segment in 0..drawing.pipes.size {
    result.out_of_scope.count(it => it.segments.has(segment))
      == review.exclusions.count(it => scope.excludes(result.coloring, it, segment))
  }

  // A pin that no section lists is listed as unassigned, so none is left out.
  claim every concern in review.concerns {
    result.unassigned_concerns.has(concern) == is_unassigned(result.coloring, concern.tag)
  }

  claim every fitting in drawing.fittings {
    is_unassigned(result.coloring, fitting.tag) == (any it in result.unassigned_items {
      it.fitting == fitting
        and it.rating == review.ratings.get(fitting.tag)
        and it.set_point == review.set_points.get(fitting.tag)
    })
  }

  claim if bypasses.find(result.coloring) returns found { links.reports_all(found, result.links) }
  claim links.reports_open(result.coloring, result.links)
  claim links.reports_bounded(drawing, result.coloring, result.links)
  claim every link in result.links { links.is_real(drawing, result.coloring, link) }

  claim every position, summary in result.summaries {
    has_own_links(result.links, position, summary)
  }

  claim breaks.reports_each(drawing.fittings, review, result.coloring, result.breaks)
  claim every it in result.breaks { breaks.is_true(drawing, review, result.coloring, it) }
  claim every position, summary in result.summaries {
    has_own_breaks(result.coloring, result.breaks, position, summary)
  }

  claim unchecked.lists_links(review, result.links, result.breaks, result.unchecked_links)
  claim if gaps.find(drawing, review, result.coloring) returns found {
    gaps.reports_all(drawing, review, result.coloring, found)
      and unchecked.lists_gaps(found, result.unchecked_links, result.unchecked_gaps)
  }

  claim every position, summary in result.summaries {
    has_own_gaps(result.unchecked_gaps, position, summary)
  }

  claim every position, summary in result.summaries {
    has_own_borders(result.coloring, position, summary)
  }

  claim every position, summary in result.summaries {
    has_true_status(
      drawing, result.coloring, review, result.links, result.breaks, position, summary.status,
      summary.unreviewed,
    )
  }

  // However the boundaries have moved, pipe that the meeting never saw can't pass as reviewed.
  claim every position in 0..result.summaries.size {
    if result.summaries[position].status == :reviewed {
      was_all_seen(result.coloring, review, position)
    }
  }

  // Nor can a fitting that's too weak for its section, unless the meeting saw both those figures.
  claim every summary in result.summaries {
    if summary.status == :reviewed { accepted_each_shortfall(summary) }
  }

  // Nor can pipe that's at risk from an unprotected break, unless the meeting saw that too.
  claim every position, summary in result.summaries {
    every it in result.breaks {
      if summary.status == :reviewed and breaks.threatens(result.coloring, it, position) {
        summary.section.marked_with?.threats is some(accepted) and accepted.has(it.tag)
      }
    }
  }

  // Nor can a section look closed while gas can leave it, or be held open when none can.
  claim every position, summary in result.summaries {
    (summary.status == :open) == has_way_out(result.coloring, position)
  }

  // The page says that every pipe in scope is reviewed when that's true, and only then.
  claim result.is_complete() == is_all_reviewed(drawing, result.coloring, review, result.breaks)

  // It leaves out "in scope" only when every pipe is in a section.
  claim if result.is_complete() and result.out_of_scope.is_empty() {
    every segment in 0..drawing.pipes.size { result.coloring.owner(segment) is not none }
  }

  coloring = review.coloring(drawing)
  all_links = links.find(drawing, coloring)
  prove every position in 0..review.sections.size {
    if has_way_out(coloring, position) { links.has_open_link(all_links, position) }
  } by {
    links.a_way_out_is_linked(coloring, all_links, position)
  }

  all_breaks = breaks.find(drawing, review, coloring)
  unchecked_links = unchecked.among_links(review, all_links, all_breaks)
  unchecked_gaps = unchecked.among_gaps(gaps.find(drawing, review, coloring), unchecked_links)
  var summaries = List<Summary>()
  for position in 0..review.sections.size {
    summaries.push(
      summarize(drawing, review, coloring, all_links, all_breaks, unchecked_gaps, position)
    )
  }

  unassigned = branches.unassigned(coloring, review.exclusions)
  prove unassigned.is_empty() or branches.is_left(coloring, review.exclusions, unassigned[0][0])
  Survey {
    summaries,
    links: all_links,
    breaks: all_breaks,
    unchecked_links,
    unchecked_gaps,
    unassigned,
    out_of_scope: scope.out_of_scope(coloring, review.exclusions),
    unassigned_items: drawing.fittings
      .filter(it => is_unassigned(coloring, it.tag))
      .map(it => item(review, it, none)),
    unassigned_concerns: by_urgency(review.concerns.filter(it => is_unassigned(coloring, it.tag))),
    idle_boundaries: borders.idle_boundaries(drawing, coloring),
    coloring,
  }
}

pub spec fn is_all_reviewed(
  drawing: Drawing,
  coloring: Coloring,
  review: Review,
  all_breaks: [Break],
) -> Bool {
  (every i in 0..coloring.piping.segments.size {
    not branches.is_left(coloring, review.exclusions, i)
  })
    and (every position in 0..review.sections.size {
      was_all_seen(coloring, review, position)
        and not has_way_out(coloring, position)
        and figures_stand(drawing, coloring, review, all_breaks, position)
    })
}

pub fn is_unassigned(coloring: Coloring, tag: Str) -> Bool {
  claim result
    == (every position in 0..coloring.seeds.size { not ratings.touches(coloring, position, tag) })

  for position in 0..coloring.seeds.size {
    if ratings.touches(coloring, position, tag) { return false }
  }

  true
}

// The harm to rule out is gas that can reach a fitting too weak for it, with nothing said. It makes
// no difference whose fitting that is, or how many sections lie between.
pub proof fn no_weak_fitting_is_reached_unsaid(
  drawing: Drawing,
  review: Review,
  position: Int,
  fitting: Fitting,
  route: [Int],
) {
  require 0 <= position < review.sections.size and drawing.fittings.has(fitting)
  require review.sections[position].operating_pressure is some(operating)
    and review.ratings.get(fitting.tag) is some(rating)
    and rating.pressure < operating
  require is_open_route(drawing.piping(review.boundaries), route)
  require drawing.pipes[route[route.size - 1]].segment.ends_at(:fitting(fitting.tag))
  claim if Survey(drawing, review) returns survey and survey.coloring.owner(route[0]) == position {
    survey.summaries[position].is_underrated() or survey.summaries[position].exposure is not none
  }

  if Survey(drawing, review) returns survey and survey.coloring.owner(route[0]) == position {
    exposure.open_along(survey.coloring, position, route)
  }
}

// Whatever their set points, two reviews that are otherwise alike have the same colors and the same
// lowest ratings.
pub proof fn set_points_are_not_ratings(
  drawing: Drawing,
  first: Review,
  second: Review,
  position: Int,
) {
  require identical(first.boundaries, second.boundaries)
    and identical(first.sections, second.sections)
  require identical(first.ratings, second.ratings) and 0 <= position < first.sections.size
  claim if Survey(drawing, first) returns a and Survey(drawing, second) returns b {
    a.coloring == b.coloring and a.summaries[position].lowest == b.summaries[position].lowest
  }
}

// The harm to rule out is pipe that drops out of the meeting's sight with no reason given, or is
// counted twice.
pub proof fn each_segment_is_listed_once(drawing: Drawing, review: Review, segment: Int) {
  require review.fits(drawing) and 0 <= segment < drawing.pipes.size
  claim if Survey(drawing, review) returns survey {
    (if survey.coloring.owner(segment) is none { 0 } else { 1 })
          + survey.unassigned.count(branch => branch.has(segment))
          + survey.out_of_scope.count(it => it.segments.has(segment))
        == 1
      and (every it in survey.out_of_scope { not it.exclusion.reason.is_blank() })
  }
}

// Once a section is named, any unassigned branch can be set aside, and is then listed with its
// reason. Bringing that straight back leaves the review as it was.
pub proof fn a_branch_comes_back(
  drawing: Drawing,
  review: Review,
  branch: List<Int>,
  reason: Reason,
) {
  require review.sections.size > 0
  claim if Survey(drawing, review) returns before
      and before.unassigned.has(branch)
      and with_set_aside(drawing, review, branch, reason) returns changed
      and Survey(drawing, changed) returns after {
    every segment in branch {
      any it in after.out_of_scope {
        it.segments.has(segment)
          and it.exclusion.reason == reason
          and identical(with_brought_back(changed, it), review)
      }
    }
  }

  if Survey(drawing, review) returns before
      and before.unassigned.has(branch)
      and with_set_aside(drawing, review, branch, reason) returns changed
      and Survey(drawing, changed) returns after {
    prove identical(after.coloring, before.coloring)
    prove every i in branch { before.unassigned.count(it => it.has(i)) > 0 }
    prove every i in branch { branches.is_left(before.coloring, review.exclusions, i) }
    prove changed.exclusions.size == review.exclusions.size + 1
    added = changed.exclusions[review.exclusions.size]
    prove added.reason == reason
    prove every i in branch { scope.excludes(after.coloring, added, i) }
    prove added.segments.has(drawing.pipes[branch[0]].segment.id)
    prove not review.exclusions.has(added)
    prove identical(changed.exclusions.filter(it => it != added), review.exclusions)
    prove every it in after.out_of_scope {
      if it.exclusion == added { identical(with_brought_back(changed, it), review) }
    }
  }
}

// These two are for that claim, which can't call a change itself.
fn with_set_aside(drawing: Drawing, review: Review, branch: [Int], reason: Reason) -> Review {
  var changed = review
  _ = changed.set_aside(drawing, branch, reason)
  changed
}

fn with_brought_back(review: Review, aside: Aside) -> Review {
  var changed = review
  changed.bring_back(aside.exclusion)
  changed
}

// The section that a segment belongs to.
pub fn Survey.owner(self, segment: Int) -> read Summary? {
  @summaries[try @coloring.owner(segment)]
}

pub fn Survey.pipe_out_of_scope(self) -> List<Int> { @out_of_scope.flat_map(it => it.segments) }

// Whether all the pipe at a fitting is out of scope.
pub fn Survey.is_out_of_scope(self, tag: Str) -> Bool {
  aside = @pipe_out_of_scope()
  for index, segment in @coloring.piping.segments {
    if segment.ends_at(:fitting(tag)) and not aside.has(index) { return false }
  }

  true
}

pub fn Survey.open_links(self) -> List<Link> { @links.filter(link => link.is_open) }

// The harm to rule out is two operating pressures with only a gap between them, and nothing said.
// It makes no difference how many boundaries the route passes, or whose pipe it is.
pub proof fn no_gap_is_left_unsaid(drawing: Drawing, review: Review, a: Int, route: [Int], b: Int) {
  require route.size > 0
  claim if Survey(drawing, review) returns survey
      and gaps.is_between_pressures(drawing, review, survey.coloring, a, route, b) {
    (any gap in survey.unchecked_gaps { gap.segments.has(route[0]) })
      or (any link in survey.unchecked_links { link.route.has(route[0]) })
  }

  if Survey(drawing, review) returns survey
      and gaps.is_between_pressures(drawing, review, survey.coloring, a, route, b)
      and gaps.find(drawing, review, survey.coloring) returns found {
    gaps.is_found_between_pressures(drawing, review, survey.coloring, found, a, route, b)
  }
}

// The harm to rule out is a bypass that holds back a higher pressure at a boundary, with nothing
// said. It makes no difference what lies between the two pressures, or whether that's in scope.
pub proof fn no_bypass_holds_pressure_unsaid(
  drawing: Drawing,
  review: Review,
  line: Int,
  a: Int,
  b: Int,
) {
  require 0 <= line < drawing.lines.size and drawing.lines[line].is_bypass
  require drawing.pipes.get(a)?.line == line and drawing.pipes.get(b)?.line == line
  claim if Survey(drawing, review) returns survey
      and (any pipe in drawing.pipes { links.runs_into_boundary(survey.coloring, pipe, line) })
      and survey.coloring.owner(a) is some(first)
      and survey.coloring.owner(b) is some(second)
      and review.sections[first].operating_pressure is some(high)
      and review.sections[second].operating_pressure is some(low)
      and low < high {
    (any it in survey.breaks { drawing.pipes[it.high.segment].line == line })
      or (any link in survey.unchecked_links { link.route.has(a) })
  }

  if Survey(drawing, review) returns survey
      and (any pipe in drawing.pipes { links.runs_into_boundary(survey.coloring, pipe, line) })
      and survey.coloring.owner(a) is some(first)
      and survey.coloring.owner(b) is some(second)
      and first != second {
    prove links.is_bounded_bypass(drawing, survey.coloring, line)
    prove any link in survey.links {
      links.describes_line(drawing, survey.coloring, line, link)
        and link.route.has(a)
        and link.sections.has(first)
        and link.sections.has(second)
    }
  }
}

pub fn Survey.is_complete(self) -> Bool {
  @unassigned.is_empty() and @summaries.all(it => it.status == :reviewed)
}

// How many things need attention, beyond the sections that are waiting their turn.
pub fn Survey.problem_count(self) -> Int {
  @open_links().size
    + @unchecked_links.size
    + @breaks.count(it => it.verdict.is_finding)
    + @unchecked_gaps.size
    + @unassigned.size
    + @idle_boundaries.size
    + @summaries.count(it => it.is_underrated())
    + @summaries.count(it => it.exposure is not none)
    + @summaries.count(it => it.status is :grown | :changed)
}

pub fn Survey.has_finding(self, segments: [Int]) -> Bool {
  @links.any(link => link.route == segments)
    or @idle_boundaries.any(it => it.sides == segments)
    or @unassigned.any(branch => branch == segments)
    or @out_of_scope.any(it => it.segments == segments)
    or @summaries.any(it => it.status == :grown and it.unreviewed == segments)
}
