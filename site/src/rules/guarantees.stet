// What's proved of the survey as a whole, mostly that some harm can't happen. None of this runs.
import ./branches
import ./drawing { Drawing, Fitting }
import ./exposure
import ./gaps
import ./links
import ./piping { is_open_route }
import ./review { Review }
import ./scope { Aside, Reason }
import ./survey { Survey }
import ./unchecked

// The harm to rule out is gas that can reach a fitting too weak for it, with nothing said. It makes
// no difference whose fitting that is, or how many sections lie between.
pub proof fn no_weak_fitting_is_reached_unsaid(
  drawing: Drawing,
  review: Review,
  position: Int,
  fitting: Fitting,
  route: [Int],
) {
  require 0 <= position < review.sections.size and drawing.fittings.has(fitting)
  require review.sections[position].operating_pressure is some(operating)
    and review.ratings.get(fitting.tag) is some(rating)
    and rating.pressure < operating
  require is_open_route(drawing.piping(review.boundaries), route)
  require drawing.pipes[route[route.size - 1]].segment.ends_at(:fitting(fitting.tag))
  claim if Survey(drawing, review) returns survey and survey.coloring.owner(route[0]) == position {
    survey.summaries[position].is_underrated() or survey.summaries[position].exposure is not none
  }

  if Survey(drawing, review) returns survey and survey.coloring.owner(route[0]) == position {
    exposure.open_along(survey.coloring, position, route)
  }
}

// Whatever their set points, two reviews that are otherwise alike have the same colors and the same
// lowest ratings.
pub proof fn set_points_are_not_ratings(
  drawing: Drawing,
  first: Review,
  second: Review,
  position: Int,
) {
  require identical(first.boundaries, second.boundaries)
    and identical(first.sections, second.sections)
  require identical(first.ratings, second.ratings) and 0 <= position < first.sections.size
  claim if Survey(drawing, first) returns a and Survey(drawing, second) returns b {
    a.coloring == b.coloring and a.summaries[position].lowest == b.summaries[position].lowest
  }
}

// The harm to rule out is pipe that drops out of the meeting's sight with no reason given, or is
// counted twice.
pub proof fn each_segment_is_listed_once(drawing: Drawing, review: Review, segment: Int) {
  require review.fits(drawing) and 0 <= segment < drawing.pipes.size
  claim if Survey(drawing, review) returns survey {
    (if survey.coloring.owner(segment) is none { 0 } else { 1 })
          + survey.unassigned.count(branch => branch.has(segment))
          + survey.asides.count(it => it.segments.has(segment))
        == 1
      and (every it in survey.asides { not it.exclusion.reason.is_blank() })
  }
}

// Once a section is named, any unassigned branch can be set aside, and is then listed with its
// reason. Bringing that straight back leaves the review as it was.
pub proof fn a_branch_comes_back(
  drawing: Drawing,
  review: Review,
  branch: List<Int>,
  reason: Reason,
) {
  require review.sections.size > 0
  claim if Survey(drawing, review) returns before
      and before.unassigned.has(branch)
      and with_set_aside(drawing, review, branch, reason) returns changed
      and Survey(drawing, changed) returns after {
    every segment in branch {
      any it in after.asides {
        it.segments.has(segment)
          and it.exclusion.reason == reason
          and identical(with_brought_back(changed, it), review)
      }
    }
  }

  if Survey(drawing, review) returns before
      and before.unassigned.has(branch)
      and with_set_aside(drawing, review, branch, reason) returns changed
      and Survey(drawing, changed) returns after {
    prove identical(after.coloring, before.coloring)
    prove every i in branch { before.unassigned.count(it => it.has(i)) > 0 }
    prove every i in branch { branches.is_left(before.coloring, review.exclusions, i) }
    prove changed.exclusions.size == review.exclusions.size + 1
    added = changed.exclusions[review.exclusions.size]
    prove added.reason == reason
    prove every i in branch { scope.excludes(after.coloring, added, i) }
    prove added.segments.has(drawing.pipes[branch[0]].segment.id)
    prove not review.exclusions.has(added)
    prove identical(changed.exclusions.filter(it => it != added), review.exclusions)
    prove every it in after.asides {
      if it.exclusion == added { identical(with_brought_back(changed, it), review) }
    }
  }
}

// These two are for that claim, which can't call a change itself.
fn with_set_aside(drawing: Drawing, review: Review, branch: [Int], reason: Reason) -> Review {
  var changed = review
  _ = changed.set_aside(drawing, branch, reason)
  changed
}

fn with_brought_back(review: Review, aside: Aside) -> Review {
  var changed = review
  changed.bring_back(aside.exclusion)
  changed
}

// The harm to rule out is two operating pressures with only a gap between them, and nothing said.
// It makes no difference how many boundaries the route passes, or whose pipe it is.
pub proof fn no_gap_is_left_unsaid(drawing: Drawing, review: Review, a: Int, route: [Int], b: Int) {
  require route.size > 0
  claim if Survey(drawing, review) returns survey
      and gaps.is_between_pressures(drawing, review, survey.coloring, a, route, b) {
    (any gap in survey.unchecked_gaps { gap.segments.has(route[0]) })
      or (any link in survey.unchecked_links { link.route.has(route[0]) })
  }

  if Survey(drawing, review) returns survey
      and gaps.is_between_pressures(drawing, review, survey.coloring, a, route, b)
      and gaps.find(drawing, review, survey.coloring) returns found {
    gaps.is_found_between_pressures(drawing, review, survey.coloring, found, a, route, b)
  }
}

// The harm to rule out is a bypass that holds back a higher pressure at a boundary, with nothing
// said. It makes no difference what lies between the two pressures, or whether that's in scope.
pub proof fn no_bypass_holds_pressure_unsaid(
  drawing: Drawing,
  review: Review,
  line: Int,
  a: Int,
  b: Int,
) {
  require 0 <= line < drawing.lines.size and drawing.lines[line].is_bypass
  require drawing.pipes.get(a)?.line == line and drawing.pipes.get(b)?.line == line
  claim if Survey(drawing, review) returns survey
      and (any pipe in drawing.pipes { links.runs_into_boundary(survey.coloring, pipe, line) })
      and survey.coloring.owner(a) is some(first)
      and survey.coloring.owner(b) is some(second)
      and review.sections[first].operating_pressure is some(high)
      and review.sections[second].operating_pressure is some(low)
      and low < high {
    (any it in survey.breaks { drawing.pipes[it.high.segment].line == line })
      or (any link in survey.unchecked_links { link.route.has(a) })
  }

  if Survey(drawing, review) returns survey
      and (any pipe in drawing.pipes { links.runs_into_boundary(survey.coloring, pipe, line) })
      and survey.coloring.owner(a) is some(first)
      and survey.coloring.owner(b) is some(second)
      and first != second {
    prove links.is_bounded_bypass(drawing, survey.coloring, line)
    prove any link in survey.links {
      links.describes_line(drawing, survey.coloring, line, link)
        and link.route.has(a)
        and link.sections.has(first)
        and link.sections.has(second)
    }

    prove every link in survey.links {
      survey.unchecked_links.has(link) == unchecked.escapes_check(review, survey.breaks, link)
    }

    prove review.sections.get(first) == review.sections[first]
    prove review.sections.get(second) == review.sections[second]
  }
}
