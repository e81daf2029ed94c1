// All that follows from a review: what each section holds, what joins it to others, and what's
// left.
import ./borders { IdleBoundary }
import ./branches
import ./breaks { Break }
import ./bypasses { has_way_out }
import ./coloring { Coloring }
import ./drawing { Drawing }
import ./gaps { Gap }
import ./links { Link }
import ./review { Review }
import ./scope { Aside }
import ./sectionless { Pins, has_all_placed }
import ./sign_offs { figures_stand, has_true_status, was_all_seen }
import ./summary {
  Summary, accepted_each_shortfall, has_own_borders, has_own_breaks, has_own_gaps, has_own_links,
  has_own_pins, has_true_exposure, is_faithful, summarize,
}
import ./unchecked

pub data Survey {
  coloring: Coloring,
  summaries: List<Summary>,
  links: List<Link>,
  breaks: List<Break>,
  unchecked_links: List<Link>,
  unchecked_gaps: List<Gap>,
  unassigned: List<List<Int>>,
  asides: List<Aside>,
  unassigned_pins: Pins,
  out_of_scope_pins: Pins,
  idle_boundaries: List<IdleBoundary>,
}

pub fn Survey.new(drawing: Drawing, review: Review) -> Survey {
  claim terminates
  claim result.coloring.piping.segments == drawing.pipes.map(pipe => pipe.segment)
  claim result.coloring.piping.boundaries == review.boundaries
  claim result.coloring.seeds == review.sections.map(section => section.seed)
  claim identical(result.coloring, review.coloring(drawing))
  claim result.summaries.size == review.sections.size
  claim every position in 0..result.summaries.size {
    is_faithful(result.coloring, review, position, result.summaries[position])
  }

  claim every position, summary in result.summaries {
    has_own_pins(drawing, result.coloring, review, position, summary)
  }

  claim every position, summary in result.summaries {
    has_true_exposure(drawing, result.coloring, review, position, summary)
  }

  claim every segment in 0..drawing.pipes.size {
    result.unassigned.count(branch => branch.has(segment))
      == if branches.is_left(result.coloring, review.exclusions, segment) { 1 } else { 0 }
  }

  claim every branch in result.unassigned { branches.is_bare(result.coloring, branch) }

  claim scope.reports_all(result.coloring, review.exclusions, result.asides)
  claim every segment in 0..drawing.pipes.size {
    result.asides.count(it => it.segments.has(segment))
      == review.exclusions.count(it => scope.excludes(result.coloring, it, segment))
  }

  // A pin that no section lists is listed as unassigned or as out of scope, so none is left out.
  claim has_all_placed(drawing, review, result.coloring, :unassigned, result.unassigned_pins)
  claim has_all_placed(drawing, review, result.coloring, :out_of_scope, result.out_of_scope_pins)

  claim if bypasses.find(result.coloring) returns found { links.reports_all(found, result.links) }
  claim links.reports_open(result.coloring, result.links)
  claim links.reports_bounded(drawing, result.coloring, result.links)
  claim every link in result.links { links.is_real(drawing, result.coloring, link) }

  claim every position, summary in result.summaries {
    has_own_links(result.links, position, summary)
  }

  claim breaks.reports_each(drawing.fittings, review, result.coloring, result.breaks)
  claim every it in result.breaks { breaks.is_true(drawing, review, result.coloring, it) }
  claim every position, summary in result.summaries {
    has_own_breaks(result.coloring, result.breaks, position, summary)
  }

  claim unchecked.lists_links(review, result.links, result.breaks, result.unchecked_links)
  claim if gaps.find(drawing, review, result.coloring) returns found {
    gaps.reports_all(drawing, review, result.coloring, found)
      and unchecked.lists_gaps(found, result.unchecked_links, result.unchecked_gaps)
  }

  claim every position, summary in result.summaries {
    has_own_gaps(result.unchecked_gaps, position, summary)
  }

  claim every position, summary in result.summaries {
    has_own_borders(result.coloring, review, position, summary)
  }

  claim every position, summary in result.summaries {
    has_true_status(
      drawing, result.coloring, review, result.links, result.breaks, position, summary.status,
      summary.unreviewed,
    )
  }

  // However the boundaries have moved, pipe that the meeting never saw can't pass as reviewed.
  claim every position in 0..result.summaries.size {
    if result.summaries[position].status == :reviewed {
      was_all_seen(result.coloring, review, position)
    }
  }

  // Nor can a fitting that's too weak for its section, unless the meeting saw both those figures.
  claim every summary in result.summaries {
    if summary.status == :reviewed { accepted_each_shortfall(summary) }
  }

  // Nor can pipe that's at risk from an unprotected break, unless the meeting saw that too.
  claim every position, summary in result.summaries {
    every it in result.breaks {
      if summary.status == :reviewed and breaks.threatens(result.coloring, it, position) {
        summary.section.marked_with?.threats is some(accepted) and accepted.has(it.tag)
      }
    }
  }

  // Nor can a section look closed while gas can leave it, or be held open when none can.
  claim every position, summary in result.summaries {
    (summary.status == :open) == has_way_out(result.coloring, position)
  }

  // The page says that every pipe in scope is reviewed when that's true, and only then.
  claim result.is_complete() == is_all_reviewed(drawing, result.coloring, review, result.breaks)

  // It leaves out "in scope" only when every pipe is in a section.
  claim if result.is_complete() and result.asides.is_empty() {
    every segment in 0..drawing.pipes.size { result.coloring.owner(segment) is not none }
  }

  coloring = review.coloring(drawing)
  all_links = links.find(drawing, coloring)
  prove every position in 0..review.sections.size {
    if has_way_out(coloring, position) { links.has_open_link(all_links, position) }
  } by {
    links.a_way_out_is_linked(coloring, all_links, position)
  }

  all_breaks = breaks.find(drawing, review, coloring)
  unchecked_links = unchecked.among_links(review, all_links, all_breaks)
  unchecked_gaps = unchecked.among_gaps(gaps.find(drawing, review, coloring), unchecked_links)
  var summaries = List<Summary>()
  for position in 0..review.sections.size {
    summaries.push(
      summarize(drawing, review, coloring, all_links, all_breaks, unchecked_gaps, position)
    )
  }

  unassigned = branches.unassigned(coloring, review.exclusions)
  prove unassigned.is_empty() or branches.is_left(coloring, review.exclusions, unassigned[0][0])
  Survey {
    summaries,
    links: all_links,
    breaks: all_breaks,
    unchecked_links,
    unchecked_gaps,
    unassigned,
    asides: scope.asides(coloring, review.exclusions),
    unassigned_pins: sectionless.gather(drawing, review, coloring, :unassigned),
    out_of_scope_pins: sectionless.gather(drawing, review, coloring, :out_of_scope),
    idle_boundaries: borders.idle_boundaries(drawing, coloring),
    coloring,
  }
}

pub spec fn is_all_reviewed(
  drawing: Drawing,
  coloring: Coloring,
  review: Review,
  all_breaks: [Break],
) -> Bool {
  (every i in 0..coloring.piping.segments.size {
    not branches.is_left(coloring, review.exclusions, i)
  })
    and (every position in 0..review.sections.size {
      was_all_seen(coloring, review, position)
        and not has_way_out(coloring, position)
        and figures_stand(drawing, coloring, review, all_breaks, position)
    })
}

// The section that a segment belongs to.
pub fn Survey.owner(self, segment: Int) -> read Summary? {
  @summaries[try @coloring.owner(segment)]
}

pub fn Survey.pipe_out_of_scope(self) -> List<Int> { @asides.flat_map(it => it.segments) }

pub fn Survey.open_links(self) -> List<Link> { @links.filter(link => link.is_open) }

pub fn Survey.is_complete(self) -> Bool {
  @unassigned.is_empty() and @summaries.all(it => it.status == :reviewed)
}
