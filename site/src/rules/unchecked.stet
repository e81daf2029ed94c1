// Decides which bypasses and gaps are "Not checked as a pressure break". Each is one finding.
import ./breaks { Break }
import ./gaps { Gap }
import ./links { Link }
import ./review { Review }

// The bypass has a boundary and joins different operating pressures, and no break is on its pipe.
pub spec fn escapes_check(review: Review, all_breaks: [Break], link: Link) -> Bool {
  not link.is_open
    and (any a in link.sections {
      any b in link.sections {
        review.sections.get(a)?.operating_pressure is some(high)
          and review.sections.get(b)?.operating_pressure is some(low)
          and low < high
      }
    })
    and (every it in all_breaks { not link.route.has(it.high.segment) })
}

pub spec fn lists_links(
  review: Review,
  all_links: [Link],
  all_breaks: [Break],
  listed: [Link],
) -> Bool {
  every link: Link {
    listed.has(link) == (all_links.has(link) and escapes_check(review, all_breaks, link))
  }
}

pub fn among_links(review: Review, all_links: [Link], all_breaks: [Break]) -> List<Link> {
  claim lists_links(review, all_links, all_breaks, result)

  all_links.filter(link => is_unchecked(review, all_breaks, link))
}

fn is_unchecked(review: Review, all_breaks: [Break], link: Link) -> Bool {
  claim result == escapes_check(review, all_breaks, link)

  pressures = link.sections.filter_map(position => review.sections[position].operating_pressure)
  not link.is_open
    and pressures.any(pressure => pressure != pressures[0])
    and not all_breaks.any(it => link.route.has(it.high.segment))
}

// The gap is wholly on a bypass that already says that it isn't checked.
pub spec fn is_said_by_bypass(unchecked_links: [Link], gap: Gap) -> Bool {
  any link in unchecked_links {
    every i in gap.segments { link.route.has(i) }
  }
}

pub spec fn lists_gaps(all_gaps: [Gap], unchecked_links: [Link], listed: [Gap]) -> Bool {
  every gap: Gap {
    listed.has(gap)
      == (all_gaps.has(gap)
        and gap.could_hide_break
        and not is_said_by_bypass(unchecked_links, gap))
  }
}

pub fn among_gaps(all_gaps: [Gap], unchecked_links: [Link]) -> List<Gap> {
  claim lists_gaps(all_gaps, unchecked_links, result)

  all_gaps.filter(
    gap => gap.could_hide_break
      and not unchecked_links.any(link => gap.segments.all(i => link.route.has(i)))
  )
}
