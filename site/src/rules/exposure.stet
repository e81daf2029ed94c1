// Finds the weakest fittings that a section's gas can reach, beyond its own.
import ./coloring { Coloring, color_never_escapes, spread }
import ./drawing { Fitting }
import ./pins { Pressure, Rating }
import ./piping { is_open_route }
import ./ratings { touches }

// A rating that's below a section's operating pressure, and the fittings that have it.
pub data Exposure { rating: Pressure, tags: List<Text> }

// These segments include the section's pipe, and gas can't leave them without passing a boundary.
pub spec fn fences_in(coloring: Coloring, section: Int, fenced: List<Int>) -> Bool {
  every a in 0..coloring.piping.segments.size {
    (coloring.owner(a) != section or fenced.has(a))
      and (every b in 0..coloring.piping.segments.size {
        if fenced.has(a) and coloring.piping.joins(a, b) { fenced.has(b) }
      })
  }
}

// However the section is fenced in, the segment is inside with it.
pub spec fn is_open_to(coloring: Coloring, section: Int, segment: Int) -> Bool {
  every fenced: List<Int> {
    if fences_in(coloring, section, fenced) { fenced.has(segment) }
  }
}

// That takes in all the pipe that can be reached from the section without passing a boundary.
pub proof fn open_along(coloring: Coloring, section: Int, route: [Int]) {
  require is_open_route(coloring.piping, route) and coloring.owner(route[0]) == section
  claim is_open_to(coloring, section, route[route.size - 1])

  if route.size > 1 { open_along(coloring, section, route[..route.size - 1]) }
}

// The fitting isn't the section's own, but it's at an end of some pipe that the section is open to.
pub spec fn is_exposed(coloring: Coloring, section: Int, tag: Str) -> Bool {
  not touches(coloring, section, tag)
    and (any i, segment in coloring.piping.segments {
      segment.ends_at(:fitting(tag)) and is_open_to(coloring, section, i)
    })
}

// The answer names just the exposed fittings that have the lowest rating, if that's below the
// operating pressure.
pub spec fn is_weakest(
  coloring: Coloring,
  section: Int,
  operating: Pressure?,
  fittings: [Fitting],
  ratings: Map<Text, Rating>,
  answer: Exposure?,
) -> Bool {
  pressure = operating else return answer is none
  (every fitting in fittings {
    if is_exposed(coloring, section, fitting.tag)
        and ratings.get(fitting.tag) is some(rating)
        and rating.pressure < pressure {
      answer is some(found)
        and found.rating <= rating.pressure
        and (found.rating < rating.pressure or found.tags.has(fitting.tag))
    }
  })
    and (if answer is some(found) {
      found.rating < pressure
        and found.tags.size > 0
        and (every tag in found.tags {
          is_exposed(coloring, section, tag) and ratings.get(tag)?.pressure == found.rating
        })
    })
}

pub fn weakest(
  coloring: Coloring,
  section: Int,
  operating: Pressure?,
  fittings: [Fitting],
  ratings: Map<Text, Rating>,
) -> Exposure? {
  proved require has_own_seed(coloring, section)
  claim is_weakest(coloring, section, operating, fittings, ratings, result)

  pressure = try operating
  reached = reach(coloring, section)
  var found: Exposure? = none
  for at, fitting in fittings {
    invariant is_weakest(coloring, section, operating, fittings[..at], ratings, found)

    tag = fitting.tag
    rating = ratings.get(tag)?.pressure else continue
    if rating >= pressure or touches(coloring, section, tag) { continue }
    if not reached.any(i => coloring.piping.segments[i].ends_at(:fitting(tag))) { continue }

    if edit found is some(lowest) and lowest.rating <= rating {
      if lowest.rating == rating { lowest.tags.push(tag) }
    } else {
      found = Exposure { rating, tags: [tag] }
    }
  }

  found
}

pub spec fn has_own_seed(coloring: Coloring, section: Int) -> Bool {
  0 <= section < coloring.seeds.size and coloring.seeds.find(coloring.seeds[section]) == section
}

// Gas goes where the section's color would, if there were no other color to meet.
fn reach(coloring: Coloring, section: Int) -> List<Int> {
  proved require has_own_seed(coloring, section)
  claim every i in result { coloring.piping.has(i) }
  claim every i in 0..coloring.piping.segments.size {
    result.has(i) == is_open_to(coloring, section, i)
  }

  alone = spread(coloring.piping, [coloring.seeds[section]])
  reached = alone.members(0)

  // What's reached is itself fenced in.
  prove every i in 0..coloring.piping.segments.size {
    if coloring.owner(i) == section { reached.has(i) }
  } by {
    color_never_escapes(coloring, section, reached, i)
  }

  // And it's inside any other fence.
  prove every fenced: List<Int> {
    every i in reached {
      if fences_in(coloring, section, fenced) { fenced.has(i) }
    }
  } by {
    color_never_escapes(alone, 0, fenced, i)
  }

  reached
}
