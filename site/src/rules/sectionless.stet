// Gathers the fittings and concerns that no section lists.
import ./coloring { Coloring }
import ./drawing { Drawing }
import ./pins { Concern, by_urgency }
import ./review { Review }
import ./scope { Placement, placement }
import ./summary { Item, item }

pub data Pins { items: List<Item>, concerns: List<Concern> }

// These are just the concerns and the fittings that have this placement, with their figures.
pub spec fn has_all_placed(
  drawing: Drawing,
  review: Review,
  coloring: Coloring,
  wanted: Placement,
  found: Pins,
) -> Bool {
  (every concern in review.concerns {
    found.concerns.has(concern) == (placement(coloring, review.exclusions, concern.tag) == wanted)
  })
    and (every fitting in drawing.fittings {
      (placement(coloring, review.exclusions, fitting.tag) == wanted) == (any it in found.items {
        it.fitting == fitting
          and it.rating == review.ratings.get(fitting.tag)
          and it.set_point == review.set_points.get(fitting.tag)
      })
    })
}

pub fn gather(drawing: Drawing, review: Review, coloring: Coloring, wanted: Placement) -> Pins {
  claim has_all_placed(drawing, review, coloring, wanted, result)

  Pins {
    items: drawing.fittings
      .filter(it => placement(coloring, review.exclusions, it.tag) == wanted)
      .map(it => item(review, it, none)),
    concerns: by_urgency(
      review.concerns.filter(it => placement(coloring, review.exclusions, it.tag) == wanted)
    ),
  }
}
