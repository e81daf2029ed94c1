// The figures that a section is marked as reviewed with, and the revisions that undo its sign-off.
import json { Json }
import ./pins { Pressure }

// The ratings are those of the fittings on the section's pipe, by tag. The threats are the tags of
// the unprotected breaks that put that pipe at risk, and are none only in an older sign-off.
pub data Figures {
  operating_pressure: Pressure? = none,
  ratings: Map<Text, Pressure> = Map(),
  threats: List<Text>? = none,
}

pub Figures is Json

pub type Revision =
  | operating_pressure(from: Pressure?, to: Pressure?)
  | rating(tag: Text, from: Pressure?, to: Pressure)
  | threats(tags: List<Text>)

pub fn Figures.has_threat(self, tag: Str) -> Bool { @threats is some(tags) and tags.has(tag) }

// Whether a fitting's rating is new since these figures, and too low to pass without another look.
pub fn Figures.is_undercut(self, operating: Pressure?, tag: Str, rating: Pressure) -> Bool {
  claim result
    == (@ratings.get(tag) != rating
      and ((operating is some(pressure) and rating < pressure)
        or (@ratings.size > 0 and (every _, accepted in @ratings { rating < accepted }))))

  limits = [operating, @ratings.values().min()]
  @ratings.get(tag) != rating and limits.any(it => it is some(limit) and rating < limit)
}
