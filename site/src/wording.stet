// Sentences that the panel, the printed worksheet and the downloaded one all share.
import ./rules/pins { barg }
import ./rules/survey { Summary }

// As in "A, B and C".
pub fn listed(words: [Text]) -> Text {
  last = words.last() else return "None"
  if words.size == 1 { last } else { "{words[..words.size - 1].join(", ")} and {last}" }
}

expect [listed([]), listed(["A"]), listed(["A", "B", "C"])] == ["None", "A", "A, B and C"]

pub fn lowest_tags(summary: Summary) -> Text { listed(summary.tags_where(item => item.is_lowest)) }

// The reasons not to take a section's lowest rating as the last word.
pub fn cautions(summary: Summary) -> List<Text> {
  var found = List<Text>()
  unrated = summary.unrated_count()
  if unrated > 0 and summary.lowest is not none {
    found.push(
      "{unrated.with_noun("fitting has", "fittings have")} no rating yet, and may be weaker."
    )
  }

  found
}

pub fn shortfall(summary: Summary) -> Text? {
  if not summary.is_underrated() { return none }
  (operating, lowest) = (try summary.section.operating_pressure, try summary.lowest)
  "Operates at {barg(operating)}, above the {barg(lowest)} recorded for {lowest_tags(summary)}."
}
