// Which parts of a survey are findings.
import ./survey { Survey }

// How many things need attention, beyond the sections that are waiting their turn.
pub fn count_findings(survey: Survey) -> Int {
  survey.open_links().size
    + survey.unchecked_links.size
    + survey.breaks.count(it => it.verdict.is_finding)
    + survey.unchecked_gaps.size
    + survey.unassigned.size
    + survey.idle_boundaries.size
    + survey.summaries.count(it => it.is_underrated())
    + survey.summaries.count(it => it.exposure is not none)
    + survey.summaries.count(it => it.status is :grown | :changed)
}

// Whether Findings has an entry for just this pipe, other than a break or a gap.
pub fn has_finding(survey: Survey, segments: [Int]) -> Bool {
  survey.links.any(link => link.route == segments)
    or survey.idle_boundaries.any(it => it.sides == segments)
    or survey.unassigned.any(branch => branch == segments)
    or survey.asides.any(it => it.segments == segments)
    or survey.summaries.any(it => it.status == :grown and it.unreviewed == segments)
}
