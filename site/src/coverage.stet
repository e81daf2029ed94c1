// The bar under the drawing, which shows how the station's pipe is shared out.
import icons { Icon }
import ./desk
import ./meeting
import ./rules/station { alder_fen }
import ./wording

pub view Coverage() {
  survey = meeting.survey
  unassigned = survey.unassigned.sum(branch => branch.size)
  out_of_scope = meeting.pipe_out_of_scope.size
  reviewed = survey.summaries.sum(it => it.reviewed_count())
  open_links = survey.open_links()

  <div class="coverage">
    <div class="shares" aria-hidden="true">
      for summary in survey.summaries key summary.section.seed {
        <span
          style.width="{percent(summary.segments.size)}%"
          style.background-color={summary.section.color.ink}
        ></span>
      }
      if out_of_scope > 0 {
        <span class="out-of-scope" style.width="{percent(out_of_scope)}%"></span>
      }
    </div>
    <p role="status">
      "{alder_fen.pipes.size} segments · {reviewed} reviewed · {unassigned} unassigned"
      if out_of_scope > 0 { " · {out_of_scope} out of scope" }
    </p>
    if open_links.first() is some(link) {
      <button class="danger small" on.click={desk.show_finding(link.route)}>
        <Icon name={icons.triangle_alert}/>
        {open_links.size.with_noun("open bypass", "open bypasses")}
      </button>
    } else if survey.is_complete() {
      <span class="badge success">
        <Icon name={icons.check}/>"{wording.every_pipe(survey)} reviewed"
      </span>
    }
  </div>
}

fn percent(segments: Int) -> F64 { 100.0 * F64(segments) / F64(alder_fen.pipes.size) }
