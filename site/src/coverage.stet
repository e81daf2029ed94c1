// The bar under the drawing, which shows how the station's pipe is shared out.
import icons { Icon }
import ./desk
import ./meeting
import ./rules/station { sheet }

pub view Coverage() {
  survey = meeting.findings
  unassigned = survey.unassigned.sum(branch => branch.size)
  reviewed = survey.summaries.sum(it => it.reviewed_count())
  open_links = survey.open_links()

  <div class="coverage">
    <div class="shares" aria-hidden="true">
      for summary in survey.summaries key summary.section.seed {
        <span
          style.width="{100.0 * F64(summary.segments.size) / F64(sheet.pipes.size)}%"
          style.background-color={summary.section.color.ink}
        ></span>
      }
    </div>
    <p role="status">
      "{sheet.pipes.size} segments · {reviewed} reviewed · {unassigned} unassigned"
    </p>
    if open_links.first() is some(link) {
      <button class="danger small" on.click={desk.show_finding(link.route)}>
        <Icon name={icons.triangle_alert}/>
        {open_links.size.with_noun("open bypass", "open bypasses")}
      </button>
    } else if survey.is_complete() {
      <span class="badge success"><Icon name={icons.check}/>"Every pipe reviewed"</span>
    }
  </div>
}
