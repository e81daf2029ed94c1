// Small marks that stand for a section or a break, wherever one is mentioned.
import ../desk
import ../rules/breaks { Verdict }
import ../rules/sign_offs { Status }
import ../rules/summary { Summary }

pub view Swatch(summary: Summary) {
  <span class="swatch" style.background-color={summary.section.color.ink}>{summary.number}</span>
}

pub view SectionChip(summary: Summary) {
  <button class="plain section-chip" on.click={desk.open_section(summary.section.seed)}>
    <Swatch summary={summary}/>
    <span>{summary.section.name}</span>
  </button>
}

table tone(status: Status) -> Literal {
  :open     => "danger"
  :waiting  => "muted"
  :grown    => "warning"
  :changed  => "warning"
  :reviewed => "success"
}

pub view StatusBadge(status: Status) {
  <span class="badge {tone(status)}">{status.label}</span>
}

table verdict_tone(verdict: Verdict) -> Literal {
  :unprotected or :open_bypass => "danger"
  :ratings_missing             => "warning"
  :protected or :fully_rated   => "success"
}

pub view VerdictBadge(verdict: Verdict) {
  <span class="badge {verdict_tone(verdict)}">{verdict.label}</span>
}
