// Small marks that stand for a section, wherever one is mentioned.
import ../rules/survey { Status, Summary }

pub view Swatch(summary: Summary) {
  <span class="swatch" style.background-color={summary.section.color.ink}>{summary.number}</span>
}

table tone(status: Status) -> Literal {
  :open     => "danger"
  :waiting  => "muted"
  :grown    => "warning"
  :reviewed => "success"
}

pub view StatusBadge(status: Status) {
  <span class="badge {tone(status)}">{status.label}</span>
}
