// Small marks that stand for a section, wherever one is mentioned.
import ../desk
import ../rules/survey { Status, Summary }

pub view Swatch(summary: Summary) {
  <span class="swatch" style.background-color={summary.section.color.ink}>{summary.number}</span>
}

pub view SectionChip(summary: Summary) {
  <button class="plain section-chip" on.click={desk.open_section(summary.section.seed)}>
    <Swatch summary={summary}/>
    <span>{summary.section.name}</span>
  </button>
}

table tone(status: Status) -> Literal {
  :open     => "danger"
  :waiting  => "muted"
  :grown    => "warning"
  :changed  => "warning"
  :reviewed => "success"
}

pub view StatusBadge(status: Status) {
  <span class="badge {tone(status)}">{status.label}</span>
}
