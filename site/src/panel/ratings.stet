// Recording pressure ratings, and showing a section's lowest.
import fields
import extra/data_table
import ../desk
import ../meeting
import ../rules/pins { Pressure, Rating, Source, barg }
import ../rules/summary { Summary }
import ../wording
import ./pressure_field { PressureField }

pub view LowestRating(summary: Summary) {
  warnings = wording.warnings(summary)

  <div class="lowest" class.short={not warnings.is_empty()}>
    <div class="words">
      <small>"Lowest recorded rating"</small>
      if summary.lowest is some(pressure) {
        <strong>{barg(pressure)}</strong>
        <span>"at {wording.lowest_tags(summary)}"</span>
      } else {
        <strong>"None yet"</strong>
      }
    </div>
    <label>
      "Operates at (barg)"
      <PressureField
        pressure={summary.section.operating_pressure}
        on.enter={meeting.change(
          it => it.change_section(summary.section.seed, :operating_pressure(value))
        )}
      />
    </label>
    for warning in warnings { <p class="danger">{warning}</p> }
    for caution in wording.cautions(meeting.survey, summary) { <p class="muted">{caution}</p> }
  </div>
}

data Row { tag: Text, name: Text, pressure: Pressure?, is_lowest: Bool, is_boundary: Bool }
pub Row is fields.Fields

pub view RatingTable(summary: Summary) {
  live rows = summary.items.map(item => Row {
    tag: item.fitting.tag,
    name: item.fitting.name,
    pressure: item.rating?.pressure,
    is_lowest: item.is_lowest,
    is_boundary: item.is_boundary,
  })

  live columns = [
    data_table.column("tag", "Fitting"),
    data_table.column("pressure", "Rating (barg)", width: 116, numeric: true),
  ]
  live table = data_table.table(@rows, row => row.tag, @columns, is_paged: false)

  <data_table.Table table={@table} label="Fittings" cards={false} class="fittings">
    view cell(row, field) {
      if field == "tag" {
        <button
          class="link"
          aria-label="Open {row.tag}"
          class.weakest={row.is_lowest}
          on.click={desk.open_fitting(row.tag)}
        >
          {row.tag}
        </button>
        <small>
          {row.name} if row.is_boundary { " · boundary" }
        </small>
      } else {
        <RatingField tag={row.tag} aria-label="Rating of {row.tag}"/>
      }
    }
  </data_table.Table>
}

pub view RatingForm(tag: Str) {
  rating = meeting.current.ratings.get(tag)

  <div class="pair">
    <label>"Rating (barg)" <RatingField tag={tag} placeholder="Not recorded"/></label>
    <label>
      "Taken from"
      <select
        disabled={rating is none}
        value={rating?.source else Source.unconfirmed}
        on.change={if rating is some(shown) { confirm(tag, shown.pressure, value) }}
      >
        for source in Source.all { <option value={source.name}>{source.label}</option> }
      </select>
    </label>
  </div>
}

view RatingField(tag: Str, ...input) {
  <PressureField
    pressure={meeting.current.ratings.get(tag)?.pressure}
    on.enter={record(tag, value)}
    ...
  />
}

// A new figure is unconfirmed until someone says where it came from, whatever the old one's source.
fn record(tag: Str, entered: Pressure?) {
  if entered == meeting.current.ratings.get(tag)?.pressure { return }
  rating = entered.map(pressure => Rating { pressure, source: :unconfirmed })
  meeting.change(it => it.rate(tag, rating))
}

// A source vouches for the figure that was shown, and not for one that another tab has recorded.
fn confirm(tag: Str, pressure: Pressure, source: Source) {
  meeting.change(it => if it.ratings.get(tag)?.pressure == pressure {
    it.rate(tag, Rating { pressure, source })
  })
}
