// The worksheets as they'll be printed, with the buttons that export them.
import browser
import icons { Icon }
import widgets/dialog
import ../diagram/plate { Plate }
import ../meeting
import ../rules/station
import ../rules/summary { Summary }
import ./listings { Listing }
import ./tags { WithWholeTags }
import ./worksheet { Worksheet }

pub var is_open = false

// The seed of the one section to export, or none for all of them.
var only: Text? = none
live chosen = meeting.survey.summaries.filter(it => @only is none or it.section.seed == @only)

pub fn open(seed: Text?) {
  @only = seed
  @is_open = true
}

fn download() {
  for summary in @chosen {
    worksheet = Worksheet(meeting.survey, summary)
    Files.download(File([worksheet.to_csv()], "Worksheet {worksheet.title}.csv"))
  }
}

pub view Preview() {
  <dialog.Dialog class="worksheets" aria-label="Worksheets to export" on.close={@is_open = false}>
    <div class="export-bar">
      <select aria-label="Sections to export" value={edit @only}>
        <option value="">"All sections"</option>
        for summary in meeting.survey.summaries key summary.section.seed {
          <option value={summary.section.seed}>{summary.title()}</option>
        }
      </select>
      <button on.click={download()}>
        <Icon name={icons.download}/>"Download {@chosen.size.with_noun("CSV file", "CSV files")}"
      </button>
      <button class="primary" on.click={Window.print()}>
        <Icon name={icons.printer}/>"Print or save as PDF"
      </button>
      <button class="ghost icon" aria-label="Close" on.click={@is_open = false}>
        <Icon name={icons.x}/>
      </button>
    </div>
    for summary in @chosen key summary.section.seed { <PrintedWorksheet summary={summary}/> }
  </dialog.Dialog>
}

view PrintedWorksheet(summary: Summary) {
  live worksheet = Worksheet(meeting.survey, summary)

  <article class="worksheet">
    <hgroup style.border-color={summary.section.color.ink}>
      <h2><WithWholeTags text={@worksheet.title}/></h2>
      <p>"Section review worksheet · {station.title}"</p>
    </hgroup>
    <dl>
      for i, fact in @worksheet.facts key i {
        <div class.danger={fact.is_warning}>
          <dt>{fact.label}</dt>
          <dd><WithWholeTags text={fact.text}/></dd>
        </div>
      }
    </dl>
    <Plate summary={summary}/>
    for listing in @worksheet.listings { <PrintedTable listing={listing}/> }
    <div class="signatures"><span>"Chair"</span><span>"Scribe"</span><span>"Date"</span></div>
  </article>
}

view PrintedTable(listing: Listing) {
  <h3>
    {listing.topic.title} if listing.rows.is_empty() { ": none" }
  </h3>
  if listing.rows.is_empty() { return }
  <div class="listing" data-title={listing.topic.title}>
    <table>
      <thead>
        <tr>
          for column in listing.columns key column.heading { <th>{column.heading}</th> }
        </tr>
      </thead>
      <tbody>
        for i, row in listing.rows key i {
          <tr>
            for column, cell in row key column {
              <td class={listing.columns[column].style.classes}><WithWholeTags text={cell}/></td>
            }
          </tr>
        }
      </tbody>
    </table>
  </div>
}
