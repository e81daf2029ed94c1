import icons { Icon }
import uploads
import widgets/menus
import ./commands
import ./example
import ./meeting
import ./refused
import ./review_files
import ./rules/review { Review }
import ./rules/station { alder_fen }
import ./worksheets/preview

pub view Header() {
  <header class="top">
    <h1>"Piping Drawing " <mark>"Highlighter"</mark></h1>
    <button
      class="ghost icon"
      aria-label="Undo"
      data-tip="Undo"
      disabled={not meeting.can_undo}
      on.click={meeting.step_back()}
    >
      <Icon name={icons.undo_2}/>
    </button>
    <button
      class="ghost icon"
      aria-label="Redo"
      data-tip="Redo"
      disabled={not meeting.can_redo}
      on.click={meeting.step_forward()}
    >
      <Icon name={icons.redo_2}/>
    </button>
    <menus.Menu class="ghost">
      view label() { "New" }
      <menus.MenuItem on.click={review_files.start(Review(alder_fen))}>
        "Blank review"
      </menus.MenuItem>
      <menus.MenuItem on.click={review_files.start(example.half_done)}>
        "Example review"
      </menus.MenuItem>
    </menus.Menu>
    <uploads.FileButton
      class="ghost"
      data-tip="Open a review from a file"
      accept=".json"
      multiple={false}
      on.files={for file in value { review_files.open(file) }}
    >
      "Open"
    </uploads.FileButton>
    <button class="ghost" data-tip="Save this review to a file" on.click={review_files.save()}>
      "Save"
    </button>
    <button class="ghost icon" aria-label="Help" data-tip="Help" on.click={commands.open_help()}>
      <Icon name={icons.circle_question_mark}/>
    </button>
    <button
      class="primary"
      disabled={meeting.current.sections.is_empty()}
      on.click={preview.open(none)}
    >
      <Icon name={icons.file_text}/>"Worksheets"
    </button>
  </header>
  <refused.Notices/>
}
