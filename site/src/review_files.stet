// Saving a review to a file, and putting another in its place.
import browser
import json
import widgets/dialog
import widgets/toasts
import ./desk
import ./meeting
import ./panel/concerns
import ./rules/review { Review }
import ./rules/station { alder_fen }

pub fn save() {
  Files.download(File([json.encode(meeting.current)], "alder-fen-review.json"))
}

pub action open(file: File) {
  queue if running

  if await Files.read_text(file) is some(text) and meeting.read(text) is some(opened) {
    start(opened)
  } else {
    toasts.show("That file isn't a review of this drawing, so nothing has changed.", kind: :error)
  }
}

pub action start(next: Review) {
  skip if running

  is_untouched = meeting.is_example or meeting.current == Review(alder_fen)
  if not is_untouched or concerns.has_drafts {
    detail = "Its sections and pins will go. To keep them, save it to a file first."
    if not await dialog.confirm(
      "Replace this review?",
      detail: detail,
      accept: "Replace",
      is_destructive: true,
    ) {
      return
    }
  }

  meeting.change(it => it = copy next)
  desk.clear()
  concerns.drop_drafts()
}
