// The review that's on the table, and what follows from it. It's saved in the browser at each
// change.
import json
import storage
import extra/undo
import ./example
import ./rules/review { Review }
import ./rules/station { alder_fen }
import ./rules/survey { Survey }

pub const storage_key = "review"

// Unlike the other areas, :unsent outlasts a crash of the browser.
live saved = storage.slot(
  storage_key,
  example.half_done,
  from_text: read,
  area: :unsent,
  on.outside_change: @history.clear(),
)

// Earlier versions of the page kept the review here. It stands in until a change is saved.
live inherited = storage.slot(storage_key, example.half_done, from_text: read)
live is_inherited = @saved.found is none and not @saved.is_unreadable

var history = undo.History<Review>.new()

pub live current = if @is_inherited { @inherited.value } else { @saved.value }
pub live survey = Survey(alder_fen, @current)
pub live pipe_out_of_scope = @survey.pipe_out_of_scope()
pub live is_unsaved = @saved.has_failed
pub live is_example = @current == example.half_done
pub live can_undo = @history.can_undo()
pub live can_redo = @history.can_redo()

// The review as it was before the latest change, which tells the drawing which color is new.
pub var previous = Review(alder_fen)

pub fn read(text: Str) -> Review? {
  var found = try json.try_decode<Review>(text)
  if not found.fits(alder_fen) { return none }
  found.complete_sign_offs(alder_fen)
  found
}

pub fn change(make_change: fn(edit Review)) {
  var next = latest()
  make_change(edit next)
  if next == @current { return }
  @history.record(@current)
  save(next)
}

pub fn step_back() {
  var next = latest()
  if @history.undo(edit next) { save(next) }
}

pub fn step_forward() {
  var next = latest()
  if @history.redo(edit next) { save(next) }
}

// Removes the text that the slot can't read. The review in use stays, and the inherited one doesn't
// take its place.
pub fn drop_unreadable() {
  in_use = copy @current
  _ = Storage.set(:unsent, storage_key, none)
  if in_use != @inherited.value { @saved.set(in_use) }
}

// Another tab may have saved something that this one hasn't heard of yet.
fn latest() -> Review {
  @saved.read_again()
  @current
}

fn save(next: Review) {
  @previous = @current
  @saved.set(next)
}
