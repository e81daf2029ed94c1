// The review that's on the table, and what follows from it.
import ./rules/review { Review }
import ./rules/station { sheet }
import ./rules/survey { Survey }

pub var current = Review()
pub live findings = Survey(sheet, @current)

// The review as it was before the latest change, which tells the drawing which color is new.
pub var previous = Review()

pub fn change(make_change: fn(edit Review)) {
  @previous = @current
  make_change(edit @current)
}
