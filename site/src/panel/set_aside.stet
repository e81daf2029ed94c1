// Asks why a branch is to be set aside.
import unicode
import widgets/dialog
import widgets/toasts
import ../meeting
import ../rules/scope { Reason, longest_reason }
import ../rules/station { alder_fen }
import ../wording

data Question { branch: List<Int>, typed: Text = "", is_refused: Bool = false }

var question: Question? = none

pub live has_draft = @question?.typed.is_blank() == false

pub fn ask(branch: [Int]) { @question = Question { branch } }

fn submit() {
  asked = copy (@question else return)
  reason = Reason.of(unicode.trim(asked.typed)) else {
    @question = Question { ..asked, is_refused: true }
    return
  }

  @question = none
  meeting.change(it => if not it.set_aside(alder_fen, asked.branch, reason) {
    toasts.show("That branch has changed in another tab, so it wasn't set aside.", kind: :error)
  })
}

pub view ReasonDialog() {
  asked = @question else return

  <dialog.Dialog aria-labelledby="set-aside-title" on.close={@question = none}>
    <h2 id="set-aside-title">"Set aside {wording.services(asked.branch)}?"</h2>
    <form on.submit={submit()}>
      <p>
        "Every worksheet will list {wording.segment_ids(asked.branch)} as out of scope, with this reason."
      </p>
      <label>
        "Reason"
        <input
          maxlength={longest_reason}
          autocomplete="off"
          placeholder="Which review covers it?"
          autofocus={true}
          aria-invalid={asked.is_refused}
          value={asked.typed}
          on.input={@question = Question { branch: asked.branch, typed: value }}
        />
      </label>
      if asked.is_refused {
        <p class="danger" role="alert">"Give a reason, of up to {longest_reason} characters."</p>
      }
      <footer>
        <button type="button" on.click={@question = none}>"Cancel"</button>
        <button class="primary">"Set aside"</button>
      </footer>
    </form>
  </dialog.Dialog>
}
