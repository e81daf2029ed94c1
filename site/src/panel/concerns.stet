// Pinning concerns to a fitting, and listing them.
import icons { Icon }
import page
import text_search
import unicode
import widgets/combobox
import ../desk
import ../meeting
import ../rules/pins { Amendment, Concern, Severity }

// What a form is for.
type Subject = new(tag: Text) | pinned(id: Text)

// What's been typed and not yet pinned. It's kept here so that a look at another fitting doesn't
// lose it.
var drafts = Map<Subject, Amendment>()

pub live has_drafts = @drafts.any((subject, draft) => match subject {
  :new(_) => draft.text?.is_blank() == false or draft.owner?.is_blank() == false
  :pinned(id) => meeting.current.concerns.any(it => it.id == id and it.amended(draft) != it)
})

pub fn drop_drafts() { @drafts = Map() }

pub view NewConcern(tag: Str) {
  <ConcernForm subject={:new(tag)} concern={Concern { id: "", tag }}/>
}

pub view ConcernList(concerns: [Concern]) {
  <ul class="concerns">
    for concern in concerns {
      <li data-severity={concern.severity.name} class.closed={concern.is_closed}>
        if @drafts.has(:pinned(concern.id)) {
          <ConcernForm subject={:pinned(concern.id)} concern={concern}/>
        } else {
          <Pinned concern={concern}/>
        }
      </li>
    }
  </ul>
}

view Pinned(concern: Concern) {
  <p>{concern.text}</p>
  <div class="byline">
    <button class="link" aria-label="Go to {concern.tag}" on.click={desk.open_fitting(concern.tag)}>
      {concern.tag}
    </button>
    <small>
      {concern.severity.label} if not concern.owner.is_empty() { " · {concern.owner}" }
    </small>
    <label>
      <input
        type="checkbox"
        checked={concern.is_closed}
        on.change={meeting.change(it => it.amend(concern.id, Amendment { is_closed: checked }))}
      />
      "Closed"
    </label>
    <button
      class="ghost icon small"
      aria-label="Edit concern"
      data-tip="Edit"
      on.click={@drafts[:pinned(concern.id)] = Amendment {}}
    >
      <Icon name={icons.pencil}/>
    </button>
    <button
      class="ghost icon small"
      aria-label="Remove concern"
      data-tip="Remove"
      on.click={meeting.change(it => it.unpin(concern.id))}
    >
      <Icon name={icons.trash_2}/>
    </button>
  </div>
}

view ConcernForm(subject: Subject, concern: Concern) {
  draft = @drafts.get(subject) else Amendment {}
  shown = concern.amended(draft)
  is_new = subject is :new(_)

  <form class="concern-form" on.submit={submit(subject)}>
    <label>
      if is_new { "New concern" } else { "Concern" }
      <textarea
        rows="2"
        maxlength="1000"
        placeholder="What could go wrong here?"
        autofocus={not is_new}
        value={shown.text}
        on.input={@drafts[subject] = Amendment { ..draft, text: value }}
      ></textarea>
    </label>
    <div class="pair">
      <label>
        "Severity"
        <select
          value={shown.severity}
          on.change={@drafts[subject] = Amendment { ..draft, severity: value }}
        >
          for severity in Severity.all { <option value={severity.name}>{severity.label}</option> }
        </select>
      </label>
      <label>
        "Action by"
        <combobox.Combobox
          maxlength="60"
          text={shown.owner}
          options={people_like(shown.owner)}
          on.input={@drafts[subject] = Amendment { ..draft, owner: value }}
          on.pick={@drafts[subject] = Amendment { ..draft, owner: value }}
        >
          view row(person) { {person} }
        </combobox.Combobox>
      </label>
    </div>
    <div class="row">
      <button class="primary" disabled={shown.text.is_blank()}>
        if is_new { "Pin concern" } else { "Save concern" }
      </button>
      if not is_new {
        <button type="button" on.click={_ = @drafts.swap_remove(subject)}>"Cancel"</button>
      }
    </div>
  </form>
}

fn submit(subject: Subject) {
  typed = @drafts.swap_remove(subject) else return
  draft = Amendment { ..typed, text: typed.text.map(trimmed), owner: typed.owner.map(trimmed) }
  match subject {
    :new(tag) => {
      concern = Concern { id: page.uuid(), tag }.amended(draft)
      meeting.change(it => it.pin(concern))
    }
    :pinned(id) => meeting.change(it => it.amend(id, draft))
  }
}

fn trimmed(text: Text) -> Text { unicode.trim(text) }

// The people who already have an action.
fn people_like(typed: Str) -> List<Text> {
  var people = List<Text>()
  for concern in meeting.current.concerns {
    person = concern.owner
    if person.is_empty() or person == typed or people.has(person) { continue }
    if text_search.contains(person, typed) { people.push(person) }
  }

  people
}
