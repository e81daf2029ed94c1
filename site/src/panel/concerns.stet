// Pinning concerns to a fitting, and listing them.
import icons { Icon }
import page
import text_search
import unicode
import widgets/combobox
import ../desk
import ../meeting
import ../rules/pins { Concern, Severity }

// What's been typed and not yet pinned, by the concern's id. A new concern has its fitting's tag
// for an id until then. Drafts are kept here so that a look at another fitting doesn't lose one.
var drafts = Map<Text, Concern>()

pub live has_drafts = @drafts.any((_, draft) => if is_new(draft) {
  not (draft.text.is_blank() and draft.owner.is_blank())
} else {
  meeting.current.concerns.any(it => it.id == draft.id and it != draft)
})

pub fn drop_drafts() { @drafts = Map() }

pub view NewConcern(tag: Str) {
  <ConcernForm draft={@drafts.get(tag) else Concern { id: tag, tag }}/>
}

pub view ConcernList(concerns: [Concern]) {
  <ul class="concerns">
    for concern in concerns {
      <li data-severity={concern.severity.name} class.closed={concern.is_closed}>
        if @drafts.get(concern.id) is some(draft) {
          <ConcernForm draft={draft}/>
        } else {
          <Pinned concern={concern}/>
        }
      </li>
    }
  </ul>
}

view Pinned(concern: Concern) {
  <p>{concern.text}</p>
  <div class="byline">
    <button class="link" aria-label="Go to {concern.tag}" on.click={desk.open_fitting(concern.tag)}>
      {concern.tag}
    </button>
    <small>
      {concern.severity.label} if not concern.owner.is_empty() { " · {concern.owner}" }
    </small>
    <label>
      <input
        type="checkbox"
        checked={concern.is_closed}
        on.change={meeting.change(it => it.pin(Concern { ..concern, is_closed: checked }))}
      />
      "Closed"
    </label>
    <button
      class="ghost icon small"
      aria-label="Edit concern"
      data-tip="Edit"
      on.click={keep(concern)}
    >
      <Icon name={icons.pencil}/>
    </button>
    <button
      class="ghost icon small"
      aria-label="Remove concern"
      data-tip="Remove"
      on.click={meeting.change(it => it.unpin(concern.id))}
    >
      <Icon name={icons.trash_2}/>
    </button>
  </div>
}

view ConcernForm(draft: Concern) {
  <form class="concern-form" on.submit={submit(draft.id)}>
    <label>
      if is_new(draft) { "New concern" } else { "Concern" }
      <textarea
        rows="2"
        maxlength="1000"
        placeholder="What could go wrong here?"
        autofocus={not is_new(draft)}
        value={draft.text}
        on.input={keep(Concern { ..draft, text: value })}
      ></textarea>
    </label>
    <div class="pair">
      <label>
        "Severity"
        <select value={draft.severity} on.change={keep(Concern { ..draft, severity: value })}>
          for severity in Severity.all { <option value={severity.name}>{severity.label}</option> }
        </select>
      </label>
      <label>
        "Action by"
        <combobox.Combobox
          maxlength="60"
          text={draft.owner}
          options={people_like(draft.owner)}
          on.input={keep(Concern { ..draft, owner: value })}
          on.pick={keep(Concern { ..draft, owner: value })}
        >
          view row(person) { {person} }
        </combobox.Combobox>
      </label>
    </div>
    <div class="row">
      <button class="primary" disabled={draft.text.is_blank()}>
        if is_new(draft) { "Pin concern" } else { "Save concern" }
      </button>
      if not is_new(draft) {
        <button type="button" on.click={_ = @drafts.swap_remove(draft.id)}>"Cancel"</button>
      }
    </div>
  </form>
}

fn is_new(draft: Concern) -> Bool { draft.id == draft.tag }

fn keep(draft: Concern) { @drafts[draft.id] = draft }

fn submit(id: Str) {
  draft = @drafts.swap_remove(id) else return
  concern = Concern {
    ..draft,
    id: if is_new(draft) { page.uuid() } else { id },
    text: unicode.trim(draft.text),
    owner: unicode.trim(draft.owner),
  }

  meeting.change(it => it.pin(concern))
}

// The people who already have an action.
fn people_like(typed: Str) -> List<Text> {
  var people = List<Text>()
  for concern in meeting.current.concerns {
    person = concern.owner
    if person.is_empty() or person == typed or people.has(person) { continue }
    if text_search.contains(person, typed) { people.push(person) }
  }

  people
}
