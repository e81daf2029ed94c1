// The reviews that the browser holds and the page can't read. Each is on offer until it's
// discarded.
import browser
import page { StorageArea }
import storage
import widgets/dialog
import ./meeting

data Place { area: StorageArea, key: Text }

var texts = find()

live other_tabs = storage.watch(meeting.storage_key, on.outside_change: @texts = find())

// A change can also turn up a review that another tab stored unheard.
task follow_changes {
  restart on meeting.current

  @texts = find()
}

// A refused review stays where it was until the next save, and the slot then moves it to
// "review.unread", "review.unread.2" and so on. Earlier versions of the page used the area :local.
fn held() -> List<(Place, Text)> {
  var found = List<(Place, Text)>()
  for area in [StorageArea.unsent, StorageArea.local] {
    for key in Storage.keys(area) {
      text = Storage.get(area, key) else continue
      is_refused = key == meeting.storage_key and meeting.read(text) is none
      if is_refused or key.starts_with("{meeting.storage_key}.unread") {
        found.push((Place { area, key }, text))
      }
    }
  }

  found
}

fn find() -> Set<Text> { Set.of(held().map(it => it.1)) }

action ask_to_discard(text: Text) {
  skip if running

  if await dialog.confirm(
    "Discard the review that couldn't be read?",
    detail: "This can't be undone. To keep a copy, download it first. The review in use won't change.",
    accept: "Discard",
    is_destructive: true,
  ) {
    discard(text)
  }
}

// It's looked for afresh, since another tab may have moved it while the question was up.
pub fn discard(text: Str) {
  for (place, _) in held().filter(it => it.1 == text) {
    if place == (Place { area: :unsent, key: meeting.storage_key }) {
      meeting.drop_unreadable()
    } else {
      _ = Storage.set(place.area, place.key, none)
    }
  }

  @texts = find()
}

pub view Notices() {
  for text in @texts {
    <div class="alert warning refused" role="alert">
      <p>
        if meeting.is_example {
          "The review saved in this browser couldn't be read, so this is the example."
        } else {
          "A review saved in this browser couldn't be read. It's kept until you discard it."
        }
      </p>
      <button class="small" on.click={Files.download(File([text], "refused-review.json"))}>
        "Download it"
      </button>
      <button class="small" on.click={ask_to_discard(text)}>"Discard it"</button>
    </div>
  }
}
