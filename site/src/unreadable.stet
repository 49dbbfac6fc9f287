// Finds any saved text that couldn't be read, and offers it to the chef until they discard it.
import icons { Icon }
import storage
import widgets/dialog
import ./saving { kitchen_key }

// Before a save writes over such a text, the kitchen's slot copies it to this key, or if that's
// taken to this with ".2" added, and so on.
const set_aside_key = "{kitchen_key}.unread"

var texts = List<Text>()

// This tab's saves can set a text aside, and so can another's.
task follow_kitchen {
  restart on saving.kitchen, saving.is_unreadable

  find_texts()
}

live other_tabs = storage.watch(kitchen_key, on.outside_change: find_texts())

fn find_texts() {
  @texts.clear()
  for text in unreadable_keys().filter_map(key => Storage.get(:local, key)) {
    if not @texts.has(text) { @texts.push(text) }
  }
}

fn unreadable_keys() -> List<Text> {
  // The slot can be out of date, but reading a large kitchen again would slow every edit.
  is_damaged = (saving.is_unreadable or saving.has_save_failed) and saving.stored_kitchen() is none
  Storage.keys(:local).filter(key => {
    key.starts_with(set_aside_key) or (key == kitchen_key and is_damaged)
  })
}

// This goes by the text, since another tab may have saved a kitchen under its key meanwhile.
fn discard(text: Str) {
  for key in unreadable_keys() {
    if Storage.get(:local, key) == text { _ = Storage.set(:local, key, none) }
  }

  // A tab's watches don't hear its own writes.
  saving.catch_up()
  find_texts()
}

pub view UnreadableNotices() {
  for text in @texts {
    <div class="unreadable alert warning stack" role="alert">
      <p>
        "What this browser had saved couldn’t be read, so the page began again with the sample "
        "kitchen. The saved text ({text.char_count().with_noun("character", "characters")}) may "
        "still hold your past days."
      </p>
      <div class="row">
        <button on.click={download(text)}><Icon name={icons.download}/>"Download it"</button>
        <button on.click={confirm_discard(text)}>"Discard it"</button>
      </div>
    </div>
  }
}

fn download(text: Str) {
  Files.download(Files.from_bytes("unreadable-kitchen.txt", "text/plain", text))
}

action confirm_discard(text: Text) {
  skip if running

  if await dialog.confirm(
    "Discard the text that couldn’t be read?",
    detail: "Any past days in it will be lost, unless you’ve downloaded it.",
    accept: "Discard for good",
    is_destructive: true,
  ) {
    discard(text)
  }
}
