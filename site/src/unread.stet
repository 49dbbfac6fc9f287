// Offers the chef any saved text that couldn't be read, until they discard it.
import icons { Icon }
import widgets/dialog
import ./state

pub view UnreadNotices() {
  for text in state.unread {
    <div class="unread alert warning stack" role="alert">
      <p>
        "What this browser had saved couldn’t be read, so the page began again with the sample "
        "kitchen. The saved text ({text.char_count().with_noun("character", "characters")}) may "
        "still hold your past days."
      </p>
      <div class="row">
        <button on.click={download(text)}><Icon name={icons.download}/>"Download it"</button>
        <button on.click={confirm_discard(text)}>"Discard it"</button>
      </div>
    </div>
  }
}

fn download(text: Str) {
  Files.download(Files.from_bytes("unreadable-kitchen.txt", "text/plain", text))
}

action confirm_discard(text: Text) {
  skip if running

  if await dialog.confirm(
    "Discard the text that couldn’t be read?",
    detail: "Any past days in it will be lost, unless you’ve downloaded it.",
    accept: "Discard for good",
    is_destructive: true,
  ) {
    state.discard_unread(text)
  }
}
