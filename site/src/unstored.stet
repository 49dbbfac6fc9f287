// Tells the chef of changes that the browser hasn't stored, and of any that were lost that way.
import widgets/toasts
import ./saving

// Says that an edit is done, unless it wasn't stored. The notices below tell of that instead.
pub fn toast_if_stored(message: Str) {
  if not saving.has_unstored_changes { toasts.show(message) }
}

pub view UnstoredNotices() {
  if saving.has_unstored_changes or saving.has_lost_changes {
    <div class="unstored">
      if saving.has_unstored_changes {
        <div class="alert danger" role="alert">
          <p>
            <strong>"Your latest changes aren’t stored."</strong>
            " Reloading or closing this tab loses them. "
            if saving.has_save_failed {
              "The browser’s storage is full or blocked. Make room, as by removing an old dish in "
              "this tab, or write the changes down."
            } else {
              "Make any edit to store them again."
            }
          </p>
          if saving.has_save_failed {
            <button class="small" on.click={saving.save_again()}>"Try again"</button>
          }
        </div>
      }
      if saving.has_lost_changes {
        <div class="alert warning" role="alert">
          <p>
            <strong>"The changes that this tab couldn’t store are lost,"</strong>
            " since another tab saved first. Check your latest days and settings, and enter what’s "
            "missing again."
          </p>
          <button class="small" on.click={saving.dismiss_loss()}>"Dismiss"</button>
        </div>
      }
    </div>
  }
}
