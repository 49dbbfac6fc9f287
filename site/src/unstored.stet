// Tells the chef of changes that the browser hasn't stored, and of any that were lost that way.
import ./state

pub view UnstoredNotices() {
  if state.has_unstored_changes or state.has_lost_changes {
    <div class="unstored">
      if state.has_unstored_changes {
        <div class="alert danger" role="alert">
          <p>
            <strong>"Your latest changes aren’t stored."</strong>
            " Reloading or closing this tab loses them. "
            if state.has_save_failed {
              "The browser’s storage is full or blocked. Make room, as by removing an old dish in "
              "this tab, or write the changes down."
            } else {
              "Make any edit to store them again."
            }
          </p>
          if state.has_save_failed {
            <button class="small" on.click={state.save_again()}>"Try again"</button>
          }
        </div>
      }
      if state.has_lost_changes {
        <div class="alert warning" role="alert">
          <p>
            <strong>"The changes that this tab couldn’t store are lost,"</strong>
            " since another tab saved first. Check your latest days and settings, and enter what’s "
            "missing again."
          </p>
          <button class="small" on.click={state.dismiss_loss()}>"Dismiss"</button>
        </div>
      }
    </div>
  }
}
