// The buttons that import and export a dish's past days.
import icons { Icon }
import uploads
import widgets/dialog
import ./days_csv { read_days, write_days }
import ./kitchen { Dish }
import ./state
import ./today { today }
import ./unstored { toast_if_stored }
import ./words

pub view TransferButtons(dish: Dish) {
  var is_importing = false

  <button class="ghost" on.click={@is_importing = true}><Icon name={icons.upload}/>"Import"</button>
  <button class="ghost" disabled={dish.past.days.is_empty()} on.click={download(dish)}>
    <Icon name={icons.download}/>"Export"
  </button>
  if @is_importing {
    <ImportDialog dish_id={dish.id} on.close={@is_importing = false}/>
  }
}

fn download(dish: Dish) {
  text = write_days(dish.past.days.sorted_by(day => day.date))
  Files.download(Files.from_bytes("{dish.name}.csv", "text/csv", text))
}

view ImportDialog(dish_id: Int, on.close) {
  var problem: Text? = none

  action open(files: List<File>) {
    skip if running

    if files.size > 1 {
      @problem = "Import one file at a time."
      return
    }

    file = files.first() else return
    @problem = try_importing(await Files.read_text(file))
    if @problem is none { await on.close() }
  }

  // Returns what's wrong with the file, if it can't be imported.
  fn try_importing(contents: Text?) -> Text? {
    text = contents else return "That isn’t a CSV file in UTF-8."
    days = read_days(text, today()) catch bad { return bad.message }
    added = state.import_days(dish_id, days) catch refusal { return words.refusal(refusal) }
    toast_if_stored("Added {added} of the file’s {words.days(days.size)}")
    none
  }

  <dialog.Dialog aria-label="Import past days" on.close={on.close()}>
    <div class="stack">
      <h2>"Import past days"</h2>
      <p>"Use a CSV file with these columns. Dates that the dish already has are skipped."</p>
      <pre>"date,diners,sold,sold out\n2026-11-02,412,131,no\n2026-11-03,438,140,yes"</pre>
      <uploads.DropZone class="empty" on.files={open(value)}>
        <uploads.FileButton
          class="primary"
          accept=".csv,.tsv,.txt"
          multiple={false}
          on.files={open(value)}
        >
          "Choose a file"
        </uploads.FileButton>
        "or drop it here"
      </uploads.DropZone>
      if @problem is some(problem) {
        <p class="alert danger" role="alert">"{problem} Nothing was added."</p>
      }
      <button on.click={on.close()}>"Cancel"</button>
    </div>
  </dialog.Dialog>
}
