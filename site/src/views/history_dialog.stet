// Takes a pasted order history, and shows how it reads before it's used.
import locale
import uploads
import widgets/dialog
import ../reading/history
import ../state { Orders }
import ./history_preview { HistoryPreview }

// This is some ten thousand lines, and well within what a browser will store.
const max_bytes = 500_000
const too_long = "That's over 500 KB. The last year or so of orders is enough."

const example = """
  Date,Item,Quantity,Price
  2026-11-05,Coffee beans 250 g,2,6.80

  or

  November 5, 2026
  2 x Coffee beans 250 g  $13.60
  """

// `began_with` is the text that was saved when the edit began.
data Edit { draft: Orders, began_with: Text }

// An unfinished edit outlasts the dialog, so that a stray Escape doesn't lose it.
var unfinished: Edit? = none

fn first_draft() -> Orders {
  @unfinished?.draft
    else (if state.is_sample {
      Orders { is_day_first: not locale.is_month_first() }
    } else {
      state.orders
    })
}

pub view HistoryDialog(on.close) {
  var draft = first_draft()
  var began_with = @unfinished?.began_with else state.orders.text
  var file_problem = ""

  live is_too_long = @draft.text.size > max_bytes
  live found =
    history.read(if @is_too_long { "" } else { @draft.text }, state.today, @draft.is_day_first)

  fn close(keeps_draft: Bool = false) {
    is_kept = keeps_draft and @draft.text != @began_with
    @unfinished = if is_kept { Edit { draft: @draft, began_with: @began_with } } else { none }
    on.close()
  }

  fn save() {
    // 12/1 may be day-first only because December hasn't come yet, so keep how it was read today.
    state.use_orders(Orders { text: @draft.text, is_day_first: @found.is_day_first })
    close()
  }

  action add_file(file: File) {
    queue if running

    @file_problem = ""
    if Files.size(file) > max_bytes {
      @file_problem = too_long
    } else if await Files.read_text(file) is some(text) {
      @draft.text = if @draft.text.is_blank() { text } else { "{@draft.text}\n{text}" }
    } else {
      @file_problem = "That file isn't plain text. Save it as CSV (UTF-8), or paste its rows."
    }
  }

  action forget() {
    skip if running

    detail = "Your pasted and recorded orders, corrections and weeks away will be removed from this browser."
    if await dialog.confirm(
      "Forget everything?",
      detail: detail,
      accept: "Forget",
      is_destructive: true,
    ) {
      state.forget_everything()
      @unfinished = none
      await on.close()
    }
  }

  <dialog.AlertDialog
    class="roomy"
    aria-label="Your past orders"
    on.close={close(keeps_draft: true)}
  >
    <h2>"Your past orders"</h2>
    <form on.submit={save()}>
      <label>
        "Order history"
        <textarea
          autofocus
          spellcheck="false"
          aria-label="Order history"
          placeholder={example}
          value={edit @draft.text}
        ></textarea>
        <small>
          "Paste rows from a spreadsheet, or each order's date followed by its items. They stay in this browser."
        </small>
      </label>
      <uploads.DropZone class="row" on.files={for file in value { add_file(file) }}>
        <uploads.FileButton
          class="small"
          accept=".csv,.tsv,.txt"
          on.files={for file in value { add_file(file) }}
        >
          "Add a CSV file"
        </uploads.FileButton>
        <span class="muted">"or drop one here"</span>
      </uploads.DropZone>
      if state.orders.text != @began_with {
        <p class="alert warning" role="alert">
          "Your orders were changed in another tab. Using these would undo that. "
          "Cancel to start again from the latest."
        </p>
      }
      if @is_too_long { <p class="alert danger" role="alert">{too_long}</p> }
      if not @file_problem.is_empty() { <p class="alert danger" role="alert">{@file_problem}</p> }
      if @found.has_unclear_dates {
        <label>
          <input type="checkbox" checked={edit @draft.is_day_first}/>
          "The day comes first, so 1/2 is February 1"
        </label>
      }
      if not @draft.text.is_blank() and not @is_too_long { <HistoryPreview found={@found}/> }
      <footer>
        if not state.is_sample {
          <button type="button" class="ghost danger forget" on.click={forget()}>
            "Forget everything"
          </button>
        }
        <button type="button" on.click={close()}>"Cancel"</button>
        <button class="primary" disabled={@found.purchases.is_empty()}>"Use these orders"</button>
      </footer>
    </form>
  </dialog.AlertDialog>
}
