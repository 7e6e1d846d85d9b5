import icons { Icon }
import widgets/dialog
import widgets/toasts
import widgets/tooltips
import ./state
import ./views/calendar_strip { CalendarStrip }
import ./views/history_dialog { HistoryDialog }
import ./views/line_list { LineList }
import ./views/receipt { Receipt, TotalBar }

view Page() {
  var is_pasting = false

  <div class="page">
    <header>
      <span class="logo"><Icon name={icons.shopping_basket}/></span>
      <hgroup>
        <h1>"Buy It Again Basket"</h1>
        <p>"What you're running out of, in the amounts that last until your next delivery."</p>
      </hgroup>
      <p id="source" class="muted">
        if state.is_sample {
          "This is a sample household."
        } else {
          "Based on {state.order_days.size.with_noun("order", "orders")}"
        }
      </p>
      <button class.primary={state.is_sample} on.click={@is_pasting = true}>
        <Icon name={icons.clipboard_paste}/>
        if state.is_sample { "Paste your orders" } else { "Update your orders" }
      </button>
    </header>
    <main>
      <CalendarStrip/>
      <div class="order">
        <div><LineList/><TotalBar/></div>
        <Receipt/>
      </div>
    </main>
    if @is_pasting { <HistoryDialog on.close={@is_pasting = false}/> }
    <dialog.ConfirmDialog/>
    <toasts.ToastList/>
    <tooltips.Tooltips/>
  </div>
}
