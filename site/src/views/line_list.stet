// Every product's line, with those that are running out first.
import ../rules/lines { Line }
import ../state
import ./line_row { LineRow }
import ./product_dialog { ProductDialog }
import ./supply_bar { Legend }

// The key of the product whose dialog is open.
var open_product: Text? = none

// A correction may have moved the line to another group, so the focus has to be sent after it.
fn close_dialog(product: Str) {
  @open_product = none
  button: HtmlName = "correct-{product}"
  Window.focus("{button}")
}

// A line's group doesn't depend on its quantity, so it never moves from under a button being
// pressed.
pub view LineList() {
  live needed = state.order.lines.filter(line => line.needed > 0)
  live stocked =
    state.order.lines.filter(line => line.needed == 0 and line.item.outlook is :known(_))
  live unknown = state.order.lines.filter(line => line.item.outlook is :unknown(_))

  <div class="groups">
    <Group id="needed" title="Running out" lines={@needed} has_legend={true}/>
    if @needed.is_empty() {
      <p class="panel empty">
        if @stocked.is_empty() {
          "There's no pace to go by yet. Paste some more orders, so that products appear twice."
        } else {
          "Nothing is expected to run out by then. Try a later date."
        }
      </p>
    }
    <Group id="stocked" title="Enough at home" lines={@stocked} has_legend={@needed.is_empty()}/>
    <Group id="unknown" title="Never added on a guess" lines={@unknown}/>
  </div>
  for line in state.order.lines if @open_product == line.key() key line.key() {
    <ProductDialog line={line} on.close={close_dialog(line.key())}/>
  }
}

view Group(id: HtmlName, title: Str, lines: [Line], has_legend: Bool = false) {
  if lines.is_empty() { return }

  <section id={id} aria-label={title}>
    <header>
      <h2>{title}</h2>
      if has_legend { <Legend/> }
    </header>
    <ul class="panel">
      for line in lines key line.key() {
        <LineRow line={line} on.open={@open_product = line.key()}/>
      }
    </ul>
  </section>
}
