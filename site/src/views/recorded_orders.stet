// The orders that she recorded, newest first.
import icons { Icon }
import ../rules/records { RecordedOrder }
import ../state
import ./wording
import ../rules/products

pub view RecordedOrders() {
  live names = products.names(state.purchases)
  live orders = state.recorded.orders.sorted_by(order => (-order.day, -order.id))

  if @orders.is_empty() { return }

  <section aria-labelledby="recorded">
    <h2 id="recorded" tabindex="-1">"Recorded orders"</h2>
    <ul class="panel">
      for order in @orders { <OrderRow order={order} names={@names}/> }
    </ul>
  </section>
}

view OrderRow(order: RecordedOrder, names: Map<Text, Text>) {
  live date = wording.date(order.day, state.today)
  live goods = order.goods(state.corrected, names)

  // The button goes with its row, and the list with its last one.
  fn remove() {
    state.remove_record(order.id)
    Window.focus(if state.recorded.orders.is_empty() { "advice" } else { "recorded" })
  }

  <li class="record">
    <header>
      <strong>{@date}</strong>
      <button class="ghost small" aria-label="Remove the order of {@date}" on.click={remove()}>
        <Icon name={icons.x}/>"Remove"
      </button>
    </header>
    <dl>
      for at, line in @goods key at {
        <div>
          <dt>{"{line.packs} × {line.name} {line.size.label}".trim()}</dt>
          <dd>{state.money(line.price * line.packs)}</dd>
        </div>
      }
    </dl>
  </li>
}
