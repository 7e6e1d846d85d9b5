// The orders that she recorded, newest first.
import icons { Icon }
import ../rules/records { RecordedOrder }
import ../state
import ./wording
import ../rules/calendar { Day }
import ../rules/products

pub view RecordedOrders() {
  live names = products.names(state.purchases)
  live replaced = state.recorded.replaced_on(state.past.purchases, state.corrected)
  live orders = List
    .filled_by(@replaced.size, at => (state.recorded.orders[at], @replaced[at]))
    .sorted_by(((order, _)) => (-order.day, -order.id))

  if @orders.is_empty() { return }

  <section aria-labelledby="recorded">
    <h2 id="recorded" tabindex="-1">"Recorded orders"</h2>
    <ul class="panel">
      for (order, replaced_on) in @orders key order.id {
        <OrderRow order={order} replaced_on={replaced_on} names={@names}/>
      }
    </ul>
  </section>
}

view OrderRow(order: RecordedOrder, replaced_on: Day?, names: Map<Text, Text>) {
  live date = wording.date(order.day, state.today)
  live goods = order.goods(state.corrected, names)

  // These are the pasted orders that replace this one, or would have.
  live copies = order.kept_with.filter(day => state.past.purchases.any(it => it.day == day))
    + (if replaced_on is some(day) { [day] } else { [] })

  // The button goes with its row, and the list with its last one.
  fn remove() {
    state.remove_record(order.id)
    Window.focus(if state.recorded.orders.is_empty() { "advice" } else { "recorded" })
  }

  <li class="record" class.replaced={replaced_on is not none}>
    <header>
      <strong>{@date}</strong>
      <button class="ghost small" aria-label="Remove the order of {@date}" on.click={remove()}>
        <Icon name={icons.x}/>"Remove"
      </button>
    </header>
    <dl>
      for at, line in @goods key at {
        <div>
          <dt>{"{line.packs} × {line.name} {line.size.label}".trim()}</dt>
          <dd>{state.money(line.price * line.packs)}</dd>
        </div>
      }
    </dl>
    for day in @copies key day {
      <Copy id={order.id} day={day} is_kept={replaced_on != day}/>
    }
  </li>
}

view Copy(id: Int, day: Day, is_kept: Bool) {
  live pasted = "your pasted order of {wording.date(day, state.today)}"

  <p class="copy">
    <span>
      if is_kept { "Counts as well as {@pasted}." } else { "Replaced by {@pasted}." }
    </span>
    <button
      class="link"
      aria-description={@pasted}
      on.click={state.keep_both(id, day, not is_kept)}
    >
      if is_kept { "Don't keep both" } else { "Keep both" }
    </button>
  </p>
}
