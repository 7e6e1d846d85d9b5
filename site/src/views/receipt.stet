// What the basket comes to.
import icons { Icon }
import widgets/toasts
import ../rules/lines { Line }
import ../state { money }
import ./free_delivery { FreeDelivery }
import ./recorded_orders { RecordedOrders }
import ./wording

fn list_entry(line: Line) -> Text {
  "{line.packs()} × {line.name()} {line.pack.size.label}".trim()
}

action copy_list() {
  skip if running

  list = state.order.lines.filter(line => line.packs() > 0).map(list_entry).join("\n")
  if await Clipboard.write(list) {
    toasts.show("Shopping list copied", kind: :success)
  } else {
    toasts.show("This browser wouldn't copy the list.", kind: :error)
  }
}

// The button is then disabled, so the focus moves on to where the order has gone.
fn record() {
  state.record_order()
  Window.focus("recorded")
}

pub view Receipt() {
  order = state.order

  <aside id="basket" aria-label="Your basket">
    <h2>"Your basket"</h2>
    <div class="panel receipt">
      <dl id="ordered">
        for line in order.lines if line.packs() > 0 key line.key() {
          <div>
            <dt>
              <span class="goods">"{line.packs()} × {line.name()}"</span>
              if not line.pack.size.label.is_empty() {
                " " <span class="size">{line.pack.size.label}</span>
              }
              if line.spare > 0 {
                " " <span class="badge success">"{line.spare} spare"</span>
              }
              if line.early > 0 {
                " " <span class="badge warning">"{line.early} early"</span>
              }
            </dt>
            <dd>{money(line.cost())}</dd>
          </div>
        }
      </dl>
      <dl id="sums">
        <div><dt>"Goods"</dt><dd>{money(order.goods())}</dd></div>
        <div>
          <dt>"Delivery"</dt>
          <dd>
            if order.delivery() == 0 and order.packs() > 0 {
              "Free"
            } else {
              {money(order.delivery())}
            }
          </dd>
        </div>
        <div class="total"><dt>"Total"</dt><dd>{money(order.total())}</dd></div>
      </dl>
      <FreeDelivery/>
      <button
        class.primary={not state.is_sample}
        disabled={order.packs() == 0}
        on.click={copy_list()}
      >
        <Icon name={icons.clipboard_list}/>"Copy shopping list"
      </button>
      <button disabled={order.packs() == 0} on.click={record()}>
        <Icon name={icons.check}/>"I ordered this"
      </button>
    </div>
    <RecordedOrders/>
  </aside>
}

// On a narrow screen the receipt is at the end of the page, so this keeps its total in sight.
pub view TotalBar() {
  <button class="primary total-bar" on.click={Window.scroll_to("basket")}>
    <span>"Your basket: {wording.packs_text(state.order.packs())}"</span>
    <strong>{money(state.order.total())}</strong>
  </button>
}
