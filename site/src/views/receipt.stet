// What the basket comes to.
import ../state { money }

pub view Receipt() {
  order = state.order

  <aside aria-label="Your basket">
    <h2>"Your basket"</h2>
    <div class="panel receipt">
      <dl id="ordered">
        for line in order.lines if line.packs() > 0 key line.key() {
          <div><dt>"{line.packs()} × {line.name()}"</dt><dd>{money(line.cost())}</dd></div>
        }
      </dl>
      <dl id="sums">
        <div><dt>"Goods"</dt><dd>{money(order.goods())}</dd></div>
        <div>
          <dt>"Delivery"</dt>
          <dd>
            if order.delivery() == 0 and order.packs() > 0 {
              "Free"
            } else {
              {money(order.delivery())}
            }
          </dd>
        </div>
        <div class="total"><dt>"Total"</dt><dd>{money(order.total())}</dd></div>
      </dl>
    </div>
  </aside>
}
