// Lets the customer correct what is left of a product, and how long it keeps.
import widgets/dialog
import ../reading/kinds
import ../rules/forecast
import ../rules/lines { Line, ShelfLife }
import ../rules/products { Product }
import ../rules/sizes { PackSize, Unit }
import ../state
import ./other_names { OtherNames, names_counted_as }
import ./stock_chart { StockChart }
import ./wording

// An amount as it's typed, in the product's own unit. Its `units` are thousandths of that.
type Thousandths = Decimal(3)
type Quantity = Thousandths where 0 <= it <= 1_000_000, "Enter an amount of 0 or more."

table Shortcut | label: Str | quarters: Int {
  nothing      | "None"     | 0
  quarter      | "¼ pack"   | 1
  half         | "½ pack"   | 2
  one          | "1 pack"   | 4
}

fn entry_unit(size: PackSize) -> Unit {
  wording.handiest_unit(size.unit, size.amount >= Unit.kilogram.amount)
}

pub view ProductDialog(line: Line, on.close) {
  // Left blank, this changes nothing, so that saving a shelf life doesn't turn an estimate into a
  // count.
  var left: Quantity? = none

  // Nor does a shelf life that's left as it was filled in, which may be another name's.
  var filled_in: ShelfLife? = state.corrected.given_shelf_life(line.key())
  var shelf_life: ShelfLife? = @filled_in
  var others = names_counted_as(line.key())

  live names = products.names(state.purchases)
  live guessed = state.corrected.guessed_shelf_life(line.item.product, @names)
  live is_food = state.corrected.is_food(line.item.product, @names)

  live clears_count = @left is none
    and @others != names_counted_as(line.key())
    and (@others.map(other => other.value) + [Text(line.key())]).any(
      key => state.corrected.counts.has(key)
    )

  fn save() {
    product = line.item.product
    if @shelf_life != @filled_in { state.set_shelf_life(product.key, @shelf_life) }

    if @others != names_counted_as(product.key) {
      state.set_other_names(product.key, @others.map(other => other.value))
    }

    if @left is some(typed) {
      state.count(product, typed.units * entry_unit(product.reference).amount / 1_000)
    }

    on.close()
  }

  <dialog.Dialog class="roomy" aria-label={line.name()} on.close={on.close()}>
    <h2>"{kinds.guess(line.name()).emoji} {line.name()}"</h2>
    <form on.submit={save()}>
      <StockChart line={line}/>
      <RecentOrders product={line.item.product}/>
      <div class="fields">
        if line.item.outlook is :known(_) | :unknown(:lapsed) {
          <LeftField line={line} left={edit @left}/>
        }
        <label>
          "Keeps for"
          <span class="input">
            <input aria-label="Keeps for" inputmode="numeric" value={edit @shelf_life}/>
            <span>"days"</span>
          </span>
          <small>
            if @guessed is some(days) {
              "Left blank, it's taken to keep for {days} days, going by its name."
              if @is_food { " Food is never brought forward on that guess." }
            } else {
              "Left blank, it's never brought forward, since it might not keep."
            }
          </small>
        </label>
      </div>
      <OtherNames product={line.key()} chosen={edit @others}/>
      if @clears_count {
        <p class="alert warning" role="status">
          "Changing these names clears your count, so say what's left again."
        </p>
      }
      <footer>
        <button type="button" on.click={on.close()}>"Cancel"</button>
        <button class="primary">"Save"</button>
      </footer>
    </form>
  </dialog.Dialog>
}

view LeftField(line: Line, edit left: Quantity?) {
  size = line.item.product.reference
  unit = entry_unit(size)

  <div class="left">
    <label>
      "Left at home today"
      <span class="input">
        <input aria-label="Left at home today" inputmode="decimal" value={edit @left}/>
        <span>{wording.unit_name(PackSize { ..size, unit })}</span>
      </span>
    </label>
    <div class="row">
      for shortcut in Shortcut.all {
        <button
          type="button"
          class="small"
          on.click={@left = Thousandths.units(size.amount * shortcut.quarters * 250 / unit.amount)}
        >
          {shortcut.label}
        </button>
      }
    </div>
    <small>
      "{wording.at_home(line) else "Say what's left to start ordering it again"}. "
      if not size.label.is_empty() { "A pack is {size.label}. " }
      if state.corrected.counts.has(line.key()) {
        <button type="button" class="link" on.click={state.forget_count(line.key())}>
          "Forget my count"
        </button>
      }
    </small>
  </div>
}

view RecentOrders(product: Product) {
  <ul class="recent" aria-label="Recent orders">
    for i, purchase in forecast.stocked_purchases(product) key i {
      <li>
        <b>{wording.date(purchase.day, state.today)}</b>
        ": {purchase.packs} × {if purchase.size.label.is_empty() { "pack" } else { purchase.size.label[..] }}"
        if purchase.is_recorded() { " (recorded)" }
      </li>
    }
  </ul>
  if product.has_assumed_size() {
    <p class="alert warning">
      "Packs whose size can't be compared are counted as {product.reference.label} each."
    </p>
  }
}
