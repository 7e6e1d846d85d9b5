// Shows what was read from a history, and what was left out.
import fields
import locale
import time
import extra/data_table { column }
import ../reading/history { History, Skipped }
import ../rules/calendar { date_of }
import ../rules/products { Money }
import ../state
import ./wording

// A longer list is drawn as it's scrolled. That keeps it quick, but hides rows from a phone's Find.
const max_drawn_at_once = 1_000

data Row { id: Int, date: time.Date, product: Text, size: Text, packs: Int, price: Money }
pub Row is fields.Fields

fn rows_of(found: History) -> List<Row> {
  List.filled_by(found.purchases.size, id => {
    it = found.purchases[id]
    Row {
      id,
      date: date_of(it.day),
      product: it.name,
      size: it.size.label,
      packs: it.packs,
      price: it.price,
    }
  })
}

fn summary(found: History) -> Text {
  if found.purchases.is_empty() {
    return "No purchases found yet. Each needs a date, a name and a price."
  }

  purchases = found.purchases.size.with_noun("purchase", "purchases")
  goods = Set.of(found.purchases.map(it => it.product)).size.with_noun("product", "products")
  orders = products.order_days(found.purchases).size.with_noun("order", "orders")
  "Found {purchases} of {goods} in {orders}."
}

// Those that she recorded on the sample go at her first paste, so nothing replaces them.
fn replacements(found: History) -> List<Text> {
  if state.is_sample { return [] }
  var notes = List<Text>()
  for at, replaced_on in state.recorded.replaced_on(found.purchases, state.corrected) {
    pasted = wording.date(replaced_on else continue, state.today)
    recorded = wording.date(state.recorded.orders[at].day, state.today)
    notes.push("The order of {pasted} replaces the one that you recorded on {recorded}.")
  }

  notes.reversed()
}

pub view HistoryPreview(found: History) {
  live notes = replacements(found)
  live columns = [
    column("product", "Product"),
    column("date", "Date"),
    column("size", "Size"),
    column("packs", "Packs"),
    column("price", "Price each ({found.currency})"),
  ]
  live table = data_table.table(
    rows_of(found),
    row => "{row.id}",
    @columns,
    default_sort: "-date",
    is_paged: false,
  )

  <p id="found" role="status"><strong>{summary(found)}</strong></p>
  if not @notes.is_empty() {
    <ul id="replacements" tabindex="0" aria-label="Recorded orders that are replaced">
      for at, note in @notes key at { <li>{note}</li> }
    </ul>
  }
  if not found.skipped.is_empty() {
    <details open>
      <summary class="warning">"{found.skipped.size.with_noun("line", "lines")} left out"</summary>
      <ul id="skipped" tabindex="0">
        if found.skipped.size <= max_drawn_at_once {
          for skipped in found.skipped { <SkippedLine skipped={skipped}/> }
        } else {
          for skipped in found.skipped row_height 22 { <SkippedLine skipped={skipped}/> }
        }
      </ul>
    </details>
  }
  if not found.purchases.is_empty() {
    <data_table.Table table={@table} label="Purchases" style.max-height="13rem">
      view cell(row, field) {
        if field == "date" { {locale.date(row.date)} } else { {@table.cell_text(row, field)} }
      }
    </data_table.Table>
  }
}

view SkippedLine(skipped: Skipped) {
  <li>
    "Line {skipped.line}: "
    <code>{skipped.text.first_bytes(80)}</code>
    " {skipped.problem.message}"
  </li>
}
