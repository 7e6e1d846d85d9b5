// What the page knows, and the basket that follows from it.
import locale
import ./reading/history
import ./reading/kinds
import ./rules/basket { Basket, Terms }
import ./rules/calendar { Calendar, Day }
import ./rules/forecast { Timeline }
import ./rules/horizon { Horizon }
import ./rules/lines { Choice, Item, Line, Period }
import ./rules/products
import ./sample

pub var today = local_today()

pub live past = history.read(sample.orders(@today), @today, false)
pub live order_days = products.order_days(@past.purchases)
pub live strip = Horizon { today: @today }
pub live until = @strip.next_delivery(none, @order_days)
pub live period = Period { calendar: Calendar {}, today: @today, until: @until }

live timeline = Timeline {
  calendar: Calendar {},
  today: @today,
  last_order: @order_days.last() else @today,
}

live items = products.gather(@past.purchases)
  .map(product => Item(product, none, kinds.guess(product.name()).shelf_life, @timeline))

// What runs out first comes first, so a later date adds lines at the bottom.
live all_lines = @items
  .map(item => Line(item, @period, Choice {}))
  .sorted_by(line => line.runs_out(0) else Int.max_value())

pub live order = Basket { lines: @all_lines, terms: Terms {} }

fn local_today() -> Day {
  locale.local_date(Clock.now())?.day_number() else panic("the clock gives no date")
}

// Writes a sum in the currency of the history.
pub fn money(sum: products.Money) -> Text { "{@past.currency}{sum}" }

pub fn pack_text(pack: products.Pack) -> Text {
  if pack.label.is_empty() {
    "{money(pack.price)} each"
  } else {
    "{pack.label} at {money(pack.price)}"
  }
}
