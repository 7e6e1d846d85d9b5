// What the page knows, and the basket that follows from it.
import json { Json }
import locale
import storage
import ./reading/history
import ./rules/basket { Basket, Terms }
import ./rules/calendar { Day }
import ./rules/forecast { Timeline }
import ./rules/horizon { Horizon }
import ./rules/household { Household }
import ./rules/lines { Choice, Period, ShelfLife, SpareDays }
import ./rules/old_keys
import ./rules/products { Money, Pack, Product }
import ./rules/promises
import ./rules/records { Records }
import ./rules/sizes { Amount }
import ./sample

// The history is saved as it was pasted, so that she can go on editing it.
pub data Orders { text: Text = "", is_day_first: Bool = false }
Orders is Json

live saved_orders = storage.slot("orders", Orders {})
live saved = storage.slot("household", Household {})

// These are apart from the household, which is saved at each step of a drag.
live saved_records = storage.slot("records", Records {})

pub var today = local_today()

// The basket follows this number while she types it, before it's saved.
var typed_spare_days: SpareDays? = none

pub live orders = @saved_orders.value
pub live is_sample = @orders.text.is_empty()
live text = if @is_sample { sample.orders(@today) } else { @orders.text }

pub live past = history.read(@text, @today, @orders.is_day_first)
pub live recorded = @saved_records.value
pub live purchases = @recorded.purchases_with(@past.purchases, @corrected, @today)
pub live order_days = products.order_days(@purchases)
live absences = @saved.value.calendar
pub live corrected = @saved.value.corrections
live last_order = @order_days.last() else @today
live last_pasted = products.last_pasted_day(@purchases) else @today
pub live choices = @saved.value.current_choices(@last_pasted)
pub live strip = Horizon { today: @today }
pub live until = @strip.next_delivery(@saved.value.next_delivery, @order_days)
pub live saved_spare_days = @saved.value.spare_days
live spare_days = @typed_spare_days else @saved_spare_days

pub live period = Period {
  calendar: @absences,
  today: @today,
  until: @until,
  spare_days: @spare_days,
}

live timeline = Timeline { calendar: @absences, today: @today, last_order: @last_order }

live items = @corrected.items(@purchases, @timeline)

live all_lines = basket.lines_for(@items, @period, @choices)

// What's brought forward is never saved. It's worked out afresh after each change, so a new week
// away or a correction can't leave something in the basket that would now expire.
live plain_order = Basket { lines: @all_lines, terms: @saved.value.terms }
pub live top_up = @plain_order.top_up()
pub live brings_forward = @saved.value.brings_forward
pub live order = if @brings_forward and @top_up is :ready(topped) { topped } else { @plain_order }

// The promises are proved of `basket_for`, so the page has to show just what that gives.
tested claim @order == promises.basket_for(
  @purchases,
  Household { ..@saved.value, spare_days: @spare_days },
  @today,
  @until,
)

fn local_today() -> Day {
  locale.local_date(Clock.now())?.day_number() else panic("the clock gives no date")
}

// A tab that's left open overnight moves on to the new day.
task follow_the_date {
  loop {
    await sleep(1m)
    @today = local_today()
  }
}

live outdated_keys = old_keys.outdated_keys(@corrected, @purchases)

task update_outdated_keys {
  restart on @outdated_keys

  new_keys = @outdated_keys
  if not new_keys.is_empty() {
    @saved.change(it => old_keys.rekey(edit it.corrections, new_keys))
  }
}

pub fn use_orders(pasted: Orders) {
  // Whatever she tried out on the sample says nothing about her own household.
  if @is_sample { forget_all_but_pasted() }

  before = @last_pasted
  @saved_orders.set(pasted)

  // Quantities that were set by hand were for the basket that has now been ordered.
  if @last_pasted != before { @saved.change(it => it.choices.clear()) }
}

pub fn forget_everything() {
  @saved_orders.set(Orders {})
  forget_all_but_pasted()
}

fn forget_all_but_pasted() {
  @saved.set(Household {})
  @saved_records.set(Records {})
}

pub fn record_order() {
  (ordered, day, next_delivery) = (@order, @today, @until)
  (pasted, corrections) = (@past.purchases, @corrected)
  @saved_records.change(it => it.add(ordered, pasted, corrections, day))
  @saved.change(it => it.close_basket(next_delivery))
}

pub fn remove_record(id: Int) { @saved_records.change(it => it.remove(id)) }

pub fn keep_both(id: Int, pasted_day: Day, is_kept: Bool) {
  @saved_records.change(it => it.set_kept(id, pasted_day, is_kept))
}

pub fn set_next_delivery(day: Day) { @saved.change(it => it.next_delivery = day) }

pub fn try_spare_days(days: SpareDays?) { @typed_spare_days = days }

pub fn save_spare_days() {
  days = @typed_spare_days.take() else return
  @saved.change(it => it.spare_days = days)
}

pub fn set_away(day: Day, is_away: Bool) { @saved.change(it => it.calendar.set_away(day, is_away)) }

pub fn set_terms(terms: Terms) { @saved.change(it => it.terms = terms) }

pub fn set_brings_forward(is_on: Bool) { @saved.change(it => it.brings_forward = is_on) }

pub fn choose(product: Str, choice: Choice) {
  day = @last_pasted
  @saved.change(it => it.choose(product, choice, day))
}

pub fn use_suggestion(product: Str) { @saved.change(it => _ = it.choices.swap_remove(product)) }

// The amount is on the scale of the product that she was shown. A name that she has joined to it
// since may have brought an order from today, which the count includes too.
pub fn count(shown: Product, amount: Amount) {
  (day, presses) = (@today, @recorded.presses)
  product = @items.first_where(item => item.product.key == shown.key)?.product else shown
  @saved.change(it => it.corrections.count(product, amount, shown.reference, day, presses))
}

pub fn forget_count(product: Str) {
  @saved.change(it => _ = it.corrections.counts.swap_remove(product))
}

pub fn set_shelf_life(product: Str, days: ShelfLife?) {
  @saved.change(it => it.corrections.set_shelf_life(product, days))
}

// A joined name that has left the history isn't shown, so she can't have taken it off.
pub fn set_other_names(product: Str, others: [Text]) {
  names = products.names(@purchases)
  unseen = @corrected.same_as.keys()
    .filter(name => @corrected.same_as.get(name) == product and not names.has(name))
  @saved.change(it => it.corrections.set_other_names(product, others + unseen))
}

// Writes a sum in the currency of the history.
pub fn money(sum: Money) -> Text { "{@past.currency}{sum}" }

pub fn pack_text(pack: Pack) -> Text {
  if pack.size.label.is_empty() {
    "{money(pack.price)} each"
  } else {
    "{pack.size.label} at {money(pack.price)}"
  }
}
