// Estimates, from a product's purchases, how fast it is used and how much of it is left.
import json { Json }
import ./calendar { Calendar, Day }
import ./products { Product, Purchase }
import ./sizes { Amount, Noun, Scale }
import ./supply { Pace, Supply }

// Habits change, so only this many of a product's latest orders count.
const recent_orders = 8

// Two orders a day apart usually mean that something was forgotten, and not that it goes in a day.
pub const min_days_observed = 7

// A product has lapsed once orders have gone on without it for this long since it ran out, and for
// more than twice as long as it had lasted.
const min_days_lapsed = 60

// A product's recent orders can't be right if they come to over 1,000 tonnes or a billion items, or
// to over this many of one of their packs. Sums that were made from them could overflow.
const max_amount_observed = 1_000_000_000_000
const max_packs_observed = 100_000

// What the customer said was left, on the day that she said it.
pub data Count {
  day: Day,
  amount: Amount,
  scale: Scale = :measured,
  // An earlier version didn't save this.
  noun: Noun? = none,
  // Whether the history already had an order of the product on that day. If it didn't, one that is
  // pasted later came after the count, and adds to it.
  includes_days_order: Bool = false,
  // How many times she had pressed "I ordered this". The count includes what those recorded.
  presses: Int = 0,
}

Count is Json

// The amount at home just after a purchase or a count.
pub data Level { day: Day, amount: Amount }

pub data Forecast { supply: Supply, levels: List<Level>, is_counted: Bool }

// The reasons for making no forecast.
pub type Doubt = bought_once | never_pasted | pasted_once | impossible_amounts | too_soon | lapsed

pub type Outlook = known(Forecast) | unknown(Doubt)

// `last_order` is the day of the latest order of anything, whether it was pasted or recorded.
pub data Timeline { calendar: Calendar, today: Day, last_order: Day }

pub fn recent_purchases(product: Product) -> List<Purchase> {
  // A purchase in the product's basis is recent if fewer than eight of its orders came after it.
  claim result == product.basis.filter(purchase => {
    products.order_days(product.basis).count(day => day > purchase.day) < recent_orders
  })

  claim result.last() == product.latest_in_basis()
  claim every purchase in result {
    result[0].day <= purchase.day <= product.latest_in_basis().day
  }

  days = products.order_days(product.basis)
  since = days[max(0, days.size - recent_orders)]
  prove every purchase in product.basis {
    (days.count(day => day > purchase.day) < recent_orders) == (purchase.day >= since)
  } by {
    if days.find(purchase.day) is some(at) { count_of_later_days(days, at) }
  }

  proof filter_keeps_last(product.basis, purchase => purchase.day >= since)
  product.basis.filter(purchase => purchase.day >= since)
}

// Returns the purchases that what's left is worked out from.
pub fn stocked_purchases(product: Product) -> List<Purchase> {
  claim result == recent_purchases(product) + product.recorded_since

  // They're the product's own, in order, and end on the day of its latest.
  claim every purchase in result { product.purchases.has(purchase) }
  claim products.are_in_order(result)
  claim result.last()?.day == product.latest().day

  recent_purchases(product) + product.recorded_since
}

proof fn filter_keeps_last(purchases: [Purchase], keeps: fn(Purchase) -> Bool) {
  claim if purchases.last() is some(last) and keeps(last) { purchases.filter(keeps).last() == last }
}

proof fn count_of_later_days(days: [Day], at: Int) {
  require 0 <= at < days.size
  require every i in 0..days.size {
    every j in 0..i { days[j] < days[i] }
  }

  claim days.count(day => day > days[at]) == days.size - 1 - at
}

spec fn days_at_home(calendar: Calendar, from: Day, to: Day) -> Int {
  range_list(from, to).count(day => calendar.is_home(day))
}

spec fn total_held(purchases: [Purchase], product: Product) -> Int {
  purchases.sum(it => it.packs * product.held_by(it.size))
}

fn total_amount(purchases: [Purchase], product: Product) -> Int {
  claim result == total_held(purchases, product)

  purchases.sum(it => product.amount_of(it))
}

// Returns what these purchases hold, or none if that's too much to be right.
fn possible_total(purchases: [Purchase], product: Product) -> Int? {
  spec held = total_held(purchases, product)
  claim if held <= max_amount_observed { result == held } else { result is none }

  if purchases.any(it => it.packs > max_amount_observed / product.amount_in(it.size)) {
    return none
  }

  total = total_amount(purchases, product)
  if total <= max_amount_observed { total } else { none }
}

fn has_possible_amounts(product: Product, recent: [Purchase]) -> Bool {
  spec held = total_held(recent, product)
  claim result
    == (held <= max_amount_observed
      and recent.all(it => held <= max_packs_observed * product.held_by(it.size))
      and total_held(product.recorded_since, product) <= max_amount_observed)

  total = possible_total(recent, product) else return false
  recent.all(it => total <= max_packs_observed * product.amount_in(it.size))
    and possible_total(product.recorded_since, product) is not none
}

// What was bought before the latest order is taken to have been used by the time of that order.
fn pace_of(product: Product, recent: [Purchase], calendar: Calendar) -> Pace? {
  spec observed = days_at_home(calendar, recent[0].day, product.latest_in_basis().day)
  claim (result is none) == (observed < min_days_observed)
  claim if result is some(pace) { pace.days == observed }
  claim if result is some(pace) {
    earlier = recent.filter(purchase => purchase.day < product.latest_in_basis().day)
    pace.amount == total_held(earlier, product)
  }

  last_day = product.latest_in_basis().day
  days = calendar.home_days(recent[0].day, last_day)
  if days < min_days_observed { return none }
  used = recent.filter(purchase => purchase.day < last_day)
  Pace { amount: total_amount(used, product), days }
}

// A Level whose amount has no limit.
spec data Stock { day: Day, amount: Int }

// A stock goes down at the pace on each day at home, until nothing is left.
spec fn Stock.left_on(self, day: Day, pace: Pace, calendar: Calendar) -> Int {
  max(0, @amount - pace.amount * days_at_home(calendar, @day, day) / pace.days)
}

// The stock just after the last of these purchases, each of which goes on top of what was left.
spec fn Stock.after(
  self,
  purchases: [Purchase],
  product: Product,
  pace: Pace,
  calendar: Calendar,
) -> Stock {
  last = purchases.last() else return self
  before = @after(purchases[..purchases.size - 1], product, pace, calendar)
  added = last.packs * product.held_by(last.size)
  Stock { day: last.day, amount: before.left_on(last.day, pace, calendar) + added }
}

spec fn last_stock(levels: [Level]) -> Stock {
  last = levels.last() else return Stock { day: 0, amount: 0 }
  Stock { day: last.day, amount: last.amount }
}

// The stock after the latest purchase or count. It starts from her count, if there's one, and adds
// only what she bought after that. Otherwise it starts from nothing.
spec fn latest_stock(
  product: Product,
  stocked: [Purchase],
  count: Count?,
  pace: Pace,
  calendar: Calendar,
) -> Stock {
  counted = count else return Stock { day: 0, amount: 0 }.after(stocked, product, pace, calendar)
  since = stocked.filter(purchase => not counted.includes(purchase))
  Stock { day: counted.day, amount: counted.amount }.after(since, product, pace, calendar)
}

// Returns what is left of this level on a later day, if nothing is bought in between.
pub fn Level.left_on(self, day: Day, pace: Pace, calendar: Calendar) -> Amount {
  claim result == Stock { day: @day, amount: @amount }.left_on(day, pace, calendar)

  max(0, @amount - pace.used_in(calendar.home_days(@day, day)))
}

fn Count.includes(self, purchase: Purchase) -> Bool {
  claim if purchase.day != @day { result == (purchase.day < @day) }
  claim if purchase.day == @day and purchase.source == :pasted { result == @includes_days_order }
  claim if purchase.day == @day and purchase.source is :recorded(press) {
    result == (press <= @presses)
  }

  // The shop's copy is never added to a count that included the order which it replaces.
  claim if purchase.day == @day and purchase.source is :confirming(press) {
    result == (@includes_days_order or press <= @presses)
  }

  if purchase.day != @day { return purchase.day < @day }
  match purchase.source {
    :pasted => @includes_days_order
    :recorded(press) => press <= @presses
    :confirming(press) => @includes_days_order or press <= @presses
  }
}

// A count that was saved with no noun was in that of the latest pack with a count.
fn Count.counted_noun(self, product: Product) -> Noun {
  claim if @noun is some(saved) { result == saved }

  if @noun is some(saved) { return saved }
  if @scale != :counted { return :other }
  before = product.purchases.filter(it => it.size.unit.scale == :counted and @includes(it))
  before.max_by(it => it.day)?.size.noun else Noun.other
}

fn Count.is_in_units_of(self, product: Product) -> Bool {
  // Sheets are never taken for rolls, or rolls for sheets.
  claim if @noun == :sheets and product.has_rolls { not result }
  claim if @noun == :rolls and product.reference.noun == :sheets { not result }

  // Otherwise it's enough to be on the product's scale.
  spec is_on_scale = @scale == product.reference.unit.scale
  claim if result { is_on_scale }
  claim if @scale != :counted and @noun is none | some(:other) { result == is_on_scale }
  claim if @noun == :other or @noun == product.reference.noun { result == is_on_scale }

  @scale == product.reference.unit.scale and match @counted_noun(product) {
    :sheets => not product.has_rolls
    :rolls => product.reference.noun != :sheets
    :other => true
  }
}

// A count is dropped once it's older than the recent orders, or if new orders have changed what the
// product is measured in.
fn Count.applies_to(self, product: Product, recent: [Purchase]) -> Bool {
  @includes(recent[0]) and @is_in_units_of(product)
}

// Whether a count is recent enough, but can't be used since the product's units have changed.
pub fn Count.is_in_other_units(self, product: Product) -> Bool {
  not @is_in_units_of(product) and @includes(recent_purchases(product)[0])
}

// Each purchase goes on top of what was left by then, so that an early order carries over.
fn restock(
  edit levels: List<Level>,
  product: Product,
  purchases: [Purchase],
  pace: Pace,
  calendar: Calendar,
) {
  claim last_stock(levels) == last_stock(old levels).after(purchases, product, pace, calendar)

  for purchase in purchases {
    left = levels.last()?.left_on(purchase.day, pace, calendar) else 0
    levels.push(Level { day: purchase.day, amount: left + product.amount_of(purchase) })
  }
}

fn levels_of(
  product: Product,
  stocked: [Purchase],
  count: Count?,
  pace: Pace,
  calendar: Calendar,
) -> List<Level> {
  claim last_stock(result) == latest_stock(product, stocked, count, pace, calendar)
  claim if products.are_in_order(stocked) and stocked.last() is some(last) {
    last_stock(result).day == max(last.day, count?.day else last.day)
  }

  var levels = List<Level>()
  if count is some(counted) {
    before = stocked.filter(purchase => counted.includes(purchase))
    since = stocked.filter(purchase => not counted.includes(purchase))
    restock(edit levels, product, before, pace, calendar)
    levels.push(Level { day: counted.day, amount: counted.amount })
    restock(edit levels, product, since, pace, calendar)
  } else {
    restock(edit levels, product, stocked, pace, calendar)
  }

  levels
}

fn has_lapsed(latest: Level, pace: Pace, timeline: Timeline) -> Bool {
  days_lasted = pace.days_from(latest.amount)
  days_without = timeline.calendar.home_days(latest.day, timeline.last_order) - days_lasted
  days_without >= min_days_lapsed and days_without > 2 * days_lasted
}

pub fn estimate(product: Product, last_count: Count?, timeline: Timeline) -> Outlook {
  claim (result is :unknown(:bought_once)) == product.is_bought_once()

  // Recording gives no pace to a product that has none from its pasted orders.
  spec has_two_orders = not product.is_bought_once()
    and not product.is_never_pasted()
    and not products.are_one_occasion(product.basis)
  claim has_two_orders == (result is not :unknown(:bought_once | :never_pasted | :pasted_once))

  spec orders = recent_purchases(product)
  spec observed = days_at_home(timeline.calendar, orders[0].day, product.latest_in_basis().day)
  spec is_possible = has_possible_amounts(product, orders)
  claim (result is :unknown(:impossible_amounts)) == (has_two_orders and not is_possible)
  claim (result is :unknown(:too_soon))
    == (has_two_orders and is_possible and observed < min_days_observed)

  // The pace is what was bought before the latest order, over the days at home until that order.
  claim if result is :known(found) {
    earlier = orders.filter(purchase => purchase.day < product.latest_in_basis().day)
    found.supply.pace.days == observed and found.supply.pace.amount == total_held(earlier, product)
  }

  // What's left follows from her count, the purchases since and the days at home.
  spec usable = if last_count is some(it)
      and it.includes(orders[0])
      and it.is_in_units_of(product) {
    last_count
  } else {
    none
  }

  claim if result is :known(found) {
    (rate, weeks) = (found.supply.pace, timeline.calendar)
    found.supply.left
      == latest_stock(product, stocked_purchases(product), usable, rate, weeks)
        .left_on(timeline.today, rate, weeks)
  }

  // If she counted today, and has bought none since, what's left is just what she said.
  claim if result is :known(found)
      and usable is some(it)
      and it.day == timeline.today
      and product.purchases.all(purchase => it.includes(purchase)) {
    found.supply.left == it.amount
  }

  // A product is dropped only after 60 days at home in which she neither bought nor counted it.
  claim if result is :unknown(:lapsed) {
    last_seen = max(product.latest().day, usable?.day else product.latest().day)
    days_at_home(timeline.calendar, last_seen, timeline.last_order) >= min_days_lapsed
  }

  if product.is_bought_once() { return :unknown(:bought_once) }
  if product.is_never_pasted() { return :unknown(:never_pasted) }
  if products.are_one_occasion(product.basis) { return :unknown(:pasted_once) }
  recent = recent_purchases(product)
  if not has_possible_amounts(product, recent) { return :unknown(:impossible_amounts) }
  pace = pace_of(product, recent, timeline.calendar) else return :unknown(:too_soon)

  count = if last_count is some(it) and it.applies_to(product, recent) { last_count } else { none }
  stocked = stocked_purchases(product)
  levels = levels_of(product, stocked, count, pace, timeline.calendar)
  latest = levels[levels.size - 1]
  prove if count is some(it) and stocked.all(purchase => it.includes(purchase)) {
    stocked.filter(purchase => not it.includes(purchase)).is_empty()
  }

  prove latest.day == max(product.latest().day, count?.day else product.latest().day)
  if has_lapsed(latest, pace, timeline) { return :unknown(:lapsed) }

  left = latest.left_on(timeline.today, pace, timeline.calendar)
  is_counted = count is some(it) and stocked.all(purchase => it.includes(purchase))
  :known(Forecast { supply: Supply { pace, left }, levels, is_counted })
}

// Recording some packs today leaves the pace as it was, and adds just what they hold.
pub proof fn recording_only_adds(
  before: Product,
  after: Product,
  added: Purchase,
  count: Count?,
  timeline: Timeline,
  last_order: Day,
) {
  require identical(after.basis, before.basis) and after.reference == before.reference
  require after.recorded_since == before.recorded_since + [added] and added.day == timeline.today
  require count is not some(it)
    or (not it.includes(added) and it.is_in_units_of(after) == it.is_in_units_of(before))

  claim if estimate(before, count, timeline) returns :known(was)
      and estimate(after, count, Timeline { ..timeline, last_order }) returns :known(now) {
    now.supply.pace == was.supply.pace
      and now.supply.left == was.supply.left + added.packs * before.held_by(added.size)
  }

  recent = recent_purchases(before)
  if estimate(before, count, timeline) returns :known(was)
      and estimate(after, count, Timeline { ..timeline, last_order }) returns :known(now) {
    (pace, calendar) = (was.supply.pace, timeline.calendar)
    prove now.supply.pace == pace
    usable = if count is some(it) and it.applies_to(before, recent) { count } else { none }
    prove identical(stocked_purchases(after), stocked_purchases(before) + [added])
    one_more_goes_on_top(before, after, stocked_purchases(before), added, usable, pace, calendar)
  }
}

// A purchase that no count includes is added to what's left on its day.
proof fn one_more_goes_on_top(
  before: Product,
  after: Product,
  stocked: [Purchase],
  added: Purchase,
  count: Count?,
  pace: Pace,
  calendar: Calendar,
) {
  require every size: sizes.PackSize { after.held_by(size) == before.held_by(size) }
  require count is not some(it) or not it.includes(added)
  claim latest_stock(after, stocked + [added], count, pace, calendar)
      .left_on(added.day, pace, calendar)
    == latest_stock(before, stocked, count, pace, calendar).left_on(added.day, pace, calendar)
      + added.packs * before.held_by(added.size)

  if count is some(it) {
    since = stocked.filter(purchase => not it.includes(purchase))
    stocks_agree(Stock { day: it.day, amount: it.amount }, since, before, after, pace, calendar)
  } else {
    stocks_agree(Stock { day: 0, amount: 0 }, stocked, before, after, pace, calendar)
  }
}

// A stock depends on its product only through what each size holds.
proof fn stocks_agree(
  start: Stock,
  purchases: [Purchase],
  before: Product,
  after: Product,
  pace: Pace,
  calendar: Calendar,
) {
  require every size: sizes.PackSize { after.held_by(size) == before.held_by(size) }
  claim start.after(purchases, after, pace, calendar)
    == start.after(purchases, before, pace, calendar)

  if purchases.size > 0 {
    stocks_agree(start, purchases[..purchases.size - 1], before, after, pace, calendar)
  }
}
