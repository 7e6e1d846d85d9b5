// Estimates, from a product's purchases, how fast it is used and how much of it is left.
import json { Json }
import ./calendar { Calendar, Day }
import ./products { Product, Purchase }
import ./sizes { Amount, Scale }
import ./supply { Pace, Supply }

// Habits change, so only this many of a product's latest orders count.
const recent_orders = 8

// Two orders a day apart usually mean that something was forgotten, and not that it goes in a day.
pub const min_days_observed = 7

// A product has lapsed once orders have gone on without it for this long since it ran out, and for
// more than twice as long as it had lasted.
const min_days_lapsed = 60

// What the customer said was left, on the day that she said it.
pub data Count {
  day: Day,
  amount: Amount,
  scale: Scale = :measured,
  // Whether the history already had an order of the product on that day. If it didn't, one that is
  // pasted later came after the count, and adds to it.
  includes_days_order: Bool = false,
}

Count is Json

// The amount at home just after a purchase or a count.
pub data Level { day: Day, amount: Amount }

pub data Forecast { supply: Supply, levels: List<Level>, is_counted: Bool }

// The reasons for making no forecast.
pub type Doubt = bought_once | too_soon | lapsed

pub type Outlook = known(Forecast) | unknown(Doubt)

// `last_order` is the day of the latest order of anything.
pub data Timeline { calendar: Calendar, today: Day, last_order: Day }

pub fn recent_purchases(product: Product) -> List<Purchase> {
  // A purchase is recent if fewer than eight of the product's orders came after it.
  claim result == product.purchases.filter(purchase => {
    products.order_days(product.purchases).count(day => day > purchase.day) < recent_orders
  })

  claim result.has(product.latest())
  claim every purchase in result { result[0].day <= purchase.day <= product.latest().day }

  days = products.order_days(product.purchases)
  since = days[max(0, days.size - recent_orders)]
  prove every purchase in product.purchases {
    (days.count(day => day > purchase.day) < recent_orders) == (purchase.day >= since)
  } by {
    if days.find(purchase.day) is some(at) { count_of_later_days(days, at) }
  }

  product.purchases.filter(purchase => purchase.day >= since)
}

proof fn count_of_later_days(days: [Day], at: Int) {
  require 0 <= at < days.size
  require every i in 0..days.size {
    every j in 0..i { days[j] < days[i] }
  }

  claim days.count(day => day > days[at]) == days.size - 1 - at

  count_join(days[..at + 1], days[at + 1..], day => day > days[at])
}

spec fn days_at_home(calendar: Calendar, from: Day, to: Day) -> Int {
  range_list(from, to).count(day => calendar.is_home(day))
}

// What was bought before the latest order is taken to have been used by the time of that order.
fn pace_of(product: Product, recent: [Purchase], calendar: Calendar) -> Pace? {
  spec observed = days_at_home(calendar, recent[0].day, product.latest().day)
  claim (result is none) == (observed < min_days_observed)
  claim if result is some(pace) { pace.days == observed }
  claim if result is some(pace) {
    earlier = recent.filter(purchase => purchase.day < product.latest().day)
    pace.amount == earlier.sum(purchase => product.amount_of(purchase))
  }

  last_day = product.latest().day
  days = calendar.home_days(recent[0].day, last_day)
  if days < min_days_observed { return none }
  used = recent.filter(purchase => purchase.day < last_day)
  Pace { amount: used.sum(purchase => product.amount_of(purchase)), days }
}

// Returns what is left of this level on a later day, if nothing is bought in between.
pub fn Level.left_on(self, day: Day, pace: Pace, calendar: Calendar) -> Amount {
  max(0, @amount - pace.used_in(calendar.home_days(@day, day)))
}

fn Count.includes(self, purchase: Purchase) -> Bool {
  purchase.day < @day or (purchase.day == @day and @includes_days_order)
}

// A count is dropped once it's older than the recent orders, or if new orders have changed what the
// product is measured in.
fn Count.applies_to(self, product: Product, recent: [Purchase]) -> Bool {
  @includes(recent[0]) and @scale == product.reference.unit.scale
}

// Each purchase goes on top of what was left by then, so that an early order carries over.
fn restock(
  edit levels: List<Level>,
  product: Product,
  purchases: [Purchase],
  pace: Pace,
  calendar: Calendar,
) {
  for purchase in purchases {
    left = levels.last()?.left_on(purchase.day, pace, calendar) else 0
    levels.push(Level { day: purchase.day, amount: left + product.amount_of(purchase) })
  }
}

fn levels_of(
  product: Product,
  recent: [Purchase],
  count: Count?,
  pace: Pace,
  calendar: Calendar,
) -> List<Level> {
  var levels = List<Level>()
  if count is some(counted) {
    before = recent.count(purchase => counted.includes(purchase))
    restock(edit levels, product, recent[..before], pace, calendar)
    levels.push(Level { day: counted.day, amount: counted.amount })
    restock(edit levels, product, recent[before..], pace, calendar)
  } else {
    restock(edit levels, product, recent, pace, calendar)
  }

  levels
}

fn has_lapsed(latest: Level, pace: Pace, timeline: Timeline) -> Bool {
  days_lasted = pace.days_from(latest.amount)
  days_without = timeline.calendar.home_days(latest.day, timeline.last_order) - days_lasted
  days_without >= min_days_lapsed and days_without > 2 * days_lasted
}

pub fn estimate(product: Product, last_count: Count?, timeline: Timeline) -> Outlook {
  claim (result is :unknown(:bought_once)) == product.is_bought_once()

  if product.is_bought_once() { return :unknown(:bought_once) }
  recent = recent_purchases(product)
  pace = pace_of(product, recent, timeline.calendar) else return :unknown(:too_soon)

  count = if last_count is some(it) and it.applies_to(product, recent) { last_count } else { none }
  levels = levels_of(product, recent, count, pace, timeline.calendar)
  latest = levels[levels.size - 1]
  if has_lapsed(latest, pace, timeline) { return :unknown(:lapsed) }

  left = latest.left_on(timeline.today, pace, timeline.calendar)
  is_counted = count?.includes(product.latest()) else false
  :known(Forecast { supply: Supply { pace, left }, levels, is_counted })
}
