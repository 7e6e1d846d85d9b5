// The weeks that the calendar strip shows, and the dates in them that the next delivery may have.
import ./calendar { Day, monday_of }

pub const weeks = 10
pub const days = 7 * weeks

// With fewer than two orders to go by, the next one is taken to be this far off.
const default_weeks = 2

pub data Horizon { today: Day }

pub fn Horizon.first(self) -> Day { monday_of(@today) }

pub fn Horizon.last(self) -> Day { @first() + days - 1 }

// Returns how far along the strip a day begins, as a percentage.
pub fn Horizon.percent_at(self, day: Int) -> F64 {
  F64((day - @first()).clamp(0, days)) * 100.0 / F64(days)
}

// Whether a day is still to come, and in one of the strip's weeks. Day 4 was a Monday.
spec fn Horizon.offers(self, day: Int) -> Bool {
  day > @today and (day - 4).floor_div(7) - (@today - 4).floor_div(7) < weeks
}

// Returns the date that she picked. If there is none, or it has come, her usual gap is used
// instead.
pub fn Horizon.next_delivery(self, picked: Day?, order_days: [Day]) -> Day {
  claim @offers(result)
  claim if picked is some(day) and @offers(day) { result == day }

  if picked is some(day) and @today < day <= @last() { return day }
  @today + 7 * usual_weeks(order_days).clamp(1, weeks - 1)
}

// Returns the median gap between orders, to the nearest week.
fn usual_weeks(order_days: [Day]) -> Int {
  if order_days.size < 2 { return default_weeks }
  gaps = List.filled_by(order_days.size - 1, i => order_days[i + 1] - order_days[i]).sorted()
  (gaps[gaps.size / 2] + 3) / 7
}
