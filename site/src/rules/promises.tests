// Whole households, from their pasted text to their baskets.
import ../reading/history
import ./basket { Terms }
import ./calendar { date_of }
import ./corrections { Corrections }
import ./fixtures { grams }
import ./forecast { Count }
import ./lines { ShelfLife, SpareDays }
import ./records { Records }
import ./sizes

// This is Monday, March 1, 2027.
const today = 20_878

// Each of these is a whole number of quarter kilos.
table Bag | label: Str   | grams: Int | price: Str {
  small   | "250 g"      | 250        | "3.10"
  half    | "0.5 kg"     | 500        | "5.75"
  twin    | "2 x 375g"   | 750        | "8.00"
  large   | "1 kilogram" | 1_000      | "9.99"
}

// She has said that pilau is another name for rice.
type Name = rice | pilau | widget
type Weeks = Int where 0 <= it < 8
type Packs = Int where 1 <= it <= 3
type WeekAway = Int where -16 <= it < 16
type Keeps = Int where 40 <= it <= 200

// An order was `fortnights` before last Thursday, so none is too old to count.
data Row { name: Name, bag: Bag, packs: Packs, fortnights: Weeks }

fn Row.day(self) -> Int { today - 4 - 14 * @fortnights }

fn Row.grams(self) -> Int { @packs * @bag.grams }

fn is_home(day: Int, away: [WeekAway]) -> Bool {
  away.all(week => week != (day - today).floor_div(7))
}

// A plain model of one product, which lives through each day. Amounts are in grams, multiplied by
// the days that were observed so that they stay whole.
data Pantry { daily: Int, scale: Int, left: Int }

fn pantry_of(rows: [Row], away: [WeekAway]) -> Pantry? {
  days = rows.map(row => row.day())
  (first, last) = (try days.min(), try days.max())
  var scale = 0
  for day in first..last { scale += Int(is_home(day, away)) }

  if scale < 7 { return none }
  daily = rows.filter(row => row.day() < last).sum(row => row.grams())
  var left = 0
  for day in first..today {
    left += scale * rows.filter(row => row.day() == day).sum(row => row.grams())
    if is_home(day, away) { left = max(0, left - daily) }
  }

  Pantry { daily, scale, left }
}

// What's left after this many days if `grams` arrive today. It's negative if she ran short.
fn Pantry.left_after(self, days: Int, grams: Int, away: [WeekAway]) -> Int {
  var left = @left + grams * @scale
  for day in today..today + days {
    if is_home(day, away) { left -= @daily }
  }

  left
}

// Returns the number of days from today until that many days at home have followed the first
// `days`.
fn days_through(days: Int, spare_days: Int, away: [WeekAway]) -> Int {
  var end = days, remaining = spare_days
  while remaining > 0 {
    if is_home(today + end, away) { remaining -= 1 }
    end += 1
  }

  end
}

test "a basket agrees with living through the days" (
  rows: List<Row>,
  away: List<WeekAway>,
  keeps: Keeps,
  weeks: Weeks,
  short_by: u8,
  spare_days: SpareDays,
) {
  text =
    rows.map(it => "{date_of(it.day())},{it.name.name} {it.bag.label},{it.packs},{it.bag.price}")
  purchases = history.read(text.join("\n"), today, false).purchases
  expect purchases.size == rows.size

  var household = Household { spare_days }
  household.corrections.set_other_names("rice", ["pilau"])
  household.corrections.set_shelf_life("rice", keeps)
  for week in away { household.calendar.set_away(today + 7 * week, true) }

  // Free delivery is put within reach, so that goods are often brought forward.
  days = 7 * weeks + 3
  goods = basket_for(purchases, household, today, today + days).goods()
  household.terms.free_from = min(500, goods + products.Money.units(10 * Int(short_by)))
  household.brings_forward = true
  order = basket_for(purchases, household, today, today + days)

  has_rice = rows.any(row => row.name == :rice)
  keys = rows.map(row => if row.name == :pilau and has_rice { "rice" } else { row.name.name })
  expect order.lines.map(line => Text(line.key())).sorted()
    == Set.of(keys.map(key => Text(key))).keys().sorted()

  for line in order.lines {
    own = rows.filter(
      row => row.name.name == line.key() or (row.name == :pilau and line.key() == "rice")
    )
    pantry = pantry_of(own, away) else {
      expect line.packs() == 0 and line.item.outlook is :unknown(:bought_once | :too_soon)
      continue
    }

    if line.item.outlook is :unknown(why) {
      expect why == :lapsed and pantry.left == 0 and line.packs() == 0
      continue
    }

    bag = line.pack.amount / 1_000
    expect pantry.left_after(days, line.needed * bag, away) >= 0
    expect line.needed == 0 or pantry.left_after(days, (line.needed - 1) * bag, away) < 0

    // Spare packs are added one by one, while she'd run short and one more would be finished in
    // time.
    var spare = 0
    while line.key() != "widget"
        and pantry.left_after(
          days_through(days, spare_days, away),
          (line.needed + spare) * bag,
          away,
        ) < 0
        and pantry.left_after(keeps, (line.needed + spare + 1) * bag, away) <= 0 {
      spare += 1
    }

    expect line.spare == spare and line.packs() == line.needed + spare + line.early
    if line.early > 0 {
      expect line.key() != "widget" and keeps >= 60 and order.delivery() == 0
      expect pantry.left_after(keeps, line.packs() * bag, away) <= 0
    }
  }

  // Rice is food, so its guess of 180 days can't stand in for what she said.
  household.corrections.set_shelf_life("rice", none)
  needed = order.lines.sum(line => line.pack.price * line.needed)
  expect basket_for(purchases, household, today, today + days).goods() == needed
}

test "spare days change no size, no needed pack and no pace" (
  rows: List<Row>,
  keeps: Keeps,
  weeks: Weeks,
  spare_days: SpareDays,
) {
  text = rows.map(it => row_text(it.day(), it.name, it.bag, it.packs))
  purchases = history.read(text.join("\n"), today, false).purchases
  var household = Household {}
  for name in Name.all { household.corrections.set_shelf_life(name.name, keeps) }

  until = today + 7 * weeks + 3
  without = basket_for(purchases, household, today, until)
  order = basket_for(purchases, Household { ..household, spare_days }, today, until)
  expect paces(order) == paces(without)
  expect order.lines.map(line => (line.pack, line.packs() - line.spare))
    == without.lines.map(line => (line.pack, Int(line.packs())))
}

const extreme_sizes = [
  "", "0.001 g", "1 g", "100 kg", "26 gal", "0.001 ct", "100000 ct", "1 x 100 kg", "999 x 0.001 g",
]

const extreme_prices = ["0", "0.01", "7", "999999.99"]
const extreme_dates = ["2000-01-01", "2027-02-15", "2027-02-22", "2027-03-01"]

fn extreme_rows(picks: [(u8, u8, u8, Bool)]) -> List<Text> {
  picks.map(((date, size, price, is_many)) => {
    label = "Rice {extreme_sizes[size % extreme_sizes.size]}"
    packs = if is_many { 999 } else { 1 }
    "{extreme_dates[date % 4]},{label},{packs},{extreme_prices[price % 4]}"
  })
}

test "no sizes, prices, dates or counts that can be entered make the basket panic" (
  picks: List<(u8, u8, u8, Bool)>,
  counted: Bool?,
  keeps: ShelfLife,
  spare_days: SpareDays,
) {
  rows = extreme_rows(picks)
  soap = "2027-02-01,Soap,1,0.07\n2027-02-08,Soap,1,0.07"
  purchases = history.read("{soap}\n{rows.join("\n")}", today, false).purchases
  expect purchases.size == 2 + picks.size

  var household = Household { spare_days, brings_forward: true, terms: Terms { free_from: 500 } }
  household.corrections.set_shelf_life("rice", keeps)
  if counted is some(is_full) {
    amount = if is_full { 1_000_000 * sizes.Unit.gallon.amount } else { 0 }
    household.corrections.counts["rice"] = Count { day: today, amount, includes_days_order: true }
  }

  order = basket_for(purchases, household, today, today + 69)
  expect order.total() >= 0
  for line in order.lines {
    expect (line.runs_out(line.packs()) else today) >= (line.runs_out(0) else today)
    _ = line.home_expiry()
  }
}

test "nor does recording any basket, whatever the history then becomes" (
  histories: (List<(u8, u8, u8, Bool)>, List<(u8, u8, u8, Bool)>),
  spare_days: SpareDays,
  keeps: ShelfLife?,
) {
  var records = Records {}, household = Household { spare_days }
  household.corrections.set_shelf_life("rice", keeps)
  for round, picks in [histories.0, histories.1, histories.0] {
    now = today + 10 * round
    pasted = history.read(extreme_rows(picks).join("\n"), now, false).purchases
    purchases = records.purchases_with(pasted, household.corrections, now)
    order = basket_for(purchases, household, now, now + 69)
    for line in order.lines {
      expect (line.runs_out(line.packs()) else now) >= (line.runs_out(0) else now)
      _ = line.home_expiry()
    }

    records.add(order, pasted, household.corrections, now)
  }
}

// What she may do between one recording and the next.
type Deed =
  | paste(Row)
  | paste_today(Name, Bag)
  | count(Name, u8)
  | stay_away(Weeks)
  | pass(Weeks)
  | keep_both
  | spare(SpareDays)
  | say_it_keeps(Name, Keeps)

type Rounds = List<(List<Deed>, Weeks)> where it.size <= 4

fn row_text(day: Int, name: Name, bag: Bag, packs: Int) -> Text {
  // A small widget's label gives no size.
  label = if (name, bag) == (:widget, :small) { "" } else { bag.label }
  "{date_of(day)},{name.name} {label},{packs},{bag.price}"
}

fn paces(order: Basket) -> List<(Text, supply.Pace?)> {
  order.lines.map(line => (Text(line.key()), line.item.supply()?.pace)).sorted_by(it => it.0)
}

test "recording the basket as suggested empties it, and changes no pace" (
  rows: List<Row>,
  rounds: Rounds,
) {
  var text = rows.map(it => row_text(it.day(), it.name, it.bag, it.packs))
  var household = Household { brings_forward: true, terms: Terms { free_from: 30 } }
  household.corrections.set_other_names("rice", ["pilau"])
  household.corrections.set_shelf_life("rice", 200)
  var records = Records {}, now: Day = today
  for (deeds, weeks) in rounds {
    for deed in deeds {
      match deed {
        :paste(it) => text.push(row_text(it.day(), it.name, it.bag, it.packs))
        :paste_today(name, bag) => text.push(row_text(now, name, bag, 1))
        :count(name, left) => household.corrections.counts[name.name] = Count {
          day: now,
          amount: 5_000 * Int(left),
          presses: records.presses,
        }
        :stay_away(ahead) => household.calendar.set_away(now + 7 * ahead, true)
        :pass(days) => now += days
        :keep_both => records.set_kept(records.presses, now, true)
        :spare(days) => household.spare_days = days
        :say_it_keeps(name, days) => household.corrections.set_shelf_life(name.name, days)
      }
    }

    pasted = history.read(text.join("\n"), now, false).purchases
    until = now + 7 * weeks + 3
    before =
      basket_for(records.purchases_with(pasted, household.corrections, now), household, now, until)
    records.add(before, pasted, household.corrections, now)
    household.close_basket(until)
    after =
      basket_for(records.purchases_with(pasted, household.corrections, now), household, now, until)
    expect after.packs() == 0 and paces(after) == paces(before)
  }
}

type DaysToCopy = Int where 0 <= it <= 6

test "what's left is what she counted, before or after pasting that day's copy" (
  rows: List<Row>,
  delay: DaysToCopy,
  extras: List<(Name, Bag)>,
  counted: Name,
  left: u8,
) {
  // Rice and widgets always have a pace, so there's nearly always something to record.
  var text = rows.map(it => row_text(it.day(), it.name, it.bag, it.packs))
  for name in [Name.rice, :widget] {
    for weeks in [3, 4] { text.push(row_text(today - 7 * weeks, name, :half, 1)) }
  }

  var pasted = history.read(text.join("\n"), today, false).purchases
  var records = Records {}
  records.add(basket_for(pasted, Household {}, today, today + 69), pasted, Corrections {}, today)
  order = records.orders.first() else return

  // The shop may have sent other things too.
  now = today + delay
  for line in order.lines { text.push("{date_of(now)},{line.name} 1 kg,1,9.99") }
  for (name, bag) in extras { text.push(row_text(now, name, bag, 1)) }
  with_copy = history.read(text.join("\n"), now, false).purchases

  for seen in [pasted, with_copy] {
    var household = Household {}
    shown = basket_for(records.purchases_with(seen, Corrections {}, now), household, now, now + 7)
    product = shown.lines.first_where(line => line.key() == counted.name)?.item.product else return
    household.corrections.count(product, 5_000 * Int(left), grams(1), now, records.presses)

    purchases = records.purchases_with(with_copy, household.corrections, now)
    for line in basket_for(purchases, household, now, now + 7).lines {
      if line.key() == counted.name and line.item.supply() is some(at_home) {
        expect at_home.left == 5_000 * Int(left)
      }
    }
  }
}

// She uses 500 g a week and has run out. For four weeks one large bag is cheapest, and a second
// would take until the 56th day. Once nothing is needed, the line has the small bag.
test "recording a size that's too large to have a spare doesn't then ask for a smaller one" {
  text = "2027-01-04,Rice 2 kg,1,9.00\n2027-02-01,Rice 400 g,5,4.00"
  pasted = history.read(text, today, false).purchases
  var household = Household { spare_days: 7 }, records = Records {}
  household.corrections.set_shelf_life("rice", 45)
  before = basket_for(pasted, household, today, today + 28)
  expect before.lines.map(line => (line.pack.size.label, line.packs())) == [("2 kg", 1)]

  records.add(before, pasted, household.corrections, today)
  purchases = records.purchases_with(pasted, household.corrections, today)
  expect basket_for(purchases, household, today, today + 28).packs() == 0

  // It has its spare packs again once it's another day, or more is needed.
  for (now, until) in [(today + 1, today + 28), (today, today + 29)] {
    line = basket_for(purchases, household, now, until).lines[0]
    expect (line.pack.size.label, line.packs()) == ("400 g", 2) and line.spare > 0
  }
}
