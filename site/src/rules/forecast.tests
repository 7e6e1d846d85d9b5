import ./fixtures { bought, grams, recorded }

fn outlook(
  purchases: [Purchase],
  today: Day,
  away: List<Day> = [],
  count: Count? = none,
  last_order: Day = 0,
) -> Outlook {
  timeline = Timeline { calendar: Calendar { away_mondays: away }, today, last_order }
  estimate(Product("coffee", purchases), count, timeline)
}

// Returns the grams used in a day, and the grams left.
fn figures(found: Outlook) -> (Int, Int) {
  :known(forecast) = found else panic("there is no forecast")
  (forecast.supply.pace.used_in(1) / 1_000, forecast.supply.left / 1_000)
}

// 500 g lasted for 20 days.
fn steady() -> List<Purchase> { [bought(0, grams(500)), bought(20, grams(500))] }

test "the supply falls at the pace of past orders, and stops at nothing" {
  expect figures(outlook(steady(), 24)) == (25, 400)
  expect figures(outlook(steady(), 99)) == (25, 0)
}

test "sizes are added by what they hold" {
  mixed = [bought(0, grams(250), packs: 2), bought(20, grams(1000)), bought(60, grams(250))]
  expect figures(outlook(mixed, 62)) == (25, 200)
}

test "splitting packs into smaller ones changes nothing" (orders: List<(u8, u8, Bool)>) {
  if orders.is_empty() { return }
  whole = orders.map(((day, size, _)) => bought(day, grams(4 * (Int(size) + 1))))
  mixed = orders.map(((day, size, is_split)) => {
    packs = if is_split { 4 } else { 1 }
    bought(day, grams(4 * (Int(size) + 1) / packs), packs: packs)
  })

  expect outlook(mixed, 260) == outlook(whole, 260)
}

test "stocking up carries over to the next order" {
  // 1,200 g in 40 days is 30 g a day, so 700 g of the big bag was still there on day 40.
  stocked = [bought(0, grams(200)), bought(30, grams(1000)), bought(40, grams(200))]
  expect figures(outlook(stocked, 40)) == (30, 900)
}

test "a week away counts neither toward the pace nor against what is left" {
  purchases = [bought(0, grams(500)), bought(27, grams(500))]
  expect figures(outlook(purchases, 41, away: [4, 32])) == (25, 325)
}

test "only the latest eight orders set the pace" {
  purchases = [bought(0, grams(9000))] + List.filled_by(8, i => bought(10 + 10 * i, grams(100)))
  expect figures(outlook(purchases, 80)) == (10, 100)
  expect figures(outlook(purchases[..8], 70)).0 == 137
}

test "no pace is guessed from one order, or from less than a week at home" {
  once = [bought(0, grams(500), packs: 3)]
  expect outlook(once, 99) == :unknown(:bought_once)
  expect outlook(once, 99, count: Count { day: 99, amount: 0 }) == :unknown(:bought_once)
  expect outlook([bought(0, grams(5)), bought(6, grams(5))], 9) == :unknown(:too_soon)
  expect outlook([bought(0, grams(5)), bought(7, grams(5))], 9) is :known(_)
  expect outlook([bought(4, grams(5)), bought(11, grams(5))], 19, away: [4]) == :unknown(:too_soon)
}

test "a count replaces the estimate, and is then used up like any supply" {
  found = outlook(steady(), 34, count: Count { day: 30, amount: 450_000 })
  expect figures(found) == (25, 350)
  expect found is :known(Forecast { is_counted: true, .. })
}

test "an order that comes after a count adds to it, even on the same day" {
  expect figures(outlook(steady(), 20, count: Count { day: 18, amount: 150_000 })) == (25, 600)
  expect figures(outlook(steady(), 20, count: Count { day: 20, amount: 150_000 })) == (25, 650)

  after_unpacking = Count { day: 20, amount: 150_000, includes_days_order: true }
  expect figures(outlook(steady(), 20, count: after_unpacking)) == (25, 150)
}

test "a count in packs isn't taken for a weight" {
  expect figures(outlook(steady(), 24, count: Count { day: 24, amount: 2_000, scale: :unlabeled }))
    == (25, 400)
}

test "a product lapses when orders go on without it, until it is counted" {
  expect outlook(steady(), 400, last_order: 99) is :known(_)
  expect outlook(steady(), 400, last_order: 100) == :unknown(:lapsed)
  expect outlook(steady(), 400, count: Count { day: 400, amount: 0 }, last_order: 100) is :known(_)
}

test "no pace is guessed from amounts that no household could have bought" {
  expect outlook([bought(0, grams(99_999)), bought(9, grams(1))], 9) is :known(_)
  expect outlook([bought(0, grams(100_000)), bought(9, grams(1))], 9)
    == :unknown(:impossible_amounts)

  sacks = bought(0, grams(100_000), packs: 9_999)
  expect outlook([sacks, bought(9, grams(100_000))], 9) is :known(_)
  expect outlook([sacks, bought(9, grams(100_000), packs: 2)], 9) == :unknown(:impossible_amounts)
}

test "what's recorded since the latest pasted order only adds to what's left" {
  early = steady() + [recorded(24, grams(500))]
  expect figures(outlook(early, 26)) == (25, 850)

  // Once a later order is pasted, it's 1,500 g in 30 days.
  expect figures(outlook(early + [bought(30, grams(500))], 30)) == (50, 1_000)
}

test "recorded orders don't push pasted ones out of the latest eight" {
  weekly = List.filled_by(9, i => recorded(21 + i, grams(100)))
  expect figures(outlook(steady() + weekly, 30)) == (25, 1_150)
}

test "a recorded size doesn't change what a pack with no size is taken to hold" {
  pasted = [bought(0, grams(100)), bought(10, sizes.unlabeled), bought(20, grams(500))]
  expect figures(outlook(pasted, 20)).0 == 30
  expect figures(outlook(pasted + [recorded(25, grams(100))], 25)).0 == 30
}

test "recorded orders give no pace to a product that has none without them" {
  later = [recorded(30, grams(500)), recorded(60, grams(500))]
  expect outlook(later, 99) == :unknown(:never_pasted)
  expect outlook([bought(0, grams(500))] + later, 99) == :unknown(:pasted_once)
  expect outlook([bought(0, grams(5), price: 0), bought(9, grams(5))] + later, 99)
    == :unknown(:pasted_once)
  expect outlook([bought(0, grams(5)), bought(6, grams(5))] + later, 99) == :unknown(:too_soon)
}

test "a count includes just the presses that came before it, even on one day" {
  twice = steady() + [recorded(30, grams(100), press: 4), recorded(30, grams(20), press: 5)]
  (presses, left) = each((3, 123), (4, 23), (5, 3))
  found =
    outlook(twice, 30, count: Count { day: 30, amount: 3_000, includes_days_order: true, presses })
  expect figures(found) == (25, left)
  expect found is :known(it) and it.is_counted == (presses == 5)
}

test "a recorded order brings back a product that had lapsed" {
  expect figures(outlook(steady() + [recorded(400, grams(500))], 400, last_order: 400)) == (25, 500)
}

test "recorded amounts that no household could have bought give no estimate" {
  heap = recorded(30, grams(100_000), packs: each(10_001, 1_000_000_000))
  expect outlook(steady() + [heap], 30) == :unknown(:impossible_amounts)
  expect outlook(steady() + [heap, bought(40, grams(500))], 40) == :unknown(:impossible_amounts)
}
