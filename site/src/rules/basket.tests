import ./fixtures { bought, grams, line_for, ten_grams_a_day, today }
import ./lines { Choice, ShelfLife }
import ./calendar

// One pack is needed for the 20 days, and each further pack lasts 20 more.
fn line(price: Money, shelf_life: ShelfLife? = none, choice: Choice = Choice {}) -> Line {
  line_for(ten_grams_a_day(price: price), 20, shelf_life: shelf_life, choice: choice)
}

fn basket(lines: List<Line>, free_from: Charge) -> Basket {
  Basket { lines, terms: Terms { fee: 4, free_from } }
}

fn early(lines: List<Line>, free_from: Charge) -> List<Size>? {
  topped = try basket(lines, free_from).topped_up()
  topped.lines.map(each => each.early)
}

test "delivery is free from the threshold on, and an empty basket costs nothing" {
  expect basket([line(6), line(4)], 10).total() == 10
  expect basket([line(6), line(4)], 10.01).total() == 14
  expect basket([], 10).total() == 0
}

test "the cheapest packs that reach free delivery are brought forward" {
  goods = [line(9, shelf_life: 365), line(4, shelf_life: 365)]
  expect early(goods, 20) == [0, 2]
  expect early(goods, 22) == [1, 0]
  expect early(goods, 26) == [1, 1]
}

test "nothing is brought forward unless that saves the fee" {
  expect early([line(9, shelf_life: 365)], 9) is none
  expect early([line(9, shelf_life: 365)], 36) == [3]
  expect early([line(9, shelf_life: 365)], 37) is none
  expect early([line_for(ten_grams_a_day(), 1, shelf_life: 365)], 5) is none
}

test "only goods that are known to keep are brought forward" {
  expect early([line(5)], 10) is none
  expect early([line(5, shelf_life: 59)], 10) is none
  expect early([line(5, shelf_life: 60)], 10) == [1]
  expect early([line(5, shelf_life: 69)], 15) is none
  expect early([line(5, shelf_life: 70)], 15) == [2]
}

test "a product that was bought once or set by hand is left alone" {
  expect early([line(5), line_for([bought(0, grams(9))], 20, shelf_life: 365)], 10) is none
  expect early([line(5, shelf_life: 365, choice: Choice { packs: 1 })], 10) is none
}

type Week = Int where 0 <= it < 20
type Months = Int where 60 <= it <= 140

test "living through the days finishes what was brought forward in time" (
  weeks_away: List<Week>,
  shelf_life: Months,
  weeks: Week,
) {
  away = weeks_away.map(week => calendar.Day(today + 7 * week))
  var stocked = line_for(ten_grams_a_day(), 7 * weeks, away: away, shelf_life: shelf_life)
  stocked.buy_early(99)

  var grams_left = 100 + 200 * stocked.packs()
  for day in 0..shelf_life {
    if not weeks_away.has(day / 7) { grams_left -= 10 }
  }

  expect stocked.early == 0 or grams_left <= 0
}

type Cents = Int where 0 <= it <= 900
type Goods = List<(Cents, Months)> where it.size <= 4

test "a basket is topped up for what the best of all combinations costs" (
  goods: Goods,
  wanted: u16,
) {
  free_from = Int(wanted) % 4_000
  needed = goods.sum(((cents, _)) => Int(cents))

  // What's at home and the needed pack last for 30 days, and a fourth early pack isn't due soon.
  var sums: List<Int> = [needed]
  for (cents, keeps) in goods {
    sums = sums.flat_map(sum => List.filled_by(min(3, (keeps - 30) / 20) + 1, n => sum + n * cents))
  }

  in_basket = goods.map(((cents, keeps)) => line(Money.units(cents), shelf_life: keeps))
  topped = basket(in_basket, Money.units(free_from)).topped_up()
  best = if needed >= free_from { none } else { sums.filter(sum => sum >= free_from).min() }
  expect topped?.total().units == best
}

type Larder = List<(Cents, Bool)> where it.size <= 4

test "she is asked about food just when only the guesses would save the fee" (
  goods: Larder,
  short_by: u16,
) {
  in_basket = goods.map(((cents, is_food)) => {
    purchases = ten_grams_a_day(price: Money.units(cents + 1))
    line_for(purchases, 20, shelf_life: 365, is_unconfirmed_food: is_food)
  })

  // One pack of each is needed, and three more may be brought forward.
  gap = 1 + Int(short_by) % 5_000
  all = goods.sum(((cents, _)) => cents + 1)
  sure = goods.sum(((cents, is_food)) => if is_food { 0 } else { cents + 1 })
  match basket(in_basket, Money.units(all + gap)).top_up() {
    :ready(topped) => {
      expect gap <= 3 * sure
      expect topped.lines.all(it => it.early == 0 or not it.item.is_unconfirmed_food)
    }
    :ask_about(foods) => {
      expect 3 * sure < gap <= 3 * all
      expect foods.all(food => food.is_unconfirmed_food)
      expect gap <= 3 * (sure + foods.sum(food => food.packs[0].price.units))
    }
    :nothing => expect 3 * all < gap
  }
}
