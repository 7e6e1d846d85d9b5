import ./calendar { Day }
import ./fixtures { bought, grams, line_for, ten_grams_a_day, today }
import ./products { Purchase }

test "a pack is added on the first day that the supply wouldn't cover" {
  expect [10, 11, 30, 31].map(days => line_for(ten_grams_a_day(), days).packs()) == [0, 1, 1, 2]

  line = line_for(ten_grams_a_day(price: 4.25), 31)
  expect line.cost() == 8.50
  expect line.runs_out(0) == today + 10 and line.runs_out(2) == today + 50
}

test "nothing is bought for a week away" {
  expect [17, 18].map(days => line_for(ten_grams_a_day(), days, away: [today + 7]).packs())
    == [0, 1]
}

test "a product that was bought once is added only by hand" {
  once = [bought(0, grams(10))]
  expect line_for(once, 70).packs() == 0
  expect line_for(once, 70, choice: Choice { packs: 2 }).cost() == 10
}

// The household uses 50 g a day, and has run out.
fn two_sizes() -> List<Purchase> {
  [
    bought(0, grams(250), price: 4),
    bought(5, grams(1000), price: 16),
    bought(25, grams(250), price: 5),
  ]
}

test "the size is the one that lasts for the least money, at its latest price" {
  short = line_for(two_sizes(), 15)
  expect (short.pack.size.label, short.packs(), short.cost()) == ("250 g", 3, 15)
  long = line_for(two_sizes(), 16)
  expect (long.pack.size.label, long.packs(), long.cost()) == ("1000 g", 1, 16)
}

test "a size that she picks is used, for as long as it is in the history" {
  expect line_for(two_sizes(), 16, choice: Choice { size: "250 g" }).packs() == 4
  expect line_for(two_sizes(), 16, choice: Choice { size: "9 g" }).pack.size.label == "1000 g"
}

test "a quantity that was set for a size that has gone isn't applied to another" {
  expect line_for(two_sizes(), 16, choice: Choice { size: "9 g", packs: 30 }).packs() == 1
}

test "packs keep only if they are finished after what is at home, and around weeks away" {
  expect line_for(ten_grams_a_day(), 5).packs_that_keep() is none
  expect line_for(ten_grams_a_day(), 5, shelf_life: 29).packs_that_keep() == 0
  expect line_for(ten_grams_a_day(), 5, shelf_life: 30).packs_that_keep() == 1
  expect line_for(ten_grams_a_day(), 5, away: [today + 21], shelf_life: 30).packs_that_keep() == 0
}

test "a pack is brought forward only if it would be opened within 60 more days at home" {
  // What's at home lasts for 10 days and each pack for 20, so a fourth is opened on the 71st day.
  short = line_for(ten_grams_a_day(), 10, shelf_life: 365)
  expect (short.needed, short.early_limit(:no_food_guesses)) == (0, 3)
  long = line_for(ten_grams_a_day(), 11, shelf_life: 365)
  expect (long.needed, long.early_limit(:no_food_guesses)) == (1, 3)
}

test "a free pack adds to the supply, and leaves its size at the price that she paid" {
  line = line_for(ten_grams_a_day(price: 4) + [bought(22, grams(200), price: 0)], 31)
  expect line.runs_out(0) == today + 30 and line.cost() == 4
}

test "a history with no prices still fills the basket" {
  expect line_for(ten_grams_a_day(price: 0), 31).packs() == 2
}

test "sizes and prices go by the orders up to the latest pasted one" {
  purchases = [
    bought(2, grams(200), price: 4),
    fixtures.recorded(12, grams(300), price: 6),
    bought(22, grams(200)),
  ]
  line = line_for(purchases + [fixtures.recorded(30, grams(each(200, 900)), price: 1)], 20)
  expect line.item.packs.map(pack => "{pack.size.label} {pack.price}")
    == ["200 g 5.00", "300 g 6.00"]
}

// Returns the spare packs for a basket of 30 days, which is just what one needed pack reaches.
fn spare_for(spare_days: SpareDays, shelf_life: ShelfLife?, away: List<Day> = []) -> Size {
  line_for(ten_grams_a_day(), 30, away: away, shelf_life: shelf_life, spare_days: spare_days).spare
}

test "a spare pack is added for the first spare day that the needed ones wouldn't cover" {
  expect spare_for(0, 365) == 0 and spare_for(each(1, 14), 365) == 1

  // A week away before the delivery leaves seven days' worth over, and one after it changes
  // nothing.
  expect spare_for(7, 365, away: [today + 7]) == 0 and spare_for(8, 365, away: [today + 7]) == 1
  expect spare_for(1, 365, away: [today + 35]) == 1
}

test "a spare pack has to be finished before it expires, but needn't keep for 60 days" {
  expect spare_for(1, 49) == 0 and spare_for(1, 50) == 1
  expect spare_for(1, 56, away: [today + 35]) == 0 and spare_for(1, 57, away: [today + 35]) == 1
}

test "there are no spare packs on a guess, or beside a quantity that she set" {
  expect spare_for(14, none) == 0

  food = line_for(ten_grams_a_day(), 30, shelf_life: 365, is_unconfirmed_food: true, spare_days: 14)
  expect (food.packs(), food.spare, food.spare_wanted()) == (1, 0, 1)
  expect line_for([bought(0, grams(10))], 30, shelf_life: 365, spare_days: 14).packs() == 0

  by_hand = Choice { packs: 1 }
  chosen = line_for(ten_grams_a_day(), 30, shelf_life: 365, choice: by_hand, spare_days: 14)
  expect (chosen.packs(), chosen.spare) == (1, 0)
}

test "spare packs are in the size that the line has without them, and as many go in as keep" {
  for (keeps, spare) in [(19, 0), (20, 1), (25, 2), (30, 3), (365, 3)] {
    line = line_for(two_sizes(), 15, shelf_life: keeps, spare_days: 14)
    expect (line.pack.size.label, line.needed, line.spare) == ("250 g", 3, spare)
  }

  small = Choice { size: "250 g" }
  expect line_for(two_sizes(), 16, shelf_life: 365, choice: small, spare_days: 5).packs() == 5
}

test "spare packs come out of the 60 days in which early ones have to be opened" {
  line = line_for(ten_grams_a_day(), 10, shelf_life: 365, spare_days: 14)
  expect (line.needed, line.spare, line.early_limit(:no_food_guesses)) == (0, 1, 2)
}

test "what's at home is doubted if it would have expired on a spare day" {
  // It lasts for 10 more days at home, and expires in 8. The next delivery is in 5.
  for (spare_days, expiry) in [(0, none), (3, none), (4, some(today + 8))] {
    line = line_for(ten_grams_a_day(), 5, shelf_life: 18, spare_days: spare_days)
    expect line.home_expiry() == expiry
  }

  // The third spare day now comes after a week away.
  for (spare_days, expiry) in [(2, none), (3, some(today + 8))] {
    line = line_for(ten_grams_a_day(), 5, away: [today + 7], shelf_life: 18, spare_days: spare_days)
    expect line.home_expiry() == expiry
  }
}
