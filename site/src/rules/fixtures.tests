// Short ways to write the values that the rules' tests need.
import ./calendar { Calendar, Day }
import ./forecast { Timeline }
import ./lines { Choice, Item, Line, Period, ShelfLife, SpareDays }
import ./old_keys { Clues }
import ./products { Money, Product, Purchase }
import ./sizes { PackSize }

pub fn grams(count: Size) -> PackSize {
  PackSize { label: "{count} g", unit: :gram, amount: count * 1_000 }
}

pub fn bought(
  day: Day,
  size: PackSize,
  packs: Size = 1,
  price: Money = 5,
  name: Str = "coffee",
) -> Purchase {
  Purchase { day, product: name, name, size, packs, price, old_key_clues: Clues(name) }
}

pub fn recorded(
  day: Day,
  size: PackSize,
  packs: Size = 1,
  price: Money = 5,
  press: Int = 1,
) -> Purchase {
  Purchase { ..bought(day, size, packs: packs, price: price), source: :recorded(press) }
}

// This is a Monday.
pub const today = 32

// The household uses 10 g a day, and has 100 g left today.
pub fn ten_grams_a_day(price: Money = 5, name: Str = "coffee") -> List<Purchase> {
  [2, 22].map(day => bought(day, grams(200), price: price, name: name))
}

// Returns the line for a basket that has to last this many days from today.
pub fn line_for(
  purchases: [Purchase],
  days: Int,
  away: List<Day> = [],
  shelf_life: ShelfLife? = none,
  choice: Choice = Choice {},
  is_unconfirmed_food: Bool = false,
  spare_days: SpareDays = 0,
) -> Line {
  weeks = Calendar { away_mondays: away }
  timeline = Timeline { calendar: weeks, today, last_order: today }
  product = Product(purchases[0].product, purchases)
  item = Item(product, none, shelf_life, is_unconfirmed_food, timeline)
  Line(item, Period { calendar: weeks, today, until: today + days, spare_days }, choice)
}
