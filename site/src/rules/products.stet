// Gathers the lines of past orders into products, each of which is one supply at home.
import ./calendar { Day }
import ./old_keys { Clues }
import ./sizes { Amount, PackSize }

pub type Money = Decimal(2)

// The presses of "I ordered this" are numbered from 1, to tell whether a count came after one.
// A pasted purchase is `confirming` if its order has replaced a recorded one.
pub type Source = pasted | recorded(press: Int) | confirming(press: Int)

// One line of a past order.
pub data Purchase {
  day: Day,
  // Identifies the product. It never includes the size.
  product: Text,
  name: Text,
  size: PackSize,
  packs: Size,
  // The price of one pack.
  price: Money,
  source: Source = :pasted,
  old_key_clues: Clues,
} where packs > 0

pub fn Purchase.is_recorded(self) -> Bool { @source is :recorded(_) }

// A size that can go in the basket, at the price that was last paid for it.
pub data Pack { size: PackSize, amount: Amount, price: Money } where amount > 0

pub type Product {
  pub readonly key: Text,
  pub readonly purchases: List<Purchase>,
  // The purchases up to the latest pasted order, which its pace, sizes and prices go by.
  pub readonly basis: List<Purchase>,
  // The other purchases, which only add to what's left.
  pub readonly recorded_since: List<Purchase>,
  // The size that the others are measured against.
  pub readonly reference: PackSize,
  pub readonly has_rolls: Bool,
} where purchases.size > 0 and basis.size > 0
  // The purchases are in order, oldest first.
  claim are_in_order(@purchases) and are_in_order(@basis) and are_in_order(@recorded_since)
  claim @basis == @purchases.filter(it => not is_recorded_since(it, @purchases))
  claim @recorded_since == @purchases.filter(it => is_recorded_since(it, @purchases))
  claim @has_rolls == @basis.any(it => it.size.noun == :rolls)
  // Sheets never set what a product in rolls is measured by.
  claim not @has_rolls or @reference.noun != :sheets

pub spec fn are_in_order(purchases: [Purchase]) -> Bool {
  every i in 0..purchases.size {
    every j in 0..i { purchases[j].day <= purchases[i].day }
  }
}

proof fn filter_keeps_order(purchases: [Purchase], keeps: fn(Purchase) -> Bool) {
  require are_in_order(purchases)
  claim are_in_order(purchases.filter(keeps))

  if purchases.size > 0 { filter_keeps_order(purchases[..purchases.size - 1], keeps) }
}

// Whether a purchase was recorded on or after the day of its product's latest pasted order. If none
// was pasted, the recorded ones have to give its sizes and prices.
pub spec fn is_recorded_since(purchase: Purchase, own: [Purchase]) -> Bool {
  purchase.is_recorded()
    and own.any(it => not it.is_recorded())
    and own.all(it => it.is_recorded() or it.day <= purchase.day)
}

// Puts every purchase with the others of its product, whatever their sizes.
fn group(purchases: [Purchase]) -> Map<Text, List<Purchase>> {
  claim every purchase in purchases { result.has(purchase.product) }
  claim every key, own in result { own == purchases.filter(purchase => purchase.product == key) }
  claim every _, own in result { own.size > 0 }

  var groups = Map<Text, List<Purchase>>()
  for purchase in purchases { groups.get_or_insert(purchase.product, []).push(purchase) }

  groups
}

pub fn Product.new(key: Str, purchases: [Purchase]) -> Product {
  require purchases.size > 0
  claim result.key == key and is_permutation(result.purchases, purchases)

  // It's measured by a size that was bought. A weight or volume is preferred, and then a count.
  claim result.basis.any(purchase => purchase.size == result.reference)
  claim every purchase in result.basis {
    Int(purchase.size.unit.scale) <= Int(result.reference.unit.scale)
  }

  // Within a day the shop's own copy comes last, so that its price is the one last paid.
  in_order = purchases.sorted_by(purchase => (purchase.day, not purchase.is_recorded()))
  last_pasted = in_order.last_where(it => not it.is_recorded())?.day else Int.max_value()
  basis = in_order.filter(it => not it.is_recorded() or it.day < last_pasted)
  proof filter_keeps_order(in_order, it => not it.is_recorded() or it.day < last_pasted)
  proof filter_keeps_order(in_order, it => it.is_recorded() and it.day >= last_pasted)

  // The latest of the sizes that say the most is the best one to measure by.
  has_rolls = basis.any(purchase => purchase.size.noun == :rolls)
  clearest = basis.max_by(
    it => (Int(it.size.unit.scale), not (has_rolls and it.size.noun == :sheets), it.day)
  ) else panic("a product has a purchase")
  Product {
    key,
    purchases: in_order,
    basis,
    recorded_since: in_order.filter(it => it.is_recorded() and it.day >= last_pasted),
    reference: clearest.size,
    has_rolls,
  }
}

pub fn gather(purchases: [Purchase]) -> List<Product> {
  // Every purchase has a product, no product is there twice, and each has just its own purchases.
  claim every purchase in purchases { result.any(product => product.key == purchase.product) }
  claim result.all_distinct(product => product.key)
  claim every product in result {
    is_permutation(product.purchases, purchases.filter(purchase => purchase.product == product.key))
  }

  var gathered = List<Product>()
  for key, own in group(purchases) { gathered.push(Product(key, own)) }

  gathered
}

pub fn Product.latest(self) -> read Purchase {
  claim @purchases.has(result) and every purchase in @purchases { purchase.day <= result.day }

  @purchases[@purchases.size - 1]
}

pub fn Product.latest_in_basis(self) -> read Purchase {
  claim @basis.has(result) and every purchase in @basis { purchase.day <= result.day }

  @basis[@basis.size - 1]
}

pub fn Product.name(self) -> Str { @latest().name }

// Leaves out free samples and gifts. A history may give no prices, so if all are free, all stay.
pub fn without_gifts(purchases: [Purchase]) -> List<Purchase> {
  claim every it in result { purchases.has(it) }
  claim every it in purchases {
    result.has(it) == (it.price > 0 or purchases.all(other => other.price <= 0))
  }

  claim result.is_empty() == purchases.is_empty()

  paid = purchases.filter(purchase => purchase.price > 0)
  if paid.is_empty() { purchases } else { paid }
}

// Several packs or several sizes in one day's order still make a single occasion.
pub fn are_one_occasion(purchases: [Purchase]) -> Bool {
  claim result
    == (every a in purchases {
      every b in purchases { a.day == b.day }
    }
      or any a in purchases {
        a.price > 0 and every b in purchases { b.price <= 0 or a.day == b.day }
      })

  bought = without_gifts(purchases)
  bought.all(purchase => purchase.day == bought[0].day)
}

pub fn Product.is_bought_once(self) -> Bool { are_one_occasion(@purchases) }

pub fn Product.is_never_pasted(self) -> Bool { @purchases.all(it => it.is_recorded()) }

// Sheets can't be compared with rolls, so beside those they count as the reference does. So do
// rolls that were recorded for a product whose pasted orders now have only sheets.
pub spec fn Product.held_by(self, size: PackSize) -> Int {
  opaque

  if size.noun == :sheets and @has_rolls { return @reference.amount }
  if size.noun == :rolls and @reference.noun == :sheets { return @reference.amount }
  sizes.held_by(size, @reference)
}

// Whether a pack has to be counted as the reference size, because its own says too little.
pub fn Product.assumes(self, size: PackSize) -> Bool {
  (size.noun == :sheets and @has_rolls)
    or (size.noun == :rolls and @reference.noun == :sheets)
    or size.measured_like(@reference) is none
}

// Returns what one pack adds to the supply.
pub fn Product.amount_in(self, size: PackSize) -> Amount {
  claim result > 0 and result == @held_by(size)

  if @assumes(size) { @reference.amount } else { size.amount_like(@reference) }
}

pub fn Product.pack_of(self, purchase: Purchase) -> Pack {
  claim result.size == purchase.size and result.price == purchase.price
  claim result.amount == @held_by(purchase.size)

  Pack { size: purchase.size, amount: @amount_in(purchase.size), price: purchase.price }
}

// Returns what a purchase added to the supply.
pub fn Product.amount_of(self, purchase: Purchase) -> Amount {
  claim result > 0
  claim if purchase.size.unit.scale == @reference.unit.scale
      and (purchase.size.noun != :sheets or not @has_rolls)
      and (purchase.size.noun != :rolls or @has_rolls or @reference.noun != :sheets) {
    result == purchase.packs * purchase.size.amount
  }

  claim result == purchase.packs * @held_by(purchase.size)

  // However many sheets a pack has, that number adds nothing to a supply that comes in rolls.
  claim if purchase.size.noun == :sheets and @basis.any(it => it.size.noun == :rolls) {
    result == purchase.packs * @reference.amount
  }

  purchase.packs * @amount_in(purchase.size)
}

pub fn Product.has_assumed_size(self) -> Bool { @purchases.any(it => @assumes(it.size)) }

// Returns a name for each product, by its key.
pub fn names(purchases: [Purchase]) -> Map<Text, Text> {
  claim every key: Text {
    result.has(key) == purchases.any(purchase => purchase.product == key)
  }

  Map.of(purchases, purchase => (purchase.product, purchase.name))
}

// Returns the days on which something was ordered, oldest first.
pub fn order_days(purchases: [Purchase]) -> List<Day> {
  claim every day: Day {
    result.has(day) == purchases.any(purchase => purchase.day == day)
  }

  claim every i in 0..result.size {
    every j in 0..i { result[j] < result[i] }
  }

  var seen = Set<Day>(), days = List<Day>()
  for at, purchase in purchases {
    invariant every day: Day { days.has(day) == purchases[..at].any(it => it.day == day) }
    invariant every day: Day { seen.has(day) == days.has(day) }
    invariant days.all_distinct(day => day)

    if seen.add(purchase.day) { days.push(purchase.day) }
  }

  days.sort()
  days
}

pub fn last_pasted_day(purchases: [Purchase]) -> Day? {
  claim every it in purchases { it.is_recorded() or (result is some(day) and it.day <= day) }
  claim if result is some(day) { purchases.any(it => it.day == day and not it.is_recorded()) }

  purchases.filter(it => not it.is_recorded()).max_by(it => it.day)?.day
}
