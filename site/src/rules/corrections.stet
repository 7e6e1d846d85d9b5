// What the customer knows better than her history does, and the items that the two make together.
import json { Json }
import ../reading/kinds
import ./calendar { Day }
import ./forecast { Count, Timeline }
import ./lines { Item, ShelfLife }
import ./products { Product, Purchase }
import ./sizes { Amount }

// The maps are keyed by product.
pub data Corrections {
  counts: Map<Text, Count> = Map(),
  shelf_lives: Map<Text, ShelfLife> = Map(),
  // The product that each of these is another name for.
  same_as: Map<Text, Text> = Map(),
}

Corrections is Json

pub fn Corrections.count(edit self, product: Product, amount: Amount, today: Day) {
  @counts[product.key] = Count {
    day: today,
    amount,
    scale: product.reference.unit.scale,
    includes_days_order: product.latest().day == today,
  }
}

pub fn Corrections.set_shelf_life(edit self, key: Str, days: ShelfLife?) {
  if days is some(given) { @shelf_lives[key] = given } else { _ = @shelf_lives.swap_remove(key) }
}

fn Corrections.shelf_life(self, product: Product) -> ShelfLife? {
  if @shelf_lives.get(product.key) is some(days) {
    days
  } else {
    kinds.guess(product.name()).shelf_life
  }
}

// Makes `others` the other names of a product. Any names that those had come along with them.
pub fn Corrections.set_other_names(edit self, key: Str, others: [Text]) {
  @same_as.retain((name, product) => product != key and name != key)
  for name in @same_as.keys() {
    if @same_as.get(name) is some(product) and others.has(product) { @same_as[name] = key }
  }

  for other in others { @same_as[other] = key }

  // The counts were of different supplies, but the shortest shelf life that she gave still holds.
  @counts.retain((product, _) => product != key and not others.has(product))
  given = (others + [Text(key)]).filter_map(name => @shelf_lives.get(name))
  @set_shelf_life(key, given.min())
}

// A name keeps its own supply if the product that it stood for has left the history.
fn Corrections.renamed(self, purchases: [Purchase]) -> List<Purchase> {
  names = products.names(purchases)
  purchases.map(purchase => {
    if @same_as.get(purchase.product) is some(product) and names.get(product) is some(name) {
      Purchase { ..purchase, product, name }
    } else {
      purchase
    }
  })
}

pub fn Corrections.items(self, purchases: [Purchase], timeline: Timeline) -> List<Item> {
  products.gather(@renamed(purchases))
    .map(product => Item(product, @counts.get(product.key), @shelf_life(product), timeline))
}
