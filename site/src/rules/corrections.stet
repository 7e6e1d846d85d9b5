// What the customer knows better than her history does, and the items that the two make together.
import json { Json }
import ../reading/kinds
import ./calendar { Day }
import ./forecast { Count, Timeline }
import ./lines { Item, ShelfLife }
import ./products { Product, Purchase }
import ./sizes { Amount }

// The maps are keyed by product.
pub data Corrections { counts: Map<Text, Count> = Map(), shelf_lives: Map<Text, ShelfLife> = Map() }
Corrections is Json

pub fn Corrections.count(edit self, product: Product, amount: Amount, today: Day) {
  @counts[product.key] = Count {
    day: today,
    amount,
    scale: product.reference.unit.scale,
    includes_days_order: product.latest().day == today,
  }
}

pub fn Corrections.set_shelf_life(edit self, key: Str, days: ShelfLife?) {
  if days is some(given) { @shelf_lives[key] = given } else { _ = @shelf_lives.swap_remove(key) }
}

fn Corrections.shelf_life(self, product: Product) -> ShelfLife? {
  if @shelf_lives.get(product.key) is some(days) {
    days
  } else {
    kinds.guess(product.name()).shelf_life
  }
}

pub fn Corrections.items(self, purchases: [Purchase], timeline: Timeline) -> List<Item> {
  products.gather(purchases)
    .map(product => Item(product, @counts.get(product.key), @shelf_life(product), timeline))
}
