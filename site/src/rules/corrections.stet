// What the customer knows better than her history does. This file has what's saved and her counts,
// and each other job has a part in corrections/.
import json { Json }
import ../reading/kinds
import ./calendar { Day }
import ./forecast { Count, Timeline }
import ./lines { Item, ShelfLife }
import ./products { Product, Purchase }
import ./sizes { Amount, PackSize }

part corrections/shelf_lives, corrections/joining, corrections/items

// The maps are keyed by product.
pub data Corrections {
  counts: Map<Text, Count> = Map(),
  shelf_lives: Map<Text, ShelfLife> = Map(),
  // The product that each of these is another name for.
  same_as: Map<Text, Text> = Map(),
  // What each joined name lends its product, as corrections/shelf_lives.stet explains. An earlier
  // version saved the shortest as the product's own, and that stands.
  lent_shelf_lives: Map<Text, ShelfLife> = Map(),
}

Corrections is Json

// The amount is in the units of the size `like`.
pub fn Corrections.count(
  edit self,
  product: Product,
  amount: Amount,
  like: PackSize,
  today: Day,
  presses: Int,
) {
  // The count includes all that's been recorded, and today's order if one is already pasted.
  claim @counts.get(product.key) is some(it)
    and (it.day, it.amount, it.scale) == (today, amount, like.unit.scale)
    and (it.noun, it.presses) == (some(like.noun), presses)
    and it.includes_days_order
      == product.purchases.any(purchase => purchase.day == today and not purchase.is_recorded())
  claim every other: Text {
    other == product.key or @counts.get(other) == (old @counts).get(other)
  }

  @counts[product.key] = Count {
    day: today,
    amount,
    scale: like.unit.scale,
    noun: like.noun,
    includes_days_order: product.purchases.any(it => it.day == today and not it.is_recorded()),
    presses,
  }
}
