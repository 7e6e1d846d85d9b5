// What the customer knows better than her history does. This file has what's saved and her counts,
// and each other job has a part in corrections/.
import json { Json }
import ../reading/kinds
import ./calendar { Day }
import ./forecast { Count, Timeline }
import ./lines { Item, ShelfLife }
import ./products { Product, Purchase }
import ./sizes { Amount, PackSize }

part corrections/shelf_lives, corrections/joining, corrections/items

// The maps are keyed by product.
pub data Corrections {
  counts: Map<Text, Count> = Map(),
  shelf_lives: Map<Text, ShelfLife> = Map(),
  // The product that each of these is another name for.
  same_as: Map<Text, Text> = Map(),
  // An earlier version had no loans. It saved the shortest as the product's own, and that stands.
  lent_shelf_lives: Map<Text, ShelfLife> = Map(),
}

Corrections is Json

// The amount is in the units of the size `like`.
pub fn Corrections.count(
  edit self,
  product: Product,
  amount: Amount,
  like: PackSize,
  today: Day,
  presses: Int,
) {
  // The count includes all that's been recorded, and today's order if one is already pasted.
  claim @counts.get(product.key) is some(it)
    and (it.day, it.amount, it.scale) == (today, amount, like.unit.scale)
    and (it.noun, it.presses) == (some(like.noun), presses)
    and it.includes_days_order
      == product.purchases.any(purchase => purchase.day == today and not purchase.is_recorded())
  claim every other: Text {
    other == product.key or @counts.get(other) == (old @counts).get(other)
  }

  @counts[product.key] = Count {
    day: today,
    amount,
    scale: like.unit.scale,
    noun: like.noun,
    includes_days_order: product.purchases.any(it => it.day == today and not it.is_recorded()),
    presses,
  }
}

// An earlier version of the page left some sizes in a product's key, as in "olive oil 1 ltr". Such
// a key has all the words of the next one, and others from the label, in the label's order.
fn had_key(purchase: Purchase, words: [Str]) -> Bool {
  product = purchase.former_product else purchase.product
  if not product.split(' ').list().all(word => words.has(word)) { return false }
  var matched = 0
  for word in kinds.plain_words(purchase.label) {
    if matched < words.size and words[matched] == word { matched += 1 }
  }

  matched == words.size
}

// Returns today's key for each outdated one that has a shelf life or another name.
pub fn Corrections.outdated_keys(self, purchases: [Purchase]) -> Map<Text, Text> {
  // Only a key that has left the history is moved, and only to one that's in it.
  claim every outdated, key in result {
    not purchases.any(it => it.product == outdated) and purchases.any(it => it.product == key)
  }

  names = products.names(purchases)
  var found = Map<Text, Text>()
  for key in @shelf_lives.keys() + @same_as.keys() + @same_as.values() {
    if names.has(key) { continue }
    words = key.split(' ').list()
    purchase = purchases.first_where(it => it.former_product == key)
      else purchases.first_where(it => had_key(it, words))
      else continue
    found[key] = purchase.product
  }

  found
}

fn key_today(new_keys: Map<Text, Text>, name: Str) -> Text {
  claim if new_keys.has(name) { new_keys.get(name) == result } else { result == name }

  new_keys.get(name) else name
}

// As when names are joined, the shortest shelf life holds, and counts don't carry over.
pub fn Corrections.rekey(edit self, new_keys: Map<Text, Text>) {
  // Names that she joined are still one product.
  claim @has_no_chains()
  claim every name, product in old @same_as {
    @stands_for(key_today(new_keys, name)) == @stands_for(key_today(new_keys, product))
  }

  // No shelf life is lost or lengthened, whether under its new key or in the product that has that
  // key among its names. But one that she had overruled, by joining its name, stays overruled.
  claim every name, days in old @shelf_lives {
    key = key_today(new_keys, name)
    is_within(@shelf_lives.get(key), days)
      and (was_joined(name, @stands_for(key), old @same_as, new_keys)
        or is_within(@shelf_lives.get(@stands_for(key)), days))
  }

  // Nor does any product get one that she didn't give for it.
  claim every key, days in @shelf_lives {
    any name, given in old @shelf_lives {
      given == days and @stands_for(key_today(new_keys, name)) == @stands_for(key)
    }
  }

  // What a name lent its product is still lent.
  claim every name, days in old @lent_shelf_lives {
    is_within(@lent_shelf_lives.get(key_today(new_keys, name)), days)
  }

  claim identical(@counts, old @counts)

  joined = replace(edit @same_as, Map())
  for name, product in joined {
    invariant @has_no_chains()
    invariant every done, its in joined {
      _rest.has(done)
        or @stands_for(key_today(new_keys, done)) == @stands_for(key_today(new_keys, its))
    }

    other = @stands_for(key_today(new_keys, name))
    key = @stands_for(key_today(new_keys, product))
    if other != key { redirect(edit @same_as, [other], key) }
  }

  saved = replace(edit @shelf_lives, Map())
  for name, days in saved {
    // Each shelf life that has been moved holds from then on, since the others can only shorten it.
    invariant every done, given in saved {
      moved = key_today(new_keys, done)
      _rest.has(done) or is_within(@shelf_lives.get(moved), given)
    }

    invariant every done, given in saved {
      its = @stands_for(key_today(new_keys, done))
      _rest.has(done)
        or was_joined(done, its, joined, new_keys)
        or is_within(@shelf_lives.get(its), given)
    }

    key = key_today(new_keys, name)
    product = @stands_for(key)
    @shelf_lives[key] = shorter(days, @shelf_lives.get(key))
    if not was_joined(name, product, joined, new_keys) {
      @shelf_lives[product] = shorter(days, @shelf_lives.get(product))
    }
  }

  lent = replace(edit @lent_shelf_lives, Map())
  for name, days in lent {
    key = key_today(new_keys, name)
    @lent_shelf_lives[key] = shorter(days, @lent_shelf_lives.get(key))
  }
}

// Whether she had made this name stand for the product that now has this key.
fn was_joined(name: Str, key: Str, same_as: Map<Text, Text>, new_keys: Map<Text, Text>) -> Bool {
  claim result
    == any joined, product in same_as { joined == name and key_today(new_keys, product) == key }

  same_as.get(name) is some(product) and key_today(new_keys, product) == key
}
