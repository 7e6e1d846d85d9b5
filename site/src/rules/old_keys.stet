// What she said about a product is saved under its key, and earlier versions of the page made some
// keys differently. They left in a size, a price or a "Qty 2", as in "olive oil 1 ltr". This finds
// today's key for such a one, and moves its shelf life and its joined names there.
import ../reading/entries
import ../reading/kinds
import ../reading/labels
import ./corrections { Corrections, is_within, redirect, shorter }
import ./products { Purchase }

// What a purchase keeps of its line, only so that its old keys can be recognized.
pub type Clues {
  // All the words that an earlier version could have put in the key.
  label: Text,
  // The key that the line had while its "Qty 2" was taken for part of the name.
  key_with_quantity: Text?,
}

pub fn Clues.new(label: Str) -> Clues { Clues { label, key_with_quantity: none } }

// A pasted line may have had a "Qty 2" in its label.
pub fn Clues.of_line(label: Str, label_with_quantity: Str?) -> Clues {
  whole = label_with_quantity else return Clues(label)
  key = labels.read(whole).map(it => entries.product_key(kinds.plain_words(it.name)))
  Clues { label: whole, key_with_quantity: key }
}

// An old key has all the words of the next one, and others from the label, in the label's order.
fn had_key(purchase: Purchase, words: [Str]) -> Bool {
  clues = purchase.old_key_clues
  product = clues.key_with_quantity else purchase.product
  if not product.split(' ').list().all(word => words.has(word)) { return false }
  var matched = 0
  for word in kinds.plain_words(clues.label) {
    if matched < words.size and words[matched] == word { matched += 1 }
  }

  matched == words.size
}

// Returns today's key for each outdated one that has a shelf life or another name.
pub fn outdated_keys(corrections: Corrections, purchases: [Purchase]) -> Map<Text, Text> {
  // Only a key that has left the history is moved, and only to one that's in it.
  claim every outdated, key in result {
    not purchases.any(it => it.product == outdated) and purchases.any(it => it.product == key)
  }

  names = products.names(purchases)
  var found = Map<Text, Text>()
  for key in corrections.shelf_lives.keys()
      + corrections.same_as.keys()
      + corrections.same_as.values() {
    if names.has(key) { continue }
    words = key.split(' ').list()
    purchase = purchases.first_where(it => it.old_key_clues.key_with_quantity == key)
      else purchases.first_where(it => had_key(it, words))
      else continue
    found[key] = purchase.product
  }

  found
}

fn key_today(new_keys: Map<Text, Text>, name: Str) -> Text {
  claim if new_keys.has(name) { new_keys.get(name) == result } else { result == name }

  new_keys.get(name) else name
}

// As when names are joined, the shortest shelf life holds, and counts don't carry over.
pub fn rekey(edit corrections: Corrections, new_keys: Map<Text, Text>) {
  // Names that she joined are still one product.
  claim corrections.has_no_chains()
  claim every name, product in old corrections.same_as {
    corrections.stands_for(key_today(new_keys, name))
      == corrections.stands_for(key_today(new_keys, product))
  }

  // No shelf life is lost or lengthened, whether under its new key or in the product that has that
  // key among its names. But one that she had overruled, by joining its name, stays overruled.
  claim every name, days in old corrections.shelf_lives {
    key = key_today(new_keys, name)
    is_within(corrections.shelf_lives.get(key), days)
      and (was_joined(name, corrections.stands_for(key), old corrections.same_as, new_keys)
        or is_within(corrections.shelf_lives.get(corrections.stands_for(key)), days))
  }

  // Nor does any product get one that she didn't give for it.
  claim every key, days in corrections.shelf_lives {
    any name, given in old corrections.shelf_lives {
      given == days
        and corrections.stands_for(key_today(new_keys, name)) == corrections.stands_for(key)
    }
  }

  // What a name lent its product is still lent.
  claim every name, days in old corrections.lent_shelf_lives {
    is_within(corrections.lent_shelf_lives.get(key_today(new_keys, name)), days)
  }

  claim identical(corrections.counts, old corrections.counts)

  joined = replace(edit corrections.same_as, Map())
  for name, product in joined {
    invariant corrections.has_no_chains()
    invariant every done, its in joined {
      _rest.has(done)
        or corrections.stands_for(key_today(new_keys, done))
          == corrections.stands_for(key_today(new_keys, its))
    }

    other = corrections.stands_for(key_today(new_keys, name))
    key = corrections.stands_for(key_today(new_keys, product))
    if other != key { redirect(edit corrections.same_as, [other], key) }
  }

  saved = replace(edit corrections.shelf_lives, Map())
  for name, days in saved {
    // Each shelf life that has been moved holds from then on, since the others can only shorten it.
    invariant every done, given in saved {
      moved = key_today(new_keys, done)
      _rest.has(done) or is_within(corrections.shelf_lives.get(moved), given)
    }

    invariant every done, given in saved {
      its = corrections.stands_for(key_today(new_keys, done))
      _rest.has(done)
        or was_joined(done, its, joined, new_keys)
        or is_within(corrections.shelf_lives.get(its), given)
    }

    key = key_today(new_keys, name)
    product = corrections.stands_for(key)
    corrections.shelf_lives[key] = shorter(days, corrections.shelf_lives.get(key))
    if not was_joined(name, product, joined, new_keys) {
      corrections.shelf_lives[product] = shorter(days, corrections.shelf_lives.get(product))
    }
  }

  lent = replace(edit corrections.lent_shelf_lives, Map())
  for name, days in lent {
    key = key_today(new_keys, name)
    corrections.lent_shelf_lives[key] = shorter(days, corrections.lent_shelf_lives.get(key))
  }
}

// Whether she had made this name stand for the product that now has this key.
fn was_joined(name: Str, key: Str, same_as: Map<Text, Text>, new_keys: Map<Text, Text>) -> Bool {
  claim result
    == any joined, product in same_as { joined == name and key_today(new_keys, product) == key }

  same_as.get(name) is some(product) and key_today(new_keys, product) == key
}
