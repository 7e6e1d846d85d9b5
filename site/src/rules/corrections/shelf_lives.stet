// The shelf lives that she has typed. There are three kinds:
// - A name's *own* shelf life is what she typed for it, and what it has whenever it's by itself.
// - When a name is joined to a product, its own shelf life is *lent* to that product. The loan ends
//   when she takes the name off or types a new number, so parting gives each its own back.
// - A product's *given* shelf life is the shortest of its own and those that it's lent. That's what
//   "Keeps for" shows and the basket goes by. If there's none, items.stet guesses one.
part of corrections

// A name is a product of its own again once the product that it stood for has left the history, but
// what she said of that product still holds for it.
fn Corrections.own_shelf_life(self, key: Str) -> ShelfLife? {
  spec own = @shelf_lives.get(key)
  spec joined = @shelf_lives.get(@stands_for(key))
  spec lent = @lent_shelf_lives.get(key)
  claim result == own or result == joined or result == lent
  claim is_within(result, own) and is_within(result, joined) and is_within(result, lent)

  var shortest = @shelf_lives.get(key)
  if @shelf_lives.get(@stands_for(key)) is some(days) { shortest = shorter(days, shortest) }
  if @lent_shelf_lives.get(key) is some(days) { shortest = shorter(days, shortest) }
  shortest
}

pub fn Corrections.given_shelf_life(self, key: Str) -> ShelfLife? {
  claim is_within(result, @own_shelf_life(key))
  claim every name, days in @lent_shelf_lives {
    @same_as.get(name) != key or is_within(result, days)
  }

  claim result == @own_shelf_life(key)
    or any name, days in @lent_shelf_lives { @same_as.get(name) == key and result == days }

  var shortest = @own_shelf_life(key)
  for name, days in @lent_shelf_lives {
    invariant shortest == @own_shelf_life(key)
      or any other, lent in @lent_shelf_lives { @same_as.get(other) == key and shortest == lent }

    if @same_as.get(name) == key { shortest = shorter(days, shortest) }
  }

  shortest
}

internal fn shorter(days: ShelfLife, other: ShelfLife?) -> ShelfLife { min(days, other else days) }

// Whether a shelf life is known and no longer than the limit, if there's a limit.
internal spec fn is_within(days: ShelfLife?, limit: ShelfLife?) -> Bool {
  limit is not some(most) or (days is some(known) and known <= most)
}

pub fn Corrections.set_shelf_life(edit self, key: Str, days: ShelfLife?) {
  claim @given_shelf_life(key) == days
  claim every other: Text {
    other == key
      or other == @stands_for(key)
      or @shelf_lives.get(other) == (old @shelf_lives).get(other)
  }

  claim identical(@counts, old @counts) and identical(@same_as, old @same_as)
  claim every name: Text {
    name == key
      or @same_as.get(name) == key
      or @lent_shelf_lives.get(name) == (old @lent_shelf_lives).get(name)
  }

  @lent_shelf_lives.retain((name, _) => name != key and @same_as.get(name) != key)
  product = @stands_for(key)
  if days is some(given) {
    @shelf_lives[key] = given
    @shelf_lives[product] = given
  } else {
    _ = @shelf_lives.swap_remove(key)
    _ = @shelf_lives.swap_remove(product)
  }
}
