// Joining names so that they are one product, and parting them again.
part of corrections

pub fn Corrections.stands_for(self, name: Str) -> Text { @same_as.get(name) else name }

// A name keeps its own supply if the product that it stood for has left the history.
pub fn Corrections.renamed(self, purchases: [Purchase]) -> List<Purchase> {
  // Each purchase goes to the product that its name stands for, and nothing else about it changes.
  claim result.size == purchases.size
  claim every at, purchase in purchases {
    product = @stands_for(purchase.product)
    key = if purchases.any(it => it.product == product) { product } else { purchase.product }
    result[at] == Purchase { ..purchase, product: key, name: result[at].name }
  }

  names = products.names(purchases)
  purchases.map(purchase => {
    if @same_as.get(purchase.product) is some(product) and names.get(product) is some(name) {
      Purchase { ..purchase, product, name }
    } else {
      purchase
    }
  })
}

// Whether each joined name leads straight to its product, with no chain to follow.
internal spec fn Corrections.has_no_chains(self) -> Bool {
  every _, product in @same_as { @stands_for(product) == product }
}

// Makes `others` the other names of a product. Any names that those had come along with them.
pub fn Corrections.set_other_names(edit self, key: Str, others: [Text]) {
  // The names that she picked now stand for the product, those that she took off stand for
  // themselves, and other products keep their names.
  claim every name: Text {
    was = (old self).stands_for(name)
    is_joined = name == key or others.has(name) or (was != key and others.has(was))
    @stands_for(name) == if is_joined { key } else if was == key { name } else { was }
  }

  claim if (old self).has_no_chains() { @has_no_chains() }

  // Joining never lengthens a shelf life that's in force, or makes one up.
  spec joining = others.filter(name => (old self).stands_for(name) != key)
  spec names = joining + [key]
  spec takes_none_off = every name, product in old @same_as { product != key or others.has(name) }
  claim every name in names {
    (name == key and not takes_none_off)
      or is_within(@given_shelf_life(key), (old self).given_shelf_life(name))
  }

  spec only_joins = takes_none_off and (old self).has_no_chains()
  claim if only_joins {
    any name in names { @given_shelf_life(key) == (old self).given_shelf_life(name) }
  }

  // What she said of the product stands, unless a name that's new to it has a shelf life too.
  claim if only_joins
      and others.all(
        name => (old self).stands_for(name) == key or (old self).given_shelf_life(name) is none
      ) {
    @given_shelf_life(key) == (old self).given_shelf_life(key)
  }

  // Each name keeps its own shelf life, and has just that once it's by itself.
  claim every name: Text {
    @shelf_lives.get(name)
      == if names.has(name) {
        (old self).own_shelf_life(name)
      } else {
        (old @shelf_lives).get(name)
      }
  }

  claim every name: Text {
    @lent_shelf_lives.get(name)
      == if @same_as.has(name) { (old self).would_lend(name, joining) } else { none }
  }

  claim if others.is_empty() { @given_shelf_life(key) == (old self).own_shelf_life(key) }

  claim every name: Text {
    @counts.get(name)
      == if name == key or others.has(name) { none } else { (old @counts).get(name) }
  }

  new_names = others.filter(name => @stands_for(name) != key)
  var same_as = copy @same_as
  same_as.retain((name, product) => product != key and name != key)
  redirect(edit same_as, others, key)

  lent = @lent_once_joined(same_as, new_names)
  @shelf_lives = @shelf_lives_with_own(new_names + [Text(key)])
  @lent_shelf_lives = lent
  @same_as = same_as

  // The counts were of different supplies.
  @counts.retain((product, _) => product != key and not others.has(product))

  prove @own_shelf_life(key) == (old self).own_shelf_life(key)
  prove every name, days in @lent_shelf_lives {
    if only_joins and @same_as.get(name) == key {
      lender = if joining.has(name) { name } else { (old self).stands_for(name) }
      names.has(lender) and is_within((old self).given_shelf_life(lender), days)
    }
  }
}

// These names may stop standing for a product that has left the history, but keep its shelf life.
fn Corrections.shelf_lives_with_own(self, names: [Text]) -> Map<Text, ShelfLife> {
  claim every name: Text {
    result.get(name) == if names.has(name) { @own_shelf_life(name) } else { @shelf_lives.get(name) }
  }

  var shelf_lives = copy @shelf_lives
  for at, name in names {
    invariant every other: Text {
      shelf_lives.get(other)
        == if names[..at].has(other) { @own_shelf_life(other) } else { @shelf_lives.get(other) }
    }

    if @own_shelf_life(name) is some(days) { shelf_lives[name] = days }
  }

  shelf_lives
}

// Only the names that are still joined, in `same_as`, lend anything.
fn Corrections.lent_once_joined(
  self,
  same_as: Map<Text, Text>,
  new_names: [Text],
) -> Map<Text, ShelfLife> {
  claim every name: Text {
    result.get(name) == if same_as.has(name) { @would_lend(name, new_names) } else { none }
  }

  var lent = Map<Text, ShelfLife>()
  for name, _ in same_as {
    invariant every other: Text {
      is_done = same_as.has(other) and not _rest.has(other)
      lent.get(other) == if is_done { @would_lend(other, new_names) } else { none }
    }

    if @would_lend(name, new_names) is some(days) { lent[name] = days }
  }

  lent
}

// Returns what a name lends once `new_names` are joined to another product. If it comes along with
// one of them, and she had typed over its number, it lends the one that she typed.
fn Corrections.would_lend(self, name: Str, new_names: [Text]) -> ShelfLife? {
  if new_names.has(name) { return @own_shelf_life(name) }
  product = try @same_as.get(name)
  is_typed_over = @shelf_lives.has(name) and not @lent_shelf_lives.has(name)
  if is_typed_over and new_names.has(product) { return @shelf_lives.get(product) }
  @lent_shelf_lives.get(name)
}

// Merely joining a product to another and parting them changes neither's shelf life, whatever other
// names the first has. Nothing calls this, since it's here for its claim.
pub fn Corrections.parting_undoes_joining(self, key: Str, other: Str) -> Bool {
  proved require @has_no_chains() and other != key and @stands_for(other) != key
  proved require @same_as.all((_, product) => product != other)
  claim result

  names = @same_as.keys().filter(name => @stands_for(name) == key)
  prove every name: Text { names.has(name) == (@same_as.get(name) == key) }

  var after = copy self
  after.set_other_names(key, names + [Text(other)])
  spec joined = after
  prove joined.own_shelf_life(key) == @own_shelf_life(key)
  prove joined.shelf_lives.get(other) == @own_shelf_life(other)
  prove joined.lent_shelf_lives.get(other) == @own_shelf_life(other)
  prove every name in names {
    joined.stands_for(name) == key
      and (name == key or joined.lent_shelf_lives.get(name) == @lent_shelf_lives.get(name))
  }

  after.set_other_names(key, names)
  prove names.filter(name => joined.stands_for(name) != key).is_empty()
  prove every name: Text {
    after.lent_shelf_lives.get(name)
      == if after.same_as.has(name) { joined.lent_shelf_lives.get(name) } else { none }
  }

  prove after.stands_for(other) == other and after.shelf_lives.get(other) == @own_shelf_life(other)
  prove after.own_shelf_life(key) == @own_shelf_life(key)
  prove after.own_shelf_life(other) == @own_shelf_life(other)
  prove every name: Text {
    name == key or (after.stands_for(name) == key) == names.has(name)
  }

  prove every name: Text { name == other or after.stands_for(name) != other }
  prove after.given_shelf_life(other) == @given_shelf_life(other)
  proof no_longer_with_same_loans(self, after, key)
  proof no_longer_with_same_loans(after, self, key)

  after.given_shelf_life(key) == @given_shelf_life(key)
    and after.given_shelf_life(other) == @given_shelf_life(other)
}

proof fn no_longer_with_same_loans(first: Corrections, second: Corrections, key: Str) {
  require first.own_shelf_life(key) == second.own_shelf_life(key)
  require every name, days in second.lent_shelf_lives {
    name == key
      or second.same_as.get(name) != key
      or (first.same_as.get(name) == key and first.lent_shelf_lives.get(name) == days)
  }

  claim is_within(first.given_shelf_life(key), second.given_shelf_life(key))
}

// Makes these names, and any that stood for them, stand for `key`.
internal fn redirect(edit same_as: Map<Text, Text>, names: [Text], key: Str) {
  claim every name: Text {
    was = (old same_as).get(name)
    if names.has(name) or names.has(was else name) {
      same_as.get(name) == key
    } else {
      same_as.get(name) == was
    }
  }

  for _, edit product in same_as {
    if names.has(product) { product = key }
  }

  spec followed = same_as
  for at, name in names {
    invariant every other: Text {
      if names[..at].has(other) {
        same_as.get(other) == key
      } else {
        same_as.get(other) == followed.get(other)
      }
    }

    same_as[name] = key
  }
}
