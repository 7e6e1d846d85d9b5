// What the customer knows better than her history does, and the items that the two make together.
import json { Json }
import ../reading/kinds
import ./calendar { Day }
import ./forecast { Count, Timeline }
import ./lines { Item, ShelfLife }
import ./products { Product, Purchase }
import ./sizes { Amount, PackSize }

// The maps are keyed by product.
pub data Corrections {
  counts: Map<Text, Count> = Map(),
  shelf_lives: Map<Text, ShelfLife> = Map(),
  // The product that each of these is another name for.
  same_as: Map<Text, Text> = Map(),
  // The shelf life that each joined name lends its product, until she takes the name off or types
  // over that. An earlier version saved the shortest as the product's own, and that stands.
  lent_shelf_lives: Map<Text, ShelfLife> = Map(),
}

Corrections is Json

// The amount is in the units of the size `like`.
pub fn Corrections.count(
  edit self,
  product: Product,
  amount: Amount,
  like: PackSize,
  today: Day,
  presses: Int,
) {
  // The count includes all that's been recorded, and today's order if one is already pasted.
  claim @counts.get(product.key) is some(it)
    and (it.day, it.amount, it.scale) == (today, amount, like.unit.scale)
    and (it.noun, it.presses) == (some(like.noun), presses)
    and it.includes_days_order
      == product.purchases.any(purchase => purchase.day == today and not purchase.is_recorded())
  claim every other: Text {
    other == product.key or @counts.get(other) == (old @counts).get(other)
  }

  @counts[product.key] = Count {
    day: today,
    amount,
    scale: like.unit.scale,
    noun: like.noun,
    includes_days_order: product.purchases.any(it => it.day == today and not it.is_recorded()),
    presses,
  }
}

// A name is a product of its own again once the product that it stood for has left the history, but
// what she said of that product still holds for it.
fn Corrections.own_shelf_life(self, key: Str) -> ShelfLife? {
  spec own = @shelf_lives.get(key)
  spec joined = @shelf_lives.get(@stands_for(key))
  spec lent = @lent_shelf_lives.get(key)
  claim result == own or result == joined or result == lent
  claim is_within(result, own) and is_within(result, joined) and is_within(result, lent)

  given = shorter(@shelf_lives.get(key), @shelf_lives.get(@stands_for(key)))
  shorter(given, @lent_shelf_lives.get(key))
}

// A product goes by the shortest of its own shelf life and those that its other names lend it.
pub fn Corrections.given_shelf_life(self, key: Str) -> ShelfLife? {
  claim is_within(result, @own_shelf_life(key))
  claim every name, days in @lent_shelf_lives {
    @same_as.get(name) != key or is_within(result, days)
  }

  claim result == @own_shelf_life(key)
    or any name, days in @lent_shelf_lives { @same_as.get(name) == key and result == days }

  var shortest = @own_shelf_life(key)
  for name, days in @lent_shelf_lives {
    invariant shortest == @own_shelf_life(key)
      or any other, lent in @lent_shelf_lives { @same_as.get(other) == key and shortest == lent }

    if @same_as.get(name) == key { shortest = shorter(shortest, days) }
  }

  shortest
}

fn shorter(first: ShelfLife?, second: ShelfLife?) -> ShelfLife? {
  days = first else return second
  min(days, second else days)
}

// Whether a shelf life is known and no longer than the limit, if there's a limit.
spec fn is_within(days: ShelfLife?, limit: ShelfLife?) -> Bool {
  limit is not some(most) or (days is some(known) and known <= most)
}

pub fn Corrections.set_shelf_life(edit self, key: Str, days: ShelfLife?) {
  claim @given_shelf_life(key) == days
  claim every other: Text {
    other == key
      or other == @stands_for(key)
      or @shelf_lives.get(other) == (old @shelf_lives).get(other)
  }

  claim identical(@counts, old @counts) and identical(@same_as, old @same_as)
  claim every name: Text {
    name == key
      or @same_as.get(name) == key
      or @lent_shelf_lives.get(name) == (old @lent_shelf_lives).get(name)
  }

  @lent_shelf_lives.retain((name, _) => name != key and @same_as.get(name) != key)
  product = @stands_for(key)
  if days is some(given) {
    @shelf_lives[key] = given
    @shelf_lives[product] = given
  } else {
    _ = @shelf_lives.swap_remove(key)
    _ = @shelf_lives.swap_remove(product)
  }
}

// `names` has the name of each product in the history, by its key before any were joined.
pub fn Corrections.guessed_shelf_life(
  self,
  product: Product,
  names: Map<Text, Text>,
) -> ShelfLife? {
  joined = @same_as.keys().filter(key => @stands_for(key) == product.key)
  kinds.shelf_life(product.name(), joined.filter_map(key => Text(try names.get(key))))
}

// Household goods that are joined to a food count as food.
pub spec fn Corrections.has_food_name(self, product: Product, names: Map<Text, Text>) -> Bool {
  opaque

  kinds.is_food(product.name())
    or any other, name in names { @same_as.get(other) == product.key and kinds.is_food(name) }
}

pub fn Corrections.is_food(self, product: Product, names: Map<Text, Text>) -> Bool {
  claim result == @has_food_name(product, names)

  kinds.is_food(product.name()) or @same_as.any((other, key) => {
    key == product.key and names.get(other) is some(name) and kinds.is_food(name)
  })
}

fn Corrections.shelf_life(self, product: Product, names: Map<Text, Text>) -> ShelfLife? {
  if @given_shelf_life(product.key) is some(days) {
    days
  } else {
    @guessed_shelf_life(product, names)
  }
}

// Whether each joined name leads straight to its product, with no chain to follow.
spec fn Corrections.has_no_chains(self) -> Bool {
  every _, product in @same_as { @stands_for(product) == product }
}

// Makes `others` the other names of a product. Any names that those had come along with them.
pub fn Corrections.set_other_names(edit self, key: Str, others: [Text]) {
  // The names that she picked now stand for the product, those that she took off stand for
  // themselves, and other products keep their names.
  claim every name: Text {
    was = (old self).stands_for(name)
    is_joined = name == key or others.has(name) or (was != key and others.has(was))
    @stands_for(name) == if is_joined { key } else if was == key { name } else { was }
  }

  claim if (old self).has_no_chains() { @has_no_chains() }

  // Joining never lengthens a shelf life that's in force, or makes one up.
  spec joining = others.filter(name => (old self).stands_for(name) != key)
  spec names = joining + [key]
  spec takes_none_off = every name, product in old @same_as { product != key or others.has(name) }
  claim every name in names {
    (name == key and not takes_none_off)
      or is_within(@given_shelf_life(key), (old self).given_shelf_life(name))
  }

  spec only_joins = takes_none_off and (old self).has_no_chains()
  claim if only_joins {
    any name in names { @given_shelf_life(key) == (old self).given_shelf_life(name) }
  }

  // What she said of the product stands, unless a name that's new to it has a shelf life too.
  claim if only_joins
      and others.all(
        name => (old self).stands_for(name) == key or (old self).given_shelf_life(name) is none
      ) {
    @given_shelf_life(key) == (old self).given_shelf_life(key)
  }

  // Each name keeps its own shelf life, and has just that once it's by itself.
  claim every name: Text {
    @shelf_lives.get(name)
      == if names.has(name) {
        (old self).own_shelf_life(name)
      } else {
        (old @shelf_lives).get(name)
      }
  }

  claim every name: Text {
    @lent_shelf_lives.get(name)
      == if @same_as.has(name) { (old self).would_lend(name, joining) } else { none }
  }

  claim if others.is_empty() { @given_shelf_life(key) == (old self).own_shelf_life(key) }

  claim every name: Text {
    @counts.get(name)
      == if name == key or others.has(name) { none } else { (old @counts).get(name) }
  }

  new_names = others.filter(name => @stands_for(name) != key)
  var same_as = copy @same_as
  same_as.retain((name, product) => product != key and name != key)
  redirect(edit same_as, others, key)

  lent = @lent_once_joined(same_as, new_names)
  @shelf_lives = @shelf_lives_with_own(new_names + [Text(key)])
  @lent_shelf_lives = lent
  @same_as = same_as

  // The counts were of different supplies.
  @counts.retain((product, _) => product != key and not others.has(product))

  prove @own_shelf_life(key) == (old self).own_shelf_life(key)
  prove every name, days in @lent_shelf_lives {
    if only_joins and @same_as.get(name) == key {
      lender = if joining.has(name) { name } else { (old self).stands_for(name) }
      names.has(lender) and is_within((old self).given_shelf_life(lender), days)
    }
  }
}

// These names may stop standing for a product that has left the history, but keep its shelf life.
fn Corrections.shelf_lives_with_own(self, names: [Text]) -> Map<Text, ShelfLife> {
  claim every name: Text {
    result.get(name) == if names.has(name) { @own_shelf_life(name) } else { @shelf_lives.get(name) }
  }

  var shelf_lives = copy @shelf_lives
  for at, name in names {
    invariant every other: Text {
      shelf_lives.get(other)
        == if names[..at].has(other) { @own_shelf_life(other) } else { @shelf_lives.get(other) }
    }

    if @own_shelf_life(name) is some(days) { shelf_lives[name] = days }
  }

  shelf_lives
}

// Only the names that are still joined, in `same_as`, lend anything.
fn Corrections.lent_once_joined(
  self,
  same_as: Map<Text, Text>,
  new_names: [Text],
) -> Map<Text, ShelfLife> {
  claim every name: Text {
    result.get(name) == if same_as.has(name) { @would_lend(name, new_names) } else { none }
  }

  var lent = Map<Text, ShelfLife>()
  for name, _ in same_as {
    invariant every other: Text {
      is_done = same_as.has(other) and not _rest.has(other)
      lent.get(other) == if is_done { @would_lend(other, new_names) } else { none }
    }

    if @would_lend(name, new_names) is some(days) { lent[name] = days }
  }

  lent
}

// Returns what a name lends once `new_names` are joined to another product. If it comes along with
// one of them, and she had typed over its number, it lends the one that she typed.
fn Corrections.would_lend(self, name: Str, new_names: [Text]) -> ShelfLife? {
  if new_names.has(name) { return @own_shelf_life(name) }
  product = try @same_as.get(name)
  is_typed_over = @shelf_lives.has(name) and not @lent_shelf_lives.has(name)
  if is_typed_over and new_names.has(product) { return @shelf_lives.get(product) }
  @lent_shelf_lives.get(name)
}

// Merely joining a product to another and parting them changes neither's shelf life, whatever other
// names the first has. Nothing calls this, since it's here for its claim.
pub fn Corrections.parting_undoes_joining(self, key: Str, other: Str) -> Bool {
  proved require @has_no_chains() and other != key and @stands_for(other) != key
  proved require @same_as.all((_, product) => product != other)
  claim result

  names = @same_as.keys().filter(name => @stands_for(name) == key)
  prove every name: Text { names.has(name) == (@same_as.get(name) == key) }

  var after = copy self
  after.set_other_names(key, names + [Text(other)])
  spec joined = after
  prove joined.own_shelf_life(key) == @own_shelf_life(key)
  prove joined.shelf_lives.get(other) == @own_shelf_life(other)
  prove joined.lent_shelf_lives.get(other) == @own_shelf_life(other)
  prove every name in names {
    joined.stands_for(name) == key
      and (name == key or joined.lent_shelf_lives.get(name) == @lent_shelf_lives.get(name))
  }

  after.set_other_names(key, names)
  prove names.filter(name => joined.stands_for(name) != key).is_empty()
  prove every name: Text {
    after.lent_shelf_lives.get(name)
      == if after.same_as.has(name) { joined.lent_shelf_lives.get(name) } else { none }
  }

  prove after.stands_for(other) == other and after.shelf_lives.get(other) == @own_shelf_life(other)
  prove after.own_shelf_life(key) == @own_shelf_life(key)
  prove after.own_shelf_life(other) == @own_shelf_life(other)
  prove every name: Text {
    name == key or (after.stands_for(name) == key) == names.has(name)
  }

  prove every name: Text { name == other or after.stands_for(name) != other }
  prove after.given_shelf_life(other) == @given_shelf_life(other)
  proof no_longer_with_same_loans(self, after, key)
  proof no_longer_with_same_loans(after, self, key)

  after.given_shelf_life(key) == @given_shelf_life(key)
    and after.given_shelf_life(other) == @given_shelf_life(other)
}

proof fn no_longer_with_same_loans(first: Corrections, second: Corrections, key: Str) {
  require first.own_shelf_life(key) == second.own_shelf_life(key)
  require every name, days in second.lent_shelf_lives {
    name == key
      or second.same_as.get(name) != key
      or (first.same_as.get(name) == key and first.lent_shelf_lives.get(name) == days)
  }

  claim is_within(first.given_shelf_life(key), second.given_shelf_life(key))
}

// Makes these names, and any that stood for them, stand for `key`.
fn redirect(edit same_as: Map<Text, Text>, names: [Text], key: Str) {
  claim every name: Text {
    was = (old same_as).get(name)
    if names.has(name) or names.has(was else name) {
      same_as.get(name) == key
    } else {
      same_as.get(name) == was
    }
  }

  for _, edit product in same_as {
    if names.has(product) { product = key }
  }

  spec followed = same_as
  for at, name in names {
    invariant every other: Text {
      if names[..at].has(other) {
        same_as.get(other) == key
      } else {
        same_as.get(other) == followed.get(other)
      }
    }

    same_as[name] = key
  }
}

// An earlier version of the page left some sizes in a product's key, as in "olive oil 1 ltr". Such
// a key has all the words of the next one, and others from the label, in the label's order.
fn had_key(purchase: Purchase, words: [Str]) -> Bool {
  product = purchase.former_product else purchase.product
  if not product.split(' ').list().all(word => words.has(word)) { return false }
  var matched = 0
  for word in kinds.plain_words(purchase.label) {
    if matched < words.size and words[matched] == word { matched += 1 }
  }

  matched == words.size
}

// Returns today's key for each outdated one that has a shelf life or another name.
pub fn Corrections.outdated_keys(self, purchases: [Purchase]) -> Map<Text, Text> {
  // Only a key that has left the history is moved, and only to one that's in it.
  claim every outdated, key in result {
    not purchases.any(it => it.product == outdated) and purchases.any(it => it.product == key)
  }

  names = products.names(purchases)
  var found = Map<Text, Text>()
  for key in @shelf_lives.keys() + @same_as.keys() + @same_as.values() {
    if names.has(key) { continue }
    words = key.split(' ').list()
    purchase = purchases.first_where(it => it.former_product == key)
      else purchases.first_where(it => had_key(it, words))
      else continue
    found[key] = purchase.product
  }

  found
}

fn key_today(new_keys: Map<Text, Text>, name: Str) -> Text {
  claim if new_keys.has(name) { new_keys.get(name) == result } else { result == name }

  new_keys.get(name) else name
}

// As when names are joined, the shortest shelf life holds, and counts don't carry over.
pub fn Corrections.rekey(edit self, new_keys: Map<Text, Text>) {
  // Names that she joined are still one product.
  claim @has_no_chains()
  claim every name, product in old @same_as {
    @stands_for(key_today(new_keys, name)) == @stands_for(key_today(new_keys, product))
  }

  // No shelf life is lost or lengthened, whether under its new key or in the product that has that
  // key among its names. But one that she had overruled, by joining its name, stays overruled.
  claim every name, days in old @shelf_lives {
    key = key_today(new_keys, name)
    is_within(@shelf_lives.get(key), days)
      and (was_joined(name, @stands_for(key), old @same_as, new_keys)
        or is_within(@shelf_lives.get(@stands_for(key)), days))
  }

  // Nor does any product get one that she didn't give for it.
  claim every key, days in @shelf_lives {
    any name, given in old @shelf_lives {
      given == days and @stands_for(key_today(new_keys, name)) == @stands_for(key)
    }
  }

  // What a name lent its product is still lent.
  claim every name, days in old @lent_shelf_lives {
    is_within(@lent_shelf_lives.get(key_today(new_keys, name)), days)
  }

  claim identical(@counts, old @counts)

  joined = replace(edit @same_as, Map())
  for name, product in joined {
    invariant @has_no_chains()
    invariant every done, its in joined {
      _rest.has(done)
        or @stands_for(key_today(new_keys, done)) == @stands_for(key_today(new_keys, its))
    }

    other = @stands_for(key_today(new_keys, name))
    key = @stands_for(key_today(new_keys, product))
    if other != key { redirect(edit @same_as, [other], key) }
  }

  saved = replace(edit @shelf_lives, Map())
  for name, days in saved {
    // Each shelf life that has been moved holds from then on, since the others can only shorten it.
    invariant every done, given in saved {
      moved = key_today(new_keys, done)
      _rest.has(done) or is_within(@shelf_lives.get(moved), given)
    }

    invariant every done, given in saved {
      its = @stands_for(key_today(new_keys, done))
      _rest.has(done)
        or was_joined(done, its, joined, new_keys)
        or is_within(@shelf_lives.get(its), given)
    }

    key = key_today(new_keys, name)
    product = @stands_for(key)
    shorten(edit @shelf_lives, key, days)
    if not was_joined(name, product, joined, new_keys) { shorten(edit @shelf_lives, product, days) }
  }

  lent = replace(edit @lent_shelf_lives, Map())
  for name, days in lent {
    shorten(edit @lent_shelf_lives, key_today(new_keys, name), days)
  }
}

// Whether she had made this name stand for the product that now has this key.
fn was_joined(name: Str, key: Str, same_as: Map<Text, Text>, new_keys: Map<Text, Text>) -> Bool {
  claim result
    == any joined, product in same_as { joined == name and key_today(new_keys, product) == key }

  same_as.get(name) is some(product) and key_today(new_keys, product) == key
}

fn shorten(edit shelf_lives: Map<Text, ShelfLife>, key: Str, days: ShelfLife) {
  shelf_lives[key] = min(days, shelf_lives.get(key) else days)
}

pub fn Corrections.stands_for(self, name: Str) -> Text { @same_as.get(name) else name }

// A name keeps its own supply if the product that it stood for has left the history.
pub fn Corrections.renamed(self, purchases: [Purchase]) -> List<Purchase> {
  // Each purchase goes to the product that its name stands for, and nothing else about it changes.
  claim result.size == purchases.size
  claim every at, purchase in purchases {
    product = @stands_for(purchase.product)
    key = if purchases.any(it => it.product == product) { product } else { purchase.product }
    result[at] == Purchase { ..purchase, product: key, name: result[at].name }
  }

  names = products.names(purchases)
  purchases.map(purchase => {
    if @same_as.get(purchase.product) is some(product) and names.get(product) is some(name) {
      Purchase { ..purchase, product, name }
    } else {
      purchase
    }
  })
}

pub fn Corrections.items(self, purchases: [Purchase], timeline: Timeline) -> List<Item> {
  // Each product is one item, with the purchases of all of its names and no others.
  spec joined = @renamed(purchases)
  claim result.all_distinct(item => item.product.key)
  claim every purchase in joined { result.any(item => item.product.key == purchase.product) }
  claim every item in result {
    is_permutation(item.product.purchases, joined.filter(it => it.product == item.product.key))
  }

  // Each item keeps for as long as she said. Only if she hasn't said is that guessed.
  claim every item in result {
    match @given_shelf_life(item.product.key) {
      some(days) => item.shelf_life == days
      none => item.shelf_life == @guessed_shelf_life(item.product, products.names(purchases))
    }
  }

  claim every item in result {
    item.is_unconfirmed_food
      == (@given_shelf_life(item.product.key) is none
        and @has_food_name(item.product, products.names(purchases)))
  }

  // Each is estimated from its own count.
  claim every item in result {
    item.outlook == forecast.estimate(item.product, @counts.get(item.product.key), timeline)
  }

  names = products.names(purchases)
  gathered = products.gather(@renamed(purchases))
  var items = List<Item>()
  for at, product in gathered {
    invariant items.size == at and every i in 0..at { items[i].product == gathered[i] }

    is_unconfirmed = @given_shelf_life(product.key) is none and @is_food(product, names)
    count = @counts.get(product.key)
    items.push(Item(product, count, @shelf_life(product, names), is_unconfirmed, timeline))
  }

  items
}
