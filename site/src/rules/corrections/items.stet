// Makes an item of each product, from its purchases and what she has said about it.
part of corrections

pub fn Corrections.items(self, purchases: [Purchase], timeline: Timeline) -> List<Item> {
  // Each product is one item, with the purchases of all of its names and no others.
  spec joined = @renamed(purchases)
  claim result.all_distinct(item => item.product.key)
  claim every purchase in joined { result.any(item => item.product.key == purchase.product) }
  claim every item in result {
    is_permutation(item.product.purchases, joined.filter(it => it.product == item.product.key))
  }

  // Each item keeps for as long as she said. Only if she hasn't said is that guessed.
  claim every item in result {
    match @given_shelf_life(item.product.key) {
      some(days) => item.shelf_life == days
      none => item.shelf_life == @guessed_shelf_life(item.product, products.names(purchases))
    }
  }

  claim every item in result {
    item.is_unconfirmed_food
      == (@given_shelf_life(item.product.key) is none
        and @has_food_name(item.product, products.names(purchases)))
  }

  // Each is estimated from its own count.
  claim every item in result {
    item.outlook == forecast.estimate(item.product, @counts.get(item.product.key), timeline)
  }

  names = products.names(purchases)
  gathered = products.gather(@renamed(purchases))
  var items = List<Item>()
  for at, product in gathered {
    invariant items.size == at and every i in 0..at { items[i].product == gathered[i] }

    is_unconfirmed = @given_shelf_life(product.key) is none and @is_food(product, names)
    count = @counts.get(product.key)
    items.push(Item(product, count, @shelf_life(product, names), is_unconfirmed, timeline))
  }

  items
}

// `names` has the name of each product in the history, by its key before any were joined.
pub fn Corrections.guessed_shelf_life(
  self,
  product: Product,
  names: Map<Text, Text>,
) -> ShelfLife? {
  joined = @same_as.keys().filter(key => @stands_for(key) == product.key)
  kinds.shelf_life(product.name(), joined.filter_map(key => Text(try names.get(key))))
}

// Household goods that are joined to a food count as food.
pub spec fn Corrections.has_food_name(self, product: Product, names: Map<Text, Text>) -> Bool {
  opaque

  kinds.is_food(product.name())
    or any other, name in names { @same_as.get(other) == product.key and kinds.is_food(name) }
}

pub fn Corrections.is_food(self, product: Product, names: Map<Text, Text>) -> Bool {
  claim result == @has_food_name(product, names)

  kinds.is_food(product.name()) or @same_as.any((other, key) => {
    key == product.key and names.get(other) is some(name) and kinds.is_food(name)
  })
}

fn Corrections.shelf_life(self, product: Product, names: Map<Text, Text>) -> ShelfLife? {
  if @given_shelf_life(product.key) is some(days) {
    days
  } else {
    @guessed_shelf_life(product, names)
  }
}
