import ./fixtures { bought, grams, recorded }

fn amounts(sizes: [PackSize]) -> List<Amount> {
  product = Product("coffee", sizes.map(size => bought(0, size)))
  product.purchases.map(purchase => product.amount_of(purchase))
}

test "the sizes of a product are gathered in order of date" {
  found = gather([
    bought(9, grams(1000)),
    bought(5, grams(90), name: "soap"),
    bought(2, grams(250), packs: 3),
  ])
  expect found.map(product => product.key) == ["coffee", "soap"]
  expect found[0].purchases.map(purchase => found[0].amount_of(purchase)) == [750_000, 1_000_000]
}

test "two sizes in one order are still a product that was bought once" {
  expect Product("coffee", [bought(3, grams(250), packs: 2), bought(3, grams(500))])
    .is_bought_once()
  expect not Product("coffee", [bought(3, grams(250)), bought(4, grams(500))]).is_bought_once()
}

test "a pack with no size counts as a labeled one" {
  expect amounts([grams(250), sizes.unlabeled]) == [250_000, 250_000]
  expect Product("coffee", [bought(0, grams(250)), bought(9, sizes.unlabeled)]).has_assumed_size()
  expect not Product("coffee", [bought(0, grams(250)), bought(9, grams(9))]).has_assumed_size()
}

test "a count becomes a weight only if a multipack says what a piece weighs" {
  counted = PackSize { label: "24 pouches", unit: :item, amount: 24_000 }
  multipack = PackSize { label: "12 × 85 g", unit: :gram, amount: 1_020_000, piece: 85_000 }
  expect amounts([counted, multipack]) == [2_040_000, 1_020_000]
  expect amounts([counted, grams(250)]) == [250_000, 250_000]
}

expect order_days([bought(9, grams(1)), bought(2, grams(1)), bought(9, grams(2))]) == [2, 9]

test "recorded rolls aren't added to sheets" {
  sheets = PackSize { label: "100 sheets", unit: :item, amount: 100_000, noun: :sheets }
  rolls = PackSize { label: "2 rolls", unit: :item, amount: 2_000, noun: :rolls }
  product = Product("wrap", [bought(0, sheets), recorded(9, rolls)])
  expect product.purchases.map(it => product.amount_of(it)) == [100_000, 100_000]
  expect product.has_assumed_size()
}
