fn singles(prices: [Size]) -> List<Offer> { prices.map(price => Offer { price, most: 1 }) }

expect cheapest(singles([900, 400, 350]), 700) == [0, 1, 1]
expect cheapest(singles([900, 400, 350]), 800) == [1, 0, 0]
expect cheapest(singles([400, 350]), 751) is none
expect cheapest([], 1) is none

type Most = Int where 0 <= it <= 2

test "it spends what the best of all combinations does" (drawn: List<(u8, Most)>, wanted: u16) {
  offers = drawn[..min(drawn.size, 9)].map(((price, most)) => Offer { price, most })
  target = Int(wanted) % 600

  var sums: List<Int> = [0]
  for offer in offers {
    sums = sums.flat_map(sum => List.filled_by(offer.most + 1, packs => sum + packs * offer.price))
  }

  best = sums.filter(sum => sum >= target).min()
  counts = cheapest(offers, target) else {
    expect best is none
    return
  }

  expect best == List.filled_by(offers.size, at => counts[at] * offers[at].price).sum()
  for at, offer in offers { expect counts[at] <= offer.most }
}

test "a great many packs on offer take no longer than those that could help" {
  offers = [0, 700].map(price => Offer { price, most: 1_000_000_000_000 })
  expect cheapest(offers, 8_000) == [0, 12]
}
