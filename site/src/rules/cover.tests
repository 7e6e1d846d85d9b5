expect cheapest([900, 400, 350], 700)?.sorted() == [1, 2]
expect cheapest([900, 400, 350], 800) == [0]
expect cheapest([400, 350], 751) is none
expect cheapest([], 1) is none

test "it spends what the best of all combinations does" (cents: List<u8>, wanted: u16) {
  prices = cents[..min(cents.size, 9)].map(price => Size(price))
  target = Int(wanted) % 600

  var sums: List<Int> = [0]
  for price in prices { sums += sums.map(sum => sum + price) }

  found = cheapest(prices, target)
  expect found?.sum(position => prices[position]) == sums.filter(sum => sum >= target).min()
  if found is some(picked) { expect Set.of(picked).size == picked.size }
}
