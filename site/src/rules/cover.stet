// Finds the cheapest way to spend at least a given sum.

// Returns the positions of the prices that add up to `target` or as little over it as possible, or
// none if all of them together fall short.
pub fn cheapest(prices: [Size], target: Size) -> List<Size>? {
  if target == 0 { return [] }

  // Each sum under the target that can be made, with the position of the price that first made it.
  var last_added = Map<Int, Size>()
  var best: (Int, Size)? = none
  for position, price in prices {
    for sum in [0] + last_added.keys() {
      total = sum + price
      if total < target {
        if not last_added.has(total) { last_added[total] = position }
      } else if best is not some((least, _)) or total < least {
        best = (total, position)
      }
    }

    if best is some((least, _)) and least == target { break }
  }

  (total, last) = try best
  var picked: List<Size> = [last], rest = total - prices[last]
  while rest > 0 {
    position = last_added.get(rest) else panic("each sum was made from a smaller one")
    picked.push(position)
    rest -= prices[position]
  }

  picked
}
