// Finds the cheapest way to spend at least a given sum.

// Up to `most` packs may be bought at this price.
pub data Offer { price: Size, most: Size }

// A sum was first made by adding this many packs of the offer at `position` to a smaller sum.
data Step { position: Size, packs: Size }

// The sums that the offers so far can make, and the least of them that reaches the target. Those
// that are over the target are kept only if they were the least when they were found.
type Search { target: Size, steps: Map<Int, Step> = Map(), least: Int? = none }

// Returns how many packs of each offer add up to `target` or as little over it as possible, or none
// if all of them together fall short.
pub fn cheapest(offers: [Offer], target: Size) -> List<Size>? {
  if target == 0 { return List.filled(offers.size, Size(0)) }

  var search = Search { target }
  for position, offer in offers { search.add(position, offer) }

  search.packs_for(try search.least, offers)
}

fn Search.add(edit self, position: Size, offer: Offer) {
  if offer.most == 0 or offer.price == 0 or @least == @target { return }

  short_sums = [0] + @steps.keys().filter(sum => sum < @target)

  // Packs beyond those that reach the target by themselves would only cost more.
  useful = min(offer.most, @target.ceil_div(offer.price))
  for packs in 1..useful + 1 {
    for sum in short_sums { @note(sum + packs * offer.price, Step { position, packs }) }

    if @least == @target { return }
  }
}

fn Search.note(edit self, sum: Int, step: Step) {
  if @steps.has(sum) or (@least is some(least) and sum > least) { return }
  @steps[sum] = step
  if sum >= @target { @least = sum }
}

// Retraces the steps that made a sum.
fn Search.packs_for(self, sum: Int, offers: [Offer]) -> List<Size> {
  var counts = List.filled(offers.size, Size(0)), rest = sum
  while rest > 0 {
    step = @steps.get(rest) else panic("each sum was made from a smaller one")
    counts[step.position] = step.packs
    rest -= step.packs * offers[step.position].price
  }

  counts
}
