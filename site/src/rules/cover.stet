// Finds the cheapest way to spend at least a given sum.
part proofs/cover

// Up to `most` packs may be bought at this price.
pub data Offer { price: Size, most: Size }

// What the packs of the first `end` offers cost, given a count for each offer.
pub spec fn cost(offers: [Offer], counts: [Size], end: Int) -> Int {
  claim result >= 0

  if end <= 0 or end > offers.size or end > counts.size { return 0 }
  cost(offers, counts, end - 1) + counts[end - 1] * offers[end - 1].price
}

pub spec fn are_on_offer(offers: [Offer], counts: [Size]) -> Bool {
  counts.size == offers.size and every at in 0..offers.size { counts[at] <= offers[at].most }
}

pub spec fn reach(offers: [Offer], counts: [Size], target: Int) -> Bool {
  are_on_offer(offers, counts) and cost(offers, counts, offers.size) >= target
}

// A sum was first made by adding this many packs of the offer at `position` to a smaller sum.
data Step { position: Size, packs: Size }

// The sums that the offers so far can make, and the least of them that reaches the target. Those
// that are over the target are kept only if they were the least when they were found.
type Search { target: Size, steps: Map<Int, Step> = Map(), least: Int? = none }
  claim @target > 0
  claim if @least is some(least) { least >= @target and @steps.has(least) }
  claim every sum, _ in @steps {
    sum > 0 and (sum < @target or (@least is some(least) and least <= sum))
  }

// Returns how many packs of each offer add up to `target` or as little over it as possible, or none
// if all of them together fall short.
pub fn cheapest(offers: [Offer], target: Size) -> List<Size>? {
  claim if result is some(counts) { reach(offers, counts, target) }

  // If any packs on offer reach the target, there's an answer, and it costs no more than they do.
  claim every other: List<Size> {
    if reach(offers, other, target) {
      result is some(counts)
        and cost(offers, counts, offers.size) <= cost(offers, other, offers.size)
    }
  }

  if target == 0 { return List.filled(offers.size, Size(0)) }

  var search = Search { target }
  for position in 0..offers.size {
    // Whatever the offers so far can make, the search has made it or something better.
    invariant every other: List<Size> {
      if are_on_offer(offers, other) { search.covers(cost(offers, other, position)) }
    }

    search.add(offers, position)
  }

  search.packs_for(try search.least, offers)
}

// Adds each number of one offer's packs to each sum that fell short without it.
fn Search.add(edit self, offers: [Offer], position: Size) {
  proved require position < offers.size and @can_be_retraced(offers, position)
  claim @target == old @target and @can_be_retraced(offers, position + 1)
  claim every other: List<Size> {
    if are_on_offer(offers, other) and (old self).covers(cost(offers, other, position)) {
      @covers(cost(offers, other, position + 1))
    }
  }

  offer = offers[position]
  if offer.most == 0 or offer.price == 0 or @least == @target { return }

  short_sums = [0] + @steps.keys().filter(sum => sum < @target)

  // Packs beyond those that reach the target by themselves would only cost more.
  useful = min(offer.most, @target.ceil_div(offer.price))
  for packs in 1..useful + 1 {
    invariant every fewer in 0..packs {
      every sum in short_sums { @covers(sum + fewer * offer.price) }
    }

    invariant if old @least is some(before) { @least is some(least) and least <= before }

    @add_step(short_sums, Step { position, packs }, offers)

    if @least == @target { return }
  }

  prove every other: List<Size> {
    if are_on_offer(offers, other) and (old self).covers(cost(offers, other, position)) {
      @covers(cost(offers, other, position + 1))
    }
  } by {
    (sum, wanted) = (cost(offers, other, position), other[position])
    prove cost(offers, other, position + 1) == sum + wanted * offer.price
    if sum < @target {
      prove short_sums.has(sum)
      prove @covers(sum + min(wanted, useful) * offer.price)
    }
  }
}

fn Search.add_step(edit self, sums: [Int], step: Step, offers: [Offer]) {
  proved require step.position < offers.size and 0 < step.packs <= offers[step.position].most
  proved require offers[step.position].price > 0
  proved require @can_be_retraced(offers, step.position + 1)
  proved require every sum in sums { sum >= 0 and @was_made(sum, step.position) }
  claim @extends(old self) and @can_be_retraced(offers, step.position + 1)
  claim every sum in sums { @covers(sum + step.packs * offers[step.position].price) }

  added = step.packs * offers[step.position].price
  for sum in sums {
    total = sum + added
    if @steps.has(total) or (@least is some(least) and total > least) { continue }
    @steps[total] = step
    if total >= @target { @least = total }
  }
}

// Retraces the steps that made a sum.
fn Search.packs_for(self, sum: Int, offers: [Offer]) -> List<Size> {
  proved require @can_be_retraced(offers, offers.size) and @was_made(sum, offers.size)
  claim are_on_offer(offers, result) and cost(offers, result, offers.size) == sum

  var counts = List.filled(offers.size, Size(0)), rest = sum
  spec var end = offers.size
  while rest > 0 {
    invariant are_on_offer(offers, counts) and cost(offers, counts, offers.size) + rest == sum
    invariant 0 <= end <= offers.size and @was_made(rest, end)
    invariant every at in 0..end { counts[at] == 0 }

    step = @steps.get(rest) else panic("each sum was made from a smaller one")
    proof cost_of_change(offers, counts, step.position, step.packs, offers.size)
    spec end = step.position
    counts[step.position] = step.packs
    rest -= step.packs * offers[step.position].price
  }

  counts
}
