// What the proof of `cheapest` knows about a search that is under way.
part of cover

// Whether this sum is accounted for: it has been made, or something at least as good has.
spec fn Search.covers(self, sum: Int) -> Bool {
  if @least is some(least) and (least == @target or least <= sum) { return true }
  sum == 0 or (sum < @target and @steps.has(sum))
}

// Whether this sum is nothing, or was made from the offers before `end`.
spec fn Search.was_made(self, sum: Int, end: Int) -> Bool {
  sum == 0 or (@steps.get(sum) is some(step) and step.position < end)
}

spec fn Search.leads_to(self, sum: Int, step: Step, offers: [Offer]) -> Bool {
  offer = offers.get(step.position) else return false
  step.packs <= offer.most and @was_made(sum - step.packs * offer.price, step.position)
}

spec fn Search.can_be_retraced(self, offers: [Offer], end: Int) -> Bool {
  every sum, step in @steps { step.position < end and @leads_to(sum, step, offers) }
}

spec fn Search.extends(self, before: Search) -> Bool {
  @target == before.target
    and (every sum, step in before.steps { @steps.get(sum) == step })
    and (before.least is not some(was) or (@least is some(least) and least <= was))
}

proof fn cost_of_change(offers: [Offer], counts: [Size], at: Size, packs: Size, end: Int) {
  require counts.size == offers.size and at < offers.size and 0 <= end <= offers.size
  claim cost(offers, counts.with_item_at(at, packs), end)
    == cost(offers, counts, end)
      + if at < end { (packs - counts[at]) * offers[at].price } else { 0 }
}
