// The whole order: its lines, what it costs, and how it can earn free delivery.
import json { Json }
import ./cover { Offer }
import ./lines { Choice, Item, Line, Period, Trust }
import ./products { Money }

pub type Charge = Money where 0 <= it <= 500, "Enter an amount from 0 to 500."

// The shop charges `fee` for delivery, unless the goods come to `free_from` or more.
pub data Terms { fee: Charge = 6.95, free_from: Charge = 80 }
Terms is Json

// Every product has a line, even if it has no packs.
pub data Basket { lines: List<Line>, terms: Terms }

// What runs out first comes first, so a later date adds lines at the bottom.
pub fn lines_for(items: [Item], period: Period, choices: Map<Text, Choice>) -> List<Line> {
  claim is_permutation(result.map(line => line.item), items)
  claim every line in result { line.period == period and line.early == 0 }

  // A quantity is set by hand only if she set it for that product.
  claim every line in result {
    line.chosen is none
      or (choices.get(line.item.product.key) is some(choice) and choice.packs == line.chosen)
  }

  unsorted = items.map(item => Line(item, period, choices.get(item.product.key) else Choice {}))
  spec in_order_given = unsorted
  sorted = unsorted.sorted_by(line => line.runs_out(0) else Int.max_value())
  prove identical(in_order_given.map(line => line.item), items)
  sorted
}

// What the goods come to, in cents.
spec fn Basket.cents(self) -> Int { @lines.sum(line => line.cents()) }

// The fee is owed if anything at all is ordered, and the goods fall short of free delivery.
spec fn Basket.fee_cents(self) -> Int {
  is_owed = @lines.any(line => line.quantity() > 0) and @cents() < @terms.free_from.units
  if is_owed { @terms.fee.units } else { 0 }
}

pub fn Basket.packs(self) -> Int {
  claim result == @lines.sum(line => line.quantity())
  claim (result == 0) == @lines.all(line => line.quantity() == 0)

  @lines.sum(line => line.packs())
}

pub fn Basket.goods(self) -> Money {
  claim result.units == @cents()

  @lines.sum(line => line.cost())
}

pub fn Basket.early_cost(self) -> Money {
  claim result.units == @lines.sum(line => line.early * line.pack.price.units)

  @lines.sum(line => line.pack.price * line.early)
}

pub fn Basket.delivery(self) -> Money {
  claim result.units == @fee_cents()

  if @packs() == 0 or @goods() >= @terms.free_from { 0 } else { @terms.fee }
}

pub fn Basket.total(self) -> Money {
  claim result.units == @cents() + @fee_cents()

  // She never pays for an empty basket, or pays more than the goods once they earn free delivery.
  claim if @lines.is_empty() { result == 0 }
  claim if @cents() >= @terms.free_from.units { result.units == @cents() }

  @goods() + @delivery()
}

// A plan has a number of packs to buy early for each line.
spec fn Basket.allows(self, plan: [Size], trust: Trust) -> Bool {
  plan.size == @lines.size and every i, line in @lines { line.may_buy_early(plan[i], trust) }
}

// What a plan's packs cost on the first `end` lines, in cents.
spec fn plan_cents(lines: [Line], plan: [Size], end: Int) -> Int {
  if end <= 0 or end > lines.size or end > plan.size { return 0 }
  plan_cents(lines, plan, end - 1) + plan[end - 1] * lines[end - 1].pack.price.units
}

spec fn Basket.saves_fee(self, plan: [Size], trust: Trust) -> Bool {
  @fee_cents() > 0
    and @allows(plan, trust)
    and @cents() + plan_cents(@lines, plan, @lines.size) >= @terms.free_from.units
}

fn Basket.cheapest_plan(self, trust: Trust) -> List<Size>? {
  claim if result is some(plan) { @saves_fee(plan, trust) }
  claim every other: List<Size> {
    if @saves_fee(other, trust) {
      result is some(plan)
        and plan_cents(@lines, plan, @lines.size) <= plan_cents(@lines, other, @lines.size)
    }
  }

  if @delivery() == 0 { return none }

  offers = @lines.map(line => {
    Offer { price: line.pack.price.units, most: line.early_limit(trust) }
  })

  prove every plan: List<Size> {
    @allows(plan, trust) == cover.are_on_offer(offers, plan)
      and plan_cents(@lines, plan, @lines.size) == cover.cost(offers, plan, offers.size)
  }

  cover.cheapest(offers, (@terms.free_from - @goods()).units)
}

// Returns the basket with the cheapest set of early packs that makes delivery free.
// Returns none if there is no fee to save, or too little that may be bought early.
pub fn Basket.topped_up(self) -> Basket? {
  require @lines.all(line => line.early == 0)

  // She is never made to buy early for nothing.
  claim if result is some(topped) { @cents() < @terms.free_from.units <= topped.cents() }
  claim if result is some(topped) { @fee_cents() > 0 and topped.fee_cents() == 0 }

  // If there's a fee, and any plan would save it, she's offered one that costs no more.
  claim every plan: List<Size> {
    if @saves_fee(plan, :no_food_guesses) {
      result is some(topped) and topped.cents() <= @cents() + plan_cents(@lines, plan, @lines.size)
    }
  }

  // Nothing else about the basket changes.
  claim if result is some(topped) {
    topped.terms == @terms and topped.lines.size == @lines.size and every i, line in topped.lines {
      line.is_like(@lines[i]) and @lines[i].may_buy_early(line.early, :no_food_guesses)
    }
  }

  counts = try @cheapest_plan(:no_food_guesses)

  var topped = self
  for position, edit line in topped.lines { line.buy_early(counts[position]) }

  proof early_packs_add_their_cost(@lines, topped.lines, counts, @lines.size)
  topped
}

// The fee can be saved now, or only if some foods keep as long as they're guessed to, or not at
// all.
pub type TopUp = ready(Basket) | ask_about(List<Item>) | nothing

pub fn Basket.top_up(self) -> TopUp {
  require @lines.all(line => line.early == 0)

  // She is asked nothing if the fee can be saved without guessing about food.
  claim if result is :ready(topped) { @topped_up() == topped } else { @topped_up() is none }

  // Otherwise she's asked about just the guessed foods in the cheapest plan that trusts the
  // guesses.
  claim if result is :ask_about(foods) {
    @cheapest_plan(:all_guesses) is some(plan)
      and (every i, line in @lines {
        plan[i] == 0 or not line.item.is_unconfirmed_food or foods.has(line.item)
      })
      and every food in foods {
        any i, line in @lines { line.item == food and plan[i] > 0 }
      }
  }

  // There is something to ask, and it's never about household goods or what she has answered.
  claim if result is :ask_about(foods) {
    foods.size > 0 and foods.all(food => food.is_unconfirmed_food and food.shelf_life is not none)
  }

  claim if result is :nothing {
    every plan: List<Size> { not @saves_fee(plan, :all_guesses) }
  }

  if @topped_up() is some(topped) { return :ready(topped) }
  plan = @cheapest_plan(:all_guesses) else return :nothing

  var foods = List<Item>()
  for position, line in @lines {
    if plan[position] > 0 and line.item.is_unconfirmed_food { foods.push(line.item) }
  }

  :ask_about(foods)
}

proof fn early_packs_add_their_cost(plain: [Line], topped: [Line], plan: [Size], end: Int) {
  require topped.size == plain.size and plan.size == plain.size and 0 <= end <= plain.size
  require every i, line in topped {
    line.is_like(plain[i]) and plain[i].early == 0 and line.early == plan[i]
  }

  claim topped[..end].sum(line => line.cents())
    == plain[..end].sum(line => line.cents()) + plan_cents(plain, plan, end)

  if end > 0 { early_packs_add_their_cost(plain, topped, plan, end - 1) }
}
