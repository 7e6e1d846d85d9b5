// One product's line in the basket. The rules for what the page may add by itself are claims on
// Line, so that no other file can make a line that breaks them.
import json { Json }
import ./calendar { Calendar, Day }
import ./forecast { Count, Outlook, Timeline }
import ./products { Money, Pack, Product, Purchase }
import ./supply { Supply, is_used_up, lasts }

// Goods count as long-lasting if they keep for at least this many days.
pub const long_lasting_days = 60

// A pack is bought early only if it would be opened within this many more days at home.
const look_ahead_days = 60

// The number of days for which a product keeps once it is delivered.
pub type ShelfLife = Int where 1 <= it <= 3_650, "Enter from 1 to 3,650 days."

// The number of days at home that the basket should last beyond the next delivery.
pub type SpareDays = Int where 0 <= it <= 14, "Enter a whole number from 0 to 14."

// All that is known about a product, whichever date the basket is for.
pub type Item {
  pub readonly product: Product,
  pub readonly outlook: Outlook,
  pub readonly shelf_life: ShelfLife?,
  // Whether it's food, and she hasn't said how long it keeps. A guess is then only for warnings.
  pub readonly is_unconfirmed_food: Bool,
  // The sizes that she paid for in recent orders, with the latest first.
  pub readonly packs: List<Pack>,
}
  claim if @product.is_bought_once() { @outlook is :unknown(_) }
  claim @packs.size > 0

spec fn is_last_of_its_size(pack: Pack, purchases: [Purchase], product: Product) -> Bool {
  any at, purchase in purchases {
    (pack.size, pack.price) == (purchase.size, purchase.price)
      and pack.amount == product.held_by(purchase.size)
      and every later in at + 1..purchases.size { purchases[later].size.label != pack.size.label }
  }
}

pub fn Item.new(
  product: Product,
  count: Count?,
  shelf_life: ShelfLife?,
  is_unconfirmed_food: Bool,
  timeline: Timeline,
) -> Item {
  claim result.product == product and result.shelf_life == shelf_life
  claim result.is_unconfirmed_food == is_unconfirmed_food
  claim result.outlook == forecast.estimate(product, count, timeline)

  // Each recent size is offered once, with what it holds and the price that was last paid for it.
  spec recent = forecast.recent_purchases(product)
  spec paid = products.without_gifts(recent)
  claim result.packs.all_distinct(pack => pack.size.label)
  claim every purchase in paid {
    result.packs.any(pack => pack.size.label == purchase.size.label)
  }

  claim every pack in result.packs { is_last_of_its_size(pack, paid, product) }

  // She isn't told that she can have for nothing what she has been paying for.
  claim if recent.any(it => it.price > 0) { result.packs.all(pack => pack.price > 0) }

  var packs = List<Pack>()
  for purchase in reverse products.without_gifts(forecast.recent_purchases(product)) {
    if not packs.any(pack => pack.size.label == purchase.size.label) {
      packs.push(product.pack_of(purchase))
    }
  }

  outlook = forecast.estimate(product, count, timeline)
  Item { product, outlook, shelf_life, is_unconfirmed_food, packs }
}

// Returns the label of each recent size that had to be counted as the product's reference.
pub fn Item.assumed_sizes(self) -> List<Text> {
  spec recent = forecast.stocked_purchases(@product)
  claim every label: Text {
    result.has(label) == recent.any(it => it.size.label == label and @product.assumes(it.size))
  }

  // She is told of any pack that added something other than what its label or its pieces hold.
  claim every it in recent {
    result.has(it.size.label)
      or (it.size.measured_like(@product.reference) is some(amount)
        and @product.held_by(it.size) == max(1, amount))
  }

  var labels = List<Text>()
  for purchase in forecast.stocked_purchases(@product) {
    if @product.assumes(purchase.size) and not labels.has(purchase.size.label) {
      labels.push(purchase.size.label)
    }
  }

  labels
}

pub fn Item.supply(self) -> Supply? {
  claim match @outlook {
    :known(found) => result == found.supply
    :unknown(_) => result is none
  }

  if @outlook is :known(found) { found.supply } else { none }
}

// The basket arrives `today`, and has to last until the next delivery arrives on `until`.
pub data Period { calendar: Calendar, today: Day, until: Day, spare_days: SpareDays = 0 }

pub fn Period.home_days(self) -> Size {
  claim result == range_list(@today, @until).count(day => @calendar.is_home(day))

  @calendar.home_days(@today, @until)
}

// Spare days are days at home, so a week away after the next delivery uses up none.
pub fn Period.days_with_spare(self) -> Size { @home_days() + @spare_days }

// Returns the day after the last that the basket has to last for.
fn Period.end(self) -> Int {
  if @spare_days == 0 { @until } else { @calendar.first_day_without(@until, @spare_days - 1) + 1 }
}

// Counts the days at home before something that arrives today expires. It also ages while nobody is
// there to use it.
pub fn Period.fresh_days(self, shelf_life: ShelfLife) -> Size {
  claim result == range_list(@today, @today + shelf_life).count(day => @calendar.is_home(day))

  @calendar.home_days(@today, @today + shelf_life)
}

// What the customer has set by hand for one product. `size` is a pack's label.
pub data Choice { size: Text? = none, packs: Size? = none }
Choice is Json

pub type Line {
  pub readonly item: Item,
  pub readonly period: Period,
  pub readonly pack: Pack,
  pub readonly needed: Size,
  // Packs that are brought forward to last through the spare days.
  pub readonly spare: Size = 0,
  // Packs that are brought forward to earn free delivery.
  pub readonly early: Size = 0,
  // A quantity that was set by hand, in place of the other three.
  pub readonly chosen: Size?,
}
  claim @item.packs.has(@pack)
  // A product that was bought only once is in the basket only if she put it there.
  claim if @item.product.is_bought_once() { @needed == 0 and @spare == 0 and @early == 0 }
  // The packs that are needed last until the next delivery, and one fewer wouldn't.
  claim if @item.supply() is some(at_home) {
    days = @period.home_days()
    lasts(at_home, @needed * @pack.amount, days)
      and (@needed == 0 or not lasts(at_home, (@needed - 1) * @pack.amount, days))
  } else {
    @needed == 0
  }
  // Spare packs are added only for spare days, and one fewer wouldn't last through those.
  claim if @period.spare_days == 0 { @spare == 0 }
  claim @spare == 0
    or (@item.supply() is some(at_home)
      and not lasts(
        at_home,
        (@needed + @spare - 1) * @pack.amount,
        @period.home_days() + @period.spare_days,
      ))
  // What she has just ordered isn't asked for again in a smaller size.
  claim if @needed == 0
      and @item.supply() is some(at_home)
      and @item.shelf_life is some(shelf_life) {
        @spare == 0
          or not @item.has_recorded_too_large(
            at_home,
            @period.today,
            @period.fresh_days(shelf_life),
          )
      }
  // If anything is brought forward, spare or early, what is at home and the whole line are expected
  // to be finished before the line expires. Only long-lasting goods are bought early.
  claim @spare + @early == 0
    or (@item.supply() is some(at_home)
      and @item.shelf_life is some(shelf_life)
      and (@early == 0 or shelf_life >= long_lasting_days)
      and is_used_up(
        at_home,
        (@needed + @spare + @early) * @pack.amount,
        @period.fresh_days(shelf_life),
      ))
  claim @spare + @early == 0 or @chosen is none
  // Food is brought forward only on a shelf life that she gave.
  claim @spare + @early == 0 or not @item.is_unconfirmed_food

fn Item.packs_to_last(self, pack: Pack, days: Size) -> Size {
  at_home = @supply() else return 0
  at_home.packs_to_last(pack.amount, days)
}

// Unless she has picked a size, the line takes the one that lasts the period for the least money.
pub fn Line.new(item: Item, period: Period, choice: Choice) -> Line {
  claim identical(result.item, item) and result.period == period
  claim result.chosen is none or result.chosen == choice.packs
  claim result.early == 0

  // What she picked is used, for as long as its size is on offer.
  claim if choice.size is none { result.chosen == choice.packs }
  claim if item.packs.any(pack => choice.size == pack.size.label) {
    choice.size == result.pack.size.label and result.chosen == choice.packs
  }

  claim if item.supply() is some(at_home) { result.has_its_spare(at_home) }

  days = period.home_days()
  cheapest = item.packs.min_by(pack => pack.price * item.packs_to_last(pack, days))
    else panic("a product has been bought in some size")
  pack = item.packs.first_where(pack => choice.size == pack.size.label) else cheapest

  // A quantity means nothing once the size that it was set for has left the history.
  chosen = if choice.size is none or choice.size == pack.size.label { choice.packs } else { none }
  var line = Line { item, period, pack, needed: item.packs_to_last(pack, days), chosen }
  line.spare = line.spare_allowed()
  line
}

// Whether another pack of a size that she recorded today wouldn't be finished in time.
spec fn Item.has_recorded_too_large(self, at_home: Supply, today: Day, fresh_days: Int) -> Bool {
  any it in @product.recorded_since {
    it.day == today and not is_used_up(at_home, @product.held_by(it.size), fresh_days)
  }
}

// Whether a line lasts through the spare days, or else a rule keeps its next spare pack out.
spec fn Line.has_its_spare(self, at_home: Supply) -> Bool {
  days = @period.home_days() + @period.spare_days
  if lasts(at_home, (@needed + @spare) * @pack.amount, days) { return true }
  shelf_life = @item.shelf_life else return true
  fresh_days = @period.fresh_days(shelf_life)
  @chosen is not none
    or @item.is_unconfirmed_food
    or not is_used_up(at_home, (@needed + @spare + 1) * @pack.amount, fresh_days)
    or (@needed == 0 and @item.has_recorded_too_large(at_home, @period.today, fresh_days))
}

// Spare days only add spare packs. The size, what's needed and what she set by hand stay the same.
pub proof fn spare_days_only_add(item: Item, period: Period, choice: Choice) {
  claim if Line(item, period, choice) returns line
      and Line(item, Period { ..period, spare_days: 0 }, choice) returns plain {
    (line.pack, line.needed, line.chosen) == (plain.pack, plain.needed, plain.chosen)
      and line.quantity() == plain.quantity() + line.spare
  }
}

// Returns how many packs it takes, on top of those that are needed, to last through the spare days.
pub fn Line.spare_wanted(self) -> Size {
  @item.packs_to_last(@pack, @period.days_with_spare()) - @needed
}

// Spare packs are brought forward, so she gets only those that are known to keep.
fn Line.spare_allowed(self) -> Size {
  wanted = @spare_wanted()
  if wanted == 0 or @chosen is not none or @item.is_unconfirmed_food { return 0 }
  keep = @packs_that_keep() else return 0
  if @has_ordered_all_that_keeps() { return 0 }
  min(wanted, max(0, keep - @needed))
}

// Whether no more is needed, and another pack of a size that she recorded today wouldn't keep. The
// line may have a smaller size by now, and asking for that would refill the basket that she
// ordered.
fn Line.has_ordered_all_that_keeps(self) -> Bool {
  claim if @item.supply() is some(at_home) and @item.shelf_life is some(shelf_life) {
    result
      == (@needed == 0
        and @item.has_recorded_too_large(at_home, @period.today, @period.fresh_days(shelf_life)))
  }

  at_home = @item.supply() else return false
  shelf_life = @item.shelf_life else return false
  product = @item.product
  @needed == 0 and product.recorded_since.any(it => {
    it.day == @period.today
      and at_home.packs_used_up(product.amount_in(it.size), @period.fresh_days(shelf_life)) == 0
  })
}

pub fn Line.key(self) -> Str { @item.product.key }

pub fn Line.name(self) -> Str { @item.product.name() }

pub fn Line.packs(self) -> Size {
  claim if @item.product.is_bought_once() { result == (@chosen else 0) }
  claim if @chosen is some(packs) { result == packs } else { result == @needed + @spare + @early }

  @chosen else (@needed + @spare + @early)
}

pub fn Line.cost(self) -> Money {
  claim result.units == @cents()

  @pack.price * @packs()
}

pub spec fn Line.quantity(self) -> Int {
  if @chosen is some(packs) { packs } else { @needed + @spare + @early }
}

pub spec fn Line.cents(self) -> Int { @quantity() * @pack.price.units }

// Returns the first day at home without the product, if this many packs were bought.
pub fn Line.runs_out(self, packs: Size) -> Day? {
  at_home = try @item.supply()
  days = at_home.pace.days_from(at_home.left + packs * @pack.amount)
  @period.calendar.first_day_without(@period.today, days)
}

// Returns the most packs that would be finished before they expire, or none if that isn't known.
pub fn Line.packs_that_keep(self) -> Size? {
  claim if @item.supply() is some(at_home) and @item.shelf_life is some(shelf_life) {
    result is some(keep) and every packs: Size {
      packs == 0
        or (packs <= keep)
          == is_used_up(at_home, packs * @pack.amount, @period.fresh_days(shelf_life))
    }
  } else {
    result is none
  }

  at_home = try @item.supply()
  at_home.packs_used_up(@pack.amount, @period.fresh_days(try @item.shelf_life))
}

// Returns the day on which what's at home expires, if the basket counts on it after that. She has
// seen what she counted, so that isn't doubted.
pub fn Line.home_expiry(self) -> Day? {
  :known(found) = @item.outlook else return none
  expiry = @item.product.latest().day + try @item.shelf_life
  is_relied_on = found.supply.left > 0 and expiry < min(try @runs_out(0), @period.end())
  if is_relied_on and not found.is_counted { expiry } else { none }
}

// Nothing is bought early on a guess about food. Those are trusted only to find what to ask her.
pub type Trust = no_food_guesses | all_guesses

// Whether this many packs may be bought early. They have to be finished before they expire, and the
// last of them has to be opened soon.
pub spec fn Line.may_buy_early(self, packs: Int, trust: Trust) -> Bool {
  if packs == 0 { return true }
  at_home = @item.supply() else return false
  shelf_life = @item.shelf_life else return false
  @chosen is none
    and (trust == :all_guesses or not @item.is_unconfirmed_food)
    and shelf_life >= long_lasting_days
    and is_used_up(
      at_home,
      (@needed + @spare + packs) * @pack.amount,
      @period.fresh_days(shelf_life),
    )
    and not lasts(
      at_home,
      (@needed + @spare + packs - 1) * @pack.amount,
      @period.home_days() + look_ahead_days,
    )
}

// Returns how many packs may be bought early, on top of those that are needed or spare.
pub fn Line.early_limit(self, trust: Trust) -> Size {
  claim every packs: Size { @may_buy_early(packs, trust) == (packs <= result) }

  at_home = @item.supply() else return 0
  shelf_life = @item.shelf_life else return 0
  if @chosen is not none or shelf_life < long_lasting_days { return 0 }
  if @item.is_unconfirmed_food and trust == :no_food_guesses { return 0 }

  due_soon = at_home.packs_to_last(@pack.amount, @period.home_days() + look_ahead_days)
  prove every packs: Size {
    lasts(at_home, packs * @pack.amount, @period.home_days() + look_ahead_days)
      == (packs >= due_soon)
  }

  max(0, min(due_soon, @packs_that_keep() else 0) - @needed - @spare)
}

// Whether two lines differ only in what's bought early.
pub spec fn Line.is_like(self, other: Line) -> Bool {
  (@item, @period, @pack, @needed, @spare, @chosen)
    == (other.item, other.period, other.pack, other.needed, other.spare, other.chosen)
}

pub fn Line.buy_early(edit self, packs: Size) {
  claim identical(self, Line { ..old self, early: @early })
  claim @early == min(packs, (old self).early_limit(:no_food_guesses))

  @early = min(packs, @early_limit(:no_food_guesses))
}

// Once a suggested line is recorded and at home, its product asks for no more, in whichever size.
pub proof fn recording_leaves_no_spare(ordered: Line, was: Supply, line: Line, now: Supply) {
  require ordered.chosen is none and ordered.item.supply() == was and ordered.has_its_spare(was)
  require line.period == ordered.period and line.item.supply() == now
  require line.item.shelf_life == ordered.item.shelf_life
  require line.item.is_unconfirmed_food == ordered.item.is_unconfirmed_food
  require now.pace == was.pace and now.left == was.left + ordered.quantity() * ordered.pack.amount

  // What was recorded before is still there, and so is this line's size.
  require every it in ordered.item.product.recorded_since {
    line.item.product.recorded_since.has(it)
      and line.item.product.held_by(it.size) == ordered.item.product.held_by(it.size)
  }

  require any it in line.item.product.recorded_since {
    it.day == line.period.today and line.item.product.held_by(it.size) == ordered.pack.amount
  }

  claim line.needed == 0 and line.spare == 0

  prove lasts(now, 0, line.period.home_days())
  prove line.needed == 0

  if line.spare > 0 and line.item.shelf_life is some(shelf_life) {
    (period, amount) = (line.period, ordered.pack.amount)
    (days, fresh_days) = (period.home_days() + period.spare_days, period.fresh_days(shelf_life))
    prove not lasts(now, 0, days)
    prove not lasts(was, (ordered.needed + ordered.spare) * amount, days)
    prove not line.item.has_recorded_too_large(now, period.today, fresh_days)
    prove is_used_up(now, amount, fresh_days)
    prove is_used_up(was, (ordered.needed + ordered.spare + 1) * amount, fresh_days)

    prove not ordered.item.has_recorded_too_large(was, period.today, fresh_days)
  }
}
