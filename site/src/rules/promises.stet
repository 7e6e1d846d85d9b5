// The page's promises, from the purchases that were read to the basket that's shown. Each follows
// from the claims of the steps in between, and is here so that no step can leave a gap.
import ./basket { Basket }
import ./calendar { Day }
import ./forecast { Timeline }
import ./household { Household }
import ./lines { Period }
import ./products { Product, Purchase }
import ./supply { is_used_up }

// These are the steps that state.stet takes. It keeps each as a live value, so that dragging the
// date doesn't estimate everything again.
pub fn basket_for(purchases: [Purchase], household: Household, today: Day, until: Day) -> Basket {
  spec joined = household.corrections.renamed(purchases)

  // Every purchase counts toward a line, and no product has two.
  claim every purchase in joined {
    result.lines.any(line => line.item.product.key == purchase.product)
  }

  claim result.lines.all_distinct(line => line.item.product.key)

  // A product that was bought on just one day is left out, unless she has chosen some of it.
  claim every line in result.lines {
    key = line.item.product.key
    is_one_day = every a in joined {
      every b in joined { a.product != key or b.product != key or a.day == b.day }
    }

    not is_one_day or household.choices.has(key) or line.quantity() == 0
  }

  // So is one that she paid for on just one day, however often the shop has given her some.
  claim every line in result.lines {
    key = line.item.product.key
    is_paid_once = any a in joined {
      a.product == key
        and a.price > 0
        and every b in joined { b.product != key or b.price <= 0 or a.day == b.day }
    }

    not is_paid_once or household.choices.has(key) or line.quantity() == 0
  }

  // Nor does recording it again change that, until a later order of it is pasted.
  claim every line in result.lines {
    key = line.item.product.key
    household.choices.has(key) or line.quantity() == 0 or has_two_days(key, joined)
  }

  // If she has said how long a product keeps, whatever is brought forward is finished by then.
  claim every line in result.lines {
    if line.spare + line.early > 0
        and household.corrections.given_shelf_life(line.item.product.key) is some(days) {
      fresh_days = Period { calendar: household.calendar, today, until }.fresh_days(days)
      line.item.outlook is :known(found)
        and is_used_up(found.supply, line.quantity() * line.pack.amount, fresh_days)
    }
  }

  // Unless she has said so, nothing is brought forward that is food under any of its names.
  claim every line in result.lines {
    product = line.item.product
    if line.spare + line.early > 0 and household.corrections.given_shelf_life(product.key) is none {
      not household.corrections.has_food_name(product, products.names(purchases))
    }
  }

  // The claims on Line are about her own dates, weeks away and spare days, and the totals about her
  // own terms.
  claim result.terms == household.terms and every line in result.lines {
    line.period
      == Period { calendar: household.calendar, today, until, spare_days: household.spare_days }
  }

  // Each line's estimate is from her own count and weeks away.
  spec her_timeline = Timeline {
    calendar: household.calendar,
    today,
    last_order: products.order_days(purchases).last() else today,
  }

  claim every line in result.lines {
    product = line.item.product
    line.item.outlook
      == forecast.estimate(product, household.corrections.counts.get(product.key), her_timeline)
  }

  // A quantity that she set by hand isn't ordered again after her next order.
  claim if household.chosen_after is some(day)
      and day != (products.last_pasted_day(purchases) else today) {
    result.lines.all(line => line.chosen is none)
  }

  claim household.brings_forward or result.lines.all(line => line.early == 0)

  last_order = products.order_days(purchases).last() else today
  timeline = Timeline { calendar: household.calendar, today, last_order }
  period = Period { calendar: household.calendar, today, until, spare_days: household.spare_days }
  items = household.corrections.items(purchases, timeline)
  plain = Basket {
    lines: basket.lines_for(
      items,
      period,
      household.current_choices(products.last_pasted_day(purchases) else today),
    ),
    terms: household.terms,
  }

  prove every line in plain.lines { items.has(line.item) }
  prove every item in items { knows_its_days(item.product, joined) } by {
    own_purchases_show_the_days(item.product, joined)
  }

  proof permutation_distinct(plain.lines.map(line => line.item), items, item => item.product.key)
  prove plain.lines.all_distinct(line => line.item.product.key)

  if household.brings_forward and plain.topped_up() is some(topped) { topped } else { plain }
}

// Whether a product has a pasted purchase that came on a later day than some other.
spec fn has_two_days(key: Str, all: [Purchase]) -> Bool {
  any later in all {
    later.product == key
      and not later.is_recorded()
      and all.any(it => it.product == key and it.day < later.day)
  }
}

// Whether a product counts as bought once if all of its purchases, or all that were paid for, are
// on one day.
spec fn knows_its_days(product: Product, all: [Purchase]) -> Bool {
  key = product.key
  is_one_day = every a in all {
    every b in all { a.product != key or b.product != key or a.day == b.day }
  }

  is_paid_once = any a in all {
    a.product == key
      and a.price > 0
      and every b in all { b.product != key or b.price <= 0 or a.day == b.day }
  }

  (product.is_bought_once() or not (is_one_day or is_paid_once))
    and (product.is_never_pasted()
      or products.are_one_occasion(product.basis)
      or has_two_days(key, all))
}

proof fn own_purchases_show_the_days(product: Product, all: [Purchase]) {
  require is_permutation(product.purchases, all.filter(it => it.product == product.key))
  claim knows_its_days(product, all)

  permutation_has_same_items(product.purchases, all.filter(it => it.product == product.key))
  prove every it in product.purchases { all.has(it) and it.product == product.key }
  prove every it in all { it.product != product.key or product.purchases.has(it) }
  if not product.is_never_pasted() and not products.are_one_occasion(product.basis) {
    (first, last) = (product.basis[0], product.latest_in_basis())
    prove first.day < last.day and all.has(first) and first.product == product.key
    prove any it in product.purchases { not it.is_recorded() and it.day >= last.day }
  }
}
