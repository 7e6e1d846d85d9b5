// The orders that she recorded by pressing "I ordered this".
import json { Json }
import ./basket { Basket }
import ./calendar { Day }
import ./corrections { Corrections }
import ./lines { Line }
import ./old_keys { Clues }
import ./products { Money, Purchase }
import ./sizes { PackSize }

// The shop's copy of an order may be dated up to this many days after she recorded it.
const max_days_to_copy = 6

pub data RecordedLine {
  product: Text,
  name: Text,
  size: PackSize,
  packs: Size,
  price: Money,
  // The press that recorded it. A day's order can come from several, with a count between them.
  press: Int,
} where packs > 0

RecordedLine is Json

pub data RecordedOrder {
  // The press that began it.
  key id: Int,
  day: Day,
  lines: List<RecordedLine>,
  // Whether that day's order had already been pasted, and so can't be the shop's copy of this one.
  follows_days_order: Bool = false,
  // The days of the pasted orders for which she chose "Keep both".
  kept_with: List<Day> = [],
}

RecordedOrder is Json

pub data Records { orders: List<RecordedOrder> = [], presses: Int = 0 }
Records is Json

spec fn RecordedLine.is_of(self, line: Line) -> Bool {
  (@product, @size, @price) == (line.item.product.key, line.pack.size, line.pack.price)
    and @packs == line.quantity()
}

fn recorded_line(line: Line, press: Int) -> RecordedLine {
  require line.packs() > 0
  claim result.is_of(line) and result.press == press

  RecordedLine {
    product: line.key(),
    name: line.name(),
    size: line.pack.size,
    packs: line.packs(),
    price: line.pack.price,
    press,
  }
}

pub fn Records.add(
  edit self,
  basket: Basket,
  pasted: [Purchase],
  corrections: Corrections,
  today: Day,
) {
  // The basket's lines, and no others, are added to one order of today. No other order changes.
  spec wanted = basket.lines.filter(line => line.packs() > 0)
  claim if wanted.is_empty() {
    identical(self, old self)
  } else {
    @presses == old @presses + 1 and any at, order in @orders {
      before = (old @orders).get(at)?.lines else []
      order.day == today
        and order.lines == before + wanted.map(line => recorded_line(line, @presses))
        and (order.follows_days_order or not pasted.any(it => it.day == today))
        and @orders.size == max((old @orders).size, at + 1)
        and every other, was in old @orders { other == at or @orders[other] == was }
    }
  }

  press = @presses + 1
  lines = basket.lines.filter(line => line.packs() > 0).map(line => recorded_line(line, press))
  if lines.is_empty() { return }

  @presses = press
  follows_days_order = pasted.any(it => it.day == today)
  if @orders.find_last_where(order => order.day == today) is some(at)
      and @replaced_on(pasted, corrections)[at] is none {
    edit order = @orders[at]
    order.lines += lines
    order.follows_days_order = order.follows_days_order or follows_days_order
  } else {
    @orders.push(RecordedOrder { id: press, day: today, lines, follows_days_order })
  }
}

pub fn Records.remove(edit self, id: Int) { @orders.retain(order => order.id != id) }

pub fn Records.set_kept(edit self, id: Int, pasted_day: Day, is_kept: Bool) {
  for edit order in @orders {
    if order.id != id { continue }
    order.kept_with.retain(day => day != pasted_day)
    if is_kept { order.kept_with.push(pasted_day) }
  }
}

fn Records.is_kept(self, pasted_day: Day) -> Bool {
  @orders.any(order => order.kept_with.has(pasted_day))
}

// Returns each product that was pasted, under its joined name, with each day that it was bought on.
fn products_by_day(pasted: [Purchase], corrections: Corrections) -> Set<(Day, Text)> {
  claim every pair: (Day, Text) {
    result.has(pair)
      == pasted.any(it => it.day == pair.0 and corrections.stands_for(it.product) == pair.1)
  }

  Set.of(pasted.map(it => (it.day, corrections.stands_for(it.product))))
}

// Whether the pasted order of this day could be the shop's copy of a recorded one.
fn RecordedOrder.matches(
  self,
  day: Day,
  bought: Set<(Day, Text)>,
  corrections: Corrections,
) -> Bool {
  claim if result {
    @day <= day <= @day + 6 and (day > @day or not @follows_days_order)
  }

  if not 0 <= day - @day <= max_days_to_copy or (day == @day and @follows_days_order) {
    return false
  }

  own = Set.of(@lines.map(line => corrections.stands_for(line.product))).keys()
  2 * own.count(product => bought.has((day, product))) >= own.size
}

// Returns, for each recorded order, the day of the pasted one that replaces it.
pub fn Records.replaced_on(self, pasted: [Purchase], corrections: Corrections) -> List<Day?> {
  claim result.size == @orders.size

  // Only a pasted order that matches replaces one, and it replaces no other.
  spec has = products_by_day(pasted, corrections)
  claim every at, order in @orders {
    result[at] is not some(day)
      or (pasted.any(it => it.day == day)
        and not @is_kept(day)
        and order.matches(day, has, corrections))
  }

  claim every at in 0..result.size {
    every other in 0..at { result[at] is none or result[at] != result[other] }
  }

  // If it matches one that no older pasted order replaced, it replaces that or a later one.
  claim every it in pasted {
    every at, order in @orders {
      if not @is_kept(it.day)
          and order.matches(it.day, has, corrections)
          and (result[at] else it.day) >= it.day {
        any other, later in @orders {
          result[other] == it.day and (later.day, other) >= (order.day, at)
        }
      }
    }
  }

  var replaced = List<Day?>.filled(@orders.size, none)
  if @orders.is_empty() { return replaced }

  bought = products_by_day(pasted, corrections)
  days = products.order_days(pasted)
  for done, day in days {
    invariant every at, order in @orders {
      replaced[at] is not some(earlier)
        or (days[..done].has(earlier)
          and not @is_kept(earlier)
          and order.matches(earlier, bought, corrections))
    }

    invariant every earlier in days[..done] {
      every at, order in @orders {
        if not @is_kept(earlier)
            and order.matches(earlier, bought, corrections)
            and (replaced[at] else earlier) >= earlier {
          any other, later in @orders {
            replaced[other] == earlier and (later.day, other) >= (order.day, at)
          }
        }
      }
    }

    if @is_kept(day) { continue }
    var latest: Int? = none
    for at, order in @orders {
      invariant if latest is some(best) {
        0 <= best < at
          and replaced[best] is none
          and @orders[best].matches(day, bought, corrections)
      }

      invariant every other in 0..at {
        if replaced[other] is none and @orders[other].matches(day, bought, corrections) {
          latest is some(best) and (@orders[best].day, best) >= (@orders[other].day, other)
        }
      }

      if replaced[at] is not none or not order.matches(day, bought, corrections) { continue }
      if latest is not some(best) or @orders[best].day <= order.day { latest = at }
    }

    if latest is some(at) { replaced[at] = day }
  }

  replaced
}

// Returns an order's lines as they're shown: under their joined names, and added up where they
// differ only in their press. `names` has the name of each product in the history, by its key.
pub fn RecordedOrder.goods(
  self,
  corrections: Corrections,
  names: Map<Text, Text>,
) -> List<RecordedLine> {
  var goods = Map<(Text, Text, Money), RecordedLine>()
  for line in @lines {
    joined = corrections.stands_for(line.product)
    product = if names.has(joined) { joined } else { line.product }
    alike = (product, line.size.label, line.price)
    packs = line.packs + (goods.get(alike)?.packs else 0)
    goods[alike] = RecordedLine { ..line, product, name: names.get(product) else line.name, packs }
  }

  goods.values()
}

fn RecordedLine.purchase(self, day: Day) -> Purchase {
  claim result.day == day and result.source == :recorded(@press)
  claim (result.product, result.size, result.packs, result.price)
    == (@product, @size, @packs, @price)

  Purchase {
    day,
    product: @product,
    name: @name,
    size: @size,
    packs: @packs,
    price: @price,
    source: :recorded(@press),
    old_key_clues: Clues("{@name} {@size.label}"),
  }
}

// The lines of those of the first `end` orders that aren't replaced.
spec fn Records.standing_lines(self, replaced: [Day?], today: Day, end: Int) -> [Purchase] {
  order = @orders.get(end - 1) else return []
  before = @standing_lines(replaced, today, end - 1)
  if replaced.get(end - 1) is some(some(_)) or order.day > today { return before }
  before + order.lines.map(line => line.purchase(order.day))
}

spec fn RecordedOrder.has_press(self, press: Int) -> Bool {
  press == @id or @lines.any(line => line.press == press)
}

// Returns the last press that recorded a product, or the order's first if only the copy has it.
fn RecordedOrder.press_for(self, product: Str, corrections: Corrections) -> Int {
  claim @has_press(result)

  key = corrections.stands_for(product)
  @lines.last_where(line => corrections.stands_for(line.product) == key)?.press else @id
}

// Returns all the purchases that count. If the clock has gone back, an order waits for its day.
pub fn Records.purchases_with(
  self,
  pasted: [Purchase],
  corrections: Corrections,
  today: Day,
) -> List<Purchase> {
  // Every pasted purchase counts.
  claim result.size >= pasted.size
  claim every at, it in pasted {
    result[at] == Purchase { ..it, source: result[at].source }
      and (it.is_recorded() or not result[at].is_recorded())
  }

  // So does each line of each order that isn't replaced, once, and nothing else.
  spec copy_days = @replaced_on(pasted, corrections)
  claim result[pasted.size..] == @standing_lines(copy_days, today, @orders.size)

  // All of the shop's copy stands for presses of the order that it replaces, whatever its date, so
  // a count that came after those includes it. No other pasted purchase stands for a press.
  claim every at, it in pasted {
    every position, order in @orders {
      copy_days[position] != it.day
        or (result[at].source is :confirming(press) and order.has_press(press))
    }
  }

  claim every at, it in pasted { copy_days.has(it.day) or result[at] == it }

  replaced = @replaced_on(pasted, corrections)
  var counted = List<Purchase>(), copied = Map<Day, Int>()
  for at, order in @orders {
    invariant counted == @standing_lines(replaced, today, at)
    invariant every day, position in copied { 0 <= position < at and replaced[position] == day }
    invariant every position in 0..at {
      replaced[position] is not some(day) or copied.get(day) == position
    }

    if replaced[at] is some(day) {
      copied[day] = at
    } else if order.day <= today {
      counted += order.lines.map(line => line.purchase(order.day))
    }
  }

  // What she counted after recording includes the shop's copy from the day of the count.
  marked = pasted.map(it => {
    at = copied.get(it.day) else return it
    Purchase { ..it, source: :confirming(@orders[at].press_for(it.product, corrections)) }
  })

  marked + counted
}
