// The orders that she recorded by pressing "I ordered this".
import json { Json }
import ./basket { Basket }
import ./calendar { Day }
import ./corrections { Corrections }
import ./lines { Line }
import ./products { Money, Purchase }
import ./sizes { PackSize }

// The shop's copy of an order may be dated up to this many days after she recorded it.
const max_days_to_copy = 6

pub data RecordedLine {
  product: Text,
  name: Text,
  size: PackSize,
  packs: Size,
  price: Money,
  // The press that recorded it. A day's order can come from several, with a count between them.
  press: Int,
} where packs > 0

RecordedLine is Json

pub data RecordedOrder {
  // The press that began it.
  key id: Int,
  day: Day,
  lines: List<RecordedLine>,
  // Whether that day's order had already been pasted, and so can't be the shop's copy of this one.
  follows_days_order: Bool = false,
  // The days of the pasted orders for which she chose "Keep both".
  kept_with: List<Day> = [],
}

RecordedOrder is Json

pub data Records { orders: List<RecordedOrder> = [], presses: Int = 0 }
Records is Json

fn recorded_line(line: Line, press: Int) -> RecordedLine {
  require line.packs() > 0

  RecordedLine {
    product: line.key(),
    name: line.name(),
    size: line.pack.size,
    packs: line.packs(),
    price: line.pack.price,
    press,
  }
}

pub fn Records.add(
  edit self,
  basket: Basket,
  pasted: [Purchase],
  corrections: Corrections,
  today: Day,
) {
  press = @presses + 1
  lines = basket.lines.filter(line => line.packs() > 0).map(line => recorded_line(line, press))
  if lines.is_empty() { return }

  @presses = press
  follows_days_order = pasted.any(it => it.day == today)
  if @orders.find_last_where(order => order.day == today) is some(at)
      and @replaced_on(pasted, corrections)[at] is none {
    edit order = @orders[at]
    order.lines += lines
    order.follows_days_order = order.follows_days_order or follows_days_order
  } else {
    @orders.push(RecordedOrder { id: press, day: today, lines, follows_days_order })
  }
}

pub fn Records.remove(edit self, id: Int) { @orders.retain(order => order.id != id) }

pub fn Records.set_kept(edit self, id: Int, pasted_day: Day, is_kept: Bool) {
  for edit order in @orders {
    if order.id != id { continue }
    order.kept_with.retain(day => day != pasted_day)
    if is_kept { order.kept_with.push(pasted_day) }
  }
}

// Returns each product that was pasted, under its joined name, with each day that it was bought on.
fn products_by_day(pasted: [Purchase], corrections: Corrections) -> Set<(Day, Text)> {
  Set.of(pasted.map(it => (it.day, corrections.stands_for(it.product))))
}

// Whether the pasted order of this day could be the shop's copy of a recorded one.
fn RecordedOrder.matches(
  self,
  day: Day,
  bought: Set<(Day, Text)>,
  corrections: Corrections,
) -> Bool {
  if not 0 <= day - @day <= max_days_to_copy or (day == @day and @follows_days_order) {
    return false
  }

  own = Set.of(@lines.map(line => corrections.stands_for(line.product))).keys()
  2 * own.count(product => bought.has((day, product))) >= own.size
}

// Returns, for each recorded order, the day of the pasted one that replaces it.
pub fn Records.replaced_on(self, pasted: [Purchase], corrections: Corrections) -> List<Day?> {
  var replaced = List<Day?>.filled(@orders.size, none)
  if @orders.is_empty() { return replaced }

  bought = products_by_day(pasted, corrections)
  for day in products.order_days(pasted) {
    if @orders.any(order => order.kept_with.has(day)) { continue }
    var latest: Int? = none
    for at, order in @orders {
      if replaced[at] is not none or not order.matches(day, bought, corrections) { continue }
      if latest is not some(best) or @orders[best].day <= order.day { latest = at }
    }

    if latest is some(at) { replaced[at] = day }
  }

  replaced
}

// Returns an order's lines as they're shown: under their joined names, and added up where they
// differ only in their press. `names` has the name of each product in the history, by its key.
pub fn RecordedOrder.goods(
  self,
  corrections: Corrections,
  names: Map<Text, Text>,
) -> List<RecordedLine> {
  var goods = Map<(Text, Text, Money), RecordedLine>()
  for line in @lines {
    joined = corrections.stands_for(line.product)
    product = if names.has(joined) { joined } else { line.product }
    alike = (product, line.size.label, line.price)
    packs = line.packs + (goods.get(alike)?.packs else 0)
    goods[alike] = RecordedLine { ..line, product, name: names.get(product) else line.name, packs }
  }

  goods.values()
}

fn RecordedLine.purchase(self, day: Day) -> Purchase {
  Purchase {
    day,
    product: @product,
    name: @name,
    label: "{@name} {@size.label}",
    size: @size,
    packs: @packs,
    price: @price,
    source: :recorded(@press),
  }
}

// Returns all the purchases that count. If the clock has gone back, an order waits for its day.
pub fn Records.purchases_with(
  self,
  pasted: [Purchase],
  corrections: Corrections,
  today: Day,
) -> List<Purchase> {
  replaced = @replaced_on(pasted, corrections)
  var counted = List<Purchase>(), presses = Map<(Day, Text), Int>()
  for at, order in @orders {
    if replaced[at] is none and order.day <= today {
      counted += order.lines.map(line => line.purchase(order.day))
    } else if replaced[at] == order.day {
      for line in order.lines {
        presses[(order.day, corrections.stands_for(line.product))] = line.press
      }
    }
  }

  // What she counted after recording includes the shop's copy from that same day.
  marked = pasted.map(it => {
    press = presses.get((it.day, corrections.stands_for(it.product))) else return it
    Purchase { ..it, source: :confirming(press) }
  })

  marked + counted
}
