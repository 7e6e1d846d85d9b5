// The orders that she recorded by pressing "I ordered this".
import json { Json }
import ./basket { Basket }
import ./calendar { Day }
import ./corrections { Corrections }
import ./lines { Line }
import ./products { Money, Purchase }
import ./sizes { PackSize }

pub data RecordedLine {
  product: Text,
  name: Text,
  size: PackSize,
  packs: Size,
  price: Money,
  // The press that recorded it. A day's order can come from several, with a count between them.
  press: Int,
} where packs > 0

RecordedLine is Json

// `id` is the press that began it.
pub data RecordedOrder { key id: Int, day: Day, lines: List<RecordedLine> }
RecordedOrder is Json

pub data Records { orders: List<RecordedOrder> = [], presses: Int = 0 }
Records is Json

fn recorded_line(line: Line, press: Int) -> RecordedLine {
  require line.packs() > 0

  RecordedLine {
    product: line.key(),
    name: line.name(),
    size: line.pack.size,
    packs: line.packs(),
    price: line.pack.price,
    press,
  }
}

pub fn Records.add(edit self, basket: Basket, today: Day) {
  press = @presses + 1
  lines = basket.lines.filter(line => line.packs() > 0).map(line => recorded_line(line, press))
  if lines.is_empty() { return }

  @presses = press
  if @orders.find_last_where(order => order.day == today) is some(at) {
    @orders[at].lines += lines
  } else {
    @orders.push(RecordedOrder { id: press, day: today, lines })
  }
}

pub fn Records.remove(edit self, id: Int) { @orders.retain(order => order.id != id) }

// Returns an order's lines as they're shown: under their joined names, and added up where they
// differ only in their press. `names` has the name of each product in the history, by its key.
pub fn RecordedOrder.goods(self, corrections: Corrections, names: Map<Text, Text>) -> List<RecordedLine> {
  var goods = Map<(Text, Text, Money), RecordedLine>()
  for line in @lines {
    joined = corrections.stands_for(line.product)
    product = if names.has(joined) { joined } else { line.product }
    alike = (product, line.size.label, line.price)
    packs = line.packs + (goods.get(alike)?.packs else 0)
    goods[alike] = RecordedLine { ..line, product, name: names.get(product) else line.name, packs }
  }

  goods.values()
}

fn RecordedLine.purchase(self, day: Day) -> Purchase {
  Purchase {
    day,
    product: @product,
    name: @name,
    label: "{@name} {@size.label}",
    size: @size,
    packs: @packs,
    price: @price,
    source: :recorded(@press),
  }
}

// Returns all the purchases that count. If the clock has gone back, an order waits for its day.
pub fn Records.purchases_with(self, pasted: [Purchase], today: Day) -> List<Purchase> {
  counted = @orders.filter(order => order.day <= today)
  pasted + counted.flat_map(order => order.lines.map(line => line.purchase(order.day)))
}
