// Reads a pasted order history. A line that can't be used is reported, and the rest are still read.
import ../rules/calendar { Day }
import ../rules/products { Money, Purchase }
import ../rules/sizes { Amount, Noun, Pints, Scale }
import ./entries { Entry, Problem }
import ./numbers
import ./receipts { Order }
import ./repeats { Sighting }
import ./tables { Layout }

pub data Skipped { key line: Int, text: Text, problem: Problem }

pub data History {
  purchases: List<Purchase> = [],
  skipped: List<Skipped> = [],
  currency: Text,
  is_day_first: Bool,
  // Whether the dates make as much sense with the day first as with the month first.
  has_unclear_dates: Bool = false,
  // The number of lines whose dates make sense this way round.
  likely_lines: Int = 0,
}

// What the lines so far say about those that follow.
type Reader {
  is_day_first: Bool,
  layout: Layout? = none,
  order: Order = Order {},
  is_under_header: Bool = false,
  first_rows: Set<Text> = Set(),
}

// Returns none for a table's header, and for the line that starts an order.
fn Reader.read(edit self, line: Str) -> Entry? {
  if tables.header(line) is some(announced) {
    @layout = announced
    @order.is_in_table = true
    @order.part += 1
    @is_under_header = true
    return none
  }

  fits = @layout?.fits(line, @order.is_in_table) else false
  found = if fits { @layout } else { tables.plain_layout(line) }
  layout = found else return receipts.read(line, edit @order, @is_day_first)
  @order.has_items = true
  @order.is_in_table = true

  // A table that's pasted again mustn't date its first row by the end of its first copy.
  if @is_under_header and not @first_rows.add(line.trim()) { @order.day = none }
  @is_under_header = false
  layout.read(line, edit @order.day, @is_day_first)
}

fn currency_of(text: Str) -> Text {
  numbers.currencies.first_where(sign => text.contains(sign)) else "$"
}

// A size is compared by what it holds, so "0.5 kg" is "500 g", but "2 x 250 g" isn't.
data Likeness {
  day: Day,
  product: Text,
  size: (Scale, Amount, Amount?, Noun),
  packs: Size,
  price: Money,
}

fn likeness(purchase: Purchase) -> Likeness {
  Purchase { day, product, size, packs, price, .. } = purchase
  Likeness {
    day,
    product,
    size: (size.unit.scale, size.amount, size.piece, size.noun),
    packs,
    price,
  }
}

data Found { line: Int, text: Text, part: Int, purchase: Purchase }

fn History.add_unless_repeated(edit self, found: [Found]) {
  are_repeats =
    repeats.find(found.map(it => Sighting { part: it.part, likeness: likeness(it.purchase) }))
  for at, it in found {
    if are_repeats[at] {
      @skipped.push(Skipped { line: it.line, text: it.text, problem: :repeat })
    } else {
      @purchases.push(it.purchase)
    }
  }

  @skipped.sort_by(skipped => skipped.line)
}

fn read_as(text: Str, today: Day, is_day_first: Bool) -> History {
  claim every purchase in result.purchases { purchase.day <= today }

  var reader = Reader { is_day_first }
  var history = History { currency: currency_of(text), is_day_first }
  pints: Pints = if history.currency == "£" { :british } else { :american }
  var found = List<Found>(), likely = List<Sighting<(Text, Text)>>(), heading = ""
  for index, line in text.lines() {
    if line.is_blank() { continue }
    part_before = reader.order.part
    var is_upcoming = false
    purchase = (reader.read(line)?.purchase(today, pints)) catch problem {
      history.skipped.push(Skipped { line: index + 1, text: line.trim(), problem })
      is_upcoming = problem == :future
      none
    }

    part = reader.order.part
    if part != part_before { heading = line.trim() }
    if purchase is some(it) {
      found.push(Found { line: index + 1, text: line.trim(), part, purchase: it })
    }

    // An order that's due in the coming weeks is left out, but its date is as likely as any.
    if purchase is not none or is_upcoming {
      likely.push(Sighting { part, likeness: (heading, line.trim()) })
    }
  }

  // Text that's pasted again has no second say in which way round the dates are.
  history.likely_lines = repeats.find(likely).count(is_repeat => not is_repeat)
  history.add_unless_repeated(found)
  history
}

// A date such as 25/1/2027 shows which way round they all are. If none does, `is_day_first`
// decides.
pub fn read(text: Str, today: Day, is_day_first: Bool) -> History {
  // The estimates count the days from each purchase to today.
  claim every purchase in result.purchases { purchase.day <= today }

  preferred = read_as(text, today, is_day_first)
  other = read_as(text, today, not is_day_first)
  if other.likely_lines > preferred.likely_lines { return other }

  is_tied = other.likely_lines == preferred.likely_lines
  History { ..preferred, has_unclear_dates: is_tied and other.purchases != preferred.purchases }
}
