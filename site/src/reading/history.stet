// Reads a pasted order history. A line that can't be used is reported, and the rest are still read.
import ../rules/calendar { Day }
import ../rules/products { Purchase }
import ../rules/sizes { Pints }
import ./entries { Entry, Problem }
import ./numbers
import ./receipts { Order }
import ./tables { Layout }

pub data Skipped { key line: Int, text: Text, problem: Problem }

pub data History {
  purchases: List<Purchase> = [],
  skipped: List<Skipped> = [],
  currency: Text,
  is_day_first: Bool,
  // Whether the dates make as much sense with the day first as with the month first.
  has_unclear_dates: Bool = false,
}

// What the lines so far say about those that follow.
type Reader { is_day_first: Bool, layout: Layout? = none, order: Order = Order {} }

// Returns none for a table's header, and for the line that starts an order.
fn Reader.read(edit self, line: Str) -> Entry? {
  if tables.header(line) is some(announced) {
    @layout = announced
    @order.is_in_table = true
    return none
  }

  fits = @layout?.fits(line, @order.is_in_table) else false
  found = if fits { @layout } else { tables.plain_layout(line) }
  layout = found else return receipts.read(line, edit @order, @is_day_first)
  @order.has_items = true
  @order.is_in_table = true
  layout.read(line, edit @order.day, @is_day_first)
}

fn currency_of(text: Str) -> Text {
  numbers.currencies.first_where(sign => text.contains(sign)) else "$"
}

fn read_as(text: Str, today: Day, is_day_first: Bool) -> History {
  claim every purchase in result.purchases { purchase.day <= today }

  var reader = Reader { is_day_first }
  var history = History { currency: currency_of(text), is_day_first }
  pints: Pints = if history.currency == "£" { :british } else { :american }
  for index, line in text.lines() {
    if line.is_blank() { continue }
    purchase = (reader.read(line)?.purchase(today, pints)) catch problem {
      history.skipped.push(Skipped { line: index + 1, text: line.trim(), problem })
      continue
    }

    history.purchases.push(purchase else continue)
  }

  history
}

// An order that's due in the coming weeks is left out, but its date is as likely as any.
fn History.likely_lines(self) -> Int {
  @purchases.size + @skipped.count(line => line.problem == :future)
}

// A date such as 25/1/2027 shows which way round they all are. If none does, `is_day_first`
// decides.
pub fn read(text: Str, today: Day, is_day_first: Bool) -> History {
  // The estimates count the days from each purchase to today.
  claim every purchase in result.purchases { purchase.day <= today }

  preferred = read_as(text, today, is_day_first)
  other = read_as(text, today, not is_day_first)
  if other.likely_lines() > preferred.likely_lines() { return other }

  is_tied = other.likely_lines() == preferred.likely_lines()
  History { ..preferred, has_unclear_dates: is_tied and other.purchases != preferred.purchases }
}
