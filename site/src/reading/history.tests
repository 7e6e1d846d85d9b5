import ../rules/calendar

// This is March 1, 2027.
const today = 20_878

fn purchases(text: Str, is_day_first: Bool = false) -> List<Text> {
  read(text, today, is_day_first).purchases.map(it => {
    "{calendar.date_of(it.day)}|{it.product}|{it.size.label}|{it.packs}|{it.price}"
  })
}

fn problems(text: Str) -> List<(Int, Problem)> {
  read(text, today, false).skipped.map(skipped => (skipped.line, skipped.problem))
}

test "a table's columns are found by their titles, or by their usual order" {
  text = each(
    "Date,Item,Qty,Price\n2027-01-05,Coffee 250g,2,8.50",
    "\u{feff}Order ID\tProduct Name\tSize\tOrder Date\tQuantity\tTotal\r\n7\tCOFFEE\t250 g\tJan 5, 2027\t2\t$17.00\r\n",
    "date;item;qty;unit price;total\n5 Jan 2027;\"Coffee, 250 g\";2;8,50 €;99",
    "2027-01-05, Coffee 250 g, 2, 8.50",
  )

  expect purchases(text) == ["2027-01-05|coffee|250 g|2|8.50"]
  expect problems(text) == []
}

test "a row with no date belongs to the order above" {
  text = "Date,Item,Price\n2027-01-05,Soap,2\n,12\" pizza,3"
  expect purchases(text) == ["2027-01-05|soap||1|2.00", "2027-01-05|12 pizza||1|3.00"]
}

test "each line that can't be used is reported with its reason" {
  text = """
    Date,Item,Qty,Price
    2027-02-30,Soap,1,2
    2027-03-02,Soap,1,2

    2027-03-01,Soap,1,-2
    2027-03-01,Soap,0,2
    2027-03-01,,1,2
    2027-03-01,Soap, lemon,1,2
    2027-03-01,Delivery fee,1,2
    2027-03-01,Total yogurt,1,2
    """

  expect purchases(text) == ["2027-03-01|total yogurt||1|2.00"]
  expect problems(text) == [
    (2, :no_date), (3, :future), (5, :no_price), (6, :bad_quantity), (7, :bad_label),
    (8, :extra_cells), (9, :not_goods),
  ]
}

test "one clear date settles which way round the others are" {
  unclear = "1/2/2027,Soap,£2"
  expect purchases(unclear) == ["2027-01-02|soap||1|2.00"]
  expect purchases(unclear, is_day_first: true) == ["2027-02-01|soap||1|2.00"]
  expect read(unclear, today, false) is History { has_unclear_dates: true, currency: "£", .. }

  settled = "{unclear}\n25/1/2027,Tea,3"
  expect purchases(settled)[0] == "2027-02-01|soap||1|2.00"
  expect not read(settled, today, each(true, false)).has_unclear_dates
  expect read("12/1/2027,Tea,3", today, false).is_day_first
}

test "any two sizes of a product are one product" (first: u8, second: u8, picks: (u8, u8)) {
  units = ["g", " oz", " ml", " fl oz", " x 85 g", " pack", "-pack", " rolls", "cl bottle"]
  text = "2027-01-05,Cat food {Int(first) + 1}{units[picks.0 % units.size]},1\n"
    + "2027-02-05,cat food ({Int(second) + 1}{units[picks.1 % units.size]}),1"
  expect read(text, today, false).purchases.map(it => it.product) == ["cat food", "cat food"]
}

test "words for a package's size don't make another product, but other words do" {
  text = "1/5/2027\nOats, Family Size 2 kg $4\nSmall box oats $1\nJumbo oats $2"
  expect read(text, today, false).purchases.map(it => it.product) == ["oat", "oat", "jumbo oat"]
}

test "no text makes the reader panic" (picks: List<u8>, noise: Text) {
  bits = [
    "\n",
    ",",
    " ",
    "\t",
    "\"",
    "date",
    "item",
    "1/2/27",
    "May",
    "2",
    "x",
    "@",
    "$1",
    "é",
    noise[..],
  ]
  _ = read(picks.map(pick => bits[pick % bits.size]).join(""), today, false)
}

test "orders copied from emails" {
  text = """
    Order placed January 5, 2027 for $31.00
    2 x Coffee 250 g   $17.00
    3 Soap 100 g @ 2.00 6.00
    12 Eggs 4,00 €
    Total $27.00

    Tuesday, 2 Feb 2027
    2x 2% Milk 1 L 1.50 each
    2 kg Rice $5
    Eggs 12
    2027-02-09 Tea 3.00
    """

  expect purchases(text) == [
    "2027-01-05|coffee|250 g|2|8.50",
    "2027-01-05|soap|100 g|3|2.00",
    "2027-01-05|egg|12 ct|1|4.00",
    "2027-02-02|2 milk|1 L|2|1.50",
    "2027-02-02|rice|2 kg|1|5.00",
    "2027-02-09|tea||1|3.00",
  ]
  expect problems(text) == [(5, :not_goods), (10, :no_price)]
}

test "items under a date that can't be read don't join the order before" {
  text = "Jan 5, 2027\nSoap $2\nFebruary 2\nSoap $2"
  expect purchases(text).size == 1
  expect problems(text) == [(3, :no_date), (4, :no_date)]
}

test "a heading that ends in the order's total isn't a product" {
  text = "Jan 5, 2027\nSoap $2\nDelivered Feb 2, 2027 - $54.20\nSoap $2"
  expect purchases(text) == ["2027-01-05|soap||1|2.00", "2027-02-02|soap||1|2.00"]
  expect problems(text) == [(3, :not_goods)]
}
