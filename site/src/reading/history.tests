// A history as a whole. Each other part of reading has its tests beside its own module.
import ./fixtures { DayOfMonth, problems, purchases, today }

test "each line that can't be used is reported with its reason" {
  text = """
    Date,Item,Qty,Price
    2027-02-30,Soap,1,2
    2027-03-02,Soap,1,2

    2027-03-01,Soap,1,-2
    2027-03-01,Soap,0,2
    2027-03-01,,1,2
    2027-03-01,Soap, lemon,1,2
    2027-03-01,Delivery fee,1,2
    2027-03-01,Total yogurt,1,2
    """

  expect purchases(text) == ["2027-03-01|total yogurt||1|2.00"]
  expect problems(text) == [
    (2, :no_date), (3, :future), (5, :no_price), (6, :bad_quantity), (7, :bad_label),
    (8, :extra_cells), (9, :not_goods),
  ]
}

test "one clear date settles which way round the others are" {
  unclear = "1/2/2027,Soap,£2"
  expect purchases(unclear) == ["2027-01-02|soap||1|2.00"]
  expect purchases(unclear, is_day_first: true) == ["2027-02-01|soap||1|2.00"]
  expect read(unclear, today, false) is History { has_unclear_dates: true, currency: "£", .. }

  settled = "{unclear}\n25/1/2027,Tea,3"
  expect purchases(settled)[0] == "2027-02-01|soap||1|2.00"
  expect not read(settled, today, each(true, false)).has_unclear_dates
  expect read("12/1/2027,Tea,3", today, false).is_day_first
}

test "no text makes the reader panic" (picks: List<u8>, noise: Text) {
  bits = [
    "\n",
    ",",
    " ",
    "\t",
    "\"",
    "date",
    "item",
    "1/2/27",
    "May",
    "2",
    "x",
    "@",
    "Qty",
    "(",
    ")",
    "-",
    "$1",
    "é",
    noise[..],
  ]
  _ = read(picks.map(pick => bits[pick % bits.size]).join(""), today, false)
}

test "tomorrow's order doesn't swap the days and months of the others" {
  text = "1/4/2027\nSoap $2\n2/1/2027\nSoap $2\n3/2/2027\nSoap $2\nTea $3"
  expect purchases(text) == ["2027-01-04|soap||1|2.00", "2027-02-01|soap||1|2.00"]
  expect problems(text) == [(6, :future), (7, :future)]
}

// An order is placed on one of the first twelve days of a month, so its date reads both ways.
type Month = Int where 1 <= it <= 4

test "dates that make sense as she writes them, past or upcoming, are read that way" (
  orders: List<(Month, DayOfMonth)>,
  is_day_first: Bool,
) {
  written = orders.map(((month, day)) => {
    if is_day_first { "{day}/{month}/2027,Soap,2" } else { "{month}/{day}/2027,Soap,2" }
  })

  plain = orders.map(((month, day)) => "2027-{month}-{day},Soap,2")
  expect purchases(written.join("\n"), is_day_first: is_day_first) == purchases(plain.join("\n"))
}

test "she is asked about dates that could be an upcoming order's" {
  found = read("4/1/2027,Soap,2\n1/2/2027,Soap,2", today, each(true, false))
  expect found.has_unclear_dates
}

test "tables and emails are read the same together as apart, and each just once" (picks: List<u8>) {
  pieces = [
    "Date,Item,Qty,Price\n2027-01-04,Soap,1,2\n,Tea,2,3",
    "Order ID,Product,Size,Date,Total\n7,Rice,1 kg,2027-01-11,4.00",
    "Item;Price;Date\nOats;4,00;2027-01-18",
    "Monday, February 1, 2027\nSoap $2",
    "Order 17, placed Tuesday, Feb 9, 2027, total $12.00\n2 x Coffee, dark, whole, 250 g $12.00",
    "Feb 16, 2027\nYogurt, plain, 500 g $3.00\nSoap $2",
  ]

  picked = picks.map(pick => pieces[pick % pieces.size])
  once_each = Set.of(picked.map(piece => Text(piece))).keys()
  expect purchases(picked.join("\n")) == once_each.flat_map(piece => purchases(piece))
  expect picked.all(piece => problems(piece) == [])
}
