// A table's columns and rows.
import ./fixtures { problems, purchases }

test "a table's columns are found by their titles, or by their usual order" {
  text = each(
    "Date,Item,Qty,Price\n2027-01-05,Coffee 250g,2,8.50",
    "\u{feff}Order ID\tProduct Name\tSize\tOrder Date\tQuantity\tTotal\r\n7\tCOFFEE\t250 g\tJan 5, 2027\t2\t$17.00\r\n",
    "date;item;qty;unit price;total\n5 Jan 2027;\"Coffee, 250 g\";2;8,50 €;99",
    "2027-01-05, Coffee 250 g, 2, 8.50",
  )

  expect purchases(text) == ["2027-01-05|coffee|250 g|2|8.50"]
  expect problems(text) == []
}

test "a customer's name isn't the product, and a pack's count isn't the quantity" {
  expect purchases("Date,Name,Product,Pack,Qty,Price\n2027-01-04,Ann Lee,Soap,6,2,3.00")
    == ["2027-01-04|soap||2|3.00"]
}

test "a quantity isn't lost for having a longer title" {
  expect purchases("Date,Item,Quantity ordered,Total\n2027-01-04,Soap,3,6.00")
    == ["2027-01-04|soap||3|2.00"]
}

test "a plain title is preferred to a vague one, in whatever order the columns come" (
  places: (u8, u8, u8, u8, u8, u8),
  picks: (u8, u8),
) {
  product = ["Item", "Product", "Item name", "Product name"][picks.0 % 4]
  quantity = ["Qty", "Quantity", "Quantity ordered", "Qty. ordered", "Item quantity"][picks.1 % 5]
  columns: List<(u8, Text, Text)> = [
    (places.0, "Date", "2027-01-04"), (places.1, product, "Soap"), (places.2, quantity, "2"),
    (places.3, "Price", "3.00"), (places.4, "Name", "Ann Lee"), (places.5, "Pack", "6"),
  ]

  shuffled = columns.sorted()
  text = "{shuffled.map(it => it.1).join(",")}\n{shuffled.map(it => it.2).join(",")}"
  expect purchases(text) == ["2027-01-04|soap||2|3.00"]
}

test "a vague title is used if there's no other" {
  expect purchases("Date,{each("Name", "Title", "Description")},Packs,Price\n2027-01-04,Soap,2,3")
    == ["2027-01-04|soap||2|3.00"]
}

test "a row with no date belongs to the order above" {
  text = "Date,Item,Price\n2027-01-05,Soap,2\n,12\" pizza,3"
  expect purchases(text) == ["2027-01-05|soap||1|2.00", "2027-01-05|12 pizza||1|3.00"]
}

test "a row that's left out still dates the rows under it" {
  text = "Date,Item,Qty,Price\n2027-01-04,Soap,1,2\n2027-02-01,Coffee, dark,1,6\n,Tea,1,3"
  expect purchases(text) == ["2027-01-04|soap||1|2.00", "2027-02-01|tea||1|3.00"]
}

test "whatever is wrong with the row that starts an order, the next has its date or none" {
  rest = each("Tea,1,3", "Tea, green,1,3", "Tea,1,3,4,5", ",1,3", "Tea,0,3", "Tea,1,", "Bag fee,,1")
  start = "Date,Item,Qty,Price\n2027-01-04,Soap,1,2"
  for (date, rice) in [("2027-02-01", "2027-02-01|rice||1|4.00"), ("2027-02-30", "")] {
    found = purchases("{start}\n{date},{rest}\n,Rice,1,4")
    expect found.filter(it => it.contains("rice")).join("") == rice
  }
}

test "a row with a date that can't be read, or with a date in a note, is still a row" {
  text = """
    Date, Item, Qty, Price, Note
    2027-01-04, Soap, 1, 2.00
    , Tea, 1, 3.00, sent Jan 6 2027
    unknown, Rice, 1, 4.00
    """

  expect purchases(text) == ["2027-01-04|soap||1|2.00", "2027-01-04|tea||1|3.00"]
  expect problems(text) == [(4, :no_date)]
}

test "a row with no date and no price still ends its order, even in a table below an email" {
  start = each("Jan 4, 2027\nDate,Item,Price", "Date,Item,Price\nJan 4, 2027\n2027-01-04,Oats,2")
  expect not purchases("{start}\nunknown,Rice,\n,Tea,3").any(it => it.contains("tea"))
}

test "a heading that ends in a deadline isn't a row whose price is the year" {
  table_above = each("", "Date,Item,Price\n")
  text = "{table_above}Delivered 1 February 2027, return by Mar 9, 2027\nSoap $2"
  expect purchases(text) == ["2027-02-01|soap||1|2.00"]
}

test "a line that starts with its date isn't a row for having commas round Qty or in its prices" {
  above = each("", "Date,Item,Price\n")
  for item in ["Tea, Qty 2, $6.00", "Qty 2 Tea @ 3,00 € 6,00 €", "2 x Tea @ 3,00€ 6,00€"] {
    expect purchases("{above}2027-01-04 {item}") == ["2027-01-04|tea||2|3.00"]
  }

  expect purchases("{above}2027-01-04 10:30, Tea Qty 2, 3.00") == ["2027-01-04|tea qty 2||1|3.00"]
}
