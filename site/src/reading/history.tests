import ../rules/calendar
import ../rules/corrections { Corrections }
import ../rules/old_keys

// This is March 1, 2027.
const today = 20_878

fn purchases(text: Str, is_day_first: Bool = false) -> List<Text> {
  read(text, today, is_day_first).purchases.map(it => {
    "{calendar.date_of(it.day)}|{it.product}|{it.size.label}|{it.packs}|{it.price}"
  })
}

fn problems(text: Str) -> List<(Int, Problem)> {
  read(text, today, false).skipped.map(skipped => (skipped.line, skipped.problem))
}

test "a table's columns are found by their titles, or by their usual order" {
  text = each(
    "Date,Item,Qty,Price\n2027-01-05,Coffee 250g,2,8.50",
    "\u{feff}Order ID\tProduct Name\tSize\tOrder Date\tQuantity\tTotal\r\n7\tCOFFEE\t250 g\tJan 5, 2027\t2\t$17.00\r\n",
    "date;item;qty;unit price;total\n5 Jan 2027;\"Coffee, 250 g\";2;8,50 €;99",
    "2027-01-05, Coffee 250 g, 2, 8.50",
  )

  expect purchases(text) == ["2027-01-05|coffee|250 g|2|8.50"]
  expect problems(text) == []
}

test "a row with no date belongs to the order above" {
  text = "Date,Item,Price\n2027-01-05,Soap,2\n,12\" pizza,3"
  expect purchases(text) == ["2027-01-05|soap||1|2.00", "2027-01-05|12 pizza||1|3.00"]
}

test "each line that can't be used is reported with its reason" {
  text = """
    Date,Item,Qty,Price
    2027-02-30,Soap,1,2
    2027-03-02,Soap,1,2

    2027-03-01,Soap,1,-2
    2027-03-01,Soap,0,2
    2027-03-01,,1,2
    2027-03-01,Soap, lemon,1,2
    2027-03-01,Delivery fee,1,2
    2027-03-01,Total yogurt,1,2
    """

  expect purchases(text) == ["2027-03-01|total yogurt||1|2.00"]
  expect problems(text) == [
    (2, :no_date), (3, :future), (5, :no_price), (6, :bad_quantity), (7, :bad_label),
    (8, :extra_cells), (9, :not_goods),
  ]
}

test "one clear date settles which way round the others are" {
  unclear = "1/2/2027,Soap,£2"
  expect purchases(unclear) == ["2027-01-02|soap||1|2.00"]
  expect purchases(unclear, is_day_first: true) == ["2027-02-01|soap||1|2.00"]
  expect read(unclear, today, false) is History { has_unclear_dates: true, currency: "£", .. }

  settled = "{unclear}\n25/1/2027,Tea,3"
  expect purchases(settled)[0] == "2027-02-01|soap||1|2.00"
  expect not read(settled, today, each(true, false)).has_unclear_dates
  expect read("12/1/2027,Tea,3", today, false).is_day_first
}

test "any two sizes of a product are one product" (first: u8, second: u8, picks: (u8, u8)) {
  units = ["g", " oz", " ml", " fl oz", " x 85 g", " pack", "-pack", " rolls", "cl bottle"]
  text = "2027-01-05,Cat food {Int(first) + 1}{units[picks.0 % units.size]},1\n"
    + "2027-02-05,cat food ({Int(second) + 1}{units[picks.1 % units.size]}),1"
  expect read(text, today, false).purchases.map(it => it.product) == ["cat food", "cat food"]
}

test "words for a package's size don't make another product, but other words do" {
  text = "1/5/2027\nOats, Family Size 2 kg $4\nSmall box oats $1\nJumbo oats $2"
  expect read(text, today, false).purchases.map(it => it.product) == ["oat", "oat", "jumbo oat"]
}

test "no text makes the reader panic" (picks: List<u8>, noise: Text) {
  bits = [
    "\n",
    ",",
    " ",
    "\t",
    "\"",
    "date",
    "item",
    "1/2/27",
    "May",
    "2",
    "x",
    "@",
    "Qty",
    "(",
    ")",
    "-",
    "$1",
    "é",
    noise[..],
  ]
  _ = read(picks.map(pick => bits[pick % bits.size]).join(""), today, false)
}

test "orders copied from emails" {
  text = """
    Order placed January 5, 2027 for $31.00
    2 x Coffee 250 g   $17.00
    3 Soap 100 g @ 2.00 6.00
    12 Eggs 4,00 €
    Total $27.00

    Tuesday, 2 Feb 2027
    2x 2% Milk 1 L 1.50 each
    2 kg Rice $5
    Eggs 12
    2027-02-09 Tea 3.00
    """

  expect purchases(text) == [
    "2027-01-05|coffee|250 g|2|8.50",
    "2027-01-05|soap|100 g|3|2.00",
    "2027-01-05|egg|12 ct|1|4.00",
    "2027-02-02|2 milk|1 L|2|1.50",
    "2027-02-02|rice|2 kg|1|5.00",
    "2027-02-09|tea||1|3.00",
  ]
  expect problems(text) == [(5, :not_goods), (10, :no_price)]
}

test "items under a date that can't be read don't join the order before" {
  text = "Jan 5, 2027\nSoap $2\nFebruary 2\nSoap $2"
  expect purchases(text).size == 1
  expect problems(text) == [(3, :no_date), (4, :no_date)]
}

test "a heading that ends in the order's total isn't a product" {
  text = "Jan 5, 2027\nSoap $2\nDelivered Feb 2, 2027 - $54.20\nSoap $2"
  expect purchases(text) == ["2027-01-05|soap||1|2.00", "2027-02-02|soap||1|2.00"]
  expect problems(text) == [(3, :not_goods)]
}

const words_for_charges = [
  "total", "subtotal", "tax", "taxes", "VAT", "fee", "fees", "tip", "shipping", "delivery",
  "discount", "savings", "coupon", "voucher", "refund", "balance", "payment", "paid", "Visa",
  "Mastercard", "Amex", "PayPal",
]

// None of these states a size or a quantity, though many have a number or a date.
fn charges_with(word: Str) -> List<Text> {
  [
    word, "Estimated {word.upper_ascii()}:", "Store-{word.lower_ascii()} applied",
    "{word} (2 items)", "(2 items) {word} on goods", "2 day {word} rate", "1/2 price {word}",
    "{word} ending 1234", "{word} ends 1234", "{word} x1234", "{word} card exp 12/28",
    "Rate @ 5% {word}", "Order {word} may vary", "{word} due Jan 6", "Next {word} on Jan 6, 2027",
    "Your last {word} 25/1/2027", "Free {word} until 2027-12-31", "Last {word} 2027-01-06 | Card |",
  ]
}

test "a charge is reported and changes no purchase, wherever it is in an email" {
  lines: List<Text> = ["1/4/2027", "2 x Coffee 250 g $12.00", "Soap $2", "2/1/2027", "Soap $2"]
  without = read(lines.join("\n"), today, false)
  expect without.purchases.size == 3

  for charge in charges_with(words_for_charges[each(0..words_for_charges.size)]) {
    for price in [" $5.00", " 1,234.50", " -$5.00", " FREE", ""] {
      // With a date and no price, these are headings.
      is_delivery = charge.starts_with("delivery due")
        or ["Next", "Your last", "Last"].any(it => charge.starts_with("{it} delivery"))
      if is_delivery and price is " FREE" | "" { continue }

      for at in 0..=lines.size {
        text = charge + price
        found = read((lines[..at] + [text] + lines[at..]).join("\n"), today, false)
        expect found.skipped == [Skipped { line: at + 1, text, problem: :not_goods }]
        expect History { ..found, skipped: [] } == without
      }
    }
  }
}

test "a charge in a table is reported, and the rest of its order is read" {
  word = words_for_charges[each(0..words_for_charges.size)]
  text = """
    Date,Item,Qty,Price
    2027-01-04,Estimated {word},,1
    ,Soap,,2
    {word},,,3
    ,Tea,,4
    """

  expect purchases(text) == ["2027-01-04|soap||1|2.00", "2027-01-04|tea||1|4.00"]
  expect problems(text) == [(2, :not_goods), (4, :not_goods)]
}

test "a line with a size or a quantity, or with no whole word for a charge, is a purchase" {
  word = words_for_charges[each(0..words_for_charges.size)]
  text = """
    Jan 4, 2027
    Acme {word} 500 g $3
    Acme {word} 1000 ct $3
    Acme {word} eggs 12 $3
    1 x Acme {word} $3
    Jan 4, 2027 1 x Acme {word} $4
    Acme {word}ly $3
    Acme Mc{word} $3
    Date,Item,Size,Qty,Price,Note
    2027-01-04,Acme {word},500 g,,5
    2027-01-04,Acme {word},,1,5
    2027-01-04,Acme,,,3,{word}
    """

  expect purchases(text).size == 10 and problems(text) == []
}

test "a name that has only words for charges is left out even with a quantity" {
  line = each("1 x Delivery fee", "Service charge", "Handling", "Tips", "2 x Items")
  expect problems("Jan 4, 2027\n{line} $3.00") == [(2, :not_goods)]
}

test "a heading starts its order even if it has a word for a charge" {
  heading = each(
    "Feb 2, 2027 Total paid $9.00",
    "2 Feb 2027 Taxes and fees $9.00",
    "Delivered Feb 2, 2027 - Total $9.00",
    "Order 17, paid Feb 2, 2027 $9.00",
    "Delivery date: Feb 2, 2027",
    "Your delivery on Tuesday, 2 February 2027",
  )

  expect purchases("Jan 5, 2027\nSoap $2\n{heading}\nSoap $2")
    == ["2027-01-05|soap||1|2.00", "2027-02-02|soap||1|2.00"]
}

test "such a heading's date may be unreadable, or show which way round the dates are" {
  expect purchases("Jan 5, 2027\nSoap $2\nOrder of February 2, total $2\nSoap $2").size == 1
  (before, after) = each(("Delivery ", ""), ("", " Total paid $2"))
  expect purchases("{before}4/1/2027{after}\nSoap $2\n{before}25/1/2027{after}\nSoap $2")
    == ["2027-01-04|soap||1|2.00", "2027-01-25|soap||1|2.00"]
}

// Expects each label to be one pack of this product and amount, and two if its line says so.
fn expect_packs(labels: [Text], product: Str, amount: Int) {
  for label in labels {
    text = "Jan 4, 2027\n{label} $1\n2 x {label.upper_ascii()} $2\n2027-01-04\t{label}\t1"
    found = read(text, today, false).purchases.map(it => "{it.packs}|{it.product}|{it.size.amount}")
    expect (label, found) == (label, [1, 2, 1].map(packs => "{packs}|{product}|{amount}"))
  }
}

test "a measure is the same supply in any spelling, and with another after a slash" (drawn: u8) {
  units = [
    ("g, gr, grams", 1_000),
    ("kg, kgs, kilogram, kilograms", 1_000_000),
    ("ml, milliliter, milliliters, millilitre, millilitres", 1_000),
    ("L, ltr, litres", 1_000_000),
    ("fl oz, fl. oz., fluid ounce, fluid ounces, fluid-ounce", 29_574),
  ]

  // No pack holds over 100 kg.
  n = Int(drawn) % 100 + 1
  seconds = ["", "/4 pints", "/1.5lb", " / 16 fl oz", "/ 2 kg", "/1/2 gal", "/4 x 85g", "/1L/2pt"]
  for (spellings, amount) in units {
    for unit in spellings.split_text(", ") {
      second = seconds[(n + unit.size) % seconds.size]
      expect_packs(
        ["Oil {n} {unit}{second}", "Oil ({n}{unit}{second})", "{n} {unit}{second} Oil"],
        "oil",
        n * amount,
      )
    }
  }
}

test "a count is the same supply inside the name as after it" (drawn: u8) {
  n = Int(drawn) + 1
  for noun in ["rolls", "bags", "tablets", "pods", "capsules"] {
    labels: List<Text> = [
      "Acme lemon {noun} {n} ct", "Acme {n} lemon {noun}", "Acme ({n} lemon {noun})",
      "Acme {n} lemon {noun}, 500g", "Acme 1L/2pt {n} lemon {noun}",
    ]
    product = "acme lemon {noun[..noun.size - 1]}"
    expect_packs(labels, product, n * 1_000)
    expect_packs(["Acme 3 x {n} lemon {noun}"], product, 3 * n * 1_000)
  }
}

test "sheets never change a supply of rolls" (drawn: (u8, u8)) {
  (n, sheets) = (Int(drawn.0) + 1, "{Int(drawn.1) + 1} sheets")
  wordings = [
    ("rolls", "acme"), ("roll", "acme"), ("mega rolls", "acme"), ("soft rolls", "acme soft roll"),
  ]
  for (rolls, product) in wordings {
    for joint in [" ", ", ", " x ", "/"] {
      labels: List<Text> = ["Acme {sheets}{joint}{n} {rolls}", "Acme {n} {rolls}{joint}{sheets}"]
      expect_packs(labels, product, n * 1_000)
    }
  }
}

test "a number that begins a size or a name isn't a quantity" {
  expect purchases("Jan 4, 2027\n2 kg/2 kilos Rice $3\n7 Up 2 ltr $3\n2 x 7 Up 1 L $3")
    == ["2027-01-04|rice|2 kg|1|3.00", "2027-01-04|7 up|2 L|1|3.00", "2027-01-04|7 up|1 L|2|1.50"]
}

test "a quantity is a whole number from 1 to 999" {
  expect problems("2027-01-04,Soap,{each("0", "1.5", "two", "1000")},2") == [(1, :bad_quantity)]
  expect purchases("2027-01-04,Soap,999,2") == ["2027-01-04|soap||999|2.00"]
}

test "a line's total is shared among its packs, to the nearest cent" {
  expect purchases("Jan 4, 2027\n3 x Soap $10.00\n3 x Tea $20.00")
    == ["2027-01-04|soap||3|3.33", "2027-01-04|tea||3|6.67"]
}

test "a row that's left out still dates the rows under it" {
  text = "Date,Item,Qty,Price\n2027-01-04,Soap,1,2\n2027-02-01,Coffee, dark,1,6\n,Tea,1,3"
  expect purchases(text) == ["2027-01-04|soap||1|2.00", "2027-02-01|tea||1|3.00"]
}

test "a heading with a total and no year is no product, and its items join no other order" {
  text = "Jan 4, 2027\nSoap $2\nDelivered February 2 - $54.20\nSoap $2"
  expect purchases(text) == ["2027-01-04|soap||1|2.00"]
  expect problems(text) == [(3, :no_date), (4, :no_date)]
}

test "a date for using or returning something is reported, and changes no other line" {
  lines: List<Text> = ["1/4/2027", "2 x Coffee 250 g $12.00", "Soap $2", "2/1/2027", "Soap $2"]
  without = read(lines.join("\n"), today, false)
  note = each(
    "Return window closed on",
    "Return or replace items: Eligible through",
    "Free returns until",
    "Use by",
    "Milk 1 L (USE BY",
    "Best before:",
    "Best by",
    "Sell by",
    "Offer valid until",
    "Your points expire on",
    "Expires",
    "Expiry date",
  )

  for date in ["Feb 3, 2027", "25/1/2027", "2027-12-31", "12 Jan"] {
    for price in ["", " $2.00"] {
      for at in 0..=lines.size {
        text = "{note} {date}{price}"
        found = read((lines[..at] + [text] + lines[at..]).join("\n"), today, false)
        expect (text, found.skipped.map(it => it.line)) == (text, [at + 1])
        expect History { ..found, skipped: [] } == without
      }
    }
  }
}

test "a heading or a name may have a word for such a date, or for a month" {
  text = """
    Order placed Jan 4, 2027, returns until Feb 3, 2027
    Best coffee by Acme $3
    Return of the Mac sauce $3
    Sal de mar 1 kg $3
    """

  expect purchases(text).map(it => Text(it[..10])) == ["2027-01-04", "2027-01-04", "2027-01-04"]
}

test "whatever is wrong with the row that starts an order, the next has its date or none" {
  rest = each("Tea,1,3", "Tea, green,1,3", "Tea,1,3,4,5", ",1,3", "Tea,0,3", "Tea,1,", "Bag fee,,1")
  start = "Date,Item,Qty,Price\n2027-01-04,Soap,1,2"
  for (date, rice) in [("2027-02-01", "2027-02-01|rice||1|4.00"), ("2027-02-30", "")] {
    found = purchases("{start}\n{date},{rest}\n,Rice,1,4")
    expect found.filter(it => it.contains("rice")).join("") == rice
  }
}

test "no item joins the order before a heading that has no year, or an impossible day" {
  date = each("February 2", "2 Feb", "2nd February", "Feb 30, 2027")
  for before in ["", "Delivered ", "Order of ", "Tuesday, "] {
    for after in ["", " $54.20", " - $54.20", " Total $54.20", ", total paid $54.20"] {
      text = "Jan 4, 2027\nSoap $2\n{before}{date}{after}\nSoap $2"
      expect (text, purchases(text)) == (text, ["2027-01-04|soap||1|2.00"])
    }
  }
}

test "tomorrow's order doesn't swap the days and months of the others" {
  text = "1/4/2027\nSoap $2\n2/1/2027\nSoap $2\n3/2/2027\nSoap $2\nTea $3"
  expect purchases(text) == ["2027-01-04|soap||1|2.00", "2027-02-01|soap||1|2.00"]
  expect problems(text) == [(6, :future), (7, :future)]
}

// An order is placed on one of the first twelve days of a month, so its date reads both ways.
type Month = Int where 1 <= it <= 4
type DayOfMonth = Int where 1 <= it <= 12

test "dates that make sense as she writes them, past or upcoming, are read that way" (
  orders: List<(Month, DayOfMonth)>,
  is_day_first: Bool,
) {
  written = orders.map(((month, day)) => {
    if is_day_first { "{day}/{month}/2027,Soap,2" } else { "{month}/{day}/2027,Soap,2" }
  })

  plain = orders.map(((month, day)) => "2027-{month}-{day},Soap,2")
  expect purchases(written.join("\n"), is_day_first: is_day_first) == purchases(plain.join("\n"))
}

test "she is asked about dates that could be an upcoming order's" {
  found = read("4/1/2027,Soap,2\n1/2/2027,Soap,2", today, each(true, false))
  expect found.has_unclear_dates
}

test "the pack's price is the line's total over its quantity" {
  expect purchases("Jan 4, 2027\n3 x Soap @ $2.00/ea $6.00") == ["2027-01-04|soap||3|2.00"]
}

test "a capital X follows a quantity too" {
  expect purchases("Jan 4, 2027\n2 X Cat food 12 x 85 g $16.80")
    == ["2027-01-04|cat food|12 × 85 g|2|8.40"]
}

type Packs = Int where 1 <= it <= 99
type Cents = Int where 1 <= it <= 99_999

fn price_text(cents: Int, style: Str) -> Text {
  (whole, rest) = (cents / 100, (cents % 100).zero_pad(2))
  style.replace("0.00", "{whole}.{rest}").replace("N,NN", "{whole},{rest}")
}

test "however a line gives its quantity and prices, it's the same purchase" (
  packs: Packs,
  cents: Cents,
  picks: (u8, u8, u8),
) {
  style = ["$0.00", "£ 0.00", "N,NN €", "N,NN€"][picks.0 % 4]
  times = [" x", "x", " X", "X", " ×"][picks.1 % 5]
  (label, read_as) = [
    ("Soap", "soap|"),
    ("Cat food 12 x 85 g", "cat food|12 × 85 g"),
    ("Eggs 12", "egg|12 ct"),
  ][picks.2 % 3]

  (one, all) = (price_text(cents, style), price_text(packs * cents, style))
  endings: List<Text> = [
    all, "{one} each", "@ {one}", "{one} {all}", "{one} each {all}", "({one} each) {all}",
    "{one}/ea {all}", "{one} ea {all}", "@ {one} {all}", "@{one} {all}", "@ {one}/ea {all}",
    "@ {one} each {all}", "{all} {one} each",
  ]
  for ending in endings {
    line = "{packs}{times} {label} {ending}"
    expect (line, purchases("Jan 4, 2027\n{line}"))
      == (line, ["2027-01-04|{read_as}|{packs}|{price_text(cents, "0.00")}"])
  }
}

test "what's weighed costs the line's total, and not its price by the pound" {
  rate = each("@ $0.59", "@ $0.59/lb", "$0.59/lb", "($0.59/lb)")
  expect purchases("Jan 4, 2027\nBananas 2 lb {rate} $1.18") == ["2027-01-04|banana|2 lb|1|1.18"]
}

test "a number with no currency, or a price before the end of a name, stays in the name" {
  expect purchases("Jan 4, 2027\nReader 2.50 $9.00\nCrisps £1 special 70 g £1.00")
      .map(it => Text(it.split('|').list()[1]))
    == ["reader 2 50", "crisp 1 special"]
}

test "a customer's name isn't the product, and a pack's count isn't the quantity" {
  expect purchases("Date,Name,Product,Pack,Qty,Price\n2027-01-04,Ann Lee,Soap,6,2,3.00")
    == ["2027-01-04|soap||2|3.00"]
}

test "a quantity isn't lost for having a longer title" {
  expect purchases("Date,Item,Quantity ordered,Total\n2027-01-04,Soap,3,6.00")
    == ["2027-01-04|soap||3|2.00"]
}

test "a plain title is preferred to a vague one, in whatever order the columns come" (
  places: (u8, u8, u8, u8, u8, u8),
  picks: (u8, u8),
) {
  product = ["Item", "Product", "Item name", "Product name"][picks.0 % 4]
  quantity = ["Qty", "Quantity", "Quantity ordered", "Qty. ordered", "Item quantity"][picks.1 % 5]
  columns: List<(u8, Text, Text)> = [
    (places.0, "Date", "2027-01-04"), (places.1, product, "Soap"), (places.2, quantity, "2"),
    (places.3, "Price", "3.00"), (places.4, "Name", "Ann Lee"), (places.5, "Pack", "6"),
  ]

  shuffled = columns.sorted()
  text = "{shuffled.map(it => it.1).join(",")}\n{shuffled.map(it => it.2).join(",")}"
  expect purchases(text) == ["2027-01-04|soap||2|3.00"]
}

test "a vague title is used if there's no other" {
  expect purchases("Date,{each("Name", "Title", "Description")},Packs,Price\n2027-01-04,Soap,2,3")
    == ["2027-01-04|soap||2|3.00"]
}

test "tables and emails are read the same together as apart, and each just once" (picks: List<u8>) {
  pieces = [
    "Date,Item,Qty,Price\n2027-01-04,Soap,1,2\n,Tea,2,3",
    "Order ID,Product,Size,Date,Total\n7,Rice,1 kg,2027-01-11,4.00",
    "Item;Price;Date\nOats;4,00;2027-01-18",
    "Monday, February 1, 2027\nSoap $2",
    "Order 17, placed Tuesday, Feb 9, 2027, total $12.00\n2 x Coffee, dark, whole, 250 g $12.00",
    "Feb 16, 2027\nYogurt, plain, 500 g $3.00\nSoap $2",
  ]

  picked = picks.map(pick => pieces[pick % pieces.size])
  once_each = Set.of(picked.map(piece => Text(piece))).keys()
  expect purchases(picked.join("\n")) == once_each.flat_map(piece => purchases(piece))
  expect picked.all(piece => problems(piece) == [])
}

test "a row with a date that can't be read, or with a date in a note, is still a row" {
  text = """
    Date, Item, Qty, Price, Note
    2027-01-04, Soap, 1, 2.00
    , Tea, 1, 3.00, sent Jan 6 2027
    unknown, Rice, 1, 4.00
    """

  expect purchases(text) == ["2027-01-04|soap||1|2.00", "2027-01-04|tea||1|3.00"]
  expect problems(text) == [(4, :no_date)]
}

const headings = [
  "#",
  "Order placed #",
  "Delivered #.",
  "Delivered # - Total $54.20",
  "Delivered #, 10 am",
  "Delivered #, return by Mar 9, 2027",
  "Delivery date: #",
  "Tesco delivery #",
  "# delivery",
  "Your order is for delivery on #.",
  "Order for DELIVERY #",
  "Delivery update: your delivery is #",
  "Tesco delivery, Monday, #, morning",
  "Home delivery 9am until 10am on #",
  "Tesco delivery #, returns until Mar 9, 2027",
]

// None of these is an item or a heading.
const notes = [
  "Thank you", "Items: 3", "Handling $2.00", "Paid on Jan 6, 2027", "Delivery slot 10:00-11:00",
  "Delivery may take 3 days", "Tesco delivery Feb 9, 2027 $3.95", "Tesco delivery February 9 $3.95",
  "Tesco delivery $3.95 on Feb 9, 2027", "Delivery fee for Feb 9, 2027", "Delivery/tip Feb 9, 2027",
  "Delivery pass valid until Feb 9, 2027", "Your free delivery expires 2/9",
  "Free delivery until Feb 9, 2027", "Free delivery ends 9 February",
  "Order # 112-1234567-1234567", "Call 1-800-555-0199", "1 item may be substituted",
]

// These are items, though they can't be used.
const unusable_items = ["2 x Tea", "Tea 50 g", "0 x Tea $3.00", "Milk use by Feb 9, 2027 $2.00"]

type EmailLine = dated(u8, DayOfMonth) | yearless(u8, DayOfMonth) | note(u8) | unusable(u8) | item
type Email = List<EmailLine> where it.size <= 12

test "each item has the date of its own heading, or is listed as left out" (
  email: Email,
  is_below_table: Bool,
) {
  var lines = List<Text>(), expected = List<Text>(), left_out = List<Int>()
  var day: Int? = none, follows_date = false
  if is_below_table {
    lines = ["Date,Item,Qty,Price", "2027-02-20,Soap,1,2"]
    expected.push("2027-02-20|soap||1|2.00")
    day = 20
  }

  for line in email {
    match line {
      :dated(pick, number) => {
        date = ["Feb {number}, 2027", "{number} February 2027", "2/{number}/2027"][pick % 3]
        lines.push(headings[pick / 3 % headings.size].replace("#", date))
        day = Int(number)
        follows_date = true
      }
      :yearless(pick, number) => {
        date = ["February {number}", "{number} Feb", "2/{number}"][pick % 3]
        lines.push(headings[pick / 3 % headings.size].replace("#", date))
        if not follows_date { day = none }
      }
      :note(pick) => lines.push(notes[pick % notes.size])
      :unusable(pick) => {
        lines.push(unusable_items[pick % unusable_items.size])
        left_out.push(lines.size)
        follows_date = false
      }
      :item => {
        // Each has its own price, so that none is a repeat.
        lines.push("Soap ${lines.size + 3}")
        match day {
          some(number) => expected.push("2027-02-{number.zero_pad(2)}|soap||1|{lines.size + 2}.00")
          none => left_out.push(lines.size)
        }

        follows_date = false
      }
    }
  }

  text = lines.join("\n")
  expect (text, purchases(text)) == (text, expected)
  expect left_out.all(line => problems(text).any(((number, _)) => number == line))
}

const odd_headings = [
  "Your delivery of $54.20 is on #",
  "Order total $5.00, sent #",
  "#, front door, Ann Lee",
]

type TwoDigits = Int where 10 <= it <= 27

test "two digits that a word or a number follows change no more than a word would" (
  day: DayOfMonth,
  number: TwoDigits,
  picks: (u8, u8),
) {
  date = ["February {day}, N", "{day} Feb N", "{day}-Feb,N", "Tue {day} Feb. (N"][picks.0 % 4]
  rest = ["to 11 am", "- 11am", "items", "o'clock", "– 130", "return by Mar 9, 2027"][picks.1 % 6]
  for heading in headings[..] + odd_headings {
    for above in ["", "Date,Item,Qty,Price\n"] {
      for before in ["Jan 4, 2027", "Jan 4, 2027\nTea $3"] {
        text = "{above}{before}\n{heading.replace("#", "{date} {rest}")}\nSoap $2"
        (digits, word) = (text.replace("N ", "{number} "), text.replace("N ", "ten "))
        expect (digits, purchases(digits), problems(digits))
          == (digits, purchases(word), problems(word))
      }
    }
  }
}

test "two digits are a year if they're tied on, end the line, or are in a table" (
  day: DayOfMonth,
  year: TwoDigits,
) {
  texts: List<Text> = [
    "Sent {day}-Feb-{year} at noon\nSoap $2",
    "{day}/Feb/{year} Soap $2",
    "Feb.{day}.{year} 10 to 11\nSoap $2",
    "Sent 2/{day}/{year} at noon\nSoap $2",
    "Sent {day} Feb {year}\nSoap $2",
    "Order 7, February {day}, {year}. ---\nSoap $2",
    "{day} Feb {year} 10:30,Soap,2",
    "Date,Item,Price\n{day} Feb {year} at noon,Tea,\n,Soap,2",
    "Date,Item,Price\nJan 4, 2027\n{day} Feb {year} at noon,Soap,2",
  ]

  for text in texts {
    expect (text, purchases(text)) == (text, ["20{year}-02-{day.zero_pad(2)}|soap||1|2.00"])
  }
}

test "a heading with an impossible date loses its items, even just under another" {
  date = each("Feb 30, 2027", "2/30/2027", "2027-02-30")
  for heading in ["Delivered {date}", "Tesco delivery {date}"] {
    expect problems("Jan 4, 2027\n{heading}\nSoap $2") == [(2, :no_date), (3, :no_date)]
  }
}

test "a heading that ends in a deadline isn't a row whose price is the year" {
  table_above = each("", "Date,Item,Price\n")
  text = "{table_above}Delivered 1 February 2027, return by Mar 9, 2027\nSoap $2"
  expect purchases(text) == ["2027-02-01|soap||1|2.00"]
}

test "a number before a name is a quantity if it's under 100 or has an x, or else is in the name" {
  (name, size) = each(("coffee", "12 oz"), ("cat food", "12 × 85 g"), ("total soap", "6 ct"))
  for n in 1..=1_100 {
    branded = "2027-01-04|{n} {name}|{size}"
    many = "2027-01-04|{name}|{size}|{n}|1.00"
    line = "{name} {size} ${n}.00"
    expect purchases("Jan 4, 2027\n{n} {line}")
      == [if n < 100 { many[..] } else { "{branded}|1|{n}.00" }]
    expect purchases("Jan 4, 2027 1 x {n} {line}") == ["{branded}|1|{n}.00"]
    if n <= 999 { expect purchases("Jan 4, 2027\n{n} x {line}") == [many] }
  }
}

test "a large number that begins a size is still the size" {
  expect purchases("Jan 4, 2027\n160 Tea Bags $4\n160 Tea Bags 500g $4\n500 g Rice $4") == [
    "2027-01-04|tea bag|160 bags|1|4.00",
    "2027-01-04|tea bag|160 bags|1|4.00",
    "2027-01-04|rice|500 g|1|4.00",
  ]
}

type Several = Int where 1 <= it <= 5

test "a volume is its legal size where the history's currency is used" (n: Several, many: Several) {
  // These are in millionths of a milliliter, for an American measure and then a British one.
  (pint, british_pint) = (473_176_473, 568_261_250)
  for (spellings, american, british) in [
    ("pt, pint, pints", pint, british_pint),
    ("qt, quart, quarts", 2 * pint, 2 * british_pint),
    ("gal, gallon, gallons", 8 * pint, 8 * british_pint),
    ("fl oz", pint / 16, pint / 16),
    ("L", 1_000_000_000, 1_000_000_000),
  ] {
    for unit in spellings.split_text(", ") {
      // Each label holds this many halves of the unit.
      var labels: List<(Text, Int)> = [
        ("Milk {n} {unit}", 2 * n),
        ("Milk half {unit}", 1),
        ("Milk {n} {unit}/9 L", 2 * n),
        ("Milk {many} x {n} {unit}", 2 * many * n),
      ]
      if unit == "gallon" { labels.push(("Milk gallon", 2)) }
      for (label, halves) in labels {
        for (sign, exact) in [("$", american), ("€", american), ("£", british)] {
          text = "Jan 4, 2027\n{label} {sign}1\nDate,Item,Price\n2027-01-05,{label},1"
          wanted = halves * exact / 2
          is_right = read(text, today, false).purchases
            .map(it => (1_000 * it.size.amount - wanted).abs() * 50_000 <= wanted)

          // No pack holds over 100 L.
          expected: List<Bool> = if wanted > 100_000_000_000 { [] } else { [true, true] }
          expect (text, is_right) == (text, expected)
        }
      }
    }
  }
}

// Expects a line between two items to be listed, and to take the second out of its order just if it
// has a date's shape. That's whether or not there's a table above the email.
fn expect_shape(line: Str, is_shaped: Bool) {
  for above in ["", "Date,Item,Qty,Price\n"] {
    text = "{above}Jan 4, 2027\nSoap $2\n{line}\nTea $3"
    stays = purchases(text).has("2027-01-04|tea||1|3.00")
    expect (text, stays) == (text, not is_shaped)
    if stays {
      expect problems(text).map(it => it.0) == [text.lines().size - 1]
    }
  }
}

test "numbers end an order just if they have a date's shape" {
  mark = each("-", "/", ".", ":")
  for a in 1..=5 {
    for b in 1..=5 {
      pair = "{"9".repeat(a)}{mark}{"9".repeat(b)}"
      expect_shape("Ref {pair} noted", mark == "/" and a <= 2 and b <= 2)
      for c in 1..=5 {
        three = "{pair}{mark}{"9".repeat(c)}"
        is_shaped = mark != ":" and [a, b, c].count(n => n <= 2) >= 2 and max(a, max(b, c)) <= 4
        expect_shape("Order ref {three}, noted", is_shaped)
        expect_shape("Ref {three}{mark}99 noted", false)
      }
    }
  }
}

test "a month's name ends an order just if it's next to a number, or has only of between" {
  month = each("February", "feb.", "MAY", "Sept")
  for number in ["2", "2nd", "30", "2027"] {
    for between in [" ", ", ", "-", " of ", " OF ", " items ", " of the ", " or "] {
      is_shaped = between is not " items " | " of the " | " or "
      expect_shape("Note {number}{between}{month} here", is_shaped)
      expect_shape("Note {month}{between}{number} here", is_shaped)
    }
  }
}

test "no other line of an email ends its order" {
  line = each(
    "Slot 10.00-11.00",
    "Ordered at 10:15:32",
    "Ref 2019-7762-45 Total $5.00",
    "Order 112-1234567-1234567, total $5.00",
    "Delivery ref 2019-7762-45",
    "Order #1234 may be late",
    "Ship to: Ann Lee, 12 High St, Springfield",
    "Rated 4.5/5.0 by shoppers",
    "Rated 4.5 / 5",
    "Page 1 / 2",
  )

  expect_shape(line, false)
}

test "a date that can't be read ends its order, whatever is joined to it" {
  date = each(
    "2027-02-30T10:00:00Z",
    "30.02-2027",
    "30 / 02 / 2027",
    "30th/02/2027",
    "2/1/2027-10:00",
    "2/1-2/3",
    "2027-02-01/2027-02-03",
    "February 2–3, 2027",
    "FEBRUARY 2ND, 2027",
    "(2027-02-30).",
  )

  expect_shape("Delivered {date}", true)
}

test "a date with none of those shapes is still read, and is no less a date the other way round" {
  expect purchases("Jan 4, 2027\nSoap $2\nSent 2,1,2027\nTea $3")[1] == "2027-02-01|tea||1|3.00"
  expect problems("1/25/2027\nSoap $2\nSoap $2\nSent 25,2,2027\nTea $3")
    == [(4, :no_date), (5, :no_date)]
}

test "a row with no date and no price still ends its order, even in a table below an email" {
  start = each("Jan 4, 2027\nDate,Item,Price", "Date,Item,Price\nJan 4, 2027\n2027-01-04,Oats,2")
  expect not purchases("{start}\nunknown,Rice,\n,Tea,3").any(it => it.contains("tea"))
}

const stated_quantities = [
  "Qty #", "qty: #", "QTY. #", "Qty:#", "Qty.: #", "Qty : #", "(Qty #)", "(Quantity: #),",
  "QUANTITY #", "Quantity. #,", "( qty # )", "- Qty # -",
]

// A quantity can stand before, between or after the two parts of each of these.
const split_labels = [
  ("Coffee", "250 g"), ("9 Lives cat food", "3 lb"), ("12 x 85 g", "Dog food"), ("12", "Eggs"),
  ("2 x Soap", "100 g"), ("Colgate", "Total"), ("Andrex 16", "Toilet Rolls"), ("2% Milk", "1 L"),
  ("Crème", "brûlée"), ("Sal de", "mar"), ("Quantity surveyor's", "tea"), ("May", "blossom tea"),
]

fn with_quantity(parts: (Str, Str), stated: Str, place: Int) -> Text {
  var words: List<Text> = [parts.0, parts.1]
  words.insert(place, stated)
  words.join(" ")
}

type Quantity = Int where 1 <= it <= 999

test "a line with Qty is the purchase that a table's row with that quantity is" (
  packs: Quantity,
  cents: Cents,
  picks: (u8, u8, u8),
) {
  stated = stated_quantities[picks.0 % stated_quantities.size].replace("#", "{packs}")
  parts = split_labels[picks.1 % split_labels.size]
  style = ["$0.00", "£ 0.00", "N,NN €", "0.00"][picks.2 % 4]
  (one, all) = (price_text(cents, style), price_text(packs * cents, style))
  row = read("2027-01-04\t{parts.0} {parts.1}\t{packs}\t{one}", today, false).purchases[0]
  endings: List<Text> = [all, "{one} each", "@ {one}", "@ {one} {all}"]
  for ending in endings {
    for place in 0..=2 {
      for heading in ["Jan 4, 2027\n", "2027-01-04 "] {
        text = "{heading}{with_quantity(parts, stated, place)} {ending}"
        found = read(text, today, false).purchases
        expect (text, found.map(it => (it.product, it.name, it.size, it.packs, it.price)))
          == (text, [(row.product, row.name, row.size, row.packs, row.price)])
      }
    }
  }
}

test "a line that starts with its date isn't a row for having commas round Qty or in its prices" {
  above = each("", "Date,Item,Price\n")
  for item in ["Tea, Qty 2, $6.00", "Qty 2 Tea @ 3,00 € 6,00 €", "2 x Tea @ 3,00€ 6,00€"] {
    expect purchases("{above}2027-01-04 {item}") == ["2027-01-04|tea||2|3.00"]
  }

  expect purchases("{above}2027-01-04 10:30, Tea Qty 2, 3.00") == ["2027-01-04|tea qty 2||1|3.00"]
}

test "no date is made of a line's Qty and a month in its name" {
  text = "Jan 4, 2027\nQty 2 May 50 g tea $6.00\nSal de ( qty 2 ) mar 1,02 €"
  expect purchases(text) == ["2027-01-04|may tea|50 g|2|3.00", "2027-01-04|sal de mar||2|0.51"]
}

test "Qty may share its brackets, touch the label, or follow the price of one pack" {
  line = each(
    "Coffee (250 g, Qty 2)",
    "Coffee (Qty 2, 250 g)",
    "Coffee 250 g(Qty 2)",
    "Coffee 250 g,Qty2",
    "Coffee 250 g | Qty 2 |",
    "Coffee 250 g $6.00, Qty 2",
    "Coffee 250 g @ $6.00 Qty 2",
  )

  expect read("Jan 4, 2027\n{line} $12.00", today, false).purchases
      .map(it => "{it.name}|{it.size.label}|{it.packs}|{it.price}")
    == ["Coffee|250 g|2|6.00"]
}

test "a line whose Qty can't be used is listed by itself" {
  numbers = ["0", "1000", "1,000", "1.5", "1,5", ".5", "1/2", "-1", "2-3", "9".repeat(30)[..]]
  stated = stated_quantities[each(0..stated_quantities.size)]
  for number in numbers {
    for place in 0..=2 {
      line = with_quantity(("Tea", "100 g"), stated.replace("#", number), place)
      text = "Jan 4, 2027\n{line} $3.00\nSoap $2"
      expect (text, problems(text)) == (text, [(2, :bad_quantity)])
    }
  }

  twice = "Jan 4, 2027\nTea {stated.replace("#", "2")} 100 g Qty 2 $3.00\nSoap $2"
  expect purchases(twice) == ["2027-01-04|soap||1|2.00"]
  expect problems(twice) == [(2, :two_quantities)]
}

test "a quantity after the price or on a line of its own isn't read, and is no price itself" {
  line = each(
    "Tea $3.00 Qty 2",
    "Tea $3.00 Qty 2.0",
    "Tea Qty 1.5",
    "Qty 2",
    "Qty 2 $3.00",
    "Coupon Qty 1 -$2.00",
    "Refund on Feb 9, 2027 -$3.00 Qty 1",
  )

  text = "Jan 4, 2027\n{line}\nSoap $2"
  expect purchases(text) == ["2027-01-04|soap||1|2.00"] and problems(text).size == 1
}

test "a line with Qty is an item between two headings, unless it's a total or stands alone" {
  (line, is_item) = each(
    ("Tea Qty 2", true),
    ("Tea Qty 0 $3.00", true),
    ("Qty 2 $3.00", true),
    ("Total Qty 4 $26.80", false),
    ("Total quantity: 4", false),
    ("Quantity: 4", false),
    ("Delivered January 5, Qty 4", false),
  )

  expect purchases("Jan 4, 2027\n{line}\nDelivered January 5\nSoap $2").is_empty() == is_item
}

test "Qty stays in a table's item, and in a name where no number follows it" {
  expect purchases("2027-01-04,Soap Qty 2,3\nQuantity tea $3\nEquantity 2 tea $3\nTea qty 50g $3")
      .map(it => Text(it.split('|').list()[1]))
    == ["soap qty 2", "quantity tea", "equantity 2 tea", "tea qty"]
}

test "what was saved under any name with Qty in it goes to that line's product" (
  picks: List<(u8, u8, Several)>,
) {
  lines = picks.map(((label, place, packs)) => {
    "{with_quantity(split_labels[label % split_labels.size], "Qty {packs}", place % 3)} $6.00"
  })

  found = read("Jan 4, 2027\n{lines.join("\n")}", today, false).purchases
  expect found.size == lines.size
  for at, line in lines {
    // A word that means nothing is read as Qty used to be.
    former = read("Jan 4, 2027\n{line.replace("Qty", "Qtz")}", today, false).purchases.first()
      else continue
    key = former.product.replace("qtz", "qty")
    var corrections = Corrections {}
    corrections.set_shelf_life(key, 30)
    old_keys.rekey(edit corrections, old_keys.outdated_keys(corrections, found))
    expect (line, corrections.shelf_lives.keys()) == (line, [found[at].product])
  }
}

test "a purchase is a repeat just if its date, name, size, quantity and price are all the same" {
  (row, is_alike) = each(
    ("2027-01-04,Coffee 250 g,2,6.00", true),
    ("Jan 4 2027,COFFEES (0.25 kg),2,$6", true),
    ("2027-01-05,Coffee 250 g,2,6.00", false),
    ("2027-01-04,Roast 250 g,2,6.00", false),
    ("2027-01-04,Coffee 500 g,2,6.00", false),
    ("2027-01-04,Coffee 2 x 125 g,2,6.00", false),
    ("2027-01-04,Coffee 250 g,1,6.00", false),
    ("2027-01-04,Coffee 250 g,2,6.01", false),
  )

  text = "Jan 4, 2027\n2 x Coffee 250 g $12.00\nDate,Item,Qty,Price\n{row}"
  expect purchases(text).size == if is_alike { 1 } else { 2 }
  expect problems(text) == if is_alike { [(4, :repeat)] } else { [] }
}

test "a part begins at a header, or at a line that starts an order, and nowhere else" {
  (text, repeated) = each(
    ("Jan 4, 2027\nTea $3\n\nThank you\nPaid on Jan 4, 2027\nTea $3", false),
    ("Jan 4, 2027\nTea $3\nOrder placed Jan 4, 2027, total $3.00\nTea $3", true),
    ("2027-01-04 Tea $3\n2027-01-04 Tea $3", true),
    ("2027-01-04,Tea,3\n2027-01-05,Soap,2\n2027-01-04,Tea,3", false),
    ("2027-01-04,Tea,3\nDate,Item,Price\n2027-01-04,Tea,3", true),
  )

  expect problems(text).any(((_, problem)) => problem == :repeat) == repeated
}

type Pick = Int where 0 <= it < 4
type Parts = List<List<Pick>> where it.size <= 5

test "alike purchases count as often as one part has them, and the later extras are listed" (
  parts: Parts,
) {
  var lines = List<Text>()
  var so_far = List<Pick>()
  var kept = List<Text>()
  var extras = List<(Int, Problem)>()
  for at, part in parts {
    is_table = at % 2 == 0
    lines.push(if is_table { "Date,Item,Qty,Price" } else { "Jan 4, 2027" })
    for pick in part {
      lines.push(if is_table { "2027-01-04,Tea,2,{pick}" } else { "2 x Tea ${2 * pick}" })
      so_far.push(pick)
      if parts.any(other => other.count(it => it == pick) >= so_far.count(it => it == pick)) {
        kept.push("2027-01-04|tea||2|{pick}.00")
      } else {
        extras.push((lines.size, :repeat))
      }
    }
  }

  expect purchases(lines.join("\n")) == kept
  expect problems(lines.join("\n")) == extras
}

// Some of these disagree about which way round the dates are, and one begins in mid-order.
const pastes = [
  "Date,Item,Qty,Price\n2027-01-04,Soap,1,2\n,Tea,2,3\n2027-01-04,Soap,1,2",
  "Date,Item,Qty,Price\n,Rice,1,4\n2027-01-11,Tea,2,3",
  "Date,Item,Price\n25/1/2027,Oats,4\n1/2/2027,Tea,3",
  "1/25/2027\nOats $4",
  "15/3/2027\nTea $3",
  "Order placed January 4, 2027\nDelivered January 5\nSoap $2\n2 x Tea $6\nTotal $8",
  "2027-02-01 Tea $3\n2027-02-01 Soap $2",
]

test "pasting a table or an email again changes no purchase" (picks: List<u8>, again: u8) {
  set_time_limit(120s)
  if picks.is_empty() { return }
  picked = picks.map(pick => pastes[pick % pastes.size])
  text = picked.join("\n")
  is_day_first = each(false, true)
  expect purchases("{text}\n{picked[again % picked.size]}", is_day_first: is_day_first)
    == purchases(text, is_day_first: is_day_first)
}

test "a row with no date still belongs to the order above a repeated header" {
  text = "Date,Item,Price\n2027-01-04,Soap,2\nDate,Item,Price\n,Tea,3"
  expect purchases(text) == ["2027-01-04|soap||1|2.00", "2027-01-04|tea||1|3.00"]
}

test "a repeat is no sign that its date is the other way round" {
  found = read("2027-01-02,Tea,3\nDate,Item,Price\n1/2/2027,Tea,3", today, false)
  expect found.purchases.size == 1 and found.has_unclear_dates
}
