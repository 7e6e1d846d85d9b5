// The ways that a line gives its quantity and its price.
import ./fixtures { problems, purchases, split_labels, today, with_quantity }
import ./history

test "a quantity is a whole number from 1 to 999" {
  expect problems("2027-01-04,Soap,{each("0", "1.5", "two", "1000")},2") == [(1, :bad_quantity)]
  expect purchases("2027-01-04,Soap,999,2") == ["2027-01-04|soap||999|2.00"]
}

test "a number that begins a size or a name isn't a quantity" {
  expect purchases("Jan 4, 2027\n2 kg/2 kilos Rice $3\n7 Up 2 ltr $3\n2 x 7 Up 1 L $3")
    == ["2027-01-04|rice|2 kg|1|3.00", "2027-01-04|7 up|2 L|1|3.00", "2027-01-04|7 up|1 L|2|1.50"]
}

test "a number before a name is a quantity if it's under 100 or has an x, or else is in the name" {
  (name, size) = each(("coffee", "12 oz"), ("cat food", "12 × 85 g"), ("total soap", "6 ct"))
  for n in 1..=1_100 {
    branded = "2027-01-04|{n} {name}|{size}"
    many = "2027-01-04|{name}|{size}|{n}|1.00"
    line = "{name} {size} ${n}.00"
    expect purchases("Jan 4, 2027\n{n} {line}")
      == [if n < 100 { many[..] } else { "{branded}|1|{n}.00" }]
    expect purchases("Jan 4, 2027 1 x {n} {line}") == ["{branded}|1|{n}.00"]
    if n <= 999 { expect purchases("Jan 4, 2027\n{n} x {line}") == [many] }
  }
}

test "a large number that begins a size is still the size" {
  expect purchases("Jan 4, 2027\n160 Tea Bags $4\n160 Tea Bags 500g $4\n500 g Rice $4") == [
    "2027-01-04|tea bag|160 bags|1|4.00",
    "2027-01-04|tea bag|160 bags|1|4.00",
    "2027-01-04|rice|500 g|1|4.00",
  ]
}

test "a capital X follows a quantity too" {
  expect purchases("Jan 4, 2027\n2 X Cat food 12 x 85 g $16.80")
    == ["2027-01-04|cat food|12 × 85 g|2|8.40"]
}

test "a line's total is shared among its packs, to the nearest cent" {
  expect purchases("Jan 4, 2027\n3 x Soap $10.00\n3 x Tea $20.00")
    == ["2027-01-04|soap||3|3.33", "2027-01-04|tea||3|6.67"]
}

test "the pack's price is the line's total over its quantity" {
  expect purchases("Jan 4, 2027\n3 x Soap @ $2.00/ea $6.00") == ["2027-01-04|soap||3|2.00"]
}

test "what's weighed costs the line's total, and not its price by the pound" {
  rate = each("@ $0.59", "@ $0.59/lb", "$0.59/lb", "($0.59/lb)")
  expect purchases("Jan 4, 2027\nBananas 2 lb {rate} $1.18") == ["2027-01-04|banana|2 lb|1|1.18"]
}

test "a number with no currency, or a price before the end of a name, stays in the name" {
  expect purchases("Jan 4, 2027\nReader 2.50 $9.00\nCrisps £1 special 70 g £1.00")
      .map(it => Text(it.split('|').list()[1]))
    == ["reader 2 50", "crisp 1 special"]
}

type Packs = Int where 1 <= it <= 99

type Cents = Int where 1 <= it <= 99_999

fn price_text(cents: Int, style: Str) -> Text {
  (whole, rest) = (cents / 100, (cents % 100).zero_pad(2))
  style.replace("0.00", "{whole}.{rest}").replace("N,NN", "{whole},{rest}")
}

test "however a line gives its quantity and prices, it's the same purchase" (
  packs: Packs,
  cents: Cents,
  picks: (u8, u8, u8),
) {
  style = ["$0.00", "£ 0.00", "N,NN €", "N,NN€"][picks.0 % 4]
  times = [" x", "x", " X", "X", " ×"][picks.1 % 5]
  (label, read_as) = [
    ("Soap", "soap|"),
    ("Cat food 12 x 85 g", "cat food|12 × 85 g"),
    ("Eggs 12", "egg|12 ct"),
  ][picks.2 % 3]

  (one, all) = (price_text(cents, style), price_text(packs * cents, style))
  endings: List<Text> = [
    all, "{one} each", "@ {one}", "{one} {all}", "{one} each {all}", "({one} each) {all}",
    "{one}/ea {all}", "{one} ea {all}", "@ {one} {all}", "@{one} {all}", "@ {one}/ea {all}",
    "@ {one} each {all}", "{all} {one} each",
  ]
  for ending in endings {
    line = "{packs}{times} {label} {ending}"
    expect (line, purchases("Jan 4, 2027\n{line}"))
      == (line, ["2027-01-04|{read_as}|{packs}|{price_text(cents, "0.00")}"])
  }
}

const stated_quantities = [
  "Qty #", "qty: #", "QTY. #", "Qty:#", "Qty.: #", "Qty : #", "(Qty #)", "(Quantity: #),",
  "QUANTITY #", "Quantity. #,", "( qty # )", "- Qty # -",
]

type Quantity = Int where 1 <= it <= 999

test "a line with Qty is the purchase that a table's row with that quantity is" (
  packs: Quantity,
  cents: Cents,
  picks: (u8, u8, u8),
) {
  stated = stated_quantities[picks.0 % stated_quantities.size].replace("#", "{packs}")
  parts = split_labels[picks.1 % split_labels.size]
  style = ["$0.00", "£ 0.00", "N,NN €", "0.00"][picks.2 % 4]
  (one, all) = (price_text(cents, style), price_text(packs * cents, style))
  row = history.read("2027-01-04\t{parts.0} {parts.1}\t{packs}\t{one}", today, false).purchases[0]
  endings: List<Text> = [all, "{one} each", "@ {one}", "@ {one} {all}"]
  for ending in endings {
    for place in 0..=2 {
      for heading in ["Jan 4, 2027\n", "2027-01-04 "] {
        text = "{heading}{with_quantity(parts, stated, place)} {ending}"
        found = history.read(text, today, false).purchases
        expect (text, found.map(it => (it.product, it.name, it.size, it.packs, it.price)))
          == (text, [(row.product, row.name, row.size, row.packs, row.price)])
      }
    }
  }
}

test "no date is made of a line's Qty and a month in its name" {
  text = "Jan 4, 2027\nQty 2 May 50 g tea $6.00\nSal de ( qty 2 ) mar 1,02 €"
  expect purchases(text) == ["2027-01-04|may tea|50 g|2|3.00", "2027-01-04|sal de mar||2|0.51"]
}

test "Qty may share its brackets, touch the label, or follow the price of one pack" {
  line = each(
    "Coffee (250 g, Qty 2)",
    "Coffee (Qty 2, 250 g)",
    "Coffee 250 g(Qty 2)",
    "Coffee 250 g,Qty2",
    "Coffee 250 g | Qty 2 |",
    "Coffee 250 g $6.00, Qty 2",
    "Coffee 250 g @ $6.00 Qty 2",
  )

  expect history.read("Jan 4, 2027\n{line} $12.00", today, false).purchases
      .map(it => "{it.name}|{it.size.label}|{it.packs}|{it.price}")
    == ["Coffee|250 g|2|6.00"]
}

test "a line whose Qty can't be used is listed by itself" {
  numbers = ["0", "1000", "1,000", "1.5", "1,5", ".5", "1/2", "-1", "2-3", "9".repeat(30)[..]]
  stated = stated_quantities[each(0..stated_quantities.size)]
  for number in numbers {
    for place in 0..=2 {
      line = with_quantity(("Tea", "100 g"), stated.replace("#", number), place)
      text = "Jan 4, 2027\n{line} $3.00\nSoap $2"
      expect (text, problems(text)) == (text, [(2, :bad_quantity)])
    }
  }

  twice = "Jan 4, 2027\nTea {stated.replace("#", "2")} 100 g Qty 2 $3.00\nSoap $2"
  expect purchases(twice) == ["2027-01-04|soap||1|2.00"]
  expect problems(twice) == [(2, :two_quantities)]
}

test "a quantity after the price or on a line of its own isn't read, and is no price itself" {
  line = each(
    "Tea $3.00 Qty 2",
    "Tea $3.00 Qty 2.0",
    "Tea Qty 1.5",
    "Qty 2",
    "Qty 2 $3.00",
    "Coupon Qty 1 -$2.00",
    "Refund on Feb 9, 2027 -$3.00 Qty 1",
  )

  text = "Jan 4, 2027\n{line}\nSoap $2"
  expect purchases(text) == ["2027-01-04|soap||1|2.00"] and problems(text).size == 1
}

test "a line with Qty is an item between two headings, unless it's a total or stands alone" {
  (line, is_item) = each(
    ("Tea Qty 2", true),
    ("Tea Qty 0 $3.00", true),
    ("Qty 2 $3.00", true),
    ("Total Qty 4 $26.80", false),
    ("Total quantity: 4", false),
    ("Quantity: 4", false),
    ("Delivered January 5, Qty 4", false),
  )

  expect purchases("Jan 4, 2027\n{line}\nDelivered January 5\nSoap $2").is_empty() == is_item
}

test "Qty stays in a table's item, and in a name where no number follows it" {
  expect purchases("2027-01-04,Soap Qty 2,3\nQuantity tea $3\nEquantity 2 tea $3\nTea qty 50g $3")
      .map(it => Text(it.split('|').list()[1]))
    == ["soap qty 2", "quantity tea", "equantity 2 tea", "tea qty"]
}
