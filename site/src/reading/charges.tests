// Totals, fees and payments, in emails and in tables.
import ./fixtures { problems, purchases, today }
import ./history { History, Skipped }

const words_for_charges = [
  "total", "subtotal", "tax", "taxes", "VAT", "fee", "fees", "tip", "shipping", "delivery",
  "discount", "savings", "coupon", "voucher", "refund", "balance", "payment", "paid", "Visa",
  "Mastercard", "Amex", "PayPal",
]

// None of these states a size or a quantity, though many have a number or a date.
fn charges_with(word: Str) -> List<Text> {
  [
    word, "Estimated {word.upper_ascii()}:", "Store-{word.lower_ascii()} applied",
    "{word} (2 items)", "(2 items) {word} on goods", "2 day {word} rate", "1/2 price {word}",
    "{word} ending 1234", "{word} ends 1234", "{word} x1234", "{word} card exp 12/28",
    "Rate @ 5% {word}", "Order {word} may vary", "{word} due Jan 6", "Next {word} on Jan 6, 2027",
    "Your last {word} 25/1/2027", "Free {word} until 2027-12-31", "Last {word} 2027-01-06 | Card |",
  ]
}

test "a charge is reported and changes no purchase, wherever it is in an email" {
  lines: List<Text> = ["1/4/2027", "2 x Coffee 250 g $12.00", "Soap $2", "2/1/2027", "Soap $2"]
  without = history.read(lines.join("\n"), today, false)
  expect without.purchases.size == 3

  for charge in charges_with(words_for_charges[each(0..words_for_charges.size)]) {
    for price in [" $5.00", " 1,234.50", " -$5.00", " FREE", ""] {
      // With a date and no price, these are headings.
      is_delivery = charge.starts_with("delivery due")
        or ["Next", "Your last", "Last"].any(it => charge.starts_with("{it} delivery"))
      if is_delivery and price is " FREE" | "" { continue }

      for at in 0..=lines.size {
        text = charge + price
        found = history.read((lines[..at] + [text] + lines[at..]).join("\n"), today, false)
        expect found.skipped == [Skipped { line: at + 1, text, problem: :not_goods }]
        expect History { ..found, skipped: [] } == without
      }
    }
  }
}

test "a charge in a table is reported, and the rest of its order is read" {
  word = words_for_charges[each(0..words_for_charges.size)]
  text = """
    Date,Item,Qty,Price
    2027-01-04,Estimated {word},,1
    ,Soap,,2
    {word},,,3
    ,Tea,,4
    """

  expect purchases(text) == ["2027-01-04|soap||1|2.00", "2027-01-04|tea||1|4.00"]
  expect problems(text) == [(2, :not_goods), (4, :not_goods)]
}

test "a line with a size or a quantity, or with no whole word for a charge, is a purchase" {
  word = words_for_charges[each(0..words_for_charges.size)]
  text = """
    Jan 4, 2027
    Acme {word} 500 g $3
    Acme {word} 1000 ct $3
    Acme {word} eggs 12 $3
    1 x Acme {word} $3
    Jan 4, 2027 1 x Acme {word} $4
    Acme {word}ly $3
    Acme Mc{word} $3
    Date,Item,Size,Qty,Price,Note
    2027-01-04,Acme {word},500 g,,5
    2027-01-04,Acme {word},,1,5
    2027-01-04,Acme,,,3,{word}
    """

  expect purchases(text).size == 10 and problems(text) == []
}

test "a name that has only words for charges is left out even with a quantity" {
  line = each("1 x Delivery fee", "Service charge", "Handling", "Tips", "2 x Items")
  expect problems("Jan 4, 2027\n{line} $3.00") == [(2, :not_goods)]
}

test "a heading starts its order even if it has a word for a charge" {
  heading = each(
    "Feb 2, 2027 Total paid $9.00",
    "2 Feb 2027 Taxes and fees $9.00",
    "Delivered Feb 2, 2027 - Total $9.00",
    "Order 17, paid Feb 2, 2027 $9.00",
    "Delivery date: Feb 2, 2027",
    "Your delivery on Tuesday, 2 February 2027",
  )

  expect purchases("Jan 5, 2027\nSoap $2\n{heading}\nSoap $2")
    == ["2027-01-05|soap||1|2.00", "2027-02-02|soap||1|2.00"]
}

test "such a heading's date may be unreadable, or show which way round the dates are" {
  expect purchases("Jan 5, 2027\nSoap $2\nOrder of February 2, total $2\nSoap $2").size == 1
  (before, after) = each(("Delivery ", ""), ("", " Total paid $2"))
  expect purchases("{before}4/1/2027{after}\nSoap $2\n{before}25/1/2027{after}\nSoap $2")
    == ["2027-01-04|soap||1|2.00", "2027-01-25|soap||1|2.00"]
}
