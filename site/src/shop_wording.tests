// Orders as shops really write them, and the baskets that they make. Today is March 1, 2027, and
// orders that are four weeks apart put the next delivery on March 29.
import test_tabs { BrowserTab, css }
import ./visits { basket, emails, on_both_days, open_with, ordered, preview, reasons, stocks, sums }

with test_tabs

// Charges

test "an email's totals stay out of the basket" {
  set_time_limit(120s)
  email = """
    2 x Coffee 250 g $12.00
    Subtotal (2 items) $12.00
    Shipping and handling $5.00
    Estimated tax $1.00
    Driver tip $3.00
    Total paid $21.00
    Visa ending 1234 $21.00
    """

  tab = open_with(on_both_days(email))
  expect ordered(tab) == ["2 × Coffee"]
  expect sums(tab) == ["$12.00", "$6.95", "$18.95"]

  tab.click("Update your orders")
  expect tab.texts(css("#found")) == ["Found 2 purchases of 1 product in 2 orders."]
  left_out = tab.texts(css("#skipped li"))
  expect left_out.size == 12 and tab.is_visible("12 lines left out")
  expect left_out.all(line => line.ends_with("It looks like a heading, a charge or a total."))
}

test "a product may have a charge's word in its name" {
  email = "Bag fee $0.10\nTotal yogurt 500 g $3.00\n1 x Colgate Total $4.00\nPG Tips $5.00"
  tab = open_with(on_both_days(email))
  expect ordered(tab) == ["1 × Total yogurt", "1 × Colgate Total", "1 × PG Tips"]
  expect sums(tab) == ["$12.00", "$6.95", "$18.95"]
}

// Dates and headings

const coffee = "2 x Coffee 250 g $12.00"

test "an email can be added below a table" {
  rows = "Date,Item,Quantity,Price\n2027-01-04,Coffee 250 g,2,6.00"
  tab = open_with("{rows}\n\nMonday, February 1, 2027\n2 x Coffee 250 g $12.00")
  expect ordered(tab) == ["2 × Coffee"]
}

test "a delivery's date starts an order, wherever the word stands" {
  heading = each(
    "Tesco delivery Feb 1, 2027",
    "Your order for delivery on Feb 1, 2027",
    "Delivery date: Feb 1, 2027",
  )

  tab = open_with("January 4, 2027\n{coffee}\n{heading}\n{coffee}")
  expect ordered(tab) == ["2 × Coffee"] and sums(tab)[2] == "$18.95"
}

test "what's under a delivery with no year is left out and listed" {
  set_time_limit(120s)
  tab = open_with("January 4, 2027\n{coffee}\nDelivery date: February 1\n{coffee}")
  expect ordered(tab) == []
  tab.click("Update your orders")
  expect tab.texts(css("#found")) == ["Found 1 purchase of 1 product in 1 order."]
  expect tab.texts(css("#skipped code")) == ["Delivery date: February 1", coffee]
}

test "a day with no year just under an order's date changes nothing" {
  set_time_limit(120s)
  first = "Order placed January 4, 2027\nDelivered January 5\n{coffee}"
  tab = open_with("{first}\nOrder placed February 1, 2027\nDelivery date: February 2\n{coffee}")
  expect ordered(tab) == ["2 × Coffee"] and sums(tab)[2] == "$18.95"
  tab.click("Correct Coffee")
  expect tab.texts(css(".recent b")) == ["Jan 4", "Feb 1"]
  tab.press("escape")
  tab.click("Update your orders")
  expect tab.texts(css("#found")) == ["Found 2 purchases of 1 product in 2 orders."]
}

test "a date for returns doesn't turn one order into two" {
  tab = open_with(
    "Order placed January 4, 2027\nSoap 250 g $4.00\nReturn window closed on Feb 3, 2027\nSoap 100 g $2.00"
  )
  expect ordered(tab) == []
  expect reasons(tab) == ["Bought only once, on Jan 4, so there's no pace to go by."]
}

test "a line that's no date doesn't lose the order under it" {
  set_time_limit(120s)
  note = each(
    "Order # 112-1234567-1234567",
    "Order number: 3391-7762-45",
    "112-345-678",
    "Order ref 5521/8876",
    "Call 1-800-555-0199",
    "Ordered at 10:15:32",
    "Slot 10.00-11.00",
    "1 item may be substituted",
  )

  first = "Order placed January 4, 2027\n{note}\n{coffee}"
  tab = open_with("{first}\nOrder placed February 1, 2027\n{note}\n{coffee}")
  expect ordered(tab) == ["2 × Coffee"] and sums(tab)[2] == "$18.95"
  expect preview(tab) == ("Found 2 purchases of 1 product in 2 orders.", [2, 5])
}

test "a line that's no date doesn't lose the rest of its order" {
  set_time_limit(120s)
  note = each("SKU 012-345-678", "March Hare Ale 6 pack")
  tab = open_with(on_both_days("{coffee}\n{note}\n1 x Soap 100 g $3.00"))
  expect ordered(tab) == ["2 × Coffee", "1 × Soap"] and sums(tab)[2] == "$21.95"
  expect preview(tab) == ("Found 4 purchases of 2 products in 2 orders.", [3, 8])
  expect tab.texts(css("#skipped li"))[0] == "Line 3: {note} It has no price that can be read."
}

test "an order number doesn't bring back the order before a date that can't be read" {
  set_time_limit(120s)
  date =
    each("2027-02-30", "30/02/27", "February 30, 2027", "February 2027", "2nd of February", "2/1")
  tab = open_with("January 4, 2027\n{coffee}\n{date}\nOrder # 112-1234567-1234567\n{coffee}")
  expect ordered(tab) == []
  expect preview(tab) == ("Found 1 purchase of 1 product in 1 order.", [3, 4, 5])
}

fn open_under(heading: Str) -> BrowserTab {
  open_with("{heading}\n{coffee}\nFebruary 1, 2027\n{coffee}")
}

test "a delivery's hour isn't its year" {
  set_time_limit(120s)
  slot = each(
    "Arriving January 5, 10 to 11 am",
    "Delivery slot: Tuesday 5 January, 10 - 11am",
    "Tue 5 Jan 10 to 11 am",
    "Delivered January 5, 12 items",
  )

  tab = open_under("Order placed January 4, 2027\n{slot}")
  expect basket(tab) == ["2 × Coffee 250 g", "$18.95"]
  tab.click("Correct Coffee")
  expect tab.texts(css(".recent b")) == ["Jan 4", "Feb 1"]
  tab.press("escape")
  expect preview(tab) == ("Found 2 purchases of 1 product in 2 orders.", [])
}

test "nor is a time in any form, under the date that an email was sent" {
  slot =
    each("Arriving January 5, 10:00 - 11:00", "Arriving 5 Jan 10.30am", "Delivered 5 Jan 12 noon")
  tab = open_under("Mon, 4 Jan 2027 10:15:32 +0000\n{slot}")
  expect reasons(tab)[0].starts_with("You use about 125 g a week,")
  expect basket(tab) == ["2 × Coffee 250 g", "$18.95"]
}

test "a row whose date has an hour and no year is no purchase" {
  set_time_limit(120s)
  rows = ["2027-01-04", "2027-02-01", "15 Feb 10 am"].map(day => "{day},Coffee 250 g,2,6.00")
  tab = open_with("Date,Item,Quantity,Price\n{rows.join("\n")}")
  expect reasons(tab)[0].starts_with("You use about 125 g a week,")
  expect basket(tab) == ["2 × Coffee 250 g", "$18.95"]
  expect preview(tab) == ("Found 2 purchases of 1 product in 2 orders.", [4])
}

test "two digits are a year if they're tied on or end the line" {
  (heading, day, line, total) = each(
    ("Order 7, January 15, 2027", "Jan 15", "4 × Coffee 250 g", "$30.95"),
    ("4 Jan 27", "Jan 4", "2 × Coffee 250 g", "$18.95"),
    ("January 4, 27", "Jan 4", "2 × Coffee 250 g", "$18.95"),
    ("Ordered 04-Jan-27 at noon", "Jan 4", "2 × Coffee 250 g", "$18.95"),
  )

  tab = open_under(heading)
  tab.type("Next delivery date", "28")
  expect basket(tab) == [line, total]
  tab.click("Correct Coffee")
  expect tab.texts(css(".recent b")) == [day, "Feb 1"]
}

test "what's under two digits that words follow is left out and listed" {
  set_time_limit(120s)
  tab = open_under("Ordered 4 Jan 27 at noon")
  expect ordered(tab) == []
  expect preview(tab) == ("Found 1 purchase of 1 product in 1 order.", [1, 2])
}

// Quantities and prices

test "a pack's price beside the line's total is neither the total nor part of the name" {
  tab = open_with(emails("3 x Soap $2.00 $6.00", "3 x Soap @ $2.10/ea $6.30"))
  expect ordered(tab) == ["3 × Soap"]
  expect sums(tab) == ["$6.30", "$6.95", "$13.25"]
}

test "a brand's number isn't a quantity" {
  tab = open_with(emails("365 Coffee 12 oz $9.00", "1 x 365 Coffee 12 oz $9.00"))
  expect tab.texts(css("h3")) == ["365 Coffee"]
  expect ordered(tab) == ["1 × 365 Coffee"] and sums(tab)[2] == "$15.95"
}

test "a small number still is one, and so is a large one with an x" {
  (line, basket, total) = each(
    ("30 Cat food 3 oz $24.00", "30 × Cat food", "$30.95"),
    ("120 x Soap 100 g $120.00", "120 × Soap", "$120.00"),
  )

  tab = open_with(on_both_days(line))
  expect ordered(tab) == [basket] and sums(tab)[2] == total
}

test "Qty gives the quantity, and is no part of the name" {
  january = each(
    "Coffee 250 g Qty 2 $12.00",
    "Coffee 250 g (Qty: 2) $12.00",
    "Coffee 250 g, Quantity: 2 $12.00",
    "QTY. 2 Coffee 250 g $12.00",
    "Coffee 250 g Qty 2 @ $6.00",
    "Coffee 250 g Qty 2 $6.00 each",
    "Coffee 250 g Qty 2 $6.00 $12.00",
  )

  tab = open_with(emails(january, "Coffee 250 g Qty 1 $6.00"))
  expect tab.texts(css("h3")) == ["Coffee"] and ordered(tab) == ["2 × Coffee"]
  expect tab.texts(css("span.pack")) == ["250 g at $6.00"] and sums(tab)[2] == "$18.95"
}

test "beside Qty, no other number is the quantity, and one that can't be used is listed" {
  set_time_limit(120s)
  email = """
    9 Lives cat food 3 lb Qty 1 $6.00
    12 x 85 g Dog food Qty 2 $16.80
    Tea 100 g Qty 1.5 $3.00
    Rice 1 kg Qty 1 Qty 2 $4.00
    Colgate Total Qty 1 $4.00
    Total Qty 4 $26.80
    """

  tab = open_with(on_both_days(email))
  expect ordered(tab) == ["1 × 9 Lives cat food", "2 × Dog food", "1 × Colgate Total"]
  expect tab.texts(css("span.pack")) == ["3 lb at $6.00", "12 × 85 g at $8.40", "$4.00 each"]
  expect sums(tab) == ["$26.80", "$6.95", "$33.75"]
  expect preview(tab) == ("Found 6 purchases of 3 products in 2 orders.", [4, 5, 7, 12, 13, 15])
}

test "two lines with Qty in one order are a product that was bought only once" {
  set_time_limit(120s)
  email = """
    February 1, 2027
    Truffle oil 100 ml Qty 1 $12.90
    Order # 112-1234567-1234567
    Truffle oil 100 ml Qty 2 $25.80
    """

  tab = open_with(email)
  expect ordered(tab) == []
  expect reasons(tab) == ["Bought only once, on Feb 1, so there's no pace to go by."]
  expect preview(tab) == ("Found 2 purchases of 1 product in 1 order.", [3])
}

// Names and sizes

fn two_sizes(first: Str, second: Str) -> Text { emails("{first} $9.00", "{second} $5.00") }

test "a count inside a name is the pack's size, and the rest still tells products apart" {
  orders = two_sizes("Andrex 16 Toilet Rolls", "Andrex 9 Toilet Rolls")
  has_kitchen_rolls = each(false, true)
  tab = open_with(if has_kitchen_rolls { "{orders}\nAndrex 2 Kitchen Rolls $3.00" } else { orders })
  expect ordered(tab) == ["1 × Andrex Toilet Rolls"]
  expect tab.value("Size of Andrex Toilet Rolls") == "16 rolls"
  expect sums(tab) == ["$9.00", "$6.95", "$15.95"]

  expect reasons(tab)[0].starts_with("You use about 4 rolls a week,")
  if has_kitchen_rolls {
    expect tab.texts(css("#unknown h3")) == ["Andrex Kitchen Rolls"]
    expect reasons(tab)[1].starts_with("Bought only once")
  } else {
    expect reasons(tab).size == 1
  }
}

test "two sizes of one product are one supply" {
  (first, second) = each(
    ("Finish 60 Dishwasher Tablets", "Finish 30 Dishwasher Tablets"),
    ("Yorkshire Tea 160 Tea Bags 500g", "Yorkshire Tea 80 Tea Bags 250g"),
    ("Milk 2.27L/4 pints", "Milk 1.13L/2 pints"),
    ("Dish soap 32 Fluid Ounces", "Dish soap 16 fl oz"),
    ("Olive oil 1 ltr", "Olive oil 500ml"),
    ("Rice 2 kilograms", "Rice 500 gr"),
  )

  tab = open_with(two_sizes(first, second))
  expect tab.texts(css(".packs")) == ["1"]
  expect sums(tab) == ["$9.00", "$6.95", "$15.95"]
}

test "rolls are counted, and not their sheets" {
  tab = open_with(two_sizes("Toilet paper 200 sheets, 24 rolls", "Toilet paper 9 rolls"))
  expect reasons(tab)[0]
    .starts_with("You use about 6 rolls a week, which is 24 rolls for 28 days at home.")
  expect sums(tab) == ["$9.00", "$6.95", "$15.95"]
}

test "sheets aren't counted as rolls" {
  (rolls, sheets) = ("Kitchen roll 2 rolls $5.00", "Kitchen roll 100 sheets $6.00")
  tab = open_with(each(emails(rolls, sheets), emails(sheets, rolls)))
  expect ordered(tab) == ["1 × Kitchen roll"] and sums(tab)[2] == "$11.95"
  expect tab.value("Size of Kitchen roll") == "2 rolls"
  expect tab.has_text(css(".line"), "The pack of 100 sheets was counted as 2 rolls.")
}

test "a pack holds all that its label says, and no more" {
  (label, pace) = each(
    ("Coffee 10 capsules x 5.5g", "2.5 capsules"),
    ("Cola 2 x 12 x 330 ml", "1.98 L"),
    ("Oats 2 lb 12 oz", "11 oz"),
    ("Coffee 32 oz, 1 ct", "8 oz"),
    ("Diapers size 4 pack of 120", "30"),
  )

  tab = open_with(on_both_days("{label} $9.00"))
  expect reasons(tab)[0].starts_with("You use about {pace} a week,")
}

test "a pint is British in a history in pounds, and American in any other" {
  (sign, basket, size, goods, total) =
    each(("£", "4 × Milk", "4 pt", "6.40", "13.35"), ("$", "3 × Milk", "2.27 L", "4.50", "11.45"))

  tab = open_with(emails("4 x Milk 4 pints {sign}1.60 each", "4 x Milk 2.27 L {sign}1.50 each"))
  expect ordered(tab) == [basket] and tab.value("Size of Milk") == size
  expect sums(tab) == ["{sign}{goods}", "{sign}6.95", "{sign}{total}"]
}

// Each of these is a row's item, quantity and price.
fn open_rows(january: Str, february: Str) -> BrowserTab {
  open_with("2027-01-04,{january}\n2027-02-01,{february}")
}

test "a number in a name isn't taken for the count" {
  name = each("Ariel All in 1 Pods", "Tide 3 in 1 Pods", "Omega 3 Capsules")
  tab = open_rows("{name} 15 ct,2,5.00", "{name} 120 ct,1,30.00")
  expect tab.texts(css("h3")) == [name] and ordered(tab) == []
  expect stocks(tab) == ["90 left, by estimate"]
}

test "a nappy's size isn't taken for the count" {
  tab = open_rows("Nappies Size 4 x 44,4,8.00", "Nappies Size 4 x 176,1,28.00")
  expect tab.texts(css("h3")) == ["Nappies Size 4"]
  expect basket(tab) == ["1 × Nappies Size 4 176 ct", "$34.95"]
}

test "two sizes of nappies are two products" {
  tab = open_rows("Nappies Size 4 x44,1,8.00", "Nappies Size 5 x39,1,8.00")
  expect tab.texts(css("#unknown h3")) == ["Nappies Size 4", "Nappies Size 5"]
    and ordered(tab) == []
  expect reasons(tab).all(reason => reason.starts_with("Bought only once"))
}

test "each of a label's numbers goes to the name or to the size" {
  set_time_limit(120s)
  (label, name, size) = each(
    ("Finish All in 1 60 Dishwasher Tablets", "Finish All in 1 Dishwasher Tablets", "60 tablets"),
    ("Nescafe 3 in 1 16 x 17 g", "Nescafe 3 in 1", "16 × 17 g"),
    ("Eggs medium size 12 pack", "Eggs medium size", "12 ct"),
    ("Hoover No 5 pack of 8", "Hoover No 5", "8 ct"),
    ("Coffee 3 x 500 g (2 x 250 g)", "Coffee", "3 × 500 g"),
    ("Hoover No 5 Dust Bags", "Hoover No 5 Dust Bags", ""),
    ("Andrex King Size 24 Toilet Rolls", "Andrex King Size 24 Toilet Rolls", ""),
  )

  tab = open_rows("{label},1,5.00", "{label},1,5.00")
  expect tab.texts(css("h3")) == [name]
  expect basket(tab) == ["1 × {name} {size}".trim(), "$11.95"]
}

test "a multipack that gives its total isn't multiplied twice" {
  tab = open_rows("Coffee 250 g,2,6.00", "Coffee 500 g (2 x 250 g),1,11.00")
  expect stocks(tab) == ["None left, by estimate"]
  expect basket(tab) == ["1 × Coffee 2 × 250 g", "$17.95"]
}

test "a multipack that gives its total is the same supply as its pieces" {
  size = each("500 g (4 x 125 g)", "500 g (125 g x 4)", "500g 4x125g")
  tab = open_rows("Yogurt {size},4,2.00", "Yogurt 125 g,16,0.60")
  expect reasons(tab)[0].starts_with("You use about 500 g a week,")
  expect basket(tab) == ["4 × Yogurt 4 × 125 g", "$14.95"]
}
