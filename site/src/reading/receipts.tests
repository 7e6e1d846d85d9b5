// An email's headings, and which order each item belongs to.
import ./fixtures { DayOfMonth, problems, purchases, today }
import ./history { History }

test "orders copied from emails" {
  text = """
    Order placed January 5, 2027 for $31.00
    2 x Coffee 250 g   $17.00
    3 Soap 100 g @ 2.00 6.00
    12 Eggs 4,00 €
    Total $27.00

    Tuesday, 2 Feb 2027
    2x 2% Milk 1 L 1.50 each
    2 kg Rice $5
    Eggs 12
    2027-02-09 Tea 3.00
    """

  expect purchases(text) == [
    "2027-01-05|coffee|250 g|2|8.50",
    "2027-01-05|soap|100 g|3|2.00",
    "2027-01-05|egg|12 ct|1|4.00",
    "2027-02-02|2 milk|1 L|2|1.50",
    "2027-02-02|rice|2 kg|1|5.00",
    "2027-02-09|tea||1|3.00",
  ]
  expect problems(text) == [(5, :not_goods), (10, :no_price)]
}

test "items under a date that can't be read don't join the order before" {
  text = "Jan 5, 2027\nSoap $2\nFebruary 2\nSoap $2"
  expect purchases(text).size == 1
  expect problems(text) == [(3, :no_date), (4, :no_date)]
}

test "a heading that ends in the order's total isn't a product" {
  text = "Jan 5, 2027\nSoap $2\nDelivered Feb 2, 2027 - $54.20\nSoap $2"
  expect purchases(text) == ["2027-01-05|soap||1|2.00", "2027-02-02|soap||1|2.00"]
  expect problems(text) == [(3, :not_goods)]
}

test "a heading with a total and no year is no product, and its items join no other order" {
  text = "Jan 4, 2027\nSoap $2\nDelivered February 2 - $54.20\nSoap $2"
  expect purchases(text) == ["2027-01-04|soap||1|2.00"]
  expect problems(text) == [(3, :no_date), (4, :no_date)]
}

test "no item joins the order before a heading that has no year, or an impossible day" {
  date = each("February 2", "2 Feb", "2nd February", "Feb 30, 2027")
  for before in ["", "Delivered ", "Order of ", "Tuesday, "] {
    for after in ["", " $54.20", " - $54.20", " Total $54.20", ", total paid $54.20"] {
      text = "Jan 4, 2027\nSoap $2\n{before}{date}{after}\nSoap $2"
      expect (text, purchases(text)) == (text, ["2027-01-04|soap||1|2.00"])
    }
  }
}

test "a heading with an impossible date loses its items, even just under another" {
  date = each("Feb 30, 2027", "2/30/2027", "2027-02-30")
  for heading in ["Delivered {date}", "Tesco delivery {date}"] {
    expect problems("Jan 4, 2027\n{heading}\nSoap $2") == [(2, :no_date), (3, :no_date)]
  }
}

test "a date for using or returning something is reported, and changes no other line" {
  lines: List<Text> = ["1/4/2027", "2 x Coffee 250 g $12.00", "Soap $2", "2/1/2027", "Soap $2"]
  without = history.read(lines.join("\n"), today, false)
  note = each(
    "Return window closed on",
    "Return or replace items: Eligible through",
    "Free returns until",
    "Use by",
    "Milk 1 L (USE BY",
    "Best before:",
    "Best by",
    "Sell by",
    "Offer valid until",
    "Your points expire on",
    "Expires",
    "Expiry date",
  )

  for date in ["Feb 3, 2027", "25/1/2027", "2027-12-31", "12 Jan"] {
    for price in ["", " $2.00"] {
      for at in 0..=lines.size {
        text = "{note} {date}{price}"
        found = history.read((lines[..at] + [text] + lines[at..]).join("\n"), today, false)
        expect (text, found.skipped.map(it => it.line)) == (text, [at + 1])
        expect History { ..found, skipped: [] } == without
      }
    }
  }
}

test "a heading or a name may have a word for such a date, or for a month" {
  text = """
    Order placed Jan 4, 2027, returns until Feb 3, 2027
    Best coffee by Acme $3
    Return of the Mac sauce $3
    Sal de mar 1 kg $3
    """

  expect purchases(text).map(it => Text(it[..10])) == ["2027-01-04", "2027-01-04", "2027-01-04"]
}

const headings = [
  "#",
  "Order placed #",
  "Delivered #.",
  "Delivered # - Total $54.20",
  "Delivered #, 10 am",
  "Delivered #, return by Mar 9, 2027",
  "Delivery date: #",
  "Tesco delivery #",
  "# delivery",
  "Your order is for delivery on #.",
  "Order for DELIVERY #",
  "Delivery update: your delivery is #",
  "Tesco delivery, Monday, #, morning",
  "Home delivery 9am until 10am on #",
  "Tesco delivery #, returns until Mar 9, 2027",
]

// None of these is an item or a heading.
const notes = [
  "Thank you", "Items: 3", "Handling $2.00", "Paid on Jan 6, 2027", "Delivery slot 10:00-11:00",
  "Delivery may take 3 days", "Tesco delivery Feb 9, 2027 $3.95", "Tesco delivery February 9 $3.95",
  "Tesco delivery $3.95 on Feb 9, 2027", "Delivery fee for Feb 9, 2027", "Delivery/tip Feb 9, 2027",
  "Delivery pass valid until Feb 9, 2027", "Your free delivery expires 2/9",
  "Free delivery until Feb 9, 2027", "Free delivery ends 9 February",
  "Order # 112-1234567-1234567", "Call 1-800-555-0199", "1 item may be substituted",
]

// These are items, though they can't be used.
const unusable_items = ["2 x Tea", "Tea 50 g", "0 x Tea $3.00", "Milk use by Feb 9, 2027 $2.00"]

type EmailLine = dated(u8, DayOfMonth) | yearless(u8, DayOfMonth) | note(u8) | unusable(u8) | item
type Email = List<EmailLine> where it.size <= 12

test "each item has the date of its own heading, or is listed as left out" (
  email: Email,
  is_below_table: Bool,
) {
  var lines = List<Text>(), expected = List<Text>(), left_out = List<Int>()
  var day: Int? = none, follows_date = false
  if is_below_table {
    lines = ["Date,Item,Qty,Price", "2027-02-20,Soap,1,2"]
    expected.push("2027-02-20|soap||1|2.00")
    day = 20
  }

  for line in email {
    match line {
      :dated(pick, number) => {
        date = ["Feb {number}, 2027", "{number} February 2027", "2/{number}/2027"][pick % 3]
        lines.push(headings[pick / 3 % headings.size].replace("#", date))
        day = Int(number)
        follows_date = true
      }
      :yearless(pick, number) => {
        date = ["February {number}", "{number} Feb", "2/{number}"][pick % 3]
        lines.push(headings[pick / 3 % headings.size].replace("#", date))
        if not follows_date { day = none }
      }
      :note(pick) => lines.push(notes[pick % notes.size])
      :unusable(pick) => {
        lines.push(unusable_items[pick % unusable_items.size])
        left_out.push(lines.size)
        follows_date = false
      }
      :item => {
        // Each has its own price, so that none is a repeat.
        lines.push("Soap ${lines.size + 3}")
        match day {
          some(number) => expected.push("2027-02-{number.zero_pad(2)}|soap||1|{lines.size + 2}.00")
          none => left_out.push(lines.size)
        }

        follows_date = false
      }
    }
  }

  text = lines.join("\n")
  expect (text, purchases(text)) == (text, expected)
  expect left_out.all(line => problems(text).any(((number, _)) => number == line))
}

const odd_headings = [
  "Your delivery of $54.20 is on #",
  "Order total $5.00, sent #",
  "#, front door, Ann Lee",
]

type TwoDigits = Int where 10 <= it <= 27

test "two digits that a word or a number follows change no more than a word would" (
  day: DayOfMonth,
  number: TwoDigits,
  picks: (u8, u8),
) {
  date = ["February {day}, N", "{day} Feb N", "{day}-Feb,N", "Tue {day} Feb. (N"][picks.0 % 4]
  rest = ["to 11 am", "- 11am", "items", "o'clock", "– 130", "return by Mar 9, 2027"][picks.1 % 6]
  for heading in headings[..] + odd_headings {
    for above in ["", "Date,Item,Qty,Price\n"] {
      for before in ["Jan 4, 2027", "Jan 4, 2027\nTea $3"] {
        text = "{above}{before}\n{heading.replace("#", "{date} {rest}")}\nSoap $2"
        (digits, word) = (text.replace("N ", "{number} "), text.replace("N ", "ten "))
        expect (digits, purchases(digits), problems(digits))
          == (digits, purchases(word), problems(word))
      }
    }
  }
}

test "two digits are a year if they're tied on, end the line, or are in a table" (
  day: DayOfMonth,
  year: TwoDigits,
) {
  texts: List<Text> = [
    "Sent {day}-Feb-{year} at noon\nSoap $2",
    "{day}/Feb/{year} Soap $2",
    "Feb.{day}.{year} 10 to 11\nSoap $2",
    "Sent 2/{day}/{year} at noon\nSoap $2",
    "Sent {day} Feb {year}\nSoap $2",
    "Order 7, February {day}, {year}. ---\nSoap $2",
    "{day} Feb {year} 10:30,Soap,2",
    "Date,Item,Price\n{day} Feb {year} at noon,Tea,\n,Soap,2",
    "Date,Item,Price\nJan 4, 2027\n{day} Feb {year} at noon,Soap,2",
  ]

  for text in texts {
    expect (text, purchases(text)) == (text, ["20{year}-02-{day.zero_pad(2)}|soap||1|2.00"])
  }
}
