// Pressing "I ordered this". Today is March 1, 2027, and the next delivery is on March 29.
import test_tabs { BrowserTab, css, open_tab, wait }
import ./rules/calendar { date_of }
import ./visits {
  basket, cautions, correct, join, open_with, reasons, receipt, set_history, set_terms, stocks,
  sums,
}

with test_tabs

const coffee = """
  Date,Item,Quantity,Price
  2027-01-04,Coffee 250 g,2,6.00
  2027-02-01,Coffee 250 g,2,6.00
  """

fn record(tab: BrowserTab) { tab.click("I ordered this") }

fn is_empty(tab: BrowserTab) -> Bool {
  receipt(tab) == [] and sums(tab)[2] == "$0.00" and tab.is_disabled("I ordered this")
}

// Returns each recorded order's date, and then its lines.
fn listed(tab: BrowserTab) -> List<Text> { tab.texts(css(".record header strong, .record dt")) }

fn uses(tab: BrowserTab, weekly: Str) -> Bool {
  reasons(tab)[0].starts_with("You use about {weekly} a week")
}

fn come_back(tab: BrowserTab, days: Int) {
  tab.close()
  wait(24h * days)
}

test "a recorded basket is at home, even after a reload, and my pasted text is as it was" {
  tab = open_with(coffee)
  saved = tab.stored(:local, "orders")
  expect basket(tab) == ["2 × Coffee 250 g", "$18.95"]
  record(tab)
  if each(false, true) { tab.reload() }

  expect is_empty(tab) and stocks(tab) == ["500 g left, by estimate"]
  expect listed(tab) == ["Mar 1", "2 × Coffee 250 g"]
  expect tab.stored(:local, "orders") == saved

  tab.type("Next delivery date", "42")
  expect basket(tab) == ["1 × Coffee 250 g", "$12.95"]
  record(tab)
  expect is_empty(tab) and stocks(tab) == ["750 g left, by estimate"]
  expect listed(tab) == ["Mar 1", "3 × Coffee 250 g"] and tab.texts(css(".record dd")) == ["$18.00"]
  expect tab.is_focused(css("#recorded"))

  tab.click("Remove the order of Mar 1")
  expect listed(tab) == [] and basket(tab) == ["3 × Coffee 250 g", "$24.95"]
}

test "an order that I recorded teaches the pace once I paste a later one" {
  first = open_with(coffee)
  record(first)
  come_back(first, 28)
  tab = open_tab("/")
  expect tab.texts(css("#until")) == ["Monday, Apr 26"]
  expect basket(tab) == ["2 × Coffee 250 g", "$18.95"]
  set_history(tab, "{coffee}\n2027-03-29,Coffee 250 g,2,6.00")
  expect uses(tab, "125 g") and is_empty(tab)
  tab.click("Remove the order of Mar 1")
  expect uses(tab, "83 g")
}

test "my orders are listed newest first, and I can remove any" {
  for weeks in 1..=3 {
    tab = open_with(coffee)
    tab.type("Next delivery date", "{14 * weeks}")
    record(tab)
    come_back(tab, 1)
  }

  last = open_tab("/")
  expect last.texts(css(".record header strong")) == ["Mar 3", "Mar 2", "Mar 1"]
  last.click("Remove the order of Mar 2")
  expect listed(last) == ["Mar 3", "1 × Coffee 250 g", "Mar 1", "1 × Coffee 250 g"]
}

test "a recorded order follows names that I join, and part again" {
  tab = open_with("{coffee}\n2027-01-04,House roast 250 g,1,6.00")
  tab.click("More House roast")
  record(tab)
  tab.store(:local, "household", `{"corrections": {"same_as": {"house roast": "coffee"}}}`)
  expect listed(tab) == ["Mar 1", "3 × Coffee 250 g"] and stocks(tab) == ["750 g left, by estimate"]
  tab.store(:local, "household", `{}`)
  expect listed(tab) == ["Mar 1", "2 × Coffee 250 g", "1 × House roast 250 g"]
}

test "ordering early doesn't mean that I use things faster" {
  tab = open_with("2027-01-04,Soap 400 g,4,4.00\n2027-02-15,Soap 400 g,4,4.00")
  expect tab.texts(css("#until")) == ["Monday, Apr 12"]
  expect uses(tab, "267 g") and basket(tab) == ["2 × Soap 400 g", "$14.95"]
  record(tab)
  expect uses(tab, "267 g") and stocks(tab) == ["1.87 kg left, by estimate"] and is_empty(tab)
}

test "what's brought forward is recorded too" {
  tab = open_with("2027-01-04,Soap 400 g,4,4.00\n2027-02-01,Soap 400 g,4,4.00")
  set_terms(tab, "6.95", "40")
  tab.click("Bring long-lasting goods forward")
  expect receipt(tab) == ["10 × Soap 400 g 6 early"]
  record(tab)
  expect stocks(tab) == ["4 kg left, by estimate"] and is_empty(tab)
}

test "the packs go on top of what I said was left, and what I say next includes them" {
  tab = open_with(coffee)
  correct(tab, "Coffee", "Left at home today", "250")
  expect receipt(tab) == ["1 × Coffee 250 g"]
  record(tab)
  expect stocks(tab) == ["500 g left, by estimate"] and is_empty(tab)
  correct(tab, "Coffee", "Left at home today", "100")
  expect stocks(tab) == ["100 g left, by your count"]
  expect basket(tab) == ["2 × Coffee 250 g", "$18.95"]
  record(tab)
  expect stocks(tab) == ["600 g left, by estimate"] and is_empty(tab)
}

test "what I added by hand is recorded, and is still never added on a guess" {
  tab = open_with("{coffee}\n2027-01-04,Truffle oil 100 ml,1,12.90")
  tab.click("More Truffle oil")
  expect sums(tab)[2] == "$31.85"
  record(tab)
  expect is_empty(tab) and listed(tab) == ["Mar 1", "2 × Coffee 250 g", "1 × Truffle oil 100 ml"]

  tab.type("Next delivery date", "69")
  expect basket(tab) == ["3 × Coffee 250 g", "$24.95"]
  expect tab.texts(css("#unknown .reason")) == [
    "Its order of Jan 4 is too little to go by, and what you've recorded since doesn't set a pace.",
  ]
}

test "a line with no pace says why, whatever was pasted before I recorded it" {
  tab = open_with("{coffee}\n2027-02-01,Tea,1,3.00\n2027-02-03,Tea,1,3.00")
  tab.click("More Tea")
  record(tab)
  expect tab.texts(css("#unknown .reason")) == [
    "Its orders up to Feb 3 span less than a week at home, and what you've recorded since doesn't set a pace.",
  ]

  set_history(tab, "2027-02-01,Tea,1,3.00")
  expect tab.texts(css("#unknown .reason"))[1]
    == "Bought only once, on Mar 1, so there's no pace to go by."
  tab.click("More Coffee")
  come_back(tab, 14)
  later = open_tab("/")
  record(later)
  expect later.texts(css("#unknown .reason"))[1]
    == "It's only in orders that you recorded, and those don't set a pace."
}

test "a size that I picked is recorded, and then no longer picked" {
  tab = open_with()
  tab.type("Size of Coffee", "250 g at $6.50")
  record(tab)
  expect stocks(tab).has("750 g left, by estimate")
  expect not tab.is_visible("Use the suggestion for Coffee")
  tab.click("Correct Coffee")
  expect tab.texts(css(".recent li")).last() == "Mar 1: 2 × 250 g (recorded)"
}

test "a quantity that I set outlasts removing a recorded order, but not pasting a later one" {
  set_time_limit(120s)
  tab = open_with(coffee)
  record(tab)
  tab.click("More Coffee")
  tab.click("Remove the order of Mar 1")
  expect basket(tab) == ["1 × Coffee 250 g", "$12.95"]
  expect cautions(tab) == ["This will run out before the next delivery."]

  tab.click("Update your orders")
  tab.type("Order history", "{coffee}\n2027-02-22,Tea 50 g,1,3.00")
  tab.click("Use these orders")
  expect basket(tab) == ["2 × Coffee 250 g", "$18.95"]
}

test "a recorded order counts for my usual gap, but the van stays until its day" {
  tab = open_with("2027-01-04,Coffee 250 g,2,6.00\n2027-01-18,Coffee 250 g,2,6.00")
  record(tab)
  expect tab.texts(css("#until")) == ["Monday, Mar 15"] and is_empty(tab)
  come_back(tab, 14)
  expect open_tab("/").texts(css("#until")) == ["Monday, Apr 26"]
}

test "a recorded order counts for what I've stopped buying" {
  tab = open_with("{coffee}\n2026-12-07,Tea,1,3.00\n2026-12-14,Tea,1,3.00")
  for _ in 0..3 { tab.click("Less Tea") }
  expect tab.texts(css("#unknown h3")) == []
  record(tab)
  expect tab.texts(css("#unknown .reason"))
    == ["Not ordered since Dec 14, so you seem to have stopped using it."]
}

test "food that I've just recorded isn't said to be too old" {
  tab = open_with("2027-01-04,Milk 1 L,1,1.50\n2027-02-01,Milk 1 L,1,1.50")
  tab.type("Next delivery date", "5")
  record(tab)
  expect cautions(tab) == []
}

test "two tabs record one basket once" {
  (tab, other) = (open_with(coffee), open_tab("/"))
  record(tab)
  expect is_empty(other)
  other.type("Next delivery date", "42")
  record(other)
  expect is_empty(tab) and stocks(tab) == ["750 g left, by estimate"]
}

test "what I record on the sample is cleared by my first paste, and the rest by forgetting" {
  set_time_limit(120s)
  tab = open_tab("/")
  record(tab)
  expect is_empty(tab) and tab.texts(css("#until")) == ["Monday, Mar 22"]
  tab.click("Paste your orders")
  tab.paste("Order history", coffee)
  tab.click("Use these orders")
  expect tab.texts(css(".line h3")) == ["Coffee"] and receipt(tab) == ["2 × Coffee 250 g"]
  expect listed(tab) == []

  record(tab)
  tab.click("Update your orders")
  tab.click("Forget everything")
  tab.click("Forget")
  expect not tab.texts(css(".line h3")).has("Coffee") and listed(tab) == []
}

test "if the browser can't save the order, I'm told, and it isn't asked for again" {
  tab = open_with(coffee)
  tab.click("More Coffee")
  tab.set_storage_full(true)
  record(tab)
  expect tab.screen().contains("Your changes couldn't be saved on this device.")
  expect stocks(tab) == ["750 g left, by estimate"] and is_empty(tab)
}

test "the button and the list fit a phone, even with a long name" {
  set_time_limit(120s)
  tab = open_with("{coffee}\n2027-02-01,{"Long".repeat(30)} 1 kg,1,2.00")
  tab.resize(390, 800)
  tab.click("More {"Long".repeat(30)}")
  record(tab)
  expect not tab.overflows_horizontally(css("html"))
  for target in [
    css("button", text: "I ordered this"),
    css(".record"),
    css(".record header button"),
  ] {
    box = tab.bounding_box(target)
    expect box.x >= 0.0 and box.x + box.width <= 390.0
  }
}

const coffee_and_soap = "{coffee}\n2027-01-04,Soap 100 g,1,3.00\n2027-02-01,Soap 100 g,1,3.00"

fn with_email(day: Int, item: Str = "2 x Coffee 250 g $13.00") -> Text {
  "{coffee_and_soap}\nMarch {day}, 2027\n{item}"
}

fn copies(tab: BrowserTab) -> List<Text> { tab.texts(css(".copy span")) }

// Records 2 coffees and 1 soap, adds to the history, and comes back on this day in March.
fn record_and_return(history: Str, day: Int) -> BrowserTab {
  tab = open_with(coffee_and_soap)
  expect receipt(tab) == ["2 × Coffee 250 g", "1 × Soap 100 g"]
  record(tab)
  set_history(tab, history)
  come_back(tab, day - 1)
  open_tab("/")
}

test "the shop's copy replaces the whole recorded order, unless I keep both or take it out" {
  day = each(3, 7)
  tab = record_and_return(with_email(day), day)
  expect basket(tab) == ["1 × Soap 100 g", "$9.95"]
  expect copies(tab) == ["Replaced by your pasted order of Mar {day}."]

  tab.click("Keep both")
  tab.reload()
  expect is_empty(tab) and copies(tab) == ["Counts as well as your pasted order of Mar {day}."]
  tab.click("Don't keep both")
  expect basket(tab) == ["1 × Soap 100 g", "$9.95"] and tab.is_focused("Keep both")

  set_history(tab, coffee_and_soap)
  expect is_empty(tab) and copies(tab) == []
}

test "an order that's upcoming, a week later or of other things replaces nothing" {
  (history, day) =
    each((with_email(3), 2), (with_email(8), 8), (with_email(3, item: "Tea $3.00"), 3))
  tab = record_and_return(history, day)
  expect is_empty(tab) and copies(tab) == []
}

test "the preview says which order is replaced by which" {
  set_time_limit(120s)
  tab = record_and_return(coffee_and_soap, 3)
  tab.click("Update your orders")
  expect tab.texts(css("#replacements li")) == []
  tab.paste("Order history", "\nMarch 3, 2027\n2 x Coffee 250 g $13.00\n")
  expect tab.texts(css("#replacements li"))
    == ["The order of Mar 3 replaces the one that you recorded on Mar 1."]
}

test "my first paste isn't said to replace what I recorded on the sample" {
  set_time_limit(120s)
  tab = open_tab("/")
  record(tab)
  lines = listed(tab)[1..].map(line => "{line} $1.00")
  tab.click("Paste your orders")
  tab.paste("Order history", "March 1, 2027\n{lines.join("\n")}")
  expect tab.has_text(css("#found"), "in 1 order") and tab.texts(css("#replacements li")) == []
}

test "an order that already counted doesn't replace what I record" {
  tab = open_with("{coffee}\n2027-03-01,Coffee 250 g,1,6.00")
  expect basket(tab) == ["1 × Coffee 250 g", "$12.95"]
  record(tab)
  expect copies(tab) == [] and stocks(tab) == ["500 g left, by estimate"] and is_empty(tab)
}

test "recording again after the day's order is replaced makes another order" {
  tab = record_and_return(with_email(1), 1)
  record(tab)
  expect listed(tab) == ["Mar 1", "1 × Soap 100 g", "Mar 1", "2 × Coffee 250 g", "1 × Soap 100 g"]
  expect copies(tab) == ["Replaced by your pasted order of Mar 1."] and is_empty(tab)
}

test "what I said after recording includes the shop's copy of that day, but no other order" {
  tab = open_with(coffee)
  record(tab)
  correct(tab, "Coffee", "Left at home today", "600")
  set_history(tab, "{coffee}\n2027-03-01,Coffee 250 g,2,6.00")
  expect stocks(tab) == ["600 g left, by your count"]
  tab.click("Keep both")
  expect stocks(tab) == ["1.1 kg left, by estimate"]
}

test "the shop's copy goes on top of what I said before recording" {
  tab = open_with(coffee)
  correct(tab, "Coffee", "Left at home today", "100")
  record(tab)
  set_history(tab, "{coffee}\n2027-03-01,Coffee 250 g,2,6.00")
  expect stocks(tab) == ["600 g left, by estimate"] and copies(tab).size == 1
}

fn copy_of(day: Int, items: Str = "2 x Coffee 250 g $12.00") -> Text {
  "{coffee}\nMarch {day}, 2027\n{items}"
}

// Records the basket, if she did, and comes back on March 3.
fn two_days_later(has_recorded: Bool = true) -> BrowserTab {
  tab = open_with(coffee)
  if has_recorded {
    record(tab)
  } else {
    tab.type("Next delivery date", "27")
    tab.type("Next delivery date", "28")
  }

  come_back(tab, 2)
  open_tab("/")
}

test "my count includes the copy that's dated its day, though I recorded on an earlier one" {
  set_time_limit(120s)
  tab = two_days_later()
  history = copy_of(3, items: each("2 x Coffee 250 g $12.00", "3 x Coffee 250 g $18.00"))
  if each(false, true) { set_history(tab, history) }
  correct(tab, "Coffee", "Left at home today", "250")
  set_history(tab, history)
  for _ in 0..2 {
    expect copies(tab) == ["Replaced by your pasted order of Mar 3."]
    expect stocks(tab) == ["250 g left, by your count"]
    expect basket(tab) == ["1 × Coffee 250 g", "$12.95"]
    tab.reload()
  }
}

test "my count includes a copy that has the product under a joined name" {
  set_time_limit(120s)
  rows = "2027-01-04,House roast 250 g,2,6.00\n2027-02-01,Coffee 250 g,2,6.00"
  first = open_with(rows)
  join(first, "Coffee", "House roast")
  record(first)
  come_back(first, 2)

  tab = open_tab("/")
  correct(tab, "Coffee", "Left at home today", "250")
  set_history(tab, "{rows}\nMarch 3, 2027\n2 x House roast 250 g $12.00")
  expect copies(tab) == ["Replaced by your pasted order of Mar 3."]
  expect stocks(tab) == ["250 g left, by your count"]
  expect basket(tab) == ["1 × Coffee 250 g", "$12.95"]
}

test "my count includes what only the copy has, but not what I record after counting" {
  set_time_limit(120s)
  tab = open_with(coffee_and_soap)
  tab.click("Less Soap")
  record(tab)
  correct(tab, "Soap", "Left at home today", "30")
  records_soap = each(false, true)
  if records_soap { record(tab) }

  set_history(tab, with_email(1, item: "2 x Coffee 250 g $12.00\nSoap 100 g $3.00"))
  expect copies(tab) == ["Replaced by your pasted order of Mar 1."]
  expect stocks(tab)
    .has(if records_soap { "130 g left, by estimate" } else { "30 g left, by your count" })
}

test "an order of the count's day goes on top if I keep both, or never recorded it" {
  has_recorded = each(true, false)
  tab = two_days_later(has_recorded: has_recorded)
  correct(tab, "Coffee", "Left at home today", "250")
  set_history(tab, copy_of(3))
  if has_recorded { tab.click("Keep both") }

  expect stocks(tab) == ["750 g left, by estimate"] and is_empty(tab)
}

test "a copy that's dated after my count goes on top" {
  first = two_days_later()
  correct(first, "Coffee", "Left at home today", "250")
  come_back(first, 1)
  tab = open_with(copy_of(4))
  expect stocks(tab) == ["733 g left, by estimate"] and is_empty(tab)
}

test "three years of weekly orders, each recorded and then pasted twice" {
  set_time_limit(180s)

  // Each of 200 products is bought every five weeks, and the last order was today.
  var rows: List<Text> = ["Date,Item,Quantity,Price"], orders = List<Text>()
  size = `{"label": "500 ml", "unit": "milliliter", "amount": 500000}`
  for week in reverse 0..156 {
    (day, press) = (20_878 - 7 * week, 156 - week)
    var lines = List<Text>()
    for product in week % 5..200 by 5 {
      (name, price) = ("brand{product} soap", "{1 + product % 5}.25")
      rows.push("{date_of(day)},{name} 500 ml,1,{price}")
      lines.push(
        "\{\"product\":\"{name}\",\"name\":\"{name}\",\"size\":{size},\"packs\":1,\"price\":{price},\"press\":{press}}"
      )
    }

    orders.push("\{\"id\":{press},\"day\":{day - 1},\"lines\":[{lines.join(",")}]}")
  }

  tab = open_with((rows + rows).join("\n"))
  tab.store(:local, "records", "\{\"presses\":156,\"orders\":[{orders.join(",")}]}")
  expect tab.count(css(".replaced")) == 156
  tab.type("Next delivery date", "21")

  // By then, 40 products at $5.25 and 40 at $4.25 have run out.
  expect sums(tab) == ["$380.00", "Free", "$380.00"]
  record(tab)
  expect is_empty(tab) and tab.count(css(".record")) == 157
}
