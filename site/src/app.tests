import test_tabs { css, open_tab }
import ./rules/calendar { date_of }
import ./visits {
  emails, on_both_days, open_topped_up, open_with, ordered, reasons, receipt, stocks, sums,
}

with test_tabs

test "the first visit shows a sample household's basket" {
  tab = open_tab("/")
  expect tab.texts(css("#needed h3")).has("Coffee beans")
  expect tab.texts(css("#unknown h3")) == ["Ginger tea", "Birthday candles", "Truffle oil"]
}

const example_rows = """
  Date,Item,Quantity,Price
  2026-11-05,Coffee beans 250 g,2,6.80
  2026-12-03,Coffee beans 250 g,2,6.80
  """

const example_emails = """
  November 5, 2026
  2 x Coffee beans 250 g $13.60

  December 3, 2026
  2 x Coffee beans 250 g $13.60
  """

test "pasting two orders makes a basket, as rows or as emails" {
  set_time_limit(120s)
  tab = open_tab("/")
  tab.click("Paste your orders")
  tab.paste("Order history", each(example_rows, example_emails))
  tab.click("Use these orders")
  expect tab.texts(css("#span")) == ["28 days"]
  expect reasons(tab)[0].starts_with("You use about 125 g a week,")
  expect stocks(tab) == ["None left, by estimate"]
  expect receipt(tab) == ["2 × Coffee beans 250 g"] and sums(tab) == ["$13.60", "$6.95", "$20.55"]
}

const readme: Str = embed "../../README.md"

test "README.md gives those orders, and that basket" {
  for line in each(example_rows, example_emails).lines() { expect readme.contains(line) }
  expect readme.contains("**2 × Coffee beans 250 g**") and readme.contains("**$20.55**")
}

test "each line is priced and explained" {
  tab = open_with()
  expect ordered(tab) == ["6 × Milk", "1 × Coffee"]
  expect tab.texts(css("#needed span.pack, #needed option"))
    == ["1 L at $1.50", "250 g at $6.50", "0.5 kg at $11.00"]
  expect tab.value("Size of Coffee") == "0.5 kg"
  expect tab.texts(css(".packs")) == ["6", "1", "0", "0"]
  expect tab.texts(css(each("#needed .cost", "#ordered dd"))) == ["$9.00", "$11.00"]
  expect sums(tab) == ["$20.00", "$6.95", "$26.95"]
  expect tab.texts(css("#stocked h3")) == ["Soap"]
  expect reasons(tab) == [
    "You use about 1.4 L a week, which is 5.6 L for 28 days at home. It seems to have run out. "
      + "Buying 6 packs gets you to Mar 31.",
    "You use about 175 g a week, which is 700 g for 28 days at home. "
      + "What's left lasts until Mar 11. Buying 1 pack gets you to Mar 31.",
    "You use about 70 ml a week, which is 280 ml for 28 days at home. "
      + "What's left lasts until Apr 10.",
    "Bought only once, on Jan 30, so there's no pace to go by.",
  ]
}

test "the receipt shows each line's size, if it has one" {
  expect receipt(open_topped_up("23"))
    == ["6 × Milk 1 L", "1 × Coffee 0.5 kg", "1 × Soap 500 ml 1 early"]
  expect receipt(open_with("2027-01-04,Sponge,2.00\n2027-02-01,Sponge,2.00")) == ["1 × Sponge"]
}

test "a single order makes an empty basket, with no fee" {
  tab = open_with("Jan 5, 2026\n2 x Coffee 250 g £12.00\nCoffee 1 kg £20.00")
  expect tab.texts(css("#unknown h3")) == ["Coffee"]
  expect sums(tab) == ["£0.00", "£0.00", "£0.00"]
}

test "a free sample isn't ordered in place of the size that she pays for" {
  tab = open_with("{on_both_days("Coffee 500 g $9.00")}\nCoffee 10 g $0.00")
  expect ordered(tab) == ["1 × Coffee"]
  expect sums(tab) == ["$9.00", "$6.95", "$15.95"]
}

test "a free sample doesn't make a second purchase of what was bought once" {
  tab = open_with(emails("Coffee 500 g $9.00", "Coffee 10 g $0.00"))
  expect ordered(tab) == []
  expect reasons(tab) == ["Bought only once, on Jan 4, so there's no pace to go by."]
}

test "the page and its dialogs fit a phone, even with a long name" {
  set_time_limit(120s)
  tab = open_with("{visits.orders}\n2027-02-19,{"Long".repeat(30)} 1 kg,1,2.00")
  tab.resize(360, 740)
  tab.click("More {"Long".repeat(30)}")
  expect not tab.overflows_horizontally(css("html"))
  expect tab.texts(css(".total-bar > *")) == ["Your basket: 8 packs", "$28.95"]
  for button in ["Correct Coffee", "Update your orders"] {
    tab.click(button)
    expect not tab.overflows_horizontally(css("dialog"))
    tab.press("escape")
  }
}

test "three years of weekly orders" {
  set_time_limit(120s)

  // Each of 200 products is bought every five weeks, and the last order was today.
  var rows: List<Text> = ["Date,Item,Quantity,Price"]
  for week in 0..156 {
    for product in week % 5..200 by 5 {
      rows.push("{date_of(20_878 - 7 * week)},Brand{product} soap 500 ml,1,{1 + product % 5}.25")
    }
  }

  tab = open_with(rows.join("\n"))
  expect sums(tab)[0] == "$0.00"
  for days in 8..=21 { tab.type("Next delivery date", "{days}") }

  // By then, 40 products at $5.25 and 40 at $4.25 have run out.
  expect sums(tab) == ["$380.00", "Free", "$380.00"]

  // Those at $3.25 and $2.25 run out in the next two weeks.
  tab.type("Spare days", "14")
  tab.press("enter")
  expect sums(tab)[2] == "$600.00" and tab.count(css("#ordered .badge", text: "1 spare")) == 80
}

test "what she tried on the sample doesn't carry over to her own orders" {
  set_time_limit(120s)
  tab = open_tab("/")
  tab.click("Away in the week of Mar 8")
  tab.click("Paste your orders")
  tab.paste("Order history", visits.orders)
  tab.click("Use these orders")
  expect ordered(tab) == ["6 × Milk", "1 × Coffee"]
}

test "no run of clicks and keys breaks the page" {
  set_time_limit(180s)
  open_tab("/").run_random_steps(80)
}
