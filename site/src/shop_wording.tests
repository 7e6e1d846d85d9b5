// Orders as shops really write them, and the baskets that they make. Today is March 1, 2027, and
// orders that are four weeks apart put the next delivery on March 29.
import test_tabs { css }
import ./visits { open_with, ordered, sums }

with test_tabs

fn emails(first: Str, second: Str) -> Text {
  "January 4, 2027\n{first}\n\nFebruary 1, 2027\n{second}"
}

fn on_both_days(lines: Str) -> Text { emails(lines, lines) }

test "an email's totals stay out of the basket" {
  set_time_limit(120s)
  email = """
    2 x Coffee 250 g $12.00
    Subtotal (2 items) $12.00
    Shipping and handling $5.00
    Estimated tax $1.00
    Driver tip $3.00
    Total paid $21.00
    Visa ending 1234 $21.00
    """

  tab = open_with(on_both_days(email))
  expect ordered(tab) == ["2 × Coffee"]
  expect sums(tab) == ["$12.00", "$6.95", "$18.95"]

  tab.click("Update your orders")
  expect tab.texts(css("#found")) == ["Found 2 purchases of 1 product in 2 orders."]
  left_out = tab.texts(css("#skipped li"))
  expect left_out.size == 12 and tab.is_visible("12 lines left out")
  expect left_out.all(line => line.ends_with("It looks like a heading, a charge or a total."))
}

test "a product may have a charge's word in its name" {
  email = "Bag fee $0.10\nTotal yogurt 500 g $3.00\n1 x Colgate Total $4.00\nPG Tips $5.00"
  tab = open_with(on_both_days(email))
  expect ordered(tab) == ["1 × Total yogurt", "1 × Colgate Total", "1 × PG Tips"]
  expect sums(tab) == ["$12.00", "$6.95", "$18.95"]
}
