import test_tabs { open_tab, wait }
import ../visits { correct, open_topped_up, open_with, ordered, set_history, stocks, unused_count }

with test_tabs

test "a count replaces the estimate, runs down by the day, and can be forgotten" {
  tab = open_with()
  expect stocks(tab)
    == ["None left, by estimate", "250 g left, by estimate", "400 ml left, by estimate", "Details"]
  correct(tab, "Coffee", "Left at home today", "800")
  expect ordered(tab) == ["6 × Milk"] and tab.is_focused("Correct Coffee")

  wait(48h)
  tab.reload()
  expect stocks(tab)[1] == "750 g left, by your count"
  tab.click("Correct Coffee")
  tab.click("Forget my count")
  tab.click("Save")
  expect stocks(tab)[1] == "200 g left, by estimate"
}

test "a count is typed in the product's unit, or picked as part of a pack" {
  tab = open_with()
  correct(tab, "Milk", "Left at home today", "1.6")
  tab.click("Correct Soap")
  tab.click("¼ pack")
  expect tab.value("Left at home today").to_float() == 125.0
  tab.click("Save")
  expect ordered(tab) == ["4 × Milk", "1 × Coffee", "1 × Soap"]
}

test "a count that's abandoned or impossible changes nothing" {
  tab = open_with()
  tab.click("Correct Soap")
  tab.click("None")
  tab.press("escape")
  correct(tab, "Soap", "Left at home today", "-3")
  tab.click("Cancel")
  expect stocks(tab)[2] == "400 ml left, by estimate"
}

test "a shorter shelf life takes back what was brought forward" {
  // The soap at home and one more bottle last for 90 days.
  tab = open_topped_up("23")
  correct(tab, "Soap", "Keeps for", "90")
  expect ordered(tab).last() == "1 × Soap 1 early"
  correct(tab, "Soap", "Keeps for", "89")
  expect ordered(tab) == ["6 × Milk", "2 × Coffee 1 early"]
  expect stocks(tab)[2] == "400 ml left, by estimate"
  correct(tab, "Soap", "Keeps for", "")
  expect ordered(tab).last() == "1 × Soap 1 early"
}

test "counting a product that had lapsed brings it back" {
  tab = open_tab("/")
  correct(tab, "Ginger tea", "Left at home today", "0")
  expect ordered(tab).has("2 × Ginger tea") and tab.is_focused("Correct Ginger tea")
}

test "a count on the day of an order includes that order" {
  tab = open_with("2027-02-01,Coffee 500 g,9.00\n2027-03-01,Coffee 500 g,9.00")
  correct(tab, "Coffee", "Left at home today", "600")
  expect stocks(tab) == ["600 g left, by your count"]
}

test "the largest count that can be typed doesn't break the page" {
  tab = open_with()
  correct(tab, "Milk", "Left at home today", "1000000")
  expect ordered(tab) == ["1 × Coffee"]
  expect stocks(tab)[2] == "1,000,000 L left, by your count"
}

test "after an order in any unit, her count is either used or pointed out" {
  set_time_limit(120s)
  sizes = ["", "80 bags", "250 g"]
  (counted_in, next) = (sizes[each(0..3)], sizes[each(0..3)])
  orders = "2027-01-04,Tea {counted_in},3.00\n2027-02-01,Tea {counted_in},3.00"
  tab = open_with(orders)
  correct(tab, "Tea", "Left at home today", "5")
  set_history(tab, "{orders}\n2027-02-15,Tea {next},3.00")
  expect stocks(tab)[0].ends_with("by your count") != tab.is_visible(unused_count)
}

test "a count in sheets isn't taken for rolls" {
  orders = "2027-01-04,Wrap 100 sheets,3.00\n2027-02-01,Wrap 100 sheets,3.00"
  tab = open_with(orders)
  correct(tab, "Wrap", "Left at home today", "150")
  set_history(tab, "{orders}\n2027-02-15,Wrap 2 rolls,3.00")
  expect stocks(tab) == ["1.3 rolls left, by estimate"] and tab.is_visible(unused_count)
}

test "a count is used after her orders change, unless that mixes up sheets and rolls" {
  set_time_limit(120s)
  nouns = ["sheets", "rolls", "ct"]
  (counted_in, next) = (nouns[each(0..3)], nouns[each(0..3)])
  orders = "2027-01-04,Wrap 4 {counted_in},3.00\n2027-02-01,Wrap 4 {counted_in},3.00"
  tab = open_with(orders)
  correct(tab, "Wrap", "Left at home today", "5")
  set_history(tab, orders.replace(counted_in, next))

  is_used = counted_in == next or counted_in == "ct" or next == "ct"
  expect stocks(tab)[0].ends_with("by your count") == is_used
  expect tab.is_visible(unused_count) != is_used
}
