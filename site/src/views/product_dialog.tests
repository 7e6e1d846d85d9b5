import test_tabs { BrowserTab, css, open_tab, role, wait }
import ../visits {
  basket, cautions, correct, join, keeps_for, open_topped_up, open_with, ordered, pick_other_name,
  set_history, set_terms, stocks,
}

with test_tabs

test "a count replaces the estimate, runs down by the day, and can be forgotten" {
  tab = open_with()
  expect stocks(tab)
    == ["None left, by estimate", "250 g left, by estimate", "400 ml left, by estimate", "Details"]
  correct(tab, "Coffee", "Left at home today", "800")
  expect ordered(tab) == ["6 × Milk"] and tab.is_focused("Correct Coffee")

  wait(48h)
  tab.reload()
  expect stocks(tab)[1] == "750 g left, by your count"
  tab.click("Correct Coffee")
  tab.click("Forget my count")
  tab.click("Save")
  expect stocks(tab)[1] == "200 g left, by estimate"
}

test "a count is typed in the product's unit, or picked as part of a pack" {
  tab = open_with()
  correct(tab, "Milk", "Left at home today", "1.6")
  tab.click("Correct Soap")
  tab.click("¼ pack")
  expect tab.value("Left at home today").to_float() == 125.0
  tab.click("Save")
  expect ordered(tab) == ["4 × Milk", "1 × Coffee", "1 × Soap"]
}

test "a count that's abandoned or impossible changes nothing" {
  tab = open_with()
  tab.click("Correct Soap")
  tab.click("None")
  tab.press("escape")
  correct(tab, "Soap", "Left at home today", "-3")
  tab.click("Cancel")
  expect stocks(tab)[2] == "400 ml left, by estimate"
}

test "a shorter shelf life takes back what was brought forward" {
  // The soap at home and one more bottle last for 90 days.
  tab = open_topped_up("23")
  correct(tab, "Soap", "Keeps for", "90")
  expect ordered(tab).last() == "1 × Soap 1 early"
  correct(tab, "Soap", "Keeps for", "89")
  expect ordered(tab) == ["6 × Milk", "2 × Coffee 1 early"]
  expect stocks(tab)[2] == "400 ml left, by estimate"
  correct(tab, "Soap", "Keeps for", "")
  expect ordered(tab).last() == "1 × Soap 1 early"
}

test "counting a product that had lapsed brings it back" {
  tab = open_tab("/")
  correct(tab, "Ginger tea", "Left at home today", "0")
  expect ordered(tab).has("2 × Ginger tea") and tab.is_focused("Correct Ginger tea")
}

test "two names for one thing can share a supply" {
  set_time_limit(120s)
  tab = open_with("2027-01-30,House roast 500 g,9.00\n2027-02-19,Coffee 250 g,5.00")
  expect ordered(tab) == []
  tab.click("Correct Coffee")
  tab.type("Also bought as", "roast")
  tab.click(role(:option, "House roast"))
  tab.click("Save")
  expect tab.texts(css("h3")) == ["Coffee"] and ordered(tab) == ["3 × Coffee"]

  tab.click("Correct Coffee")
  tab.click(css(".chip-remove"))
  tab.click("Save")
  expect tab.texts(css("#unknown h3")) == ["House roast", "Coffee"]
}

test "a count on the day of an order includes that order" {
  tab = open_with("2027-02-01,Coffee 500 g,9.00\n2027-03-01,Coffee 500 g,9.00")
  correct(tab, "Coffee", "Left at home today", "600")
  expect stocks(tab) == ["600 g left, by your count"]
}

test "the largest count that can be typed doesn't break the page" {
  tab = open_with()
  correct(tab, "Milk", "Left at home today", "1000000")
  expect ordered(tab) == ["1 × Coffee"]
  expect stocks(tab)[2] == "1,000,000 L left, by your count"
}

test "a count includes the day's order under a name that's joined at the same time" {
  set_time_limit(120s)
  tab = open_with(
    "2027-01-04,Coffee 500 g,9.00\n2027-02-01,Coffee 500 g,9.00\n2027-03-01,House roast 500 g,9.00"
  )
  tab.click("Correct Coffee")
  tab.type("Also bought as", "roast")
  tab.click(role(:option, "House roast"))
  tab.type("Left at home today", "600")
  tab.click("Save")
  expect stocks(tab) == ["600 g left, by your count"]
}

const unused_count =
  "Your count of Mar 1 was in other units, so it isn't used. Say what's left again."

const cleared_count = "Changing these names clears your count, so say what's left again."

test "she is told if the name that she joins makes her count unusable" {
  set_time_limit(120s)
  tab = open_with("2027-01-04,Tea,3.00\n2027-01-20,Brew 80 bags,3.00\n2027-02-01,Tea,3.00")
  tab.click("Correct Tea")
  pick_other_name(tab, "Brew")
  tab.type("Left at home today", "5")
  tab.click("Save")
  expect cautions(tab) == [unused_count]

  correct(tab, "Tea", "Left at home today", "400")
  expect cautions(tab) == [] and stocks(tab) == ["400 bags left, by your count"]
}

test "she is told that joining a name will clear her count" {
  set_time_limit(120s)
  tab = open_with()
  correct(tab, "Coffee", "Left at home today", "800")
  tab.click("Correct Coffee")
  expect not tab.is_visible(cleared_count)
  pick_other_name(tab, "Rice")
  expect tab.is_visible(cleared_count)
}

test "after an order in any unit, her count is either used or pointed out" {
  set_time_limit(120s)
  sizes = ["", "80 bags", "250 g"]
  (counted_in, next) = (sizes[each(0..3)], sizes[each(0..3)])
  orders = "2027-01-04,Tea {counted_in},3.00\n2027-02-01,Tea {counted_in},3.00"
  tab = open_with(orders)
  correct(tab, "Tea", "Left at home today", "5")
  set_history(tab, "{orders}\n2027-02-15,Tea {next},3.00")
  expect stocks(tab)[0].ends_with("by your count") != tab.is_visible(unused_count)
}

test "whichever name was counted, joining or parting warns her until she counts again" {
  set_time_limit(120s)
  tab = open_with()
  (counted, is_parted) = each(("Coffee", false), ("Soap", false), ("Coffee", true))
  if is_parted {
    tab.store(:local, "household", `{"corrections": {"same_as": {"soap": "coffee"}}}`)
  }

  correct(tab, counted, "Left at home today", "800")
  tab.click("Correct Coffee")
  if is_parted { tab.click(css(".chip-remove")) } else { pick_other_name(tab, "Soap") }

  expect tab.is_visible(cleared_count)
  tab.type("Left at home today", "900")
  expect not tab.is_visible(cleared_count)
  tab.click("Save")
  expect stocks(tab).any(it => it.starts_with("900 ") and it.ends_with("by your count"))
}

test "a count in sheets isn't taken for rolls" {
  orders = "2027-01-04,Wrap 100 sheets,3.00\n2027-02-01,Wrap 100 sheets,3.00"
  tab = open_with(orders)
  correct(tab, "Wrap", "Left at home today", "150")
  set_history(tab, "{orders}\n2027-02-15,Wrap 2 rolls,3.00")
  expect stocks(tab) == ["1.3 rolls left, by estimate"] and tab.is_visible(unused_count)
}

test "a count is used after her orders change, unless that mixes up sheets and rolls" {
  set_time_limit(120s)
  nouns = ["sheets", "rolls", "ct"]
  (counted_in, next) = (nouns[each(0..3)], nouns[each(0..3)])
  orders = "2027-01-04,Wrap 4 {counted_in},3.00\n2027-02-01,Wrap 4 {counted_in},3.00"
  tab = open_with(orders)
  correct(tab, "Wrap", "Left at home today", "5")
  set_history(tab, orders.replace(counted_in, next))

  is_used = counted_in == next or counted_in == "ct" or next == "ct"
  expect stocks(tab)[0].ends_with("by your count") == is_used
  expect tab.is_visible(unused_count) != is_used
}

test "a count from before sheets were told from rolls was in the size that she had bought last" {
  (first, last) = each(("100 sheets", "2 rolls"), ("2 rolls", "100 sheets"))
  tab = open_with("2027-01-04,Wrap {first},3.00\n2027-02-01,Wrap {last},3.00")
  tab.store(
    :local,
    "household",
    `{"corrections": {"counts": {"wrap": {"day": 20878, "amount": 5000, "scale": "counted"}}}}`,
  )

  expect (stocks(tab) == ["5 rolls left, by your count"]) == (last == "2 rolls")
  expect tab.is_visible(unused_count) == (last == "100 sheets")
}

const milks = """
  2027-01-04,Milk 1 L,4,1.50
  2027-02-01,Milk 1 L,4,1.50
  2027-01-04,UHT milk 1 L,1,1.50
  """

// One liter lasts until the van, and it takes eight to earn free delivery.
fn open_milks() -> BrowserTab {
  tab = open_with(milks)
  tab.type("Next delivery date", "7")
  set_terms(tab, "6.95", "12")
  tab.click("Bring long-lasting goods forward")
  correct(tab, "UHT milk", "Keeps for", "180")
  expect basket(tab) == ["1 × Milk 1 L", "$8.45"]
  tab
}

// Takes off the product's only other name.
fn part(tab: BrowserTab, product: Str, typed: Str? = none) {
  tab.click("Correct {product}")
  tab.click(css(".chip-remove"))
  if typed is some(days) { tab.type("Keeps for", days) }
  tab.click("Save")
}

fn both_keep_for(tab: BrowserTab) -> List<Text> {
  [keeps_for(tab, "Milk"), keeps_for(tab, "UHT milk")]
}

test "undoing a join doesn't stock up on fresh milk" {
  set_time_limit(120s)
  tab = open_milks()
  join(tab, "Milk", "UHT milk")
  expect basket(tab) == ["8 × Milk 1 L 6 early", "$12.00"]
  tab.reload()
  part(tab, "Milk")
  expect basket(tab) == ["1 × Milk 1 L", "$8.45"] and both_keep_for(tab) == ["", "180"]
}

type Step = joining | joined | parting

test "a number that she types while names are joined, or as she joins or parts them, stays" {
  set_time_limit(120s)
  tab = open_milks()
  when = each(Step.joining, :joined, :parting)
  join(tab, "Milk", "UHT milk", typed: if when == :joining { "90" } else { none })
  if when == :joined { correct(tab, "Milk", "Keeps for", "90") }
  part(tab, "Milk", typed: if when == :parting { "90" } else { none })
  expect basket(tab) == ["8 × Milk 1 L 7 early", "$12.00"] and both_keep_for(tab) == ["90", "180"]
}

test "the product that's left gets back its longer shelf life" {
  set_time_limit(120s)
  tab = open_milks()
  correct(tab, "Milk", "Keeps for", "7")
  join(tab, "UHT milk", "Milk")
  expect keeps_for(tab, "UHT milk") == "7"
  part(tab, "UHT milk")
  expect basket(tab) == ["1 × Milk 1 L", "$8.45"] and both_keep_for(tab) == ["7", "180"]
}

test "one save can take a name off and join another" {
  set_time_limit(120s)
  tab = open_with("{milks}\n2027-01-04,Raw milk 1 L,1,1.50")
  correct(tab, "UHT milk", "Keeps for", "180")
  correct(tab, "Raw milk", "Keeps for", "5")
  join(tab, "Milk", "UHT milk")

  tab.click("Correct Milk")
  tab.click(css(".chip-remove"))
  pick_other_name(tab, "Raw milk")
  tab.click("Save")
  expect both_keep_for(tab) == ["5", "180"] and basket(tab) == ["5 × Milk 1 L", "$14.45"]

  part(tab, "Milk")
  expect keeps_for(tab, "Milk") == "" and keeps_for(tab, "Raw milk") == "5"
  expect basket(tab) == ["4 × Milk 1 L", "$12.95"]
}

test "a shelf life that an earlier version saved for joined names stands" {
  set_time_limit(120s)
  tab = open_with(milks)
  days = each("90", "200")
  saved = `{"shelf_lives": {"uht milk": 180, "milk": ?}, "same_as": {"uht milk": "milk"}}`
  tab.store(:local, "household", "\{\"corrections\": {saved.replace("?", days)}}")
  expect keeps_for(tab, "Milk") == days
  part(tab, "Milk")
  expect both_keep_for(tab) == [days, "180"]
}

test "leaving the field as it's filled in isn't typing, even if another tab has parted the names" {
  set_time_limit(120s)
  tab = open_milks()
  join(tab, "Milk", "UHT milk")
  tab.click("Correct Milk")
  part(open_tab("/"), "Milk")
  tab.click(css(".chip-remove"))
  tab.click("Save")
  expect basket(tab) == ["1 × Milk 1 L", "$8.45"] and both_keep_for(tab) == ["", "180"]
}

test "joining and parting keeps the shelf life of a joined name that has left the history" {
  set_time_limit(120s)
  tab = open_with("{milks}\n2026-12-07,Raw milk 1 L,4,1.50")
  correct(tab, "Raw milk", "Keeps for", "5")
  join(tab, "Milk", "Raw milk")
  set_history(tab, milks)
  join(tab, "Milk", "UHT milk")
  expect keeps_for(tab, "Milk") == "5"
  part(tab, "Milk")
  expect both_keep_for(tab) == ["5", ""]
}
