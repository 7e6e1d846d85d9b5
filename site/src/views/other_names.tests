// Joining names and parting them, and what that does to counts and shelf lives.
import test_tabs { BrowserTab, css, open_tab, role }
import ../visits {
  basket, cautions, correct, join, keeps_for, open_with, ordered, part, pick_other_name,
  set_history, set_terms, stocks, unused_count,
}

with test_tabs

test "two names for one thing can share a supply" {
  set_time_limit(120s)
  tab = open_with("2027-01-30,House roast 500 g,9.00\n2027-02-19,Coffee 250 g,5.00")
  expect ordered(tab) == []
  tab.click("Correct Coffee")
  tab.type("Also bought as", "roast")
  tab.click(role(:option, "House roast"))
  tab.click("Save")
  expect tab.texts(css("h3")) == ["Coffee"] and ordered(tab) == ["3 × Coffee"]

  tab.click("Correct Coffee")
  tab.click(css(".chip-remove"))
  tab.click("Save")
  expect tab.texts(css("#unknown h3")) == ["House roast", "Coffee"]
}

test "a count includes the day's order under a name that's joined at the same time" {
  set_time_limit(120s)
  tab = open_with(
    "2027-01-04,Coffee 500 g,9.00\n2027-02-01,Coffee 500 g,9.00\n2027-03-01,House roast 500 g,9.00"
  )
  tab.click("Correct Coffee")
  tab.type("Also bought as", "roast")
  tab.click(role(:option, "House roast"))
  tab.type("Left at home today", "600")
  tab.click("Save")
  expect stocks(tab) == ["600 g left, by your count"]
}

test "she is told if the name that she joins makes her count unusable" {
  set_time_limit(120s)
  tab = open_with("2027-01-04,Tea,3.00\n2027-01-20,Brew 80 bags,3.00\n2027-02-01,Tea,3.00")
  tab.click("Correct Tea")
  pick_other_name(tab, "Brew")
  tab.type("Left at home today", "5")
  tab.click("Save")
  expect cautions(tab) == [unused_count]

  correct(tab, "Tea", "Left at home today", "400")
  expect cautions(tab) == [] and stocks(tab) == ["400 bags left, by your count"]
}

const cleared_count = "Changing these names clears your count, so say what's left again."

test "she is told that joining a name will clear her count" {
  set_time_limit(120s)
  tab = open_with()
  correct(tab, "Coffee", "Left at home today", "800")
  tab.click("Correct Coffee")
  expect not tab.is_visible(cleared_count)
  pick_other_name(tab, "Rice")
  expect tab.is_visible(cleared_count)
}

test "whichever name was counted, joining or parting warns her until she counts again" {
  set_time_limit(120s)
  tab = open_with()
  (counted, is_parted) = each(("Coffee", false), ("Soap", false), ("Coffee", true))
  if is_parted {
    tab.store(:local, "household", `{"corrections": {"same_as": {"soap": "coffee"}}}`)
  }

  correct(tab, counted, "Left at home today", "800")
  tab.click("Correct Coffee")
  if is_parted { tab.click(css(".chip-remove")) } else { pick_other_name(tab, "Soap") }

  expect tab.is_visible(cleared_count)
  tab.type("Left at home today", "900")
  expect not tab.is_visible(cleared_count)
  tab.click("Save")
  expect stocks(tab).any(it => it.starts_with("900 ") and it.ends_with("by your count"))
}

const milks = """
  2027-01-04,Milk 1 L,4,1.50
  2027-02-01,Milk 1 L,4,1.50
  2027-01-04,UHT milk 1 L,1,1.50
  """

// One liter lasts until the van, and it takes eight to earn free delivery.
fn open_milks() -> BrowserTab {
  tab = open_with(milks)
  tab.type("Next delivery date", "7")
  set_terms(tab, "6.95", "12")
  tab.click("Bring long-lasting goods forward")
  correct(tab, "UHT milk", "Keeps for", "180")
  expect basket(tab) == ["1 × Milk 1 L", "$8.45"]
  tab
}

fn both_keep_for(tab: BrowserTab) -> List<Text> {
  [keeps_for(tab, "Milk"), keeps_for(tab, "UHT milk")]
}

test "undoing a join doesn't stock up on fresh milk" {
  set_time_limit(120s)
  tab = open_milks()
  join(tab, "Milk", "UHT milk")
  expect basket(tab) == ["8 × Milk 1 L 6 early", "$12.00"]
  tab.reload()
  part(tab, "Milk")
  expect basket(tab) == ["1 × Milk 1 L", "$8.45"] and both_keep_for(tab) == ["", "180"]
}

type Step = joining | joined | parting

test "a number that she types while names are joined, or as she joins or parts them, stays" {
  set_time_limit(120s)
  tab = open_milks()
  when = each(Step.joining, :joined, :parting)
  join(tab, "Milk", "UHT milk", typed: if when == :joining { "90" } else { none })
  if when == :joined { correct(tab, "Milk", "Keeps for", "90") }
  part(tab, "Milk", typed: if when == :parting { "90" } else { none })
  expect basket(tab) == ["8 × Milk 1 L 7 early", "$12.00"] and both_keep_for(tab) == ["90", "180"]
}

test "the product that's left gets back its longer shelf life" {
  set_time_limit(120s)
  tab = open_milks()
  correct(tab, "Milk", "Keeps for", "7")
  join(tab, "UHT milk", "Milk")
  expect keeps_for(tab, "UHT milk") == "7"
  part(tab, "UHT milk")
  expect basket(tab) == ["1 × Milk 1 L", "$8.45"] and both_keep_for(tab) == ["7", "180"]
}

test "one save can take a name off and join another" {
  set_time_limit(120s)
  tab = open_with("{milks}\n2027-01-04,Raw milk 1 L,1,1.50")
  correct(tab, "UHT milk", "Keeps for", "180")
  correct(tab, "Raw milk", "Keeps for", "5")
  join(tab, "Milk", "UHT milk")

  tab.click("Correct Milk")
  tab.click(css(".chip-remove"))
  pick_other_name(tab, "Raw milk")
  tab.click("Save")
  expect both_keep_for(tab) == ["5", "180"] and basket(tab) == ["5 × Milk 1 L", "$14.45"]

  part(tab, "Milk")
  expect keeps_for(tab, "Milk") == "" and keeps_for(tab, "Raw milk") == "5"
  expect basket(tab) == ["4 × Milk 1 L", "$12.95"]
}

test "leaving the field as it's filled in isn't typing, even if another tab has parted the names" {
  set_time_limit(120s)
  tab = open_milks()
  join(tab, "Milk", "UHT milk")
  tab.click("Correct Milk")
  part(open_tab("/"), "Milk")
  tab.click(css(".chip-remove"))
  tab.click("Save")
  expect basket(tab) == ["1 × Milk 1 L", "$8.45"] and both_keep_for(tab) == ["", "180"]
}

test "joining and parting keeps the shelf life of a joined name that has left the history" {
  set_time_limit(120s)
  tab = open_with("{milks}\n2026-12-07,Raw milk 1 L,4,1.50")
  correct(tab, "Raw milk", "Keeps for", "5")
  join(tab, "Milk", "Raw milk")
  set_history(tab, milks)
  join(tab, "Milk", "UHT milk")
  expect keeps_for(tab, "Milk") == "5"
  part(tab, "Milk")
  expect both_keep_for(tab) == ["5", ""]
}
