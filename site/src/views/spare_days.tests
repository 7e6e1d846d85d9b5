// Today is March 1, 2027, and the next delivery is on March 29.
import test_tabs { BrowserTab, css, open_tab, role }
import ../visits { basket, cautions, correct, open_with, reasons, receipt, set_terms, stocks }

with test_tabs

const soap = "2027-01-04,Soap 400 g,4,4.00\n2027-02-01,Soap 400 g,4,4.00"
const one_spare: List<Text> = ["5 × Soap 400 g 1 spare", "$26.95"]

fn set_spare_days(tab: BrowserTab, days: Str) {
  tab.type("Spare days", days)
  tab.press("enter")
}

fn open_with_spare(days: Str, history: Str = soap) -> BrowserTab {
  tab = open_with(history)
  set_spare_days(tab, days)
  tab
}

test "spare days add packs, move neither the van nor the pace, and are kept" {
  tab = open_with(soap)
  expect tab.value("Spare days") == "0" and basket(tab) == ["4 × Soap 400 g", "$22.95"]
  for (days, line, total) in [
    ("1", "5 × Soap 400 g 1 spare", "$26.95"),
    ("7", "5 × Soap 400 g 1 spare", "$26.95"),
    ("8", "6 × Soap 400 g 2 spare", "$30.95"),
    ("14", "6 × Soap 400 g 2 spare", "$30.95"),
    ("0", "4 × Soap 400 g", "$22.95"),
  ] {
    set_spare_days(tab, days)
    expect basket(tab) == [line, total]
    tab.reload()
    expect basket(tab) == [line, total] and tab.value("Spare days") == days
    expect tab.texts(css("#until, #span")) == ["Monday, Mar 29", "28 days"]
    expect reasons(tab)[0]
      .starts_with("You use about 400 g a week, which is 1.6 kg for 28 days at home.")
  }
}

test "what the needed packs have over counts first, and a quantity that I set stands" {
  tab = open_with_spare("4")
  tab.type("Next delivery date", "24")
  expect basket(tab) == ["4 × Soap 400 g", "$22.95"]
  set_spare_days(tab, "5")
  expect basket(tab) == one_spare
  for _ in 0..3 { tab.click("Less Soap") }

  expect basket(tab) == ["2 × Soap 400 g", "$14.95"] and tab.count(css(".line .badge")) == 0
}

test "a spare pack goes in though nothing else is needed, and is copied and recorded" {
  tab = open_with(soap)
  correct(tab, "Soap", "Left at home today", "1600")
  expect basket(tab) == ["$0.00"]

  set_spare_days(tab, "3")
  expect basket(tab) == ["1 × Soap 400 g 1 spare", "$10.95"]
  expect reasons(tab)[0].contains("Mar 29. Buying 1 pack for your 3 spare days gets you to Apr 5.")
  tab.click("Copy shopping list")
  expect tab.copied() == "1 × Soap 400 g"

  tab.click("I ordered this")
  expect stocks(tab) == ["2 kg left, by estimate"]
  expect basket(tab) == ["$0.00"] and tab.value("Spare days") == "3"
}

test "weeks away use up no spare days" {
  tab = open_with_spare("7")
  tab.click("Away in the week of Mar 29")
  expect basket(tab) == one_spare
  tab.click("Away in the week of Mar 29")
  tab.click("Away in the week of Mar 8")
  expect basket(tab) == ["4 × Soap 400 g 1 spare", "$22.95"]
}

test "spare packs count toward free delivery, and early ones go on top" {
  tab = open_with_spare("7")
  set_terms(tab, "6.95", "20")
  expect basket(tab) == ["5 × Soap 400 g 1 spare", "$20.00"]

  tab.click("Bring long-lasting goods forward")
  set_terms(tab, "6.95", "40")
  expect basket(tab) == ["10 × Soap 400 g 1 spare 5 early", "$40.00"]
  expect tab.texts(css("#advice")) == ["Buying $20.00 of goods early saves the $6.95 fee."]
  set_terms(tab, "6.95", "52")
  expect basket(tab) == ["13 × Soap 400 g 1 spare 8 early", "$52.00"]
  set_terms(tab, "6.95", "56")
  expect basket(tab) == one_spare
}

test "a line can have needed, spare and early packs around a week away" {
  tab = open_with_spare("7")
  tab.click("Away in the week of Mar 8")
  set_terms(tab, "6.95", "40")
  tab.click("Bring long-lasting goods forward")
  expect reasons(tab)[0].contains("You need 3 packs,")
  expect basket(tab) == ["10 × Soap 400 g 1 spare 6 early", "$40.00"]
  expect tab.texts(css(".line .badge")) == ["1 spare", "6 brought forward"]
}

test "a line explains its spare packs" {
  tab = open_with_spare("1")
  expect tab.texts(css(".line .badge")) == ["1 spare"]
  expect reasons(tab)[0].ends_with(
    "You need 4 packs, and buying 1 more for your 1 spare day gets you to Apr 5. It should keep until Feb 28, 2029."
  )

  tab.click("Bring long-lasting goods forward")
  set_terms(tab, "6.95", "40")
  expect tab.texts(css(".line .badge")) == ["1 spare", "5 brought forward"]
  expect reasons(tab)[0].contains(
    "You need 4 packs, and buying 1 more for your 1 spare day and 5 more early gets you to May 10."
  )
}

test "a line keeps its size, though a larger one would now cost less" {
  tab = open_with("2027-01-04,Soap 2 kg,1,19.00\n2027-02-01,Soap 400 g,5,4.00")
  tab.type("Next delivery date", "21")
  expect basket(tab) == ["4 × Soap 400 g", "$22.95"]
  set_spare_days(tab, "7")
  expect basket(tab) == one_spare
}

const short = "This won't last all your spare days."

test "food and unfamiliar goods get no spare packs until I say how long they keep" {
  name = each("Rice", "Widget")
  tab = open_with(soap.replace("Soap", name))
  expect cautions(tab) == []
  set_spare_days(tab, "7")
  expect basket(tab) == ["4 × {name} 400 g", "$22.95"]
  expect cautions(tab) == ["{short} It gets no spare packs on a guess. Say how long it keeps"]

  tab.click("Say how long {name} keeps")
  tab.type("Keeps for", "180")
  tab.click("Save")
  expect basket(tab) == ["5 × {name} 400 g 1 spare", "$26.95"] and cautions(tab) == []
}

test "I get only the spare packs that I'd finish in time, and am told so" {
  tab = open_with_spare("14")
  for (keeps, line) in [("34", "4 × Soap 400 g"), ("35", "5 × Soap 400 g 1 spare")] {
    correct(tab, "Soap", "Keeps for", keeps)
    expect receipt(tab) == [line]
    expect cautions(tab) == ["{short} Another pack might expire before you use it."]
  }

  correct(tab, "Soap", "Keeps for", "42")
  expect receipt(tab) == ["6 × Soap 400 g 2 spare"] and cautions(tab) == []
  tab.click("Away in the week of Apr 5")
  expect receipt(tab) == ["5 × Soap 400 g 1 spare"]
  tab.click("Less Soap")
  expect receipt(tab) == ["4 × Soap 400 g"] and cautions(tab) == []
}

test "recording empties the basket, even if a smaller size would have kept" {
  tab = open_with_spare("7", history: "2027-01-04,Soap 2 kg,1,9.00\n2027-02-01,Soap 400 g,5,4.00")
  correct(tab, "Soap", "Keeps for", "45")
  expect receipt(tab) == ["1 × Soap 2 kg"]
  tab.click("I ordered this")
  expect basket(tab) == ["$0.00"]
  expect cautions(tab) == [
    "{short} You ordered it today, and another pack of that size might expire before you use it.",
  ]
}

test "anything but a whole number from 0 to 14 is refused, and the saved number stays" {
  set_time_limit(120s)
  tab = open_with_spare("7")
  tab.type("Spare days", each("15", "-1", "2.5", "few", "", "99999999999999999999"))
  tab.press(each("enter", "tab"))
  expect tab.texts(role(:alert)) == ["Enter a whole number from 0 to 14. It's still 7."]
  expect basket(tab) == one_spare and tab.value("Spare days") == "7"
  expect basket(open_tab("/")) == one_spare

  tab.type("Spare days", "7")
  expect tab.texts(role(:alert)) == []
  set_spare_days(tab, " 8 ")
  expect tab.texts(role(:alert)) == [] and tab.value("Spare days") == "8"
}

test "the basket follows my typing, but the 1 of 15 is never saved" {
  tab = open_with_spare("8")
  other = open_tab("/")
  tab.type("Spare days", "1")
  expect basket(tab) == one_spare and other.value("Spare days") == "8"
  tab.press("5")
  expect tab.value("Spare days") == "15"
  tab.press("enter")
  for it in [tab, other] {
    expect it.value("Spare days") == "8" and basket(it) == ["6 × Soap 400 g 2 spare", "$30.95"]
  }
}

test "leaving the field saves it, and moves nothing from under my click" {
  set_time_limit(120s)
  tab = open_with("{soap}\n{soap.replace("Soap", "Rice")}")
  tab.resize(390, 2000)
  tab.type("Spare days", "7")
  before = tab.bounding_box("I ordered this")
  tab.press("tab")
  expect tab.bounding_box("I ordered this") == before

  tab.type("Spare days", "8")
  tab.click("I ordered this")
  tab.reload()
  expect tab.value("Spare days") == "8"
  expect tab.texts(css(".record dt")) == ["6 × Soap 400 g", "4 × Rice 400 g"]
}

test "forgetting everything resets the spare days, and a later paste doesn't" {
  tab = open_with_spare("7")
  tab.click("Update your orders")
  tab.paste("Order history", "\n2027-02-08,Sponge,1,2.00")
  tab.click("Use these orders")
  expect tab.value("Spare days") == "7"

  set_spare_days(tab, "few")
  tab.click("Update your orders")
  tab.click("Forget everything")
  tab.click("Forget")
  expect tab.value("Spare days") == "0" and tab.texts(role(:alert)) == []
}

test "my first paste resets the spare days that I tried on the sample" {
  set_time_limit(120s)
  tab = open_tab("/")
  set_spare_days(tab, "7")
  expect tab.value("Spare days") == "7"
  tab.click("Paste your orders")
  tab.paste("Order history", soap)
  tab.click("Use these orders")
  expect tab.value("Spare days") == "0" and basket(tab) == ["4 × Soap 400 g", "$22.95"]
}

test "two tabs share the spare days, and neither undoes the other's change" {
  first = open_with(soap)
  second = open_tab("/")
  first.type("Spare days", "7")
  second.click("Away in the week of Mar 8")
  first.press("enter")
  for tab in [first, second] {
    expect tab.value("Spare days") == "7" and basket(tab) == ["4 × Soap 400 g 1 spare", "$22.95"]
  }
}

test "the field, its message and a line with both marks fit a phone" {
  set_time_limit(120s)
  tab = open_with_spare("7")
  tab.resize(390, 800)
  tab.click("Bring long-lasting goods forward")
  set_terms(tab, "6.95", "40")
  set_spare_days(tab, "few")
  expect receipt(tab) == ["10 × Soap 400 g 1 spare 5 early"]
  expect not tab.overflows_horizontally(css("html"))
  for target in [
    css(".spare-days input"),
    role(:alert),
    css("#ordered .badge", text: "1 spare"),
    css("#ordered .badge", text: "5 early"),
    css("#ordered dd"),
  ] {
    box = tab.bounding_box(target)
    expect box.x >= 0.0 and box.x + box.width <= 390.0
  }
}
