// What earlier versions of the page saved still holds.
import test_tabs
import ./visits {
  basket, emails, keeps_for, on_both_days, open_with, ordered, part, stocks, sums, unused_count,
}

with test_tabs

test "a shelf life that was saved under a name with a size in it still holds, and can be cleared" {
  tab = open_with(on_both_days("4 x Olive oil 1 ltr $4.00 each"))
  tab.store(
    :local,
    "household",
    `{"terms": {"free_from": 40}, "brings_forward": true, "corrections": {"shelf_lives": {"olive oil 1 ltr": 30}}}`,
  )
  tab.reload()
  expect ordered(tab) == ["4 × Olive oil"]

  tab.click("Correct Olive oil")
  expect tab.value("Keeps for") == "30"
  tab.type("Keeps for", "")
  tab.click("Save")
  tab.reload()
  tab.click("Correct Olive oil")
  expect tab.value("Keeps for") == ""
  tab.type("Keeps for", "270")
  tab.click("Save")
  expect ordered(tab) == ["10 × Olive oil 6 early"]
}

test "a shelf life that was saved for one size holds for the product that another had joined" {
  tab = open_with(
    emails("4 x Basmati rice 1 kg $16.00", "2 x Rice 1 kgs $8.00\n2 x Rice 1000 gr $8.00")
  )
  tab.store(
    :local,
    "household",
    `{"terms": {"free_from": 40}, "brings_forward": true, "corrections": {"shelf_lives": {"rice 1000 gr": 30}, "same_as": {"rice 1 kgs": "basmati rice"}}}`,
  )
  tab.reload()
  expect ordered(tab) == ["4 × Basmati rice"]
  tab.click("Correct Basmati rice")
  expect tab.value("Keeps for") == "30"
}

test "a shelf life that was saved under a name with a price in it still holds" {
  tab = open_with(on_both_days("4 x Olive oil 1 L $4.00 $16.00"))
  tab.store(:local, "household", `{"corrections": {"shelf_lives": {"olive oil 4 00": 30}}}`)
  tab.reload()
  tab.click("Correct Olive oil")
  expect tab.value("Keeps for") == "30"
}

test "a shelf life that was saved under a name with Qty in it still holds" {
  (saved, basket, total) =
    each((`{}`, "10 × Soap 6 early", "$40.00"), (`{"soap qty 4": 30}`, "4 × Soap", "$22.95"))

  tab = open_with(on_both_days("Soap 400 g Qty 4 $16.00"))
  household =
    `{"terms": {"free_from": 40}, "brings_forward": true, "corrections": {"shelf_lives": ?}}`
  tab.store(:local, "household", household.replace("?", saved))
  tab.reload()
  expect ordered(tab) == [basket] and sums(tab)[2] == total
  tab.click("Correct Soap")
  expect tab.value("Keeps for") == if saved == `{}` { "" } else { "30" }
}

test "what was saved follows a name whose first number had been taken for the quantity" {
  tab = open_with(emails("9 Lives cat food 3 lb Qty 2 $12.00", "Kibble 3 lb Qty 1 $6.00"))
  tab.store(
    :local,
    "household",
    `{"corrections": {"shelf_lives": {"live cat food qty 2": 30}, "same_as": {"kibble qty 1": "live cat food qty 2"}}}`,
  )
  tab.reload()
  expect ordered(tab) == ["2 × 9 Lives cat food"]
  tab.click("Correct 9 Lives cat food")
  expect tab.value("Keeps for") == "30"
}

test "a shelf life that an earlier version saved for joined names stands" {
  set_time_limit(120s)
  tab = open_with("{on_both_days("4 x Milk 1 L $6.00")}\nJanuary 4, 2027\nUHT milk 1 L $1.50")
  days = each("90", "200")
  saved = `{"shelf_lives": {"uht milk": 180, "milk": ?}, "same_as": {"uht milk": "milk"}}`
  tab.store(:local, "household", "\{\"corrections\": {saved.replace("?", days)}}")
  expect keeps_for(tab, "Milk") == days
  part(tab, "Milk")
  expect keeps_for(tab, "Milk") == days and keeps_for(tab, "UHT milk") == "180"
}

test "a count from before sheets were told from rolls was in the size that she had bought last" {
  (first, last) = each(("100 sheets", "2 rolls"), ("2 rolls", "100 sheets"))
  tab = open_with("2027-01-04,Wrap {first},3.00\n2027-02-01,Wrap {last},3.00")
  tab.store(
    :local,
    "household",
    `{"corrections": {"counts": {"wrap": {"day": 20878, "amount": 5000, "scale": "counted"}}}}`,
  )

  expect (stocks(tab) == ["5 rolls left, by your count"]) == (last == "2 rolls")
  expect tab.is_visible(unused_count) == (last == "100 sheets")
}

test "a household that was saved before there were spare days has none" {
  tab = open_with(on_both_days("4 x Soap 400 g $16.00"))
  tab.store(:local, "household", `{"next_delivery": 20899, "brings_forward": false}`)
  expect tab.value("Spare days") == "0" and basket(tab) == ["3 × Soap 400 g", "$18.95"]
}
