// What's brought forward on a guessed shelf life, and what has to wait until she gives one.
import json
import test_tabs { BrowserTab, css }
import ./visits { correct, emails, on_both_days, open_with, ordered, questions, set_terms, sums }

with test_tabs

// Four packs at $4.00 last for four weeks, so it takes six more to earn free delivery.
fn open_short_of_free_delivery(name: Str) -> BrowserTab {
  tab = open_with(on_both_days("4 x {name} 400 g $4.00 each"))
  set_terms(tab, "6.95", "40")
  tab.click("Bring long-lasting goods forward")
  tab
}

test "chilled food isn't brought forward" {
  name = each(
    "Chicken tikka masala with rice",
    "Greek yogurt with granola",
    "Mozzarella in olive oil",
    "Refrigerated dog food",
  )

  tab = open_short_of_free_delivery(name)
  expect ordered(tab) == ["4 × {name}"] and questions(tab) == []
  expect sums(tab) == ["$16.00", "$6.95", "$22.95"]
}

test "nor is chilled food that sounds as if it keeps, before or after she's asked" {
  (name, days) =
    each(("Chicken tikka rice", 180), ("Overnight oats", 150), ("Freshpet dog food", 180))
  tab = open_short_of_free_delivery(name)
  expect ordered(tab) == ["4 × {name}"] and sums(tab) == ["$16.00", "$6.95", "$22.95"]
  expect questions(tab) == ["Does {name} keep for {days} days?"]

  tab.type("Days that {name} keeps for", "3")
  tab.click("Save how long {name} keeps")
  expect ordered(tab) == ["4 × {name}"] and sums(tab) == ["$16.00", "$6.95", "$22.95"]
  expect questions(tab) == [] and tab.has_text(css(".line"), "It keeps for about 3 days")
}

test "a meal is brought forward once she says that it keeps" {
  tab = open_short_of_free_delivery("Chicken tikka masala with rice")
  correct(tab, "Chicken tikka masala with rice", "Keeps for", "180")
  expect ordered(tab) == ["10 × Chicken tikka masala with rice 6 early"]
  expect sums(tab) == ["$40.00", "Free", "$40.00"]
}

test "household goods are brought forward on a guess" {
  tab = open_short_of_free_delivery("Head & Shoulders shampoo")
  expect ordered(tab) == ["10 × Head & Shoulders shampoo 6 early"]
  expect sums(tab) == ["$40.00", "Free", "$40.00"]
}

test "dry food and pet food are brought forward only once she says that they keep" {
  name = each("Basmati rice", "Cat food with tuna")
  tab = open_short_of_free_delivery(name)
  expect ordered(tab) == ["4 × {name}"] and sums(tab)[2] == "$22.95"

  tab.click("Yes, {name} keeps for 180 days")
  expect ordered(tab) == ["10 × {name} 6 early"]
  expect sums(tab) == ["$40.00", "Free", "$40.00"]
}

test "household goods that are joined to a food aren't brought forward on a guess" {
  (name, key, other) = each(("Soap", "soap", "olive oil"), ("Olive oil", "olive oil", "soap"))
  tab = open_with(emails("4 x Soap 400 g $16.00", "4 x Olive oil 400 g $16.00"))
  tab.store(
    :local,
    "household",
    json.fill(
      `{"terms": {"free_from": 40}, "brings_forward": true, "corrections": {"same_as": ?}}`,
      Map.of([other], it => (Text(it), Text(key))),
    ),
  )
  tab.reload()
  expect ordered(tab) == ["4 × {name}"] and questions(tab) == ["Does {name} keep for 270 days?"]
  tab.click("Correct {name}")
  expect tab.has_text(css("dialog"), "270 days, going by its name. Food is never brought forward")
}

test "chilled food isn't brought forward once it's joined to a name that keeps" {
  tab = open_with(
    emails("4 x Dog food 400 g $4.00 each", "4 x Refrigerated dog food 400 g $4.00 each")
  )
  tab.store(
    :local,
    "household",
    `{"terms": {"free_from": 40}, "brings_forward": true, "corrections": {"same_as": {"refrigerated dog food": "dog food"}}}`,
  )
  tab.reload()
  expect ordered(tab) == ["4 × Dog food"] and questions(tab) == []
  tab.click("Correct Dog food")
  expect tab.is_visible("Left blank, it's never brought forward, since it might not keep.")
}

test "a shelf life that she gave still holds once the name that she gave it under has gone" {
  tab = open_with(on_both_days("4 x Olive oil 1 L $4.00 each"))
  tab.store(
    :local,
    "household",
    `{"terms": {"free_from": 40}, "brings_forward": true, "corrections": {"shelf_lives": {"evoo": 30}, "same_as": {"olive oil": "evoo"}}}`,
  )
  tab.reload()
  expect ordered(tab) == ["4 × Olive oil"]

  tab.click("Correct Olive oil")
  expect tab.value("Keeps for") == "30"
  (days, basket) = each(("", "4 × Olive oil"), ("200", "10 × Olive oil 6 early"))
  tab.type("Keeps for", days)
  tab.click("Save")
  expect ordered(tab) == [basket]
  tab.click("Correct Olive oil")
  expect tab.value("Keeps for") == days
}
