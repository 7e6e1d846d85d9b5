fn days(name: Str) -> Int? { Int(try guess(name).shelf_life) }

expect plain_words("  Café  BEANS, (dark)") == ["cafe", "bean", "dark"]

test "common goods are recognized" {
  expect guess("House Blend Coffee Beans") == Kind { emoji: "☕", shelf_life: 90 }
  expect days("Fresh whole milk") == 10
  expect days("Potatoes") == 21
  expect days("Crunchy peanut butter") == 150
}

test "a flavor or a scent doesn't decide" {
  expect days("Dish soap, lemon") == 730
  expect days("Cat food with chicken") == 180
  expect days("Fresh linen detergent") == 365
}

test "a food that only sounds long-lasting gets no shelf life" {
  expect days(each("Rice pudding", "Coffee cake", "Fresh pasta", "Iced tea", "Raw dog food"))
    is none
  expect days(each("Licorice", "Frozen spinach", "Widget", "")) is none
}

// These two go through the whole table, so they also cover any kind of goods that's added to it.
test "no dish for people is guessed to last, whatever its name ends in" {
  dish = each("Tikka with", "Feta IN", "Peas and", "Peas-and-", "Peas &", "Peas&", "(With tikka)")
  for entry in Entry.all {
    for phrase in entry.phrases.split_text(", ") {
      is_risky = entry.aisle == :food and entry.days >= 60
      expect days("{dish} {phrase}") == if is_risky { none } else { some(Int(entry.days)) }
    }
  }
}

test "no chilled food is guessed to last, for people or for pets" {
  chilled = each("Refrigerated", "Acme (REFRIGERATED)", "Ready meal:", "Acme Ready-Meals")
  for entry in Entry.all {
    for phrase in entry.phrases.split_text(", ") {
      is_risky = entry.aisle != :household and entry.days >= 60
      expect days("{chilled} {phrase}") == if is_risky { none } else { some(Int(entry.days)) }
    }
  }

  expect days("Cat food with tuna, {chilled}") is none
}

test "part of such a word or phrase changes no guess" {
  expect days("{each("Indian", "Island", "Without salt", "Ready", "Meal ready")} rice") == 180
}

test "whatever is guessed to keep is food, unless it's one of the household goods" {
  for entry in Entry.all {
    for phrase in entry.phrases.split_text(", ") {
      expect (phrase, is_food("Acme {phrase}")) == (phrase, entry.aisle != :household)
    }
  }

  expect is_food(each("Cat food with tuna", "Toothbrush dog treats", "Fresh pasta"))
  expect not is_food(each("Dish soap, lemon", "Shampoo with argan oil", "Widget"))
}
