fn days(name: Str) -> Int? { Int(try guess(name).shelf_life) }

expect plain_words("  Café  BEANS, (dark)") == ["cafe", "bean", "dark"]

test "common goods are recognized" {
  expect guess("House Blend Coffee Beans") == Kind { emoji: "☕", shelf_life: 90 }
  expect days("Fresh whole milk") == 10
  expect days("Potatoes") == 21
  expect days("Crunchy peanut butter") == 150
}

test "a flavor or a scent doesn't decide" {
  expect days("Dish soap, lemon") == 730
  expect days("Cat food with chicken") == 180
  expect days("Fresh linen detergent") == 365
}

test "a food that only sounds long-lasting gets no shelf life" {
  expect days(each("Rice pudding", "Coffee cake", "Fresh pasta", "Iced tea", "Raw dog food"))
    is none
  expect days(each("Licorice", "Frozen spinach", "Widget", "")) is none
}
