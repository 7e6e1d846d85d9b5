// Guesses a picture and a shelf life from a product's name. Order histories don't give expiry
// dates, so these guesses are on the short side, and a name that isn't plainly one of these gets
// none.
import text_search
import unicode
import ../rules/lines { ShelfLife }

// A name is unusual if it gives a reason to doubt a guess, as "fresh pasta" does.
pub data Kind { emoji: Text, shelf_life: ShelfLife?, is_unusual: Bool = false }

// A food is known by the end of its name, since rice pudding isn't rice. Other goods are known by a
// phrase anywhere in it, since lemon soap isn't a lemon, and cat food with tuna isn't tuna.
type Aisle = household | pets | food

table Entry  | aisle: Aisle | emoji: Str | days: ShelfLife | phrases: Str {
  paper      | :household   | "🧻"       | 1_825           | "toilet paper, toilet roll, paper towel, kitchen roll, tissue"
  bags       | :household   | "🗑️"       | 1_825           | "trash bag, garbage bag, bin bag, bin liner"
  soap       | :household   | "🧼"       | 730             | "soap, washing up liquid, hand wash"
  laundry    | :household   | "🧺"       | 365             | "detergent, laundry, fabric softener"
  cleaning   | :household   | "🧽"       | 365             | "dishwasher, cleaner"
  toiletries | :household   | "🧴"       | 540             | "shampoo, conditioner, shower gel, body wash, deodorant"
  teeth      | :household   | "🪥"       | 540             | "toothpaste, toothbrush, mouthwash"
  baby       | :household   | "🧷"       | 365             | "diaper, nappies, wipe"
  litter     | :household   | "🐾"       | 730             | "litter"
  cat_food   | :pets        | "🐈"       | 180             | "cat food, kitten food, cat treat"
  dog_food   | :pets        | "🐕"       | 180             | "dog food, puppy food, dog treat"
  coffee     | :food        | "☕"       | 90              | "coffee, coffee bean, coffee pod, espresso"
  tea        | :food        | "🍵"       | 365             | "tea, tea bag"
  pasta      | :food        | "🍝"       | 365             | "pasta, spaghetti, penne, fusilli, macaroni"
  rice       | :food        | "🍚"       | 180             | "rice, lentil, couscous"
  oil        | :food        | "🫒"       | 270             | "oil, vinegar"
  cereal     | :food        | "🥣"       | 150             | "oat, cereal, muesli, granola"
  baking     | :food        | "🧂"       | 180             | "flour, table salt, white sugar, brown sugar, granulated sugar"
  spread     | :food        | "🥜"       | 150             | "peanut butter"
  milk       | :food        | "🥛"       | 10              | "milk, cream"
  yogurt     | :food        | "🥄"       | 14              | "yogurt, yoghurt"
  eggs       | :food        | "🥚"       | 28              | "egg"
  butter     | :food        | "🧈"       | 45              | "butter"
  cheese     | :food        | "🧀"       | 21              | "cheese, cheddar"
  bread      | :food        | "🍞"       | 5               | "bread, loaf, bagel, sourdough"
  juice      | :food        | "🧃"       | 10              | "juice"
  hard_fruit | :food        | "🍎"       | 21              | "apple, orange, lemon"
  soft_fruit | :food        | "🍌"       | 5               | "banana, grape, avocado, strawberries, blueberries"
  roots      | :food        | "🥕"       | 21              | "carrot, onion, potatoes"
  greens     | :food        | "🥬"       | 5               | "lettuce, spinach, salad, broccoli"
  meat       | :food        | "🍗"       | 3               | "chicken, beef, pork, steak, sausage, salmon"
}

const perishable_words = [
  "fresh", "chilled", "cooked", "fried", "iced", "cold", "raw", "stuffed", "refrigerated",
]

const dish_words = ["with", "in", "and"]
const preserved_words = ["canned", "tinned", "uht", "frozen", "ice"]

// Returns the words of a name without their case, their accents or the s of a plural.
pub fn plain_words(name: Str) -> List<Text> {
  folded = text_search.fold(name)
  words = unicode.split_where(folded, c => not unicode.is_word_char(c))
  words.filter(word => not word.is_empty()).map(singular)
}

fn singular(word: Str) -> Text {
  if word.size > 3 { word.strip_suffix("s") else word } else { word }
}

// Returns the length of this entry's longest phrase in a name, which has a space at each end.
fn Entry.longest_match(self, name: Str) -> Size {
  var longest = 0
  for phrase in @phrases.split_text(", ") {
    wanted = " {singular(phrase)} "
    is_found = if @aisle == :food { name.ends_with(wanted) } else { name.contains(wanted) }
    if is_found { longest = max(longest, phrase.size) }
  }

  longest
}

pub fn guess(name: Str) -> Kind {
  words = plain_words(name)
  padded = " {words.join(" ")} "
  is_chilled = padded.contains(" ready meal ") or words.any(word => perishable_words.has(word))
  matches = Entry.all.filter(entry => entry.longest_match(padded) > 0)
  best = matches.max_by(entry => (entry.aisle != :food, entry.longest_match(padded)))
    else return Kind { emoji: "📦", shelf_life: none, is_unusual: is_chilled }

  // Chicken with rice isn't rice, though cat food with tuna is still cat food.
  is_dish = best.aisle == :food and (name.has('&') or words.any(word => dish_words.has(word)))

  // Fresh pasta doesn't keep as pasta does, and frozen spinach doesn't wilt.
  is_unusual = ((is_dish or is_chilled) and best.days >= lines.long_lasting_days)
    or words.any(word => preserved_words.has(word))
  if is_unusual and best.aisle != :household {
    return Kind { emoji: best.emoji, shelf_life: none, is_unusual }
  }

  Kind { emoji: best.emoji, shelf_life: best.days }
}

// Whether a name reads as food, for people or pets. "Toothbrush dog treats" does, whichever of its
// phrases gives the guess.
pub fn is_food(name: Str) -> Bool {
  padded = " {plain_words(name).join(" ")} "
  aisles = Entry.all.filter(entry => entry.longest_match(padded) > 0).map(entry => entry.aisle)
  aisles.has(:pets) or (aisles.has(:food) and not aisles.has(:household))
}

// A product's other names can shorten the guess from its own, or put a long one in doubt.
pub fn shelf_life(name: Str, other_names: [Text]) -> ShelfLife? {
  own = try guess(name).shelf_life
  others = other_names.map(other => guess(other))
  days = min(own, others.filter_map(kind => kind.shelf_life).min() else own)
  if days >= lines.long_lasting_days and others.any(kind => kind.is_unusual) { none } else { days }
}
