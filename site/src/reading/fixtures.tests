// What the tests of reading a history share.
import ../rules/calendar
import ./entries { Problem }
import ./history

// This is March 1, 2027.
pub const today = 20_878

pub fn purchases(text: Str, is_day_first: Bool = false) -> List<Text> {
  history.read(text, today, is_day_first).purchases.map(it => {
    "{calendar.date_of(it.day)}|{it.product}|{it.size.label}|{it.packs}|{it.price}"
  })
}

pub fn problems(text: Str) -> List<(Int, Problem)> {
  history.read(text, today, false).skipped.map(skipped => (skipped.line, skipped.problem))
}

pub type DayOfMonth = Int where 1 <= it <= 12

pub type Several = Int where 1 <= it <= 5

// A quantity can stand before, between or after the two parts of each of these.
pub const split_labels = [
  ("Coffee", "250 g"), ("9 Lives cat food", "3 lb"), ("12 x 85 g", "Dog food"), ("12", "Eggs"),
  ("2 x Soap", "100 g"), ("Colgate", "Total"), ("Andrex 16", "Toilet Rolls"), ("2% Milk", "1 L"),
  ("Crème", "brûlée"), ("Sal de", "mar"), ("Quantity surveyor's", "tea"), ("May", "blossom tea"),
]

pub fn with_quantity(parts: (Str, Str), stated: Str, place: Int) -> Text {
  var words: List<Text> = [parts.0, parts.1]
  words.insert(place, stated)
  words.join(" ")
}
