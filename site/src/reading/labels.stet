// Splits an item's label, such as "Cat food 12 x 85g", into the product's name and the pack's size.
import unicode
import ../rules/sizes { Amount, PackSize, Unit, one_item }
import ./numbers

// This is 100 kg, 100 liters or 100,000 items.
const max_amount = 100_000_000

pub data Label { name: Text, size: PackSize }

// Numbers are in thousandths. A number of containers multiplies the rest of the size, as in
// "330 ml, 6 cans", and a number of pieces doesn't, as in "250 g, 80 bags".
type Token =
  | number(Int)
  | unit(Unit)
  | containers
  | pieces
  | dozen
  | times
  | of
  | fluid
  | grade
  | word

table token_for(text: Str) -> Token {
  "g" or "gram" or "grams"                   => :unit(:gram)
  "kg" or "kilo" or "kilos"                  => :unit(:kilogram)
  "oz" or "ounce" or "ounces"                => :unit(:ounce)
  "lb" or "lbs" or "pound" or "pounds"       => :unit(:pound)
  "ml"                                       => :unit(:milliliter)
  "cl"                                       => :unit(:centiliter)
  "l" or "liter" or "liters" or "litre" or "litres" => :unit(:liter)
  "floz"                                     => :unit(:fluid_ounce)
  "pt" or "pint" or "pints"                  => :unit(:pint)
  "qt" or "quart" or "quarts"                => :unit(:quart)
  "gal" or "gallon" or "gallons"             => :unit(:gallon)
  "pack" or "packs" or "pk" or "box" or "boxes" => :containers
  "can" or "cans" or "tin" or "tins" or "jar" or "jars" => :containers
  "bottle" or "bottles" or "carton" or "tub" => :containers
  "pouch" or "pouches" or "bar" or "bars"    => :containers
  "ct" or "count" or "pcs" or "pieces"       => :pieces
  "bag" or "bags" or "roll" or "rolls" or "sheets" => :pieces
  "pods" or "tablets" or "capsules" or "loads" => :pieces
  "dozen"                                    => :dozen
  "x"                                        => :times
  "of"                                       => :of
  "fl"                                       => :fluid
  "double" or "mega" or "jumbo" or "large"   => :grade
  "half" or "1/2"                            => :number(500)
  else                                       => :word
}

// A token, with its text and the position of the word that it came from.
data Part { token: Token, text: Text, word: Size }

fn is_numeric(c: Char) -> Bool { c is '0'..='9' | '.' | ',' | '/' }

// Splits "12x85g" into four parts. A word such as "B12" or "2%", which isn't all size, stays whole.
fn parts_of(word: Str, position: Size) -> List<Part> {
  bare = unicode.lower(unicode.trim_where(word, c => c is '(' | ')' | '[' | ']' | ','))
  var rest = bare.strip_suffix(".") else bare[..]
  var parts = List<Part>()
  while not rest.is_empty() {
    starts_numeric = is_numeric(Char(rest[0]))
    (run, after) = unicode.split_prefix_where(rest, c => is_numeric(c) == starts_numeric)
    text = run.strip_prefix("-") else run
    token = numbers.read_thousandths(text).map(n => Token.number(n)) else token_for(text)
    if token == :word { break }
    parts.push(Part { token, text, word: position })
    rest = after
  }

  if rest.is_empty() { parts } else { [Part { token: :word, text: bare, word: position }] }
}

// One thing that a label says about its size.
type Fact = measure(PackSize) | count(PackSize) | multiplier(Int)

fn sized(thousandths: Int, unit: Unit, noun: Str) -> PackSize? {
  amount = thousandths * unit.amount / 1_000
  if amount <= 0 { return none }
  PackSize { label: "{number_text(thousandths)} {noun}", unit, amount }
}

fn number_text(thousandths: Int) -> Text {
  digits = (thousandths % 1_000).zero_pad(3)
  (fraction, _) = unicode.split_suffix_where(digits, c => c == '0')
  if fraction.is_empty() { "{thousandths / 1_000}" } else { "{thousandths / 1_000}.{fraction}" }
}

// Returns the fact that these parts begin with, and the number of parts that state it.
fn fact_at(parts: [Part]) -> (Fact, Size)? {
  match parts.map(part => part.token) {
    [:number(n), :fluid, :unit(:ounce), ..] => (:measure(try sized(n, :fluid_ounce, "fl oz")), 3)
    [:number(n), :unit(unit), ..] => (:measure(try sized(n, unit, unit.symbol)), 2)
    [:unit(:gallon), ..] => (:measure(try sized(1_000, :gallon, "gal")), 1)
    [:number(n), :pieces, ..] => (:count(try sized(n, :item, parts[1].text)), 2)
    [:number(n), :grade, :pieces, ..] =>
      (:count(try sized(n, :item, "{parts[1].text} {parts[2].text}")), 3)
    [:number(n), :dozen, ..] => (:count(try sized(12 * n, :item, "ct")), 2)
    [:dozen, ..] => (:count(try sized(12_000, :item, "ct")), 1)
    [:number(n), :containers | :times, ..] | [:times, :number(n), ..] => (:multiplier(n), 2)
    [:containers, :of, :number(_), :unit(_), ..] => none
    [:containers, :of, :number(n), ..] => (:multiplier(n), 3)
    else => none
  }
}

// Returns what the words say about the size, and the words that are left for the name.
fn find_facts(words: [Str]) -> (List<Fact>, List<Text>) {
  var parts = List<Part>()
  for position, word in words { parts.append(parts_of(word, position)) }

  var facts = List<Fact>(), size_words = Set<Size>(), at = 0
  while at < parts.size {
    (fact, length) = fact_at(parts[at..]) else {
      at += 1
      continue
    }

    // The packaging in "1 kg bag of rice" is no part of the name either.
    var end = at + length
    if fact is :measure(_) and is_packaging(parts[end..]) { end += 1 }
    if parts.get(end)?.token == :of { end += 1 }

    facts.push(fact)
    for part in parts[at..end] { size_words.add(part.word) }
    at = end
  }

  var name = List<Text>()
  for position, word in words {
    if not size_words.has(position) { name.push(word) }
  }

  (facts, name)
}

fn is_packaging(parts: [Part]) -> Bool {
  first = parts.first() else return false
  first.token is :containers | :pieces and fact_at(parts) is none
}

// Takes the number out of "12 eggs" or "Eggs 12". It has to go with a plural, since the number in
// "Diapers size 4" or "7 Up" is part of the name.
fn take_bare_count(edit words: List<Text>) -> Fact? {
  if words.size < 2 { return none }
  last = words.size - 1
  for (at, noun) in [(last, last - 1), (0, last)] {
    [Part { token: :number(n), .. }] = parts_of(words[at], at) else continue
    if not tidy(words[noun]).lower_ascii().ends_with("s") { continue }
    _ = words.remove(at)
    return :count(try sized(n, :item, "ct"))
  }

  none
}

// The first fact of each kind counts, so "12 oz (340 g)" is 12 oz.
fn combine(facts: [Fact]) -> PackSize? {
  var measure: PackSize? = none, count: PackSize? = none, multiplier: Int? = none
  for fact in reverse facts {
    match fact {
      :measure(size) => measure = size
      :count(size) => count = size
      :multiplier(n) => multiplier = n
    }
  }

  // "5 oz, 12 ct" may weigh 5 oz in all or 5 oz each, but it's twelve either way.
  piece = if count is none { measure } else { count }
  times = multiplier else return piece else sizes.unlabeled
  each_one = piece else return sized(times, :item, "ct")
  amount = (try times.checked_mul(each_one.amount)) / one_item
  if amount <= 0 { return none }
  label = "{number_text(times)} × {each_one.label}"
  PackSize { label, unit: each_one.unit, amount, piece: each_one.amount }
}

fn tidy(name: Str) -> Str {
  unicode.trim_where(name, c => c is ' ' | ',' | '-' | '–' | ':')
}

// Returns none if there is no name, or if no pack could be that size.
pub fn read(text: Str) -> Label? {
  spelled = text.replace("×", "x")
  var (facts, words) = find_facts(unicode.words(spelled))
  if facts.is_empty() and take_bare_count(edit words) is some(count) { facts.push(count) }

  joined = words.join(" ")
  name = tidy(joined)
  size = try combine(facts)
  if name.is_empty() or size.amount > max_amount { none } else { Label { name, size } }
}
